// Reads a CSV file of trials, and tallies them by material and volunteer.
import ./height { Height }
import ./names { Name, Names }
import ./sheet { Column }

pub type Tiles = Int where it >= 2

// One volunteer's answers on one material, at one height and with one number of tiles.
pub data Tally { height: Height, tiles: Tiles, right: Size = 0, wrong: Size = 0 }

// All of one volunteer's trials on one material, in order of height and then of tiles. The fit, the
// test for luck and the report all rely on the order of the heights.
pub type Series = List<Tally>
  where it.size > 0 and every i in 1..it.size { it[i - 1].height <= it[i].height }

// `series` has a place for each volunteer in the study, which is none if they didn't try it.
pub data Material { name: Name, series: List<Series?> }

// Volunteers and materials are in order of name, so nothing here depends on the order of the rows.
pub type Study { pub readonly volunteers: List<Name>, pub readonly materials: List<Material> }
  claim every material in @materials { material.series.size == @volunteers.size }

// Returns each material's name, by its key, and in that order.
pub fn Study.material_names(self) -> Map<Text, Name> {
  Map.of(@materials, material => (material.name.key, material.name))
}

pub fn trial_count(tallies: [Tally]) -> Int { tallies.sum(tally => tally.right + tally.wrong) }

pub fn lowest_tried(series: Series) -> Height {
  claim series.any(tally => tally.height == result)
  claim every tally in series { result <= tally.height }

  series[0].height
}

pub fn tallest_tried(series: Series) -> Height { series[series.size - 1].height }

// The lowest and tallest lines that were got right at least once, or none if no answer was right.
pub fn span_got_right(series: Series) -> (Height, Height)? {
  claim if result is some((low, high)) {
    series.any(tally => tally.right > 0 and tally.height == low)
      and series.any(tally => tally.right > 0 and tally.height == high)
  }

  claim every tally in series {
    if tally.right > 0 { result is some((low, high)) and low <= tally.height <= high }
  }

  lowest = try series.first_where(tally => tally.right > 0)
  tallest = try series.last_where(tally => tally.right > 0)
  (lowest.height, tallest.height)
}

const columns: List<Column> = [:volunteer, :material, :tried_height, :tiles, :correct]

data Trial { volunteer: Name, material: Name, height: Height, tiles: Tiles, is_right: Bool }

fn read_answer(text: Str) -> Bool? {
  match text.lower_ascii() {
    "yes" | "y" | "true" | "1" => true
    "no" | "n" | "false" | "0" => false
    else => none
  }
}

fn read_trial(row: sheet.Row) -> Trial {
  Trial {
    volunteer: row.read_cell(:volunteer, names.read_name),
    material: row.read_cell(:material, names.read_name),
    height: row.read_cell(:tried_height, height.read_rounded),
    tiles: row.read_cell(:tiles, text => Tiles.of(try text.to_int())),
    is_right: row.read_cell(:correct, read_answer),
  }
}

type Tallies = Map<(Height, Tiles), Tally>

// The trials that have been read so far. `tallies` is keyed by material and volunteer.
type Ledger {
  volunteers: Names = Names(),
  materials: Names = Names(),
  tallies: Map<(Text, Text), Tallies> = Map(),
}

fn Ledger.add(edit self, take trial: Trial) {
  pair = (@materials.add(trial.material), @volunteers.add(trial.volunteer))
  empty = Tally { height: trial.height, tiles: trial.tiles }
  edit tally = @tallies.get_or_insert(pair, Map()).get_or_insert((trial.height, trial.tiles), empty)
  if trial.is_right { tally.right += 1 } else { tally.wrong += 1 }
}

fn Ledger.series(self, material: Name, volunteer: Name) -> Series? {
  tallies = try @tallies.get((material.key, volunteer.key))
  Series.of(tallies.values().sorted_by(tally => (tally.height, tally.tiles)))
    else panic("a pair has a tally from its first trial on, and they were just sorted")
}

fn Ledger.study(self) -> Study {
  volunteers = @volunteers.in_order()
  materials = @materials.in_order().map(material => Material {
    name: material,
    series: volunteers.map(volunteer => @series(material, volunteer)),
  })

  Study { volunteers, materials }
}

pub fn read_study(text: Str) -> Study {
  var ledger = Ledger {}
  sheet.each_row(text, columns, row => ledger.add(read_trial(row)))
  if ledger.tallies.is_empty() { fail sheet.Problem.no_trials }
  ledger.study()
}
