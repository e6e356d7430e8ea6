// Reads a CSV file of trials, and tallies them by material and volunteer.
import csv
import unicode
import ./height { Height }

pub type Tiles = Int where it >= 2

// One volunteer's answers on one material, at one height and with one number of tiles.
pub data Tally { height: Height, tiles: Tiles, right: Size = 0, wrong: Size = 0 }

// All of one volunteer's trials on one material, in order of height and then of tiles. The fit, the
// test for luck and the report all rely on the order of the heights.
pub type Series = List<Tally>
  where it.size > 0 and every i in 1..it.size { it[i - 1].height <= it[i].height }

// `series` has a place for each volunteer in the study, which is none if they didn't try it.
pub data Material { name: Text, series: List<Series?> }

// Volunteers and materials are in order of name, so nothing here depends on the order of the rows.
pub type Study { pub readonly volunteers: List<Text>, pub readonly materials: List<Material> }
  claim every material in @materials { material.series.size == @volunteers.size }

pub table Column | expected: Str {
  volunteer      | "a name"
  material       | "a name"
  height_mm      | "a number above 0, such as 0.25"
  tiles          | "a whole number, 2 or more"
  correct        | "yes or no (or y or n, true or false, 1 or 0)"
}

pub type Problem =
  | not_csv(csv.ParseError)
  | missing_column(Column)
  | bad_cell(line: Int, column: Column, found: Text)
  | no_trials

pub fn Problem.message(self) -> Text {
  match self {
    :not_csv(e) => "line {e.line}: {e.kind.message()}"
    :missing_column(column) => "the first line must name a column called {column.name}"
    :bad_cell(line, column, found) => {
      "line {line}: {column.name} must be {column.expected}, but it's \"{found}\""
    }
    :no_trials => "there are no trials"
  }
}

pub fn trial_count(tallies: [Tally]) -> Int { tallies.sum(tally => tally.right + tally.wrong) }

data Trial { volunteer: Text, material: Text, height: Height, tiles: Tiles, is_right: Bool }

fn read_name(text: Str) -> Text? {
  if text.is_empty() { none } else { text }
}

fn read_answer(text: Str) -> Bool? {
  match text.lower_ascii() {
    "yes" | "y" | "true" | "1" => true
    "no" | "n" | "false" | "0" => false
    else => none
  }
}

fn read_cell<T>(row: csv.Reader, column: Column, parse: fn(Str) -> T?) -> T {
  cell = row.get(column.name) else fail Problem.missing_column(column)
  parse(unicode.trim(cell)) else fail Problem.bad_cell(row.line, column, cell)
}

fn read_trial(row: csv.Reader) -> Trial {
  Trial {
    volunteer: read_cell(row, :volunteer, read_name),
    material: read_cell(row, :material, read_name),
    height: read_cell(row, :height_mm, height.read_rounded),
    tiles: read_cell(row, :tiles, text => Tiles.of(try text.to_int())),
    is_right: read_cell(row, :correct, read_answer),
  }
}

// The names that have been seen, by a key that ignores case.
type Names { spellings: Map<Text, Text> = Map() }

// Returns the name's key. The spelling that's kept is the first alphabetically, and not the first
// in the file, so that the order of the rows doesn't matter.
fn Names.add(edit self, name: Str) -> Text {
  key = unicode.name_key(name)
  edit spelling = @spellings.get_or_insert(key, name)
  if name < spelling { spelling = name }
  key
}

fn Names.in_order(self) -> List<MapEntry<Text, Text>> {
  @spellings.entry_list().sorted_by(entry => entry.key[..])
}

type Tallies = Map<(Height, Tiles), Tally>

// The trials that have been read so far. `tallies` is keyed by material and volunteer.
type Ledger {
  volunteers: Names = Names {},
  materials: Names = Names {},
  tallies: Map<(Text, Text), Tallies> = Map(),
}

fn Ledger.add(edit self, trial: Trial) {
  pair = (@materials.add(trial.material), @volunteers.add(trial.volunteer))
  empty = Tally { height: trial.height, tiles: trial.tiles }
  edit tally = @tallies.get_or_insert(pair, Map()).get_or_insert((trial.height, trial.tiles), empty)
  if trial.is_right { tally.right += 1 } else { tally.wrong += 1 }
}

fn Ledger.series(self, material: Text, volunteer: Text) -> Series? {
  tallies = try @tallies.get((material, volunteer))
  Series.of(tallies.values().sorted_by(tally => (tally.height, tally.tiles)))
    else panic("a pair has a tally from its first trial on, and they were just sorted")
}

fn Ledger.study(self) -> Study {
  volunteers = @volunteers.in_order()
  materials = @materials.in_order().map(material => Material {
    name: material.value,
    series: volunteers.map(volunteer => @series(material.key, volunteer.key)),
  })

  Study { volunteers: volunteers.map(volunteer => volunteer.value), materials }
}

fn read_ledger(text: Str) -> Ledger {
  var rows = csv.named_reader(text, csv.guess_separator(text)), ledger = Ledger {}
  rows.rename_columns(name => unicode.trim(name).lower_ascii())
  while rows.next() {
    // Spreadsheets write an empty row as a line of separators.
    if rows.row.all(cell => cell.is_blank()) { continue }
    ledger.add(read_trial(rows))
  }

  ledger
}

pub fn read_study(text: Str) -> Study {
  if text.is_blank() { fail Problem.no_trials }
  ledger = read_ledger(text) catch csv.ParseError(e) { fail Problem.not_csv(e) }
  if ledger.tallies.is_empty() { fail Problem.no_trials }
  ledger.study()
}
