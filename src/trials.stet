// Reads a CSV file of trials, and tallies them by material and volunteer.
import csv
import unicode
import ./height { Height }

pub type Tiles = Int where it >= 2

// One volunteer's answers on one material, at one height and with one number of tiles.
pub data Tally { height: Height, tiles: Tiles, right: Size = 0, wrong: Size = 0 }

// All of one volunteer's trials on one material, in order of height and then of tiles. The fit, the
// test for luck and the report all rely on the order of the heights.
pub type Series = List<Tally>
  where it.size > 0 and every i in 1..it.size { it[i - 1].height <= it[i].height }

// `series` has a place for each volunteer in the study, which is none if they didn't try it.
pub data Material { name: Text, series: List<Series?> }

// Volunteers and materials are in order of name, so nothing here depends on the order of the rows.
pub type Study { pub readonly volunteers: List<Text>, pub readonly materials: List<Material> }
  claim every material in @materials { material.series.size == @volunteers.size }

pub table Column | expected: Str {
  volunteer      | "a name"
  material       | "a name"
  height_mm      | "a number above 0, such as 0.25"
  tiles          | "a whole number, 2 or more"
  correct        | "yes or no (or y or n, true or false, 1 or 0)"
}

pub type Problem =
  | not_csv(csv.ParseError)
  | missing_column(Column)
  | bad_cell(line: Int, column: Column, found: Text)
  | no_trials

pub fn Problem.message(self) -> Text {
  match self {
    :not_csv(e) => "line {e.line}: {e.kind.message()}"
    :missing_column(column) => "the first line must name a column called {column.name}"
    :bad_cell(line, column, found) => {
      "line {line}: {column.name} must be {column.expected}, but it's \"{found}\""
    }
    :no_trials => "there are no trials"
  }
}

pub fn trial_count(tallies: [Tally]) -> Int { tallies.sum(tally => tally.right + tally.wrong) }

data Trial { volunteer: Text, material: Text, height: Height, tiles: Tiles, is_right: Bool }

fn read_name(text: Str) -> Text? {
  if text.is_empty() { none } else { text }
}

fn read_answer(text: Str) -> Bool? {
  match text.lower_ascii() {
    "yes" | "y" | "true" | "1" => true
    "no" | "n" | "false" | "0" => false
    else => none
  }
}

// Moves on to the next row that isn't empty. Spreadsheets write an empty one as a line of
// separators.
fn next_row(edit rows: csv.Reader) -> Bool {
  while rows.next() {
    if not rows.row.all(cell => cell.is_blank()) { return true }
  }

  false
}

fn read_headings(edit rows: csv.Reader) -> List<Text>? {
  if not next_row(edit rows) { return none }
  rows.row.map(cell => unicode.trim(cell).lower_ascii())
}

// The separator that splits the headings into the most of the columns. No trial has a say in it, so
// the order of the rows can't matter.
fn separator_of(text: Str) -> csv.Separator {
  separators: List<csv.Separator> = [',', ';', '\t', '|']
  separators.max_by(separator => {
    var rows = csv.reader(text, separator)
    headings = read_headings(edit rows) catch _ { return -1 }
    Column.all.count(column => headings is some(names) and names.has(column.name))
  }) else panic("there are four")
}

// `places` has each column's place in a row, in the order of `Column.all`.
data Layout { width: Size, places: List<Int> }

fn read_layout(edit rows: csv.Reader) -> Layout {
  headings = read_headings(edit rows) else fail Problem.no_trials
  places = Column.all.map(column => {
    if headings.count(heading => heading == column.name) > 1 {
      fail csv.ParseError { line: rows.line, kind: :duplicate_column }
    }

    headings.find(column.name) else fail Problem.missing_column(column)
  })

  Layout { width: headings.size, places }
}

fn Layout.read_cell<T>(self, rows: csv.Reader, column: Column, parse: fn(Str) -> T?) -> T {
  cell = rows.row[@places[Int(column)]]
  parse(unicode.trim(cell)) else fail Problem.bad_cell(rows.line, column, cell)
}

fn Layout.read_trial(self, rows: csv.Reader) -> Trial {
  if rows.row.size != @width {
    fail csv.ParseError { line: rows.line, kind: :wrong_cell_count }
  }

  Trial {
    volunteer: @read_cell(rows, :volunteer, read_name),
    material: @read_cell(rows, :material, read_name),
    height: @read_cell(rows, :height_mm, height.read_rounded),
    tiles: @read_cell(rows, :tiles, text => Tiles.of(try text.to_int())),
    is_right: @read_cell(rows, :correct, read_answer),
  }
}

// The names that have been seen, by a key that ignores case.
type Names { spellings: Map<Text, Text> = Map() }

// Returns the name's key. The spelling that's kept is the first alphabetically, and not the first
// in the file, so that the order of the rows doesn't matter.
fn Names.add(edit self, name: Str) -> Text {
  key = unicode.name_key(name)
  edit spelling = @spellings.get_or_insert(key, name)
  if name < spelling { spelling = name }
  key
}

fn Names.in_order(self) -> List<MapEntry<Text, Text>> {
  @spellings.entry_list().sorted_by(entry => entry.key[..])
}

type Tallies = Map<(Height, Tiles), Tally>

// The trials that have been read so far. `tallies` is keyed by material and volunteer.
type Ledger {
  volunteers: Names = Names {},
  materials: Names = Names {},
  tallies: Map<(Text, Text), Tallies> = Map(),
}

fn Ledger.add(edit self, trial: Trial) {
  pair = (@materials.add(trial.material), @volunteers.add(trial.volunteer))
  empty = Tally { height: trial.height, tiles: trial.tiles }
  edit tally = @tallies.get_or_insert(pair, Map()).get_or_insert((trial.height, trial.tiles), empty)
  if trial.is_right { tally.right += 1 } else { tally.wrong += 1 }
}

fn Ledger.series(self, material: Text, volunteer: Text) -> Series? {
  tallies = try @tallies.get((material, volunteer))
  Series.of(tallies.values().sorted_by(tally => (tally.height, tally.tiles)))
    else panic("a pair has a tally from its first trial on, and they were just sorted")
}

fn Ledger.study(self) -> Study {
  volunteers = @volunteers.in_order()
  materials = @materials.in_order().map(material => Material {
    name: material.value,
    series: volunteers.map(volunteer => @series(material.key, volunteer.key)),
  })

  Study { volunteers: volunteers.map(volunteer => volunteer.value), materials }
}

fn read_ledger(text: Str) -> Ledger {
  var rows = csv.reader(text, separator_of(text)), ledger = Ledger {}
  layout = read_layout(edit rows)
  while next_row(edit rows) { ledger.add(layout.read_trial(rows)) }
  ledger
}

pub fn read_study(text: Str) -> Study {
  ledger = read_ledger(text) catch csv.ParseError(e) { fail Problem.not_csv(e) }
  if ledger.tallies.is_empty() { fail Problem.no_trials }
  ledger.study()
}
