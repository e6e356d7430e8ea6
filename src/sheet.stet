// The rules for reading a CSV file that someone saved from a spreadsheet.
import csv
import unicode

pub table Column | heading: Str | expected: Str {
  volunteer      | "volunteer"  | "a name"
  material       | "material"   | "a name"
  tried_height   | "height_mm"  | "a number above 0, such as 0.25"
  made_height    | "height_mm"  | "a number above 0 with up to six places, such as 0.25"
  tiles          | "tiles"      | "a whole number, 2 or more"
  correct        | "correct"    | "yes or no (or y or n, true or false, 1 or 0)"
}

pub type Problem =
  | not_csv(csv.ParseError)
  | missing_column(Column)
  | bad_cell(line: Int, column: Column, found: Text)
  | hidden_row(line: Int)
  | no_trials
  | no_lines

pub fn Problem.message(self) -> Text {
  match self {
    :not_csv(e) => "line {e.line}: {e.kind.message()}"
    :missing_column(column) => "the first line must name a column called {column.heading}"
    :bad_cell(line, column, found) => {
      "line {line}: {column.heading} must be {column.expected}, but it's \"{found}\""
    }
    :hidden_row(line) => {
      "line {line}: a cell runs over several lines and could hide a row, "
        + "so look for a stray quote mark"
    }
    :no_trials => "there are no trials"
    :no_lines => "there are no lines that can be made"
  }
}

// Spreadsheets write an empty row as a line of separators.
fn is_empty_row(cells: [Text]) -> Bool { cells.all(cell => cell.is_blank()) }

// The first row that isn't empty, and the line where it starts.
data Headings { names: List<Text>, line: Size }

fn headings_of(text: Str, separator: csv.Separator) -> Headings? {
  var rows = csv.reader(text, separator)
  while rows.next() {
    if not is_empty_row(rows.row) {
      names = rows.row.map(cell => unicode.trim(cell).lower_ascii())
      return Headings { names, line: rows.line }
    }
  }

  none
}

// Two stray quote marks make one cell of all that's between them, which is still valid CSV.
fn could_hide_row(cell: Str, separator: csv.Separator, width: Size) -> Bool {
  (cell.has('\n') or cell.has('\r')) and cell.bytes.count(byte => byte == separator) >= width - 1
}

// The separator that splits the headings into the most of the columns. No other row has a say in
// it, so the order of the rows can't matter.
fn separator_of(text: Str, columns: [Column]) -> csv.Separator {
  separators: List<csv.Separator> = [',', ';', '\t', '|']
  separators.max_by(separator => {
    headings = headings_of(text, separator) catch _ { return -1 }
    columns.count(column => headings is some(found) and found.names.has(column.heading))
  }) else panic("there are four")
}

// Returns each column's place in a row, in the order of `Column.all`, or none if it isn't wanted.
fn places_of(wanted: [Column], headings: Headings) -> List<Int?> {
  var places = List<Int?>.filled(Column.all.size, none)
  for column in wanted {
    if headings.names.count(heading => heading == column.heading) > 1 {
      fail csv.ParseError { line: headings.line, kind: :duplicate_column }
    }

    place = headings.names.find(column.heading) else fail Problem.missing_column(column)
    places[Int(column)] = place
  }

  places
}

// The row that `reader` has got to.
pub type Row { reader: read csv.Reader, places: [Int?] }

pub fn Row.read_cell<T>(self, column: Column, parse: fn(Str) -> T?) -> T {
  place = @places[Int(column)] else panic("each_row was given this column")
  cell = @reader.row[place]
  parse(unicode.trim(cell)) else fail Problem.bad_cell(@reader.line, column, cell)
}

// Passes on each row below the headings, apart from the empty ones.
pub fn each_row(text: Str, columns: [Column], handle: fn(Row) fails Problem) {
  separator = separator_of(text, columns)
  var rows = csv.reader(text, separator), places = List<Int?>()
  {
    headings = headings_of(text, separator) else return
    width = headings.names.size

    // This starts at the top, since even a heading or an empty row above it could hide a row.
    while rows.next() {
      if rows.row.any(cell => could_hide_row(cell, separator, width)) {
        fail Problem.hidden_row(rows.line)
      }

      if is_empty_row(rows.row) { continue }
      if rows.row.size != width {
        fail csv.ParseError { line: rows.line, kind: :wrong_cell_count }
      }

      if rows.line == headings.line {
        places = places_of(columns, headings)
      } else {
        handle(Row { reader: rows, places })
      }
    }
  } catch csv.ParseError(e) {
    fail Problem.not_csv(e)
  }
}
