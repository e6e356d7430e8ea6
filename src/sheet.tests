import random
import ./names
import ./test_files { complaint, hidden_row_at, list_header }

const separators: List<Text> = [",", ";", "\t", "|"]

// Like the readers of both files, this refuses one that has no rows.
fn materials_in(text: Str) -> List<Text> {
  var found = List<Text>()
  each_row(
    text,
    [:material, :made_height],
    row => found.push(row.read_cell(:material, names.read_name).spelling),
  )
  if found.is_empty() { fail Problem.no_lines }
  found
}

test "wherever quote marks stray, every row that was typed is read or the file is refused" {
  var rng = random.new(1), accepted = 0
  notes: List<Text> = [`"`, `"faint`, `tile 2"`, `"quoted"`, `""`]
  for _ in 0..3000 {
    (separator, ending) = (separators[rng.below(4)], ["\n", "\r\n", "\n\n"][rng.below(3)])
    typed = List.filled_by(rng.between(1, 5), i => "m{i}")
    var order = List.filled_by(rng.between(3, 5), column => column), file = ""
    rng.shuffle(edit order)
    for at in 0..=typed.size {
      var cells: List<Text> = if at == 0 { ["material", "height_mm"] } else { [typed[at - 1], "1"] }
      for _ in 2..order.size {
        cells.push(if rng.chance(0.4) { notes[rng.below(5)] } else { "" })
      }

      file.add(order.map(column => cells[column]).join(separator) + ending)
    }

    found = materials_in(file) catch _ { continue }
    expect found == typed
    accepted += 1
  }

  expect 500 < accepted < 2500
}

test "a cell is refused just if it has a line break and a row's worth of separators" {
  (separator, line_break) = (separators[each(0..4)], each("", "\n", "\r\n", "\r"))
  (held, is_heading) = (each(0..5), each(false, true))
  cell = "\"a{line_break}{separator.repeat(held)}{",;\t|".replace(separator, "").repeat(4)}\""
  (heading, note, line) = if is_heading { (cell, "", 1) } else { ("", cell, 4) }
  file = "material,height_mm,,HEADING\nresin,1,,\"two\nlines\"\nzinc,1,\"two\nlines\",NOTE\n"
    .replace(",", separator)
    .replace("HEADING", heading)
    .replace("NOTE", note)
  expect complaint(materials_in, file)
    == if line_break != "" and held >= 3 { hidden_row_at(line) } else { "none" }
}

test "such a cell is refused in a row that looks empty, even above the headings" {
  (tidy, blank) = ("material\theight_mm\nresin\t1\n", "\"\n\t\"\n")
  expect complaint(materials_in, tidy + blank) == hidden_row_at(3)
  expect complaint(materials_in, blank + tidy) == hidden_row_at(1)
  expect complaint(materials_in, "\"\n\"\n" + tidy) == "none"
}

test "a stray quote mark is named, and not the missing column or short row that it makes" {
  expect complaint(materials_in, "material,\"height_mm\nresin,1\"\n") == hidden_row_at(1)
  expect complaint(materials_in, list_header + "\"resin,1\nzinc,1\"\n") == hidden_row_at(2)
}

test "such a cell isn't refused if there are no headings, or they can't be read" {
  blank = "\"\n\t\"\n"
  expect complaint(materials_in, blank) == "there are no lines that can be made"
  expect complaint(materials_in, blank + "\"material") == "line 3: a quote isn't closed"
}
