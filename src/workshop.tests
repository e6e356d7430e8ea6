import random
import ./test_files { complaint, list_header }

fn listings_of(text: Str) -> List<Listing> {
  :listed(listings) = read_list(text) else panic("it came from a list")
  listings.values()
}

test "materials are in order of name, ignoring case, with each height once and the lowest first" {
  expect listings_of(list_header + "resin,0.8\nacrylic,1\n Resin ,0.3\nresin,0.80\n") == [
    Listing { material: Name("acrylic"), heights: [1] },
    Listing { material: Name("Resin"), heights: [0.3, 0.8] },
  ]
}

test "a material is found whatever its case, and however its accents were typed" {
  made = read_list(list_header + "Résine,0.3\n")
  expect made.heights_in(Name(each("résine", "RÉSINE", "re\u{301}sine"))) == [0.3]
  expect made.heights_in(Name("resine")) == []
}

test "a spreadsheet's export is read, and the trials' columns mean nothing in it" {
  text = "\u{feff},,\r\ntiles, Height_mm ,Tiles,MATERIAL\r\n\r\nx, 0.3 ,,\"resin\"\r\n,,,,,\r\n"
  expect listings_of(text.replace(",", each(",", ";", "\t", "|")))
    == [Listing { material: Name("resin"), heights: [0.3] }]
}

test "a height is never rounded" {
  expect read_list(list_header + "resin,0.399999").heights_in(Name("resin")) == [0.399999]
  cell = each("0.1234567", "0.30000000000000004", "0", "-1", "", "0.3mm", "nan")
  expect complaint(read_list, list_header + "resin,{cell}")
    == "line 2: height_mm must be a number above 0 with up to six places, such as 0.25, "
      + "but it's \"{cell}\""
}

test "a row that can't be understood is refused, by its line" {
  start = "\n" + list_header + "resin,1\n,\n"
  expect complaint(read_list, start + " ,1") == `line 5: material must be a name, but it's " "`
  expect complaint(read_list, start + "\"resin,1") == "line 5: a quote isn't closed"
  expect complaint(read_list, start + each("resin", "resin,0,3"))
    == "line 5: a row has a different number of cells than the header"
}

test "a list needs each column once, and a line" {
  expect complaint(read_list, "material\nresin")
    == "the first line must name a column called height_mm"
  expect complaint(read_list, "height_mm\n1") == "the first line must name a column called material"
  expect complaint(read_list, "material,height_mm,Material\na,1,b")
    == "line 1: two columns have the same name"
  expect complaint(read_list, each("", "\n", list_header, list_header + ",\n"))
    == "there are no lines that can be made"
}

type Pick = Int where 0 <= it <= 3
data Line { name: Pick, step: Pick }

fn file_of(lines: [Line]) -> Text {
  spellings = ["a", "A", "b", "B"]
  list_header + lines.map(line => "{spellings[line.name]},{line.step + 1}\n").join("")
}

test "a line can be made just if it has a row, in whatever order the rows come" (
  first: Line,
  rest: List<Line>,
  seed: u64,
) {
  var lines = rest + [first], rng = random.new(seed)
  text = file_of(lines)
  for number, material in ["a", "b"] {
    for step in 0..4 {
      expect read_list(text).heights_in(Name(material)).has(height.Millimeters(step + 1))
        == lines.any(line => line.name / 2 == number and line.step == step)
    }
  }

  rng.shuffle(edit lines)
  expect listings_of(file_of(lines + lines)) == listings_of(text)
}

test "any text is read or refused, without a panic" (text: Text) {
  _ = complaint(read_list, text)
  _ = complaint(read_list, list_header + text)
}
