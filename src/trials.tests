import random
import ./test_files { complaint, trials_header }

test "trials are tallied by material, volunteer, height and tiles" {
  study = read_study(
    trials_header + """
      Bo,resin,0.4,2,yes
      Ann,resin,0.40,3,no
      Ann,resin,0.2,3,1
      Ann,resin,0.4,3,TRUE
      Ann,resin,0.4,2,n
      Bo,paper,1,4,0
      """
  )
  expect study.volunteers == [Name("Ann"), Name("Bo")]
  expect study.materials.map(material => material.name.spelling) == ["paper", "resin"]
  expect study.materials[0].series[0] is none
  expect study.materials[0].series[1] == [Tally { height: 1, tiles: 4, wrong: 1 }]
  expect study.materials[1].series[0] == [
    Tally { height: 0.2, tiles: 3, right: 1 },
    Tally { height: 0.4, tiles: 2, wrong: 1 },
    Tally { height: 0.4, tiles: 3, right: 1, wrong: 1 },
  ]
}

test "a name is the same whatever its case and the spaces around it" {
  study = read_study(trials_header + "émile,resin,1,2,y\n Émile ,RESIN,1,2,y\n")
  expect study.volunteers == [Name("Émile")]
  expect study.materials.size == 1
}

test "a spreadsheet's export is read, with its own order of columns" {
  plain = read_study(trials_header + "Ann,resin,0.5,2,y\n")
  expect read_study(
    "\u{feff}Correct;Tiles;Note; Height_mm;Material;Volunteer\r\n"
      + "y;2;\"tired; cold\";0.5;resin;Ann\r\n;;;;;\r\n"
  ) == plain
}

test "a row that can't be understood is refused, by its line" {
  start = trials_header + "Ann,resin,1,2,y\n"
  expect complaint(read_study, start + " ,resin,1,2,y")
    == `line 3: volunteer must be a name, but it's " "`
  expect complaint(read_study, start + "Ann,,1,2,y")
    == `line 3: material must be a name, but it's ""`
  expect complaint(read_study, start + "Ann,resin,0,2,y")
    == `line 3: height_mm must be a number above 0, such as 0.25, but it's "0"`
  expect complaint(read_study, start + "Ann,resin,1,1,y")
    == `line 3: tiles must be a whole number, 2 or more, but it's "1"`
  expect complaint(read_study, start + "Ann,resin,1,2,")
    == `line 3: correct must be yes or no (or y or n, true or false, 1 or 0), but it's ""`
  expect complaint(read_study, start + "Ann,resin,0,5,2,y").starts_with("line 3: ")
  expect complaint(read_study, start + "\"Ann,resin,1,2,y") == "line 3: a quote isn't closed"
}

test "a file needs every column and a trial" {
  expect complaint(read_study, "volunteer,material,height_mm,correct\nAnn,resin,1,y")
    == "the first line must name a column called tiles"
  expect complaint(read_study, each("", "\n", trials_header)) == "there are no trials"
}

type Pick = Int where 0 <= it <= 2
data Row { volunteer: Pick, material: Pick, step: Pick, extra_tiles: Pick, is_right: Bool }

fn file_of(rows: [Row]) -> Text {
  volunteers = ["ann", "Ann", "Bob"]
  lines = rows.map(row => {
    "{volunteers[row.volunteer]},m{row.material},{row.step + 1},{row.extra_tiles + 2},{row.is_right}\n"
  })

  trials_header + lines.join("")
}

test "every trial counts once, in whatever order the rows come" (first: Row, rest: List<Row>) {
  rows = rest + [first]
  study = read_study(file_of(rows))
  expect read_study(file_of(rows.reversed())) == study

  var tallies = List<Tally>()
  for material in study.materials {
    for tried in material.series {
      if tried is some(series) { tallies.extend(series) }
    }
  }

  expect trial_count(tallies) == rows.size
  expect tallies.sum(tally => tally.right) == rows.count(row => row.is_right)
}

test "each trial is counted for its own volunteer, material, height and tiles" (
  first: Row,
  rest: List<Row>,
  seed: u64,
) {
  var rows = rest + [first], rng = random.new(seed)
  study = read_study(file_of(rows))
  for material in study.materials {
    for i, tried in material.series {
      is_bob = study.volunteers[i].spelling == "Bob"
      theirs = rows.filter(
        row => "m{row.material}" == material.name.spelling and (row.volunteer == 2) == is_bob
      )
      expect (tried is none) == theirs.is_empty()
      series = tried else continue
      expect trial_count(series) == theirs.size
      for tally in series {
        same = theirs.filter(
          row => height.Millimeters(row.step + 1) == tally.height
            and row.extra_tiles + 2 == tally.tiles
        )
        expect tally.right == same.count(row => row.is_right)
        expect tally.wrong == same.count(row => not row.is_right)
      }
    }
  }

  rng.shuffle(edit rows)
  expect read_study(file_of(rows)) == study
}

test "each separator is read, and the others in a cell don't confuse it" {
  separator = each(",", ";", "\t", "|")
  others = ",;\t|".replace(separator, "").repeat(9)
  rows = [
    "volunteer,material,height_mm,tiles,correct,note\n",
    "Ann,resin,0.5,2,y,NOTE\n".repeat(30),
  ]
  expect read_study(rows.join("").replace(",", separator).replace("NOTE", others))
    == read_study(trials_header + "Ann,resin,0.5,2,y\n".repeat(30))
}

test "a column that's named twice is refused, since either could be meant" {
  expect complaint(
    read_study,
    "volunteer,material,height_mm,tiles,correct,Correct\nAnn,resin,1,2,y,n",
  ) == "line 1: two columns have the same name"
}

test "every way to write an answer" {
  expect read_answer(each("yes", "Y", "True", "1")) == true
  expect read_answer(each("NO", "n", "false", "0")) == false
  expect read_answer(each("2", "yes?", "maybe")) is none
}

test "any text is read or refused, without a panic" (text: Text) {
  _ = complaint(read_study, text)
  _ = complaint(read_study, trials_header + text)
}

test "a series can't be empty or out of order" {
  (low, tall) = (Tally { height: 0.2, tiles: 2 }, Tally { height: 0.4, tiles: 2 })
  expect Series.of([low, low, tall]) is not none
  expect Series.of([tall, low]) is none
  expect Series.of([]) is none
}

test "commas in the notes don't make a file unreadable in one order of its rows" {
  heading =
    "volunteer;material;height_mm;tiles;correct;note (cold, tired, wet, dry, left, right, etc.)\n"
  (noted, plain) = ("Ann;resin;1;4;y;cold, tired\n".repeat(20), "Ann;resin;1;4;y;\n")
  expect complaint(read_study, heading + plain + noted) == "none"
  expect complaint(read_study, heading + noted + plain) == "none"
}

test "other columns are ignored, even two with the same name" {
  expect complaint(
    read_study,
    "volunteer,note,material,height_mm,tiles,correct,Note\nAnn,a,resin,1,2,y,b",
  ) == "none"
}

test "an empty row is ignored, however wide it is, and above the headings too" {
  (empty, row) = (each(" \n", ",,\n", ",,,,\n", ",,,,,,\n"), "Ann,resin,1,2,y\n")
  expect complaint(read_study, trials_header + row + empty) == "none"
  expect complaint(read_study, empty + trials_header + row) == "none"
}

// Writes the same trials as a person's spreadsheet might: with any separator, the columns in any
// order among others, and empty rows anywhere.
fn untidy(tidy: Str, edit rng: random.Rng) -> Text {
  separator = [",", ";", "\t", "|"][rng.below(4)]
  notes: List<Text> = [
    "",
    "note",
    "Note",
    "\"a{separator}b\"",
    ",;\t|".replace(separator, "").repeat(9),
  ]
  var order = List.filled_by(5 + rng.below(4), column => column), file = ""
  rng.shuffle(edit order)
  for line in tidy.lines() {
    while rng.chance(0.2) {
      file.add(" ".repeat(rng.below(2)) + separator.repeat(rng.below(9)) + "\n")
    }

    cells = line.split(',').map(cell => "{cell}")
    var row = List<Text>()
    for column in order {
      row.push(if column < 5 { cells[column] } else { notes[rng.below(5)] })
    }

    file.add(row.join(separator) + "\n")
  }

  file
}

test "only the trials in a file decide what's read from it" (
  first: Row,
  rest: List<Row>,
  seed: u64,
) {
  var rng = random.new(seed)
  tidy = file_of(rest + [first])
  expect read_study(untidy(tidy, edit rng)) == read_study(tidy)
}

test "a row with too few cells or too many is refused, even if its trial could be read" {
  start = "volunteer,material,height_mm,tiles,correct,note\n"
  expect complaint(read_study, start + each("Ann,resin,1,2,y", "Ann,resin,1,2,y,a,b", "Ann"))
    == "line 2: a row has a different number of cells than the header"
}

test "a missing column is named, whatever the separator and the quotes" {
  separator = each(",", ";", "\t", "|")
  expect complaint(
    read_study,
    `"volunteer","material","height_mm","correct"`.replace(",", separator),
  ) == "the first line must name a column called tiles"
  expect complaint(read_study, `"a","b"`.replace(",", separator))
    == "the first line must name a column called volunteer"
}
