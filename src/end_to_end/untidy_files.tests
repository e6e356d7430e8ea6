// Files with notes, stray quote marks and the other things that a spreadsheet leaves in them.
import server/scenarios { CommandResult, run_command, write_file }
import /src/main { refusal, report_for, run_with_list, with_tool }
import /src/test_files { hidden_row_at, trials_header }
import ./reports { saved_report }
import ./studies { example, out_of_eight, six_heights }

const ann_alone = trials_header + out_of_eight("Ann", "resin", [2, 7, 8, 8])
const noted_header = "volunteer,material,height_mm,tiles,correct,notes\n"

test "an untidy export gives the same report as a tidy file" with scenarios {
  with_tool(() => {
    (yes, no) = (["TRUE", "y", "1", "Yes"], ["False", "N", "0", "no"])
    var export = "\u{feff}||||\r\nCorrect|Note| Tiles |Height_mm|MATERIAL|Volunteer|note\r\n"
    for i, row in ann_alone.lines()[1..] {
      answer = if row.ends_with("yes") { yes[i % 4] } else { no[i % 4] }
      note = if i == 5 { "cold, tired; slow" } else { "" }
      mm = ["0.1", ["0.2", "0.20000000000000004"][i % 2], "0.4", "0.8"][i / 8]
      name = if i % 5 == 0 { " Ann " } else { "Ann" }
      if i == 16 { export.add("||||||\r\n\r\n") }
      export.add("{answer}|{note}|4|{mm}|resin|{name}|\r\n")
    }

    write_file("trials.csv", export)
    printed = report_for("trials.csv --heights 0.2,0.3,0.4")
    expect printed == report_for("- --heights 0.2,0.3,0.4", ann_alone)
    expect printed == saved_report("untidy_files/export")
  })
}

// Adds a column of notes, which is empty but for these trials. The first trial is number 1.
fn with_notes(study: Str, notes: [(Int, Str)]) -> Text {
  var noted: Text = noted_header
  for i, row in study.lines()[1..] {
    note = notes.first_where(((trial, _)) => trial == i + 1)
    noted.add("{row},{note?.1 else ""}\n")
  }

  noted
}

test "quote marks that would lose trials exit with 1" with scenarios {
  with_tool(() => {
    (study, line) = each(
      (with_notes(ann_alone, [(10, "faint"), (11, `"`), (12, `"`)]), 12),
      (with_notes(example, [(3, `"faint`), (200, `tile 2"`)]), 4),
    )
    expect run_command("- --heights {six_heights}", input: study)
      == CommandResult { exit_code: 1, stderr: "touch-threshold: {hidden_row_at(line)}\n" }
  })
}

test "quote marks that would lose a workshop's line exit with 2" with scenarios {
  with_tool(() => {
    list = "material;height_mm;notes\nresin;0.8;new mold\nresin;0.5;\"\nresin;0.3;\"\n"
    expect run_with_list(list, ann_alone) == refusal("the workshop's list: {hidden_row_at(3)}")
  })
}

test "notes that couldn't hide a row change nothing" with scenarios {
  with_tool(() => {
    study = with_notes(ann_alone, [
      (11, "\"slow, unsure, tired,\ncold hands, rested\""),
      (12, `"a, b, c, d, e, f, g"`),
    ])
    result = run_command("- --heights {six_heights}", input: study)
    expect result == run_command("- --heights {six_heights}", input: ann_alone)
    expect result.stdout.lines()[..2] == [
      "Recommendation: 0.3 mm in resin. It serves 1 of 1 volunteer.",
      "That meets the goal in 86% of resamples. To get to 95%, use 0.4 mm.",
    ]
  })
}
