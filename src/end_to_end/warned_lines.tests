// The warnings of lines that someone failed, though those count as serving them.
import random
import server/scenarios { run_command }
import /src/main { report_for, with_tool }
import /src/simulated { Person, answers }
import /src/test_files { rows_answering, trials_header }
import ./reports { lines_starting, no_recommendation, opening_of, printed_heights, saved_report }
import ./studies { tenths }

test "a failed line that counts as serving someone is warned of" with scenarios {
  with_tool(() => {
    study = trials_header + rows_answering("Ann", "resin", answers(4, [(0.1, 60, 0), (0.8, 2, 6)]))
    arguments = "- --heights 0.8"
    printed = report_for(arguments, study)
    expect printed.contains(
      "Warning: Ann missed 6 of 8 trials at 0.8 mm in resin, a height that counts as serving them."
    )
    expect printed == saved_report("warned_lines/one_warning")
  })
}

test "3 misses in 6 get a warning, and 2 in 4 or 3 in 7 don't" with scenarios {
  with_tool(() => {
    study = trials_header
      + rows_answering("Ann", "resin", answers(4, [(0.2, 40, 0), (0.8, 3, 3)]))
      + rows_answering("Bo", "resin", answers(4, [(0.2, 40, 0), (0.8, 2, 2)]))
      + rows_answering("Cy", "resin", answers(4, [(0.2, 40, 0), (0.8, 4, 3)]))
    arguments = "- --heights 0.2,0.8 --resamples 100"
    printed = report_for(arguments, study)
    expect lines_starting(printed, "Warning") == [
      "Warning: Ann missed 3 of 6 trials at 0.8 mm in resin, a height that counts as serving them.",
    ]
    expect printed == saved_report("warned_lines/three_in_six")
  })
}

test "a warning counts all numbers of tiles, even at a height that can't be made" with scenarios {
  with_tool(() => {
    study = trials_header
      + rows_answering("Ann", "resin", answers(4, [(0.2, 40, 0), (0.6, 1, 2)]))
      + rows_answering("Ann", "resin", answers(2, [(0.6, 1, 1)]))
    arguments = "- --heights 0.3,0.5 --resamples 100"
    printed = report_for(arguments, study)
    expect printed.contains(
      "Warning: Ann missed 3 of 5 trials at 0.6 mm in resin, a height that counts as serving them."
    )
    expect printed == saved_report("warned_lines/mixed_tiles")
  })
}

test "misses below a threshold, or with no threshold, get no warning" with scenarios {
  with_tool(() => {
    study = trials_header
      + rows_answering("Ann", "resin", answers(4, [
        (0.1, 2, 6),
        (0.2, 3, 5),
        (0.4, 8, 0),
        (0.8, 8, 0),
      ]))
      + rows_answering("Bo", "resin", answers(4, [(0.4, 2, 6), (0.8, 1, 7)]))
    arguments = "- --heights 0.4,0.8 --share 50 --resamples 100"
    printed = report_for(arguments, study)
    expect not printed.contains("Warning")
    expect printed == saved_report("warned_lines/no_warning")
  })
}

test "warnings go by material, volunteer and height, even with no recommendation" with scenarios {
  with_tool(() => {
    study = trials_header
      + rows_answering("Bo", "resin", answers(4, [(0.2, 40, 0), (0.4, 0, 3)]))
      + rows_answering(
        "Ann",
        "resin",
        answers(4, [(0.2, 60, 0), (0.6, 0, 3), (0.8, 1, 3)]).reversed(),
      )
      + rows_answering("Cy", "resin", answers(4, [(0.8, 2, 6)]))
      + rows_answering("Ann", "paper", answers(4, [(0.3, 40, 0), (0.5, 1, 3)]))
    arguments = "- --heights 0.4,0.8 --share 100 --resamples 100"
    printed = report_for(arguments, study)
    expect opening_of(printed) == [
      no_recommendation,
      "Warning: Ann missed 3 of 3 trials at 0.6 mm in resin, a height that counts as serving them.",
      "Warning: Ann missed 3 of 4 trials at 0.8 mm in resin, a height that counts as serving them.",
      "Warning: Bo missed 3 of 3 trials at 0.4 mm in resin, a height that counts as serving them.",
      "Warning: Ann missed 3 of 4 trials at 0.5 mm in paper, a height that counts as serving them.",
    ]
    expect printed == saved_report("warned_lines/in_order")
  })
}

test "a warning is of the fresh tile, whatever the wear" with scenarios {
  with_tool(() => {
    ann = answers(4, [(0.2, 40, 0), (0.25, 3, 3), (0.4, 16, 0)])
    study = trials_header + rows_answering("Ann", "resin", ann)
    printed = report_for("- --heights {tenths} --wear 0.1", study)
    expect printed.contains(
      "Warning: Ann missed 3 of 6 trials at 0.25 mm in resin, a height that counts as serving them."
    )
    expect printed == saved_report("warned_lines/with_wear")
  })
}

test "a warning writes names and heights as the rest of the report does" with scenarios {
  with_tool(() => {
    study = trials_header
      + "\"A\nnn\",\"Re\tsin\",0.1,4,yes\n".repeat(60)
      + "\"a\nnn\",\"re\tsin\",0.30,4,no\n".repeat(2)
      + "\"a\nnn\",\"re\tsin\",0.30000000000000004,4,no\n"
    expect run_command("- --heights 1 --resamples 20", input: study).stdout.lines()[2]
      == "Warning: A\u{fffd}nn missed 3 of 3 trials at 0.3 mm in Re\u{fffd}sin, "
        + "a height that counts as serving them."
  })
}

// The rule for warnings, by counting the file's rows. The thresholds, and the order of the
// materials and the volunteers, are read from the rest of the report.
fn plain_warnings(study: Str, printed: Str) -> List<Text> {
  var expected = List<Text>()
  paragraphs = printed.split_text("Lowest reliable height for each volunteer in ").list()
  for paragraph in paragraphs[1..] {
    material = paragraph.lines()[0]
    for line in paragraph.lines() {
      (name, some(finding)) = line.cut(':') else continue
      threshold_mm = printed_heights(finding).first() else continue
      for mm in simulated.ladder {
        rows = study.lines().filter(row => row.starts_with("{name},{material},{mm},"))
        missed = rows.count(row => row.ends_with(",no"))
        if F64(mm) >= threshold_mm and missed >= 3 and missed >= rows.size - missed {
          expected.push(
            "Warning: {name} missed {missed} of {rows.size} trials at {F64(mm)} mm in {material}, "
              + "a height that counts as serving them."
          )
        }
      }
    }
  }

  expected
}

test "the printed warnings are those that the file's rows call for, on any panel" with scenarios {
  with_tool(() => {
    var rng = random.new(1), warned = 0
    for _ in 0..40 {
      var rows = List<Text>()
      for material in ["paper", "resin"] {
        for name in ["Ann", "bo", "Cy"] {
          person = Person { half_mm: 0.02 + 0.1 * rng.float() }
          for tiles in [3, 4] {
            if rng.chance(0.3) { continue }
            session = person.uneven_session(tiles, 0.25, edit rng)
            for row in rows_answering(name, material, session).lines() { rows.push(row) }
          }
        }
      }

      rng.shuffle(edit rows)
      study = trials_header + rows.join("\n")
      goal = "--heights 0.2,0.5 --share {rng.between(1, 100)} --reliability {rng.between(50, 90)}"
      result = run_command("- {goal} --resamples 20", input: study)
      expect result.exit_code == 0 and result.stderr == ""

      expected = plain_warnings(study, result.stdout)
      opening = opening_of(result.stdout)
      answer_size = if opening[0] == no_recommendation { 1 } else { 2 }
      expect opening[answer_size..] == expected
      expect result.stdout.count("Warning") == expected.size
      if not expected.is_empty() { warned += 1 }
    }

    expect 10 < warned < 35
  })
}
