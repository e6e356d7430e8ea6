// Runs the real main on a simulated machine, to test its options and exit codes. The tests of what
// it reports are in end_to_end/, with a file for each subject, and they use these helpers too.
import random
import unicode
import server/scenarios { CommandResult, run_command, write_file }
import /src/end_to_end/studies { from_tenths, out_of_eight, six_heights }
import ./simulated { Person, answers }
import ./test_files {
  hidden_row_at, list_header, rows_answering, rows_guessing, rows_never_missing, trials_header,
}

// The machine has a small study in study.csv, and a file that isn't UTF-8 in latin.csv.
pub fn with_tool(scene: fn()) {
  rising =
    "Bob,resin,0.1,4,yes\nBob,resin,0.1,4,no\n".repeat(10) + rows_never_missing("Bob", "resin", 0.4)
  study = trials_header
    + rows_never_missing("Ann", "resin", 0.2)
    + rising
    + rows_guessing("Cy", "resin")
    + rows_never_missing("Ann", "paper", 0.5)
    + "Bob,paper,1,2,yes\n"
  files: [(Str, [u8])] = [("study.csv", study), ("latin.csv", [0xe9])]
  scenarios.run(main, autostart: false, files: files, scene)
}

pub fn run_with_list(list: Str, study: Str, options: Str = "") -> CommandResult {
  write_file("lines.csv", list)
  run_command("- --workshop lines.csv {options}", input: study)
}

fn printed_by(result: CommandResult) -> Text {
  expect result == CommandResult { exit_code: 0, stdout: result.stdout, stderr: "" }
  result.stdout
}

// These three expect the command to succeed, with no message.
pub fn report_for(arguments: Str, input: Str = "") -> Text {
  printed_by(run_command(arguments, input: input))
}

pub fn report_with_list(list: Str, study: Str, options: Str = "") -> Text {
  printed_by(run_with_list(list, study, options))
}

pub fn first_line(arguments: Str, input: Str = "") -> Text {
  report_for(arguments, input).lines()[0]
}

pub fn refusal(message: Str) -> CommandResult {
  CommandResult { exit_code: 2, stderr: "touch-threshold: {message}\n" }
}

test "bad trials exit with 1, and print no report" with scenarios {
  with_tool(() => {
    expect run_command("- --heights 1", input: trials_header + "Ann,resin,1,1,y") == CommandResult {
      exit_code: 1,
      stderr: "touch-threshold: line 2: tiles must be a whole number, 2 or more, but it's \"1\"\n",
    }

    expect run_command("latin.csv --heights 1") == CommandResult {
      exit_code: 1,
      stderr: "touch-threshold: the trials must be saved as UTF-8 text\n",
    }
  })
}

test "a bad command line or a missing file exits with 2" with scenarios {
  with_tool(() => {
    for arguments in [
      "study.csv",
      "--heights 1",
      "missing.csv --heights 1",
      "study.csv --heights 0",
      "study.csv --heights 0.2,",
      "study.csv --heights 0.1234567",
      "study.csv --heights 1 --heights 2",
      "study.csv --heights 1 --share 0",
      "study.csv --heights 1 --share 0.8",
      "study.csv --heights 1 --share 101",
      "study.csv --heights 1 --reliability 49",
      "study.csv --heights 1 --reliability 100",
      "study.csv --heights 1 --resamples 19",
      "study.csv --heights 1 --resamples 1000001",
    ] {
      result = run_command(arguments)
      expect result.exit_code == 2 and result.stdout == "" and result.stderr != ""
    }
  })
}

test "exactly one option gives the heights, and only one file is standard input" with scenarios {
  with_tool(() => {
    study = trials_header + "Ann,resin,0.4,4,yes\n".repeat(6)
    not_one = refusal("give exactly one of --workshop and --heights (see --help)")
    expect run_with_list(list_header + "resin,0.5\n", study, "--heights 0.5") == not_one
    expect run_command("-", input: study) == not_one
    expect run_command("- --workshop -", input: study)
      == refusal("TRIALS and --workshop can't both be - (see --help)")
  })
}

test "a bad list exits with 2, even if the trials are wrong too" with scenarios {
  with_tool(() => {
    study = trials_header + "Ann,resin,0.4,4,yes\n".repeat(6) + each("", "Ann,resin,0.4,4,maybe\n")
    expect run_with_list(list_header + "resin,0.5\nacrylic,0.1234567\n", study) == refusal(
      "the workshop's list: line 3: height_mm must be a number above 0 with up to six places, "
        + `such as 0.25, but it's "0.1234567"`
    )
    expect run_with_list(list_header, study)
      == refusal("the workshop's list: there are no lines that can be made")
    expect run_command("- --workshop latin.csv", input: study)
      == refusal("the workshop's list: it must be saved as UTF-8 text")
    expect run_command("- --workshop missing.csv", input: study)
      == refusal(`the workshop's list: "missing.csv": no such file or folder`)
  })
}

test "a wear that isn't a number from 0 up, with up to six places, is refused" with scenarios {
  with_tool(() => {
    study = trials_header + "Ann,resin,0.2,4,yes\n".repeat(8)
    for wear in ["-0.1", "0.1234567", "-0.0000001", "0.1mm", "0,1", "nan", "inf", "1e300"] {
      expect run_command("- --heights 0.2,0.3,0.4 --wear {wear}", input: study) == refusal(
        "--wear must be a number from 0 up in mm, with up to six places, as in 0.1 (see --help)"
      )
    }

    for wear in ["--wear", "--wear=", "--wear -x", "--wear 0.1 --wear 0.1"] {
      result = run_command("- --heights 1 {wear}", input: study)
      expect result.exit_code == 2 and result.stdout == "" and result.stderr.contains("--wear")
    }
  })
}

test "the help has --wear and its default" with scenarios {
  with_tool(() => {
    expect run_command("--help").stdout
      .lines()
      .has(
        "  --wear MM              the height that a line will lose while it's on show (0 by default)"
      )
  })
}

const example: Str = embed "../examples/trials.csv"

test "a capital letter in a name doesn't change the safer line" with scenarios {
  with_tool(() => {
    study = each(
      example.replace("Dana", "dana"),
      example.replace("Amara,resin", "Amara,Resin"),
      "{example}",
    )
    expect run_command("- --heights {six_heights} --share 70", input: study).stdout.lines()[1]
      == "That meets the goal in 63% of resamples. To get to 95%, use 0.8 mm."
  })
}

// Writes the letters of about half of the rows in any case.
fn recased(file: Str, edit rng: random.Rng) -> Text {
  var written = ""
  for row in file.lines() {
    capitals = [0.0, 0.0, 0.5, 1.0][rng.below(4)]
    for letter in row.chars {
      written.add(if rng.chance(capitals) { unicode.upper("{letter}") } else { "{letter}" })
    }

    written.add("\n")
  }

  written
}

test "reports differ only in spelling, whatever the case of the names" with scenarios {
  with_tool(() => {
    var rng = random.new(1)
    for seed in 0..20 {
      var study: Text = trials_header, list: Text = list_header
      for material in ["paper", "résine", "weißblech"] {
        list.add("{material},0.4\n{material},{from_tenths(rng.between(5, 9))}\n")
        for name in ["ann", "bo", "émile", "νίκος"] {
          person = Person { half_mm: 0.1 + 0.15 * rng.float() }
          study.add(rows_answering(name, material, person.session(4, 3, edit rng)))
        }
      }

      options = "--share 75 --resamples 20 --seed {seed}"
      plain = run_with_list(list, study, options).stdout
      mixed = run_with_list(recased(list, edit rng), recased(study, edit rng), options).stdout
      expect mixed != plain
      expect unicode.fold_full(mixed) == unicode.fold_full(plain)
    }
  })
}

test "names in any case get lower-case draws, and each volunteer their own" with scenarios {
  with_tool(() => {
    session = answers(4, [(0.1, 1, 3), (0.2, 3, 1), (0.4, 4, 0), (0.8, 4, 0)])
    names: List<Text> = ["ANN", "bo", "Cy", "DI", "ed", "Flo"]
    study = trials_header + names.map(name => rows_answering(name, "RESIN", session)).join("")
    arguments = "- --heights 0.4,0.8 --share 100 --resamples 100 --seed 7"
    expect run_command(arguments, input: study) == CommandResult {
      stdout: """
        Recommendation: 0.4 mm in RESIN. It serves 6 of 6 volunteers.
        That meets the goal in 32% of resamples. To get to 95%, use 0.8 mm.

        The goal is to serve 100% of the volunteers, which takes 6 of 6.
        Served means feeling the line 90% of the time, apart from guesses and slips.
        The workshop can make 0.4 mm, 0.8 mm.
        A range is the middle 90% of 100 resamples of the trials, with seed 7.

        Materials, best first
        RESIN: 0.4 mm, which serves 6 of 6 volunteers.
          That meets the goal in 32% of resamples. To get to 95%, use 0.8 mm.
          The goal takes 0.3 mm. Range 0.315 mm to 0.752 mm.
          The range misses the estimate, so treat both with caution.

        Lowest reliable height for each volunteer in RESIN
        ANN: 0.3 mm. Feels 0.177 mm half the time, and slips on 2% of trials.
          Range 0.17 mm to 0.513 mm. 12 of 16 right, from 0.1 mm to 0.8 mm.
        bo: 0.3 mm. Feels 0.177 mm half the time, and slips on 2% of trials.
          Range 0.192 mm to 0.486 mm. 12 of 16 right, from 0.1 mm to 0.8 mm.
        Cy: 0.3 mm. Feels 0.177 mm half the time, and slips on 2% of trials.
          Range 0.19 mm to 0.544 mm. 12 of 16 right, from 0.1 mm to 0.8 mm.
        DI: 0.3 mm. Feels 0.177 mm half the time, and slips on 2% of trials.
          Range 0.17 mm to 0.519 mm. 12 of 16 right, from 0.1 mm to 0.8 mm.
        ed: 0.3 mm. Feels 0.177 mm half the time, and slips on 2% of trials.
          Range 0.183 mm to 0.539 mm. 12 of 16 right, from 0.1 mm to 0.8 mm.
        Flo: 0.3 mm. Feels 0.177 mm half the time, and slips on 2% of trials.
          Range 0.179 mm to 0.487 mm. 12 of 16 right, from 0.1 mm to 0.8 mm.

        """,
    }
  })
}

test "the report on the example, with two of its names in another case" with scenarios {
  with_tool(() => {
    study = example.replace("Dana", "dana").replace("correct\nAmara,resin", "correct\nAmara,Resin")
    expect run_command("- --heights {six_heights} --share 70", input: study) == CommandResult {
      stdout: """
        Recommendation: 0.4 mm in Resin. It serves 5 of 7 volunteers.
        That meets the goal in 63% of resamples. To get to 95%, use 0.8 mm.

        The goal is to serve 70% of the volunteers, which takes 5 of 7.
        Served means feeling the line 90% of the time, apart from guesses and slips.
        The workshop can make 0.2 mm, 0.3 mm, 0.4 mm, 0.5 mm, 0.6 mm, 0.8 mm.
        A range is the middle 90% of 1000 resamples of the trials, with seed 1.

        Materials, best first
        Resin: 0.4 mm, which serves 5 of 7 volunteers.
          That meets the goal in 63% of resamples. To get to 95%, use 0.8 mm.
          The goal takes 0.347 mm. Range 0.22 mm to 0.612 mm.
        swell paper: 0.6 mm, which serves 6 of 7 volunteers.
          That meets the goal in 84% of resamples. To get to 95%, use 0.8 mm.
          The goal takes 0.505 mm. Range 0.363 mm to 0.688 mm.
          Takes a taller line than Resin in 80% of resamples, and a lower one in 19%.

        Lowest reliable height for each volunteer in Resin
        Amara: 0.16 mm. Feels their lowest line at least half the time, and slips on 3% of trials.
          Range 0.1 mm to 0.463 mm. 27 of 30 right, from 0.1 mm to 0.8 mm.
        Ben: 0.347 mm. Feels 0.179 mm half the time, and slips on 2% of trials.
          Range 0.195 mm to not reached. 23 of 30 right, from 0.1 mm to 0.8 mm.
        Chen: 0.177 mm. Feels 0.112 mm half the time, and slips on 1% of trials.
          Range 0.121 mm to 0.236 mm. 27 of 30 right, from 0.1 mm to 0.8 mm.
        dana: 0.544 mm. Feels 0.29 mm half the time, and slips on 2% of trials.
          Range 0.293 mm to not reached. 18 of 30 right, from 0.1 mm to 0.8 mm.
        Eli: not served, never reached reliable detection.
          Not reached in nearly all resamples. 8 of 30 right, from 0.1 mm to 0.8 mm.
        Farah: 0.191 mm. Feels 0.127 mm half the time, and slips on 1% of trials.
          Range 0.134 mm to 0.251 mm. 26 of 30 right, from 0.1 mm to 0.8 mm.
        Gus: 0.18 mm. Feels 0.112 mm half the time, and slips on 3% of trials.
          Range 0.119 mm to 0.526 mm. 26 of 30 right, from 0.1 mm to 0.8 mm.

        Lowest reliable height for each volunteer in swell paper
        Amara: 0.393 mm. Feels 0.246 mm half the time, and slips on 2% of trials.
          Range 0.277 mm to 0.574 mm. 22 of 30 right, from 0.1 mm to 0.8 mm.
        Ben: 0.387 mm. Feels 0.249 mm half the time, and slips on 2% of trials.
          Range 0.281 mm to 0.572 mm. 21 of 30 right, from 0.1 mm to 0.8 mm.
        Chen: 0.566 mm. Feels 0.306 mm half the time, and slips on 2% of trials.
          Range 0.325 mm to not reached. 19 of 30 right, from 0.1 mm to 0.8 mm.
        dana: 0.505 mm. Feels 0.31 mm half the time, and slips on 2% of trials.
          Range 0.301 mm to not reached. 17 of 30 right, from 0.1 mm to 0.8 mm.
        Eli: not served, never reached reliable detection.
          Not reached in nearly all resamples. 4 of 30 right, from 0.1 mm to 0.8 mm.
        Farah: 0.16 mm. Feels their lowest line at least half the time, and slips on 3% of trials.
          Range 0.1 mm to 0.474 mm. 27 of 30 right, from 0.1 mm to 0.8 mm.
        Gus: 0.131 mm. Feels their lowest line at least half the time, and slips on 1% of trials.
          Range 0.1 mm to 0.193 mm. 29 of 30 right, from 0.1 mm to 0.8 mm.

        """,
    }
  })
}

const noted_header = "volunteer,material,height_mm,tiles,correct,notes\n"

// Adds a column of notes, which is empty but for these trials. The first trial is number 1.
fn with_notes(study: Str, notes: [(Int, Str)]) -> Text {
  var noted: Text = noted_header
  for i, row in study.lines()[1..] {
    note = notes.first_where(((trial, _)) => trial == i + 1)
    noted.add("{row},{note?.1 else ""}\n")
  }

  noted
}

const ann_alone = trials_header + out_of_eight("Ann", "resin", [2, 7, 8, 8])

test "quote marks that would lose trials exit with 1" with scenarios {
  with_tool(() => {
    (study, line) = each(
      (with_notes(ann_alone, [(10, "faint"), (11, `"`), (12, `"`)]), 12),
      (with_notes(example, [(3, `"faint`), (200, `tile 2"`)]), 4),
    )
    expect run_command("- --heights {six_heights}", input: study)
      == CommandResult { exit_code: 1, stderr: "touch-threshold: {hidden_row_at(line)}\n" }
  })
}

test "quote marks that would lose a workshop's line exit with 2" with scenarios {
  with_tool(() => {
    list = "material;height_mm;notes\nresin;0.8;new mold\nresin;0.5;\"\nresin;0.3;\"\n"
    expect run_with_list(list, ann_alone) == refusal("the workshop's list: {hidden_row_at(3)}")
  })
}

test "notes that couldn't hide a row change nothing" with scenarios {
  with_tool(() => {
    study = with_notes(ann_alone, [
      (11, "\"slow, unsure, tired,\ncold hands, rested\""),
      (12, `"a, b, c, d, e, f, g"`),
    ])
    result = run_command("- --heights {six_heights}", input: study)
    expect result == run_command("- --heights {six_heights}", input: ann_alone)
    expect result.stdout.lines()[..2] == [
      "Recommendation: 0.3 mm in resin. It serves 1 of 1 volunteer.",
      "That meets the goal in 86% of resamples. To get to 95%, use 0.4 mm.",
    ]
  })
}
