// Runs the real main on a simulated machine, to test its options and exit codes. The tests of what
// it reports are in end_to_end/, with a file for each subject, and they use these helpers too.
import server/scenarios { CommandResult, run_command, write_file }
import ./test_files { list_header, rows_guessing, rows_never_missing, trials_header }

// The machine has a small study in study.csv, and a file that isn't UTF-8 in latin.csv.
pub fn with_tool(scene: fn()) {
  rising =
    "Bob,resin,0.1,4,yes\nBob,resin,0.1,4,no\n".repeat(10) + rows_never_missing("Bob", "resin", 0.4)
  study = trials_header
    + rows_never_missing("Ann", "resin", 0.2)
    + rising
    + rows_guessing("Cy", "resin")
    + rows_never_missing("Ann", "paper", 0.5)
    + "Bob,paper,1,2,yes\n"
  files: [(Str, [u8])] = [("study.csv", study), ("latin.csv", [0xe9])]
  scenarios.run(main, autostart: false, files: files, scene)
}

pub fn run_with_list(list: Str, study: Str, options: Str = "") -> CommandResult {
  write_file("lines.csv", list)
  run_command("- --workshop lines.csv {options}", input: study)
}

fn printed_by(result: CommandResult) -> Text {
  expect result == CommandResult { exit_code: 0, stdout: result.stdout, stderr: "" }
  result.stdout
}

// These three expect the command to succeed, with no message.
pub fn report_for(arguments: Str, input: Str = "") -> Text {
  printed_by(run_command(arguments, input: input))
}

pub fn report_with_list(list: Str, study: Str, options: Str = "") -> Text {
  printed_by(run_with_list(list, study, options))
}

pub fn first_line(arguments: Str, input: Str = "") -> Text {
  report_for(arguments, input).lines()[0]
}

pub fn refusal(message: Str) -> CommandResult {
  CommandResult { exit_code: 2, stderr: "touch-threshold: {message}\n" }
}

test "the help has --wear and its default" with scenarios {
  with_tool(() => {
    expect run_command("--help").stdout
      .lines()
      .has(
        "  --wear MM              the height that a line will lose while it's on show (0 by default)"
      )
  })
}

test "a bad command line or a missing file exits with 2" with scenarios {
  with_tool(() => {
    for arguments in [
      "study.csv",
      "--heights 1",
      "missing.csv --heights 1",
      "study.csv --heights 0",
      "study.csv --heights 0.2,",
      "study.csv --heights 0.1234567",
      "study.csv --heights 1 --heights 2",
      "study.csv --heights 1 --share 0",
      "study.csv --heights 1 --share 0.8",
      "study.csv --heights 1 --share 101",
      "study.csv --heights 1 --reliability 49",
      "study.csv --heights 1 --reliability 100",
      "study.csv --heights 1 --resamples 19",
      "study.csv --heights 1 --resamples 1000001",
    ] {
      result = run_command(arguments)
      expect result.exit_code == 2 and result.stdout == "" and result.stderr != ""
    }
  })
}

test "exactly one option gives the heights, and only one file is standard input" with scenarios {
  with_tool(() => {
    study = trials_header + "Ann,resin,0.4,4,yes\n".repeat(6)
    not_one = refusal("give exactly one of --workshop and --heights (see --help)")
    expect run_with_list(list_header + "resin,0.5\n", study, "--heights 0.5") == not_one
    expect run_command("-", input: study) == not_one
    expect run_command("- --workshop -", input: study)
      == refusal("TRIALS and --workshop can't both be - (see --help)")
  })
}

test "a wear that isn't a number from 0 up, with up to six places, is refused" with scenarios {
  with_tool(() => {
    study = trials_header + "Ann,resin,0.2,4,yes\n".repeat(8)
    for wear in ["-0.1", "0.1234567", "-0.0000001", "0.1mm", "0,1", "nan", "inf", "1e300"] {
      expect run_command("- --heights 0.2,0.3,0.4 --wear {wear}", input: study) == refusal(
        "--wear must be a number from 0 up in mm, with up to six places, as in 0.1 (see --help)"
      )
    }

    for wear in ["--wear", "--wear=", "--wear -x", "--wear 0.1 --wear 0.1"] {
      result = run_command("- --heights 1 {wear}", input: study)
      expect result.exit_code == 2 and result.stdout == "" and result.stderr.contains("--wear")
    }
  })
}

test "bad trials exit with 1, and print no report" with scenarios {
  with_tool(() => {
    expect run_command("- --heights 1", input: trials_header + "Ann,resin,1,1,y") == CommandResult {
      exit_code: 1,
      stderr: "touch-threshold: line 2: tiles must be a whole number, 2 or more, but it's \"1\"\n",
    }

    expect run_command("latin.csv --heights 1") == CommandResult {
      exit_code: 1,
      stderr: "touch-threshold: the trials must be saved as UTF-8 text\n",
    }
  })
}

test "a bad list exits with 2, even if the trials are wrong too" with scenarios {
  with_tool(() => {
    study = trials_header + "Ann,resin,0.4,4,yes\n".repeat(6) + each("", "Ann,resin,0.4,4,maybe\n")
    expect run_with_list(list_header + "resin,0.5\nacrylic,0.1234567\n", study) == refusal(
      "the workshop's list: line 3: height_mm must be a number above 0 with up to six places, "
        + `such as 0.25, but it's "0.1234567"`
    )
    expect run_with_list(list_header, study)
      == refusal("the workshop's list: there are no lines that can be made")
    expect run_command("- --workshop latin.csv", input: study)
      == refusal("the workshop's list: it must be saved as UTF-8 text")
    expect run_command("- --workshop missing.csv", input: study)
      == refusal(`the workshop's list: "missing.csv": no such file or folder`)
  })
}

test "a bad trial after good ones stops the run, but an empty list is named first" with scenarios {
  with_tool(() => {
    study = trials_header + "Ann,resin,0.4,4,yes\n".repeat(6) + "Ann,resin,0.4,1,yes\n"
    expect run_command("- --heights 0.4", input: study) == CommandResult {
      exit_code: 1,
      stderr: "touch-threshold: line 8: tiles must be a whole number, 2 or more, but it's \"1\"\n",
    }

    expect run_with_list(list_header + ",\n", study)
      == refusal("the workshop's list: there are no lines that can be made")
  })
}

test "a missing file of trials is named" with scenarios {
  with_tool(() => {
    expect run_command("missing.csv --heights 1")
      == refusal(`"missing.csv": no such file or folder`)
  })
}
