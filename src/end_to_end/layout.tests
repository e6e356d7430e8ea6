// The report's paragraphs, and their order.
import server/scenarios { CommandResult, run_command }
import /src/main { first_line, report_for, with_tool }
import /src/test_files { rows_guessing, rows_never_missing, trials_header }
import ./reports { saved_report }

test "the whole report" with scenarios {
  with_tool(() => {
    expect run_command("study.csv --heights 0.6,0.2,0.40,0.4 --share 60") == CommandResult {
      stdout: """
        Recommendation: 0.4 mm in resin. It serves 2 of 3 volunteers.
        That meets the goal in 99% of resamples.

        The goal is to serve 60% of the volunteers, which takes 2 of 3.
        Served means feeling the line 90% of the time, apart from guesses and slips.
        The workshop can make 0.2 mm, 0.4 mm, 0.6 mm.
        A range is the middle 90% of 1000 resamples of the trials, with seed 1.

        Materials, best first
        resin: 0.4 mm, which serves 2 of 3 volunteers.
          That meets the goal in 99% of resamples.
          The goal takes 0.205 mm. Range 0.2 mm to 0.302 mm.
        paper: none. The tallest height, 0.6 mm, serves 1 of 3 volunteers.
          Too few reached reliable detection for any height to do. Not reached in nearly all resamples.
          Counted as not served because they didn't try it: 1.
          Takes a taller line than resin in 99% of resamples, and a lower one in 0%.

        Lowest reliable height for each volunteer in resin
        Ann: 0.2 mm, the lowest that they tried.
          Range 0.2 mm to 0.2 mm. 20 of 20 right, at 0.2 mm.
        Bob: 0.205 mm. Feels 0.119 mm half the time, and slips on 1% of trials.
          Range 0.137 mm to 0.302 mm. 30 of 40 right, from 0.1 mm to 0.4 mm.
        Cy: not served, never reached reliable detection.
          Not reached in nearly all resamples. 10 of 20 right, at 1 mm.

        Lowest reliable height for each volunteer in paper
        Ann: 0.5 mm, the lowest that they tried.
          Range 0.5 mm to 0.5 mm. 20 of 20 right, at 0.5 mm.
        Bob: not served, too few right answers to rule out luck.
          Not reached in nearly all resamples. 1 of 1 right, at 1 mm.
        Cy: not served, didn't try it.

        """,
    }
  })
}

test "a report on three materials, with every option changed" with scenarios {
  // Ann's answers on wood are only just good enough, so many resamples leave her unserved.
  study = trials_header
    + rows_never_missing("Ann", "resin", 0.2)
    + "Ann,wood,0.6,3,yes\n".repeat(18)
    + "Ann,wood,0.6,3,no\n".repeat(2)
    + rows_never_missing("Ann", "paper", 0.8)
    + rows_guessing("\"B\nob\"", "resin")
    + rows_guessing("Cy", "resin")

  with_tool(() => {
    arguments = "- --heights 0.2,0.6,0.8 --share 33 --reliability 85 --resamples 50 --seed 7"
    printed = report_for(arguments, study)
    expect printed.lines().has("The goal is to serve 33% of the volunteers, which takes 1 of 3.")
    expect printed.contains(
      "Served means feeling the line 85% of the time, apart from guesses and slips."
    )
    expect printed.lines().has("The workshop can make 0.2 mm, 0.6 mm, 0.8 mm.")
    expect printed.contains("A range is the middle 90% of 50 resamples of the trials, with seed 7.")
    expect printed == saved_report("layout/three_materials")
  })
}

test "trials can come from standard input, and a name can't break a line" with scenarios {
  with_tool(() => {
    expect first_line(
      "- --heights 1",
      trials_header + rows_never_missing("Ann", "\"re\nsin\"", 0.5),
    ) == "Recommendation: 1 mm in re\u{fffd}sin. It serves 1 of 1 volunteer."
  })
}
