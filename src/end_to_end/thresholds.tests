// Who gets a threshold, where it lies among the lines that they tried, and how it's worded.
import random
import server/scenarios { run_command }
import /src/height { Height }
import /src/main { first_line, report_for, with_tool }
import /src/simulated { Person, answers }
import /src/test_files { rows_answering, rows_guessing, rows_never_missing, trials_header }
import ./reports { no_recommendation, printed_heights, saved_report }
import ./studies { out_of_eight, six_heights }

// Good answers, whose curve is reliable only above 0.5 mm.
const late_riser = answers(4, [(0.1, 3, 7), (0.2, 5, 5), (0.3, 5, 5), (0.4, 8, 2), (0.5, 10, 0)])

test "ten right answers out of ten serve someone at a low reliability too" with scenarios {
  with_tool(() => {
    study = trials_header + "Ann,resin,0.5,2,yes\n".repeat(10)
    expect first_line("- --heights 0.5 --reliability {each(90, 70, 50)}", study)
      == "Recommendation: 0.5 mm in resin. It serves 1 of 1 volunteer."
  })
}

test "at another reliability, seven right answers could be luck and eight can't" with scenarios {
  with_tool(() => {
    study = trials_header
      + out_of_eight("Ann", "resin", [2, 7, 8, 8])
      + rows_answering("Ben", "resin", answers(2, [(0.1, 5, 5), (0.2, 7, 3), (0.4, 10, 0)]))
      + rows_answering("Ben", "resin", answers(3, [(0.2, 3, 3), (0.4, 6, 0)]))
      + "Cy,resin,0.4,2,yes\n".repeat(7)
      + "Di,resin,0.4,2,yes\n".repeat(8)
    printed = report_for("- --heights 0.2,0.3,0.4,0.6 --share 50 --reliability 75", study)
    expect printed.lines().has("Cy: not served, too few right answers to rule out luck.")
    expect printed.lines().has("Di: 0.4 mm, the lowest that they tried.")
    expect printed == saved_report("thresholds/could_be_luck")
  })
}

test "someone who is unserved without a miss is told apart from someone who missed" with scenarios {
  with_tool(() => {
    study = trials_header + "Ann,resin,1,2,yes\n".repeat(20) + rows_guessing("Bob", "resin")
    lines =
      run_command("- --heights 1 --reliability 99 --resamples 20", input: study).stdout.lines()
    expect lines.has("Bob: not served, never reached reliable detection.")
    expect lines.has(
      "Ann: not served, good answers, but their curve is reliable only above the tallest line that "
        + "they got right."
    )
  })
}

test "a miss on a low line doesn't lower the recommendation" with scenarios {
  with_tool(() => {
    study =
      trials_header + rows_never_missing("Ann", "resin", 0.8) + each("", "Ann,resin,0.1,4,no\n")
    expect first_line("- --heights {six_heights}", study)
      == "Recommendation: 0.8 mm in resin. It serves 1 of 1 volunteer."
  })
}

test "the report on someone who missed their only low line" with scenarios {
  with_tool(() => {
    study = trials_header + rows_never_missing("Ann", "resin", 0.8) + "Ann,resin,0.1,4,no\n"
    printed = report_for("- --heights {six_heights}", study)
    expect printed.lines().has("Ann: 0.8 mm, the lowest that they got right.")
    expect printed == saved_report("thresholds/low_miss")
  })
}

test "the lowest line got right is called that only if a lower one was tried" with scenarios {
  with_tool(() => {
    (missed_mm, words) = each(("0.1", "got right"), ("0.8", "tried"))
    study = trials_header + rows_never_missing("Ann", "resin", 0.8) + "Ann,resin,{missed_mm},2,no\n"
    expect run_command("- --heights 1 --resamples 20", input: study).stdout
      .lines()
      .has("Ann: 0.8 mm, the lowest that they {words}.")
  })
}

test "a miss on a tall line doesn't make someone served" with scenarios {
  with_tool(() => {
    study =
      trials_header + rows_answering("Ann", "resin", late_riser) + each("", "Ann,resin,0.8,4,no\n")
    expect first_line("- --heights 0.5,0.6,0.8", study) == no_recommendation
  })
}

test "the report on someone who missed their only tall line" with scenarios {
  with_tool(() => {
    study = trials_header + rows_answering("Ann", "resin", late_riser) + "Ann,resin,0.8,4,no\n"
    printed = report_for("- --heights 0.5,0.6,0.8", study)
    expect printed.contains("Ann: not served, good answers, but their curve is reliable only above")
    expect printed == saved_report("thresholds/tall_miss")
  })
}

test "one right answer on a line is enough to widen a threshold's span" with scenarios {
  with_tool(() => {
    study = trials_header
      + rows_answering("Ann", "resin", late_riser)
      + rows_answering("Bo", "resin", late_riser)
      + "Bo,resin,0.8,4,yes\nBo,resin,0.8,2,no\n"
      + rows_answering("Cy", "resin", answers(4, [(0.1, 1, 3), (0.8, 20, 0)]))
      + rows_answering("Di", "resin", answers(4, [
        (0.1, 0, 8),
        (0.2, 5, 3),
        (0.4, 8, 0),
        (0.8, 0, 1),
      ]))
      + rows_never_missing("Ed", "resin", 0.8)
    printed = report_for("- --heights {six_heights}", study)
    expect printed.contains("Ann: not served") and printed.contains("Bo: 0.56 mm.")
    expect printed.contains("Ed: 0.8 mm,") and printed.contains("Cy: 0.433 mm.")
    expect printed == saved_report("thresholds/one_right_answer")
  })
}

test "nobody is said to feel a line half the time that's lower than any they tried" with scenarios {
  with_tool(() => {
    study = trials_header + "Ann,resin,0.1,2,yes\n".repeat(4) + "Ann,resin,1,2,yes\n".repeat(20)
    expect run_command("- --heights 1 --resamples 20", input: study).stdout
      .lines()
      .has(
        "Ann: 0.117 mm. Feels their lowest line at least half the time, and slips on 1% of trials."
      )
  })
}

test "every height that's printed for a volunteer is among those that they tried" with scenarios {
  with_tool(() => {
    var rng = random.new(1), served = 0
    tried: List<Height> = [0.0624, 0.1248, 0.2496, 0.4996]
    for _ in 0..60 {
      person = Person {
        half_mm: 0.02 * (3.0 * rng.float()).exp(),
        steepness: 1.0 + 5.0 * rng.float(),
      }

      var study: Text = trials_header
      for mm in tried {
        for _ in 0..12 {
          study.add("Ann,resin,{mm},3,{rng.chance(person.chance_right(mm, 3))}\n")
        }
      }

      arguments = "- --heights 1 --resamples 20 --reliability {rng.between(50, 95)}"
      about_ann = run_command(arguments, input: study).stdout.cut_text("\nAnn: ").1
        else panic("Ann is in the report")
      for mm in printed_heights(about_ann) { expect 0.0624 <= mm <= 0.4996 }
      if not about_ann.starts_with("not served") { served += 1 }
    }

    expect served > 30
  })
}
