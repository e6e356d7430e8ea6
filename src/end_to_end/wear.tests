// What --wear changes in the report, and what it leaves alone.
import random
import server/scenarios { run_command }
import /src/main { first_line, report_for, report_with_list, run_with_list, with_tool }
import /src/simulated { answers }
import /src/test_files { list_header, rows_answering, trials_header }
import ./plain_offers { Offer, expect_plain_offers, printed_offer }
import ./reports {
  best_material, lines_starting, measurements_in, no_recommendation, opening_of, printed_heights,
  saved_report,
}
import ./studies {
  drawn_study, from_tenths, out_of_eight, paper_results, paper_rows, resin_results, resin_rows,
  tenths,
}

test "a wear of 0 is the default, and isn't mentioned" with scenarios {
  with_tool(() => {
    arguments = "- --heights {tenths} {each("--wear 0", "--wear 0.000000", "")}"
    printed = report_for(arguments, trials_header + resin_rows)
    expect opening_of(printed) == [
      "Recommendation: 0.4 mm in resin. It serves 2 of 2 volunteers.",
      "That meets the goal in 89% of resamples. To get to 95%, use 0.5 mm.",
    ]
    expect not printed.contains("wear")
    expect printed == saved_report("wear/zero") + resin_results
  })
}

test "wear raises the recommendation and the safer height" with scenarios {
  with_tool(() => {
    study = trials_header + resin_rows
    printed = report_for("- --heights {tenths} --wear 0.1", study)
    expect opening_of(printed) == [
      "Recommendation: 0.5 mm in resin. It serves 2 of 2 volunteers.",
      "That meets the goal in 89% of resamples. To get to 95%, use 0.6 mm.",
    ]
    expect printed.lines().has("The lines on offer allow for 0.1 mm of wear.")
    expect printed == saved_report("wear/raised") + resin_results
  })
}

test "with uneven heights, wear takes the next one that will last" with scenarios {
  with_tool(() => {
    study = trials_header + resin_rows + paper_rows
    printed = report_for("- --heights 0.35,0.4,0.7,1 --wear 0.1", study)
    expect printed.lines().has("Recommendation: 0.7 mm in resin. It serves 2 of 2 volunteers.")
    expect printed == saved_report("wear/uneven_heights") + resin_results + paper_results
  })
}

test "wear is the same in every material of a workshop's list" with scenarios {
  with_tool(() => {
    list = list_header
      + "resin,0.3\nresin,0.4\nresin,0.5\nresin,0.6\nresin,0.7\nresin,0.8\n"
      + "swell paper,0.4\nswell paper,0.6\nswell paper,0.8\nswell paper,1\nswell paper,1.2\n"
    printed = report_with_list(list, trials_header + resin_rows + paper_rows, "--wear 0.20")
    expect printed.lines().has("resin: 0.6 mm, which serves 2 of 2 volunteers.")
    expect printed.lines().has("swell paper: 0.8 mm, which serves 2 of 2 volunteers.")
    expect printed == saved_report("wear/with_list") + resin_results + paper_results
  })
}

test "wear can change which material is best" with scenarios {
  with_tool(() => {
    list = list_header + "resin,0.35\nresin,1\nswell paper,0.6\n"
    study = trials_header + resin_rows + paper_rows
    printed = report_with_list(list, study, "--wear 0.1")
    expect best_material(report_with_list(list, study)) == "resin"
    expect best_material(printed) == "swell paper"
    expect printed == saved_report("wear/another_material") + paper_results + resin_results
  })
}

test "a line may wear down to exactly the height that's needed" with scenarios {
  with_tool(() => {
    study = trials_header + rows_answering("Ann", "resin", answers(4, [(0.2, 16, 0), (0.4, 16, 0)]))
    printed = report_for("- --heights 0.2,0.3,0.4 --wear 0.1", study)
    expect printed.lines().has("Recommendation: 0.3 mm in resin. It serves 1 of 1 volunteer.")
    expect printed.lines().has("Ann: 0.2 mm, the lowest that they tried.")
    expect printed == saved_report("wear/nothing_to_spare")
  })
}

test "with no recommendation, the tallest line is counted once worn" with scenarios {
  with_tool(() => {
    study = trials_header + resin_rows + out_of_eight("Cy", "resin", [2, 2, 2, 2])
    printed = report_for("- --heights 0.3,0.4 --wear 0.1", study)
    expect printed.lines().has("resin: none. The tallest height, 0.4 mm, serves 1 of 3 volunteers.")
    expect printed == saved_report("wear/tallest_line")
  })
}

test "a line that wears away serves nobody" with scenarios {
  with_tool(() => {
    printed = report_for("- --heights 0.2,0.4 --wear 0.4", trials_header + resin_rows)
    expect printed.lines().has("resin: none. The tallest height, 0.4 mm, serves 0 of 2 volunteers.")
    expect printed == saved_report("wear/worn_away") + resin_results
  })
}

test "the largest wear leaves no line to offer" with scenarios {
  with_tool(() => {
    largest = "9223372036854.775807"
    expect first_line("study.csv --heights 0.000001,{largest} --share 1 --wear {largest}")
      == no_recommendation
  })
}

test "with wear, each line is offered as a fresh one that much lower would be" with scenarios {
  with_tool(() => {
    var rng = random.new(1), safer = 0, elsewhere = 0, refused = 0
    materials: List<Text> = ["paper", "resin", "vinyl", "wood"]
    for _ in 0..20 {
      study = drawn_study(materials, edit rng)
      options = "--share {[50, 100][rng.below(2)]} --resamples 20"
      wear = rng.between(1, 5)
      var offers = List<Offer>()
      for left in [2, 3, 4, 6, 10] {
        fresh = run_command("- --heights {from_tenths(left)} {options}", input: study).stdout
        for material in materials {
          offers.push(printed_offer(fresh, material, from_tenths(left + wear)))
        }
      }

      for _ in 0..10 {
        var made = copy offers
        for _ in 0..rng.between(8, 19) { _ = made.remove(rng.below(made.size)) }
        list = list_header + made.map(line => "{line.material},{line.mm}").join("\n")
        printed = run_with_list(list, study, "{options} --wear {from_tenths(wear)}").stdout
        expect_plain_offers(printed, made)

        if printed.contains("95%, use") { safer += 1 }
        if printed.contains("95%, but") { elsewhere += 1 }
        if printed.starts_with(no_recommendation) { refused += 1 }
      }
    }

    expect safer > 20 and elsewhere > 10 and 3 < refused < 50
  })
}

test "more wear never lowers the answer, or changes what fingers felt" with scenarios {
  with_tool(() => {
    var rng = random.new(1), reranked = 0
    failed_rows = rows_answering("Ann", "zinc", answers(4, [(0.3, 60, 0), (0.8, 2, 6)]))
    for _ in 0..20 {
      study = drawn_study(["paper", "resin"], edit rng) + failed_rows
      var list: Text = list_header
      for material in ["paper", "resin", "zinc"] {
        for _ in 0..3 { list.add("{material},{from_tenths(rng.between(2, 12))}\n") }
      }

      options = "--share {[50, 100][rng.below(2)]} --resamples 20"
      fresh = run_with_list(list, study, options).stdout
      expect fresh.contains("Warning")

      var last_mm = 0.0
      for wear in ["0", "0.000001", "0.05", "0.1", "0.25", "0.6", "2"] {
        worn = run_with_list(list, study, "{options} --wear {wear}").stdout
        mm = printed_heights(worn.lines()[0]).first() else F64.infinity()
        expect mm >= last_mm
        last_mm = mm

        expect measurements_in(worn) == measurements_in(fresh)
        expect lines_starting(worn, "Warning").sorted() == lines_starting(fresh, "Warning").sorted()
        if best_material(worn) == best_material(fresh) {
          expect lines_starting(worn, "  Takes").sorted()
            == lines_starting(fresh, "  Takes").sorted()
        } else {
          reranked += 1
        }
      }
    }

    expect 10 < reranked < 70
  })
}
