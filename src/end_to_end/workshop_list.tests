// What a workshop's list does to the report.
import random
import server/scenarios { run_command, write_file }
import /src/main { first_line, report_for, report_with_list, run_with_list, with_tool }
import /src/simulated { answers }
import /src/test_files { list_header, rows_answering, rows_never_missing, trials_header }
import ./plain_offers { Offer, expect_plain_offers, printed_offer }
import ./reports { measurements_in, no_recommendation, opening_of, saved_report }
import ./studies { drawn_study, out_of_eight, paper_results, paper_rows, resin_rows, vinyl_rows }

test "a line that's only made in another material isn't recommended" with scenarios {
  with_tool(() => {
    write_file("lines.csv", list_header + "resin,0.3\nresin,0.8\nswell paper,0.4\nswell paper,0.6")
    study = trials_header + resin_rows + paper_rows
    expect first_line("- --heights 0.3,0.4,0.6,0.8", study)
      == "Recommendation: 0.4 mm in resin. It serves 2 of 2 volunteers."
    expect first_line("- --workshop lines.csv", study)
      == "Recommendation: 0.6 mm in swell paper. It serves 2 of 2 volunteers."
  })
}

test "each listed material has a line, with its spelling from the trials" with scenarios {
  with_tool(() => {
    list = list_header + "RESIN,1\nWood,2\nresin,0.50\n\"a\nb\",3\nwood,2.0\n"
    lines = run_command("study.csv --workshop - --resamples 20", input: list).stdout.lines()
    expect lines.filter(line => line.contains(" mm") and line.contains("workshop can make")) == [
      "In a\u{fffd}b, the workshop can make 3 mm.",
      "In resin, the workshop can make 0.5 mm, 1 mm.",
      "In Wood, the workshop can make 2 mm.",
    ]
  })
}

test "with no recommendation, each material is ranked at its own tallest height" with scenarios {
  with_tool(() => {
    list = list_header + "resin,0.1\nswell paper,0.3\nswell paper,0.4\nvinyl,0.2\n"
    brass_rows = out_of_eight("Ann", "brass", [8]) + out_of_eight("Ben", "brass", [8])
    study = trials_header + resin_rows + paper_rows + vinyl_rows + brass_rows
    printed = report_with_list(list, study)
    expect printed.lines().filter(line => line.contains("The tallest height")) == [
      "swell paper: none. The tallest height, 0.4 mm, serves 1 of 2 volunteers.",
      "resin: none. The tallest height, 0.1 mm, serves 0 of 2 volunteers.",
      "vinyl: none. The tallest height, 0.2 mm, serves 0 of 2 volunteers.",
    ]
    expect printed == saved_report("workshop_list/own_tallest")
  })
}

test "an unlisted material keeps its warnings and volunteers, and gets a note" with scenarios {
  with_tool(() => {
    list = list_header + "resin,0.25\nresin,0.5\nacrylic,0.1\n"
    study = trials_header
      + resin_rows
      + rows_answering("Ann", "zinc", answers(4, [(0.1, 60, 0), (0.8, 2, 6)]))
      + out_of_eight("Cy", "zinc", [2, 8, 8])
    printed = report_with_list(list, study, "--share 60")
    expect opening_of(printed) == [
      "Recommendation: 0.5 mm in resin. It serves 2 of 3 volunteers.",
      "That meets the goal in 98% of resamples.",
      "Note: zinc was tried, but the workshop doesn't make it.",
      "Note: the workshop makes acrylic, but nobody tried it.",
      "Warning: Ann missed 6 of 8 trials at 0.8 mm in zinc, a height that counts as serving them.",
    ]
    expect printed.lines().has("Lowest reliable height for each volunteer in zinc")
    expect printed == saved_report("workshop_list/unlisted")
  })
}

test "a misspelled material gets both notes, and nothing is recommended" with scenarios {
  with_tool(() => {
    write_file("trials.csv", trials_header + paper_rows)
    list = list_header + "swell-paper,0.6\n"
    printed = report_for("trials.csv --workshop -", list)
    expect opening_of(printed) == [
      no_recommendation,
      "Note: swell paper was tried, but the workshop doesn't make it.",
      "Note: the workshop makes swell-paper, but nobody tried it.",
    ]
    expect printed == saved_report("workshop_list/misspelled") + paper_results
  })
}

test "notes go by kind and then by name, whatever the case or the ranking" with scenarios {
  with_tool(() => {
    study = trials_header
      + rows_never_missing("Ann", "Zinc", 0.1)
      + rows_never_missing("Ann", "\"t\nin\"", 0.5)
    printed = run_with_list(list_header + "Brass,1\n\"a\nsh\",1\n", study, "--resamples 20").stdout
    expect printed.lines()[1..6] == [
      "Note: t\u{fffd}in was tried, but the workshop doesn't make it.",
      "Note: Zinc was tried, but the workshop doesn't make it.",
      "Note: the workshop makes a\u{fffd}sh, but nobody tried it.",
      "Note: the workshop makes Brass, but nobody tried it.",
      "",
    ]
  })
}

test "any list gets the offers that its lines would one by one, and moves no range" with scenarios {
  with_tool(() => {
    var rng = random.new(1), elsewhere = 0, refused = 0
    materials: List<Text> = ["paper", "resin", "vinyl", "wood"]
    for _ in 0..30 {
      study = drawn_study(materials, edit rng)
      options = "--share {[50, 100][rng.below(2)]} --resamples 20"
      var offers = List<Offer>(), alone = ""
      for mm in [0.2, 0.3, 0.4, 0.6, 1.0] {
        alone = run_command("- --heights {mm} {options}", input: study).stdout
        offers.append(materials.map(material => printed_offer(alone, material, mm)))
      }

      for _ in 0..10 {
        var made = copy offers
        for _ in 0..rng.between(8, 19) { _ = made.remove(rng.below(made.size)) }
        var rows = made.map(line => "{line.material.upper_ascii()},{line.mm}")
        rng.shuffle(edit rows)

        printed = run_with_list(list_header + rows.join("\n"), study, options).stdout
        expect_plain_offers(printed, made)
        expect measurements_in(printed) == measurements_in(alone)
        for material in materials {
          expect printed.contains("\n{material}: none. The workshop doesn't make it.\n")
            == made.all(line => line.material != material)
        }

        if printed.contains("95%, but") { elsewhere += 1 }
        if printed.starts_with(no_recommendation) { refused += 1 }
      }
    }

    expect elsewhere > 20 and 5 < refused < 50
  })
}
