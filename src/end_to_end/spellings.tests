// A name's case changes nothing in the report but its spelling.
import random
import unicode
import server/scenarios { run_command }
import /src/main { report_for, report_with_list, run_with_list, with_tool }
import /src/simulated { Person, answers }
import /src/test_files { list_header, rows_answering, trials_header }
import ./reports { lines_starting, saved_report }
import ./studies { example, from_tenths, out_of_eight, six_heights }

test "a capital letter in a name doesn't change the safer line" with scenarios {
  with_tool(() => {
    study = each(
      example.replace("Dana", "dana"),
      example.replace("Amara,resin", "Amara,Resin"),
      "{example}",
    )
    expect run_command("- --heights {six_heights} --share 70", input: study).stdout.lines()[1]
      == "That meets the goal in 63% of resamples. To get to 95%, use 0.8 mm."
  })
}

test "the report on the example, with two of its names in another case" with scenarios {
  with_tool(() => {
    study = example.replace("Dana", "dana").replace("correct\nAmara,resin", "correct\nAmara,Resin")
    printed = report_for("- --heights {six_heights} --share 70", study)
    expect printed.lines().has("Recommendation: 0.4 mm in Resin. It serves 5 of 7 volunteers.")
    expect printed.contains("dana: 0.544 mm.")
    expect printed == saved_report("spellings/example")
  })
}

test "names in any case get lower-case draws, and each volunteer their own" with scenarios {
  with_tool(() => {
    session = answers(4, [(0.1, 1, 3), (0.2, 3, 1), (0.4, 4, 0), (0.8, 4, 0)])
    names: List<Text> = ["ANN", "bo", "Cy", "DI", "ed", "Flo"]
    study = trials_header + names.map(name => rows_answering(name, "RESIN", session)).join("")
    arguments = "- --heights 0.4,0.8 --share 100 --resamples 100 --seed 7"
    printed = report_for(arguments, study)
    expect Set.of(lines_starting(printed, "  Range")).size == names.size
    expect printed == saved_report("spellings/own_draws")
  })
}

// Fills in a name that the rows have as `placeholder`, with each of its spellings in turn.
fn spelled_in_turn(rows: Str, placeholder: Str, spellings: [Str]) -> Text {
  var written = ""
  for i, row in rows.lines() {
    written.add(row.replace(placeholder, spellings[i % spellings.size]) + "\n")
  }

  written
}

test "names outside ASCII are matched, within the trials and with the list" with scenarios {
  with_tool(() => {
    greek = out_of_eight("WHO", "WHAT", [2, 7, 8, 8])
    french = out_of_eight("WHO", "WHAT", [2, 5, 8, 8])
    rows = spelled_in_turn(greek, "WHO", ["Νίκος", "ΝΊΚΟΣ", "Νίκος"])
      + spelled_in_turn(french, "WHO", ["e\u{301}mile", "Émile", "ÉMILE"])
    study = trials_header + spelled_in_turn(rows, "WHAT", ["Weißblech", "WEISSBLECH"])
    printed = report_with_list(list_header + "weissblech,0.4\nweißblech,0.6\n", study)
    expect printed.lines().has("Recommendation: 0.4 mm in WEISSBLECH. It serves 2 of 2 volunteers.")
    expect printed.lines().has("In WEISSBLECH, the workshop can make 0.4 mm, 0.6 mm.")
    expect printed == saved_report("spellings/outside_ascii")
  })
}

// Writes the letters of about half of the rows in any case.
fn recased(file: Str, edit rng: random.Rng) -> Text {
  var written = ""
  for row in file.lines() {
    capitals = [0.0, 0.0, 0.5, 1.0][rng.below(4)]
    for letter in row.chars {
      written.add(if rng.chance(capitals) { unicode.upper("{letter}") } else { "{letter}" })
    }

    written.add("\n")
  }

  written
}

test "reports differ only in spelling, whatever the case of the names" with scenarios {
  with_tool(() => {
    var rng = random.new(1)
    for seed in 0..20 {
      var study: Text = trials_header, list: Text = list_header
      for material in ["paper", "résine", "weißblech"] {
        list.add("{material},0.4\n{material},{from_tenths(rng.between(5, 9))}\n")
        for name in ["ann", "bo", "émile", "νίκος"] {
          person = Person { half_mm: 0.1 + 0.15 * rng.float() }
          study.add(rows_answering(name, material, person.session(4, 3, edit rng)))
        }
      }

      options = "--share 75 --resamples 20 --seed {seed}"
      plain = run_with_list(list, study, options).stdout
      mixed = run_with_list(recased(list, edit rng), recased(study, edit rng), options).stdout
      expect mixed != plain
      expect unicode.fold_full(mixed) == unicode.fold_full(plain)
    }
  })
}
