// The report's first line, and a plain version of the spec's rule for it.
import random
import server/scenarios { run_command }
import /src/height { Height }
import /src/main { first_line, with_tool }
import /src/test_files { rows_guessing, rows_never_missing, trials_header }
import ./reports { no_recommendation }

test "the share, the reliability and the workshop's heights decide the answer" with scenarios {
  with_tool(() => {
    expect first_line("study.csv --heights 0.2,0.4 --share 33")
      == "Recommendation: 0.2 mm in resin. It serves 1 of 3 volunteers."
    expect first_line("study.csv --heights 0.2,0.4 --share 60 --reliability 50")
      == "Recommendation: 0.2 mm in resin. It serves 2 of 3 volunteers."
    expect first_line("study.csv --heights 0.1 --share 33") == no_recommendation
    expect first_line("study.csv --heights 0.2,0.4,100") == no_recommendation
  })
}

test "by default, 80% of the volunteers have to be served" with scenarios {
  with_tool(() => {
    expect run_command("study.csv --heights 1").stdout
      .lines()
      .has("The goal is to serve 80% of the volunteers, which takes 3 of 3.")
  })
}

test "the resamples never change the recommendation" with scenarios {
  with_tool(() => {
    seed = each(Int.min_value(), 0, 7)
    expect first_line("study.csv --heights 0.21,0.4 --share 60 --resamples 20 --seed={seed}")
      == "Recommendation: 0.21 mm in resin. It serves 2 of 3 volunteers."
  })
}

// What one volunteer did on one material. These all have a threshold that's known without a fit.
type Session = untried | guessed | one_right_answer | felt_low | felt_middle | felt_tall

table threshold_of(session: Session) -> Height? {
  :felt_low    => 0.2
  :felt_middle => 0.4
  :felt_tall   => 0.6
  else         => none
}

fn Session.rows(self, volunteer: Str, material: Str) -> Text {
  if threshold_of(self) is some(lowest) { return rows_never_missing(volunteer, material, lowest) }
  match self {
    :guessed => rows_guessing(volunteer, material)
    :one_right_answer => "{volunteer},{material},0.1,2,yes\n"
    else => ""
  }
}

// The spec's rule, by trying each height from the lowest. `materials` has a session for each
// volunteer.
fn plain_answer(materials: [List<Session>], available: [Text], share: Int) -> Text {
  for text in available {
    mm = height.read_exact(text) else panic("it's a height")
    var best: (Int, Height, Int)? = none
    for number, sessions in materials {
      served = sessions.filter_map(threshold_of).filter(needed => needed <= mm).sorted()
      var enough = 1
      while enough * 100 < share * sessions.size { enough += 1 }
      if served.size < enough { continue }
      entry = (-served.size, served[enough - 1], number)
      best = if best is some(other) and other < entry { other } else { entry }
    }

    (negated, _, number) = best else continue
    panel = materials[0].size.with_noun("volunteer", "volunteers")
    return "Recommendation: {text} mm in m{number}. It serves {-negated} of {panel}."
  }

  no_recommendation
}

test "the printed answer is the spec's, for any panel and any order of rows" with scenarios {
  with_tool(() => {
    var rng = random.new(1), answered = 0
    for _ in 0..200 {
      panel_size = rng.between(1, 5)

      // Everyone tries the first material, since someone with no trials isn't in the file.
      materials = List.filled_by(rng.between(1, 3), number => {
        List.filled_by(
          panel_size,
          _ => Session.all[rng.between(if number == 0 { 1 } else { 0 }, 5)],
        )
      })

      var rows = List<Text>()
      for number, sessions in materials {
        for i, session in sessions {
          for row in session.rows("v{i}", "m{number}").lines() { rows.push(row) }
        }
      }

      rng.shuffle(edit rows)
      var available: List<Text> = ["0.1", "0.2", "0.399999", "0.4", "0.6", "5"]
      for _ in 0..rng.below(6) { _ = available.remove(rng.below(available.size)) }
      share = [1, 20, 21, 33, 34, 50, 51, 75, 80, 100][rng.below(10)]

      arguments = "- --heights {available.reversed().join(",")} --share {share} --resamples 20"
      answer = first_line(arguments, trials_header + rows.join("\n"))
      expect answer == plain_answer(materials, available, share)
      if answer != no_recommendation { answered += 1 }
    }

    expect 50 < answered < 150
  })
}
