// The ranges and percentages that come from resampling, and the options that move them.
import random
import server/scenarios { run_command }
import /src/main { report_for, with_tool }
import /src/simulated { Person }
import /src/test_files { rows_answering, trials_header }
import ./reports { printed_heights, saved_report }
import ./studies { lucky_seed, nearly_served_rows }

// The lines that give Bob's threshold in resin, and its range.
fn bob_in_resin(options: Str) -> List<Text> {
  lines = run_command("study.csv --heights 0.21 --share 60 {options}").stdout.lines()
  at = lines.find_where(line => line.starts_with("Bob: ")) else panic("Bob is in the report")
  lines[at..at + 2].map(line => "{line.trim().cut_text(". ").0}")
}

test "the reliability moves a range along with its estimate" with scenarios {
  with_tool(() => {
    expect bob_in_resin("--reliability 50") == ["Bob: 0.119 mm", "Range 0.1 mm to 0.163 mm"]
    expect bob_in_resin("--reliability 90") == ["Bob: 0.205 mm", "Range 0.137 mm to 0.302 mm"]
  })
}

test "the seed chooses the resamples" with scenarios {
  with_tool(() => {
    first = bob_in_resin("--seed 1")
    other = bob_in_resin("--seed {each(0, 2)}")
    expect bob_in_resin("") == first
    expect other[0] == first[0] and other[1] != first[1]
  })
}

test "a percentage is out of as many resamples as were asked for" with scenarios {
  with_tool(() => {
    (resamples, step) = each((20, 5), (25, 4))
    for seed in 1..=5 {
      arguments = "study.csv --heights 0.21 --share 60 --resamples {resamples} --seed {seed}"
      line = run_command(arguments).stdout.lines()[1]
      percent = line.trim_prefix("That meets the goal in ").cut('%').0.to_int() else panic("{line}")
      expect 0 < percent < 100 and percent % step == 0
    }
  })
}

test "a range that misses a lone volunteer's estimate isn't blamed on others" with scenarios {
  with_tool(() => {
    arguments = "- --heights 0.4,0.8 --resamples 20 --seed {lucky_seed}"
    printed = report_for(arguments, trials_header + nearly_served_rows)
    expect printed.lines().has("  The range misses the estimate, so treat both with caution.")
    expect printed == saved_report("resamples/range_misses")
  })
}

test "a range with no upper end doesn't miss an estimate that wasn't reached" with scenarios {
  with_tool(() => {
    // Nearly any seed gives her a range like this, so there's nothing special about 36.
    arguments = "- --heights 0.4,0.8 --resamples 20 --seed 36"
    printed = report_for(arguments, trials_header + nearly_served_rows)
    expect printed.contains("for any height to do. Range 0.173 mm to not reached.")
    expect not printed.contains("The range misses")
    expect printed == saved_report("resamples/no_upper_end")
  })
}

// Reads a material's estimate and range back from their line. A height that wasn't reached isn't
// printed, and is above all others.
fn range_misses_estimate(line: Str) -> Bool {
  (need, some(range)) = line.cut_text(". ") else panic("{line}")
  estimate = printed_heights(need).first() else F64.infinity()
  ends = printed_heights(range) + [F64.infinity(), F64.infinity()]
  estimate < ends[0] or estimate > ends[1]
}

// Nothing works out why a range misses, so the report can't give a cause for any panel.
test "all that's said of a range follows from its printed figures" with scenarios {
  with_tool(() => {
    var rng = random.new(1), missed = 0
    for seed in 0..100 {
      var study: Text = trials_header
      for i in 0..rng.between(1, 8) {
        person = Person { half_mm: 0.15 + 0.1 * rng.float() }
        study.add(rows_answering("v{i}", "resin", person.session(4, rng.between(2, 5), edit rng)))
      }

      share = [1, 50, 100][rng.below(3)]
      arguments = "- --heights 0.4,0.8 --share {share} --resamples 20 --seed {seed}"
      lines = run_command(arguments, input: study).stdout.lines()
      at = lines.find_where(line => line.starts_with("  The goal") or line.starts_with("  Too few"))
        else panic("resin is ranked")
      if range_misses_estimate(lines[at]) {
        missed += 1
        expect lines[at + 1] == "  The range misses the estimate, so treat both with caution."
        expect lines[at + 2] == ""
      } else {
        expect lines[at + 1] == ""
      }
    }

    expect 3 <= missed < 50
  })
}
