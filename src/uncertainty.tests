import ./test_files { rows_never_missing, trials_header }
import ./trials

const available: List<Height> = [0.2, 0.4, 0.6]

fn goal_of(share: Share) -> Goal { Goal { share, reliability: 90, wear: 0 } }

fn measured(rows: [Text], share: Share) -> Uncertainty {
  study = trials.read_study(trials_header + rows.join(""))
  measure(study.volunteers, study.materials[0], goal_of(share), Plan { resamples: 100, seed: 1 })
}

const borderline = "Bob,a,0.4,3,yes\n".repeat(18) + "Bob,a,0.4,3,no\n".repeat(2)

test "clear trials meet the goal in every resample" {
  uncertainty =
    measured([rows_never_missing("Ann", "a", 0.1), rows_never_missing("Bob", "a", 0.3)], 100)
  expect uncertainty.percent_meeting_goal(0.2, wear: 0) == 0
  expect uncertainty.percent_meeting_goal(0.4, wear: 0) == 100
  expect uncertainty.safe_height(available, wear: 0) == 0.4
}

test "a borderline volunteer makes the result shaky only if the share depends on them" {
  rows = [rows_never_missing("Ann", "a", 0.1), borderline]
  expect 20 < measured(rows, 100).percent_meeting_goal(0.4, wear: 0) < 80
  expect measured(rows, 100).safe_height(available, wear: 0) is none
  expect measured(rows, 50).percent_meeting_goal(0.2, wear: 0) == 100
}

test "a volunteer who didn't try the material is unserved in every resample" {
  uncertainty =
    measured([rows_never_missing("Ann", "a", 0.1), rows_never_missing("Bob", "b", 0.3)], 100)
  expect uncertainty.needed.all(needed => needed is none)
}

test "a volunteer's range doesn't depend on who else took part" {
  rising = "Bob,a,0.1,4,yes\nBob,a,0.1,4,no\n".repeat(10) + rows_never_missing("Bob", "a", 0.8)
  expect measured([rising], 50).ranges[0]
    == measured([rows_never_missing("Ann", "a", 0.1), rising], 50).ranges[1]
}

test "materials are compared resample by resample, and a tie counts for neither" {
  a = Uncertainty { ranges: [], needed: [0.1, 0.2, 0.3, 0.4, none, none] }
  b = Uncertainty { ranges: [], needed: [0.2, 0.2, 0.4, none, none, 0.1] }
  expect a.percent_needing_less(b) == 50
  expect b.percent_needing_less(a) == 16
}

test "the resamples judge a line once it's worn" {
  uncertainty = Uncertainty { ranges: [], needed: [0.1, 0.2, 0.3, 0.4] }
  expect uncertainty.percent_meeting_goal(0.4, wear: 0.1) == 75
  expect uncertainty.percent_meeting_goal(0.4, wear: each(0.4, 1)) == 0
  expect uncertainty.safe_height(available, wear: 0.2) == 0.6
  expect uncertainty.safe_height(available, wear: 0.200001) is none
}
