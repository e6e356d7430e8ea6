// Repeats a material's judgment on each resample of its volunteers' trials.
import ./analysis { Goal }
import ./bootstrap { Plan, Range }
import ./height { Height, Wear }
import ./names { Name }
import ./panel { Share, Threshold }
import ./trials { Material }

// A height is called safe if it meets the goal in this percentage of the resamples.
pub const safe_percent: Share = 95

pub data Uncertainty {
  ranges: List<Range>,      // for each volunteer's threshold
  needed: List<Threshold>,  // the height that the share needs, in each resample
}

// This is told nothing of the workshop, so that what it makes can't change a resample.
pub fn measure(volunteers: [Name], material: Material, goal: Goal, plan: Plan) -> Uncertainty {
  claim before bootstrap.thresholds(_, _, reliability, used) {
    reliability == goal.reliability and used == plan
  }

  // Each resample's share is of the whole panel, including those that it leaves unserved.
  claim before Goal.height_needed(used, thresholds) {
    used == goal and thresholds.size == volunteers.size
  }

  claim result.needed.size == plan.resamples and result.ranges.size == volunteers.size

  by_volunteer = List.filled_by(volunteers.size, i => {
    series = material.series[i] else return List<Threshold>.filled(plan.resamples, none)
    label = "{material.name.in_lower_case()}\n{volunteers[i].in_lower_case()}"
    bootstrap.thresholds(series, label, goal.reliability, plan)
  })

  Uncertainty {
    ranges: by_volunteer.map(resampled => bootstrap.range_of(resampled)),
    needed: List.filled_by(plan.resamples, index => {
      goal.height_needed(by_volunteer.map(resampled => resampled[index]))
    }),
  }
}

// These percentages round down, so that 100 means every resample.
pub fn Uncertainty.percent_meeting_goal(self, height: Height, wear: Wear) -> Int {
  panel.count_served(@needed, height - wear) * 100 / @needed.size
}

pub fn Uncertainty.percent_needing_less(self, other: Uncertainty) -> Int {
  var count = 0
  for i, needed in @needed {
    if panel.is_lower(needed, other.needed[i]) { count += 1 }
  }

  count * 100 / @needed.size
}

// The lowest available height that, once worn, meets the goal in nearly every resample.
pub fn Uncertainty.safe_height(self, available: [Height], wear: Wear) -> Height? {
  claim panel.is_lowest_serving(result, @needed, available, safe_percent, wear)

  panel.lowest_serving(@needed, available, safe_percent, wear)
}

// Nothing calls this. It's here for its claim.
pub fn wear_moves_no_range(volunteers: [Name], material: Material, goal: Goal, plan: Plan) -> Bool {
  claim result

  measure(volunteers, material, goal, plan)
    == measure(volunteers, material, Goal { ..goal, wear: 0 }, plan)
}
