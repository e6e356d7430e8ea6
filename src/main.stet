// The command line, and all of the program's input and output.
import cli
import io
import system
import ./analysis { Goal }
import ./bootstrap { Plan, Resamples }
import ./evidence { Reliability }
import ./height { Millimeters, Wear }
import ./panel { Share }
import ./report
import ./section { Section }
import ./sheet { Problem }
import ./trials { Study }
import ./uncertainty
import ./workshop { Heights, Workshop }

// Recommends the lowest raised line that enough volunteers can reliably feel.
// TRIALS is a CSV file with a row for each trial, or - for standard input.
// Its columns are volunteer, material, height_mm, tiles and correct.
// Say what the workshop can make with exactly one of --workshop and --heights.
// FILE is a CSV file with a row for each line, and the columns material and height_mm.
// It may be -, unless TRIALS is.
data Options {
  trials: cli.FileOrDash,
  workshop: cli.FileOrDash?,      // the heights that can be made in each material
  heights: HeightList?,           // those that can be made in every material, in mm, as in 0.2,0.3
  wear: Allowance = no_wear,      // the height that a line will lose while it's on show
  share: Share = 80,              // how many of the volunteers to serve
  reliability: Reliability = 90,  // how often each must feel the line
  resamples: Resamples = 1000,    // how many times to resample the trials
  seed: Int = 1,                  // chooses the resamples
}
  where (workshop is none) != (heights is none), "give exactly one of --workshop and --heights",
    workshop?.text() != "-" or trials.text() != "-", "TRIALS and --workshop can't both be -"

Options is cli.Cli {
  trials as "TRIALS",
  workshop as "--workshop FILE",
  heights as "--heights LIST",
  wear as "--wear MM",
  share as "--share PERCENT",
  reliability as "--reliability PERCENT"
}

data HeightList { heights: Heights }

HeightList is Shown {
  fn text(self) -> Text { @heights.map(each => "{each}").join(",") }
}

HeightList is FromText {
  misfit = "must be heights above 0 in mm, with up to six places, as in 0.2,0.3,0.5"

  fn read(text: Str) -> HeightList? {
    var heights = List<height.Height>()
    for word in text.split(',') { heights.push(try height.read_exact(word.trim())) }
    HeightList { heights: try workshop.heights_of(heights) }
  }
}

data Allowance { mm: Wear }

const no_wear = Allowance { mm: 0 }

Allowance is Shown {
  fn text(self) -> Text { @mm.text().without_trailing_zeros() }
}

Allowance is FromText {
  misfit = "must be a number from 0 up in mm, with up to six places, as in 0.1"

  fn read(text: Str) -> Allowance? { Allowance { mm: try Wear.of(try Millimeters.read(text)) } }
}

const bad_trials: u8 = 1
const cannot_start: u8 = 2
const output_lost: u8 = 3

fn stop(code: u8, message: Str) -> u8 {
  io.report(code, "touch-threshold: {system.unquoted_line(message)}")
}

fn estimate(study: Study, made: Workshop, goal: Goal, plan: Plan) -> Text {
  // The estimates, the resamples and the report all have the same options.
  claim before analysis.rank(_, used_workshop, used_goal) {
    identical(used_workshop, made) and used_goal == goal
  }

  claim before uncertainty.measure(_, _, used_goal, used_plan) {
    used_goal == goal and used_plan == plan
  }

  claim before report.write(_, used_workshop, used_goal, used_plan, _) {
    identical(used_workshop, made) and used_goal == goal and used_plan == plan
  }

  // The report is given the ranking as it is, so its first section has the recommendation.
  claim before report.write(_, _, _, _, sections) {
    last analysis.rank returned ranked
      and sections.size == ranked.size
      and every i, section in sections { identical(section.outcome, ranked[i]) }
  }

  sections = analysis.rank(study, made, goal).map(outcome => Section {
    outcome,
    uncertainty: uncertainty.measure(study.volunteers, outcome.material, goal, plan),
  })

  report.write(study, made, goal, plan, sections)
}

fn read_options() -> Options { cli.read<Options>("touch-threshold", reject_repeats: true) }

type Refusal { code: u8, message: Text }

// How a complaint about each file is worded, and the exit code for a mistake in it.
table Input | prefix: Str             | subject: Str | mistake_code: u8 {
  trials    | ""                      | "the trials" | bad_trials
  list      | "the workshop's list: " | "it"         | cannot_start
}

fn Input.read<T: Owned>(self, file: cli.FileOrDash, parse: fn(Str) -> T fails Problem) -> T {
  bytes = io.reader_or_stdin(file.path()).read_all() catch e {
    fail Refusal { code: cannot_start, message: "{@prefix}{e}" }
  }

  text = bytes.utf8() else fail Refusal {
    code: @mistake_code,
    message: "{@prefix}{@subject} must be saved as UTF-8 text",
  }

  parse(text) catch problem {
    fail Refusal { code: @mistake_code, message: "{@prefix}{problem.message()}" }
  }
}

fn read_workshop(options: Options) -> Workshop {
  claim if options.heights is some(list) { succeeds and result == :any_material(list.heights) }

  if options.heights is some(list) { return :any_material(list.heights) }

  file = options.workshop else panic("the options have one or the other")
  Input.list.read(file, workshop.read_list)
}

fn main() -> u8 {
  claim before estimate(_, made, goal, plan) {
    last read_options returned options
      and last read_workshop(options) returned listed
      and identical(made, listed)
      and goal.share == options.share
      and goal.reliability == options.reliability
      and goal.wear == options.wear.mm
      and plan.resamples == options.resamples
      and plan.seed == options.seed
  }

  options = read_options() catch e { return cli.report(e) }

  // This comes first, since a mistake in the list decides the exit code even if the trials have
  // one.
  made = read_workshop(options) catch e { return stop(e.code, e.message) }
  study = Input.trials.read(options.trials, trials.read_study) catch e {
    return stop(e.code, e.message)
  }

  goal = Goal { share: options.share, reliability: options.reliability, wear: options.wear.mm }
  plan = Plan { resamples: options.resamples, seed: options.seed }
  io.write_stdout(estimate(study, made, goal, plan)) catch e {
    return stop(output_lost, "the report is incomplete: {e}")
  }

  0
}
