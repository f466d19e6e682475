import cli
import cores
import io
import system
import ./report
import ./room { Room }
import ./score
import ./timeseries
import ./tuning

// Simulates a television and its wireless speakers, each on a clock of its own.
data Options {
  seed: u64?,  // use this seed for delays and losses, in place of the room's
  command: Command,
}

type Command =
  | compare(room: cli.FileOrDash, CompareOptions)  // compare all of the room's gains
  | show(room: cli.FileOrDash, gains: Text)  // show how each speaker does with the named gains
  | trace(room: cli.FileOrDash, gains: Text, TraceOptions)  // print that run as CSV
  | tune(room: cli.FileOrDash, TuneOptions)  // find gains that meet the room's targets

data CompareOptions {
  runs: score.Runs = 1,  // pool this many runs, each with the next seed
}

data TraceOptions {
  interval: Interval = 100ms,  // the time between rows
}

data TuneOptions {
  runs: score.Runs = 10,  // choose by this many runs, and confirm by as many more
}

type Interval = Duration where it > 0s, "must be above 0"

Options is cli.Cli { command as "COMMAND" }
CompareOptions is cli.Cli
TraceOptions is cli.Cli { interval as "--every" }
TuneOptions is cli.Cli

fn read_room(file: cli.FileOrDash, seed: u64?) -> Room {
  read = room.parse(io.reader_or_stdin(file.path()).read_all())
  Room { ..read, seed: seed else read.seed }
}

fn try_all_gains(plan: Room, runs: score.Runs) -> List<score.Trial> {
  cores.map(plan.gains, gains => score.trial(plan, gains, runs))
}

// Returns the exit code.
fn tune(plan: Room, runs: score.Runs) -> u8 {
  // It exits with 0 only if the chosen gains meet the targets on twice that many seeds in a row.
  claim if succeeds and result == 0 {
    last tuning.decide returned verdict
      and verdict.choice is some(choice)
      and plan.targets is some(wanted)
      and every at in 0..2 * runs {
        wanted.are_met_by(score.figures_on(plan, choice.gains, plan.seed +% u64(at)))
      }
  }

  // It chooses by all the room's gains, on the runs that a comparison would give them.
  claim before tuning.decide(_, _, _, tried) {
    tried.size == plan.gains.size
      and every at, gains in plan.gains { identical(tried[at], score.trial(plan, gains, runs)) }
  }

  targets = plan.targets else fail room.Invalid { message: "tune needs a room with \"targets\"" }
  trials = try_all_gains(plan, runs)
  verdict = tuning.decide(plan, targets, runs, trials)
  io.with_stdout(add => add(report.against_targets(plan, targets, runs, trials, verdict)))
  if verdict.is_confirmed() { 0 } else { 3 }
}

// Returns the exit code.
fn run(options: Options) -> u8 {
  match options.command {
    :compare(file, comparing) => {
      plan = read_room(file, options.seed)
      trials = try_all_gains(plan, comparing.runs)
      io.with_stdout(add => add(report.comparison(plan, comparing.runs, trials)))
    }
    :show(file, name) => {
      plan = read_room(file, options.seed)
      gains = plan.gains_named(name)
      (scored, buffers) = score.one_run(plan, gains)
      io.with_stdout(add => add(report.details(plan, gains, scored, buffers)))
    }
    :trace(file, name, tracing) => {
      plan = read_room(file, options.seed)
      gains = plan.gains_named(name)
      io.with_stdout(add => timeseries.write(plan, gains, tracing.interval, add))
    }
    :tune(file, trying) => return tune(read_room(file, options.seed), trying.runs)
  }

  0
}

fn main() -> u8 {
  options = cli.read<Options>("lipsync") catch e { return cli.report(e) }
  run(options) catch e {
    match e {
      room.Invalid(invalid) => io.report(1, "lipsync: {system.unquoted_line(invalid.message)}")
      io.Error(reason) => io.report(2, "lipsync: {reason}")
    }
  }
}
