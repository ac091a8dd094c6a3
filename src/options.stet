// The command line, and the plan that it asks for.
import cli
import ./application { EditsPerSecond }
import ./chunks { BatchSize }
import ./database { Settings }
import ./drill { Step }
import ./faults { Faults, PerMinute }
import ./leader { PauseLimits }
import ./network { MessageFaults, Percent }
import ./sample { RowCount }
import ./simulation { Plan, tick_ms }

// An option's range is put on an Int, since the help and the errors would offer a u32's or a
// Size's 0.
type RunCount = Int where 1 <= it <= 4_294_967_295

type TickTime = Duration where it == it.round_down(tick_ms * 1ms), "must be a multiple of 10ms"

// `percent` is for each kind of message fault, and `outages` for both crashes and cuts.
pub table FaultLevel | percent: Percent | outages: PerMinute | stray_writes: PerMinute {
  off                | 0                | 0                  | 0
  light              | 5                | 60                 | 0
  heavy              | 20               | 240                | 60
}

// Simulates moving one customer's linked tables to another database while they're being edited.
pub data Options {
  file: cli.File?,  // the tables, rows and edits. Without it, a shop is made up
  rows: RowCount?,  // rows in the made-up shop (2000 by default)
  edits: Size?,  // edits to the made-up shop (3000 by default)
  rate: EditsPerSecond = 1000,  // edits a second
  max_backlog: Size = 20,  // only pause writes once at most this many changes are left to replay
  max_pause: Duration = 100ms,  // call off a pause that hasn't reached its handover by then
  pause_at: TickTime?,  // pause writes this long into the run, and no sooner (a multiple of 10ms)
  retreat_after: Duration?,  // move back this long after the switch
  chunk_size: BatchSize = 100,  // rows to copy or compare at a time
  replay_size: BatchSize = 50,  // changes to replay at a time
  faults: FaultLevel = :light,  // sets the next six options, unless they're given
  lose: Percent?,  // messages to lose
  repeat: Percent?,  // messages to deliver twice
  delay: Percent?,  // messages to hold up
  crashes: PerMinute?,  // crashes a minute
  cuts: PerMinute?,  // cut links a minute
  stray_writes: PerMinute?,  // writes a minute that spoil the standby's copy
  drill: cli.File?,  // steps to plan on top of those faults, with a line WHEN: ACTION for each
  seed: Int = 1,  // the same seed repeats a run
  runs: RunCount?,  // try this many seeds, from --seed up, and print only a summary
  time_limit: Duration = 1h,  // give up after this much simulated time
  verbose: Bool,  // list each crash, cut link and stray write
}
  where file is none or (rows is none and edits is none), "--rows and --edits don't go with a FILE",
    runs is not some(count) or seed <= Int.max_value() - count, "--seed is too large for --runs"

pub Options is cli.Cli {
  file as "FILE",
  faults as "--faults",
  lose as "--lose PERCENT",
  repeat as "--repeat PERCENT",
  delay as "--delay PERCENT",
  drill as "--drill FILE",
  verbose as "-v --verbose"
}

// `drill` has the steps in the file that `--drill` names.
pub fn Options.plan(self, take drill: List<Step>?) -> Plan {
  limits = PauseLimits { max_backlog: @max_backlog, max_pause: @max_pause, pause_at: @pause_at }
  Plan {
    settings: Settings { chunk_size: @chunk_size, replay_size: @replay_size, limits },
    rate: @rate,
    retreat_after: @retreat_after,
    faults: @chosen_faults(),
    drill,
    time_limit: @time_limit,
  }
}

fn Options.chosen_faults(self) -> Faults {
  level = @faults
  messages = MessageFaults {
    lose: @lose else level.percent,
    repeat: @repeat else level.percent,
    delay: @delay else level.percent,
  }

  Faults {
    messages,
    crashes: @crashes else level.outages,
    cuts: @cuts else level.outages,
    stray_writes: @stray_writes else level.stray_writes,
  }
}
