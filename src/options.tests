import system { FakeEnv }

fn plan_for(line: Str) -> Plan {
  with Env = FakeEnv { arguments: line.words().map(word => "{word}"), trusts_arguments: true } {
    options = cli.read<Options>("move-tenant") catch _ { panic("the options are valid") }
    options.plan(none)
  }
}

fn faults(lose: Percent, repeat: Percent, delay: Percent, rates: [PerMinute; 3]) -> Faults {
  messages = MessageFaults { lose, repeat, delay }
  Faults { messages, crashes: rates[0], cuts: rates[1], stray_writes: rates[2] }
}

test "each option reaches its own part of the plan" {
  line = "--rate 2 --max-backlog 3 --max-pause 4ms --retreat-after 5ms --chunk-size 6 "
    + "--replay-size 7 --lose 8 --repeat 9 --delay 10 --crashes 11 --cuts 12 --stray-writes 13 "
    + "--time-limit 14s --pause-at 150ms"
  limits = PauseLimits { max_backlog: 3, max_pause: 4ms, pause_at: 150ms }
  expect plan_for(line) == Plan {
    settings: Settings { chunk_size: 6, replay_size: 7, limits },
    rate: 2,
    retreat_after: 5ms,
    faults: faults(8, 9, 10, [11, 12, 13]),
    time_limit: 14s,
  }
}

test "each level sets all six faults, and light is the default" {
  expect plan_for("--faults off").faults == faults(0, 0, 0, [0, 0, 0])
  expect plan_for("--faults light").faults == faults(5, 5, 5, [60, 60, 0])
  expect plan_for("--faults heavy").faults == faults(20, 20, 20, [240, 240, 60])
  expect plan_for("") == plan_for("--faults light")
}

test "the largest --rows, --rate and --runs are accepted" {
  expect plan_for("--rows 72057594037927936 --rate 4294967295 --runs 4294967295").rate
    == 4_294_967_295
}
