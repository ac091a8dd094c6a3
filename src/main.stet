import cli
import io
import ./drill { Step }
import ./lines { BadLine }
import ./options { Options }
import ./report
import ./sample
import ./scenario { Scenario }
import ./simulation { Outcome, Plan }
import ./sweep { Sweep }

type BadDrill { line: BadLine }

fn main() -> u8 {
  chosen = cli.read<Options>("move-tenant") catch e { return cli.report(e) }
  (given, plan) = (read_scenario(chosen), chosen.plan(read_drill(chosen))) catch e {
    return match e {
      io.Error(reason) => io.report(2, "move-tenant: {reason}")
      BadLine(bad) => io.report(2, "move-tenant: {bad}")
      BadDrill(bad) => io.report(2, "move-tenant: drill {bad.line}")
    }
  }

  (text, outcome) = if chosen.runs is some(runs) {
    run_many(chosen, given, plan, runs)
  } else {
    run_once(chosen, given, plan)
  }

  Console.print(text.trim_end())
  exit_code(outcome)
}

fn read_scenario(chosen: Options) -> Scenario? {
  file = try chosen.file
  scenario.parse(io.read_text(file.path()))
}

fn read_drill(chosen: Options) -> List<Step>? {
  file = try chosen.drill
  text = io.read_text(file.path())
  drill.parse(text) catch line { fail BadDrill { line } }
}

fn scenario_for(chosen: Options, given: Scenario?, seed: Int) -> Scenario {
  given else sample.generate(chosen.rows else 2000, chosen.edits else 3000, seed)
}

fn run_once(chosen: Options, given: Scenario?, plan: Plan) -> (Text, Outcome) {
  customer = scenario_for(chosen, given, chosen.seed)
  run = simulation.run(customer.workload, plan, chosen.seed)
  (report.of_run(customer, run, chosen.verbose), run.outcome())
}

fn run_many(chosen: Options, given: Scenario?, plan: Plan, runs: Size) -> (Text, Outcome) {
  var sweep = Sweep {}
  for index in 0..runs {
    seed = chosen.seed + index
    sweep.add(seed, simulation.run(scenario_for(chosen, given, seed).workload, plan, seed))
  }

  (report.of_sweep(sweep), sweep.outcome())
}

table exit_code(outcome: Outcome) -> u8 {
  :done       => 0
  :broken     => 1
  :unfinished => 3
}
