import cli
import io
import system
import ./options { Options }
import ./report
import ./sample
import ./scenario { BadLine, Scenario }
import ./simulation

fn main() -> u8 {
  chosen = cli.read<Options>("move-tenant") catch e { return cli.report(e) }
  customer = load(chosen) catch e {
    return match e {
      io.Error(reason) => io.report(2, "move-tenant: {reason}")
      BadLine(bad) =>
        io.report(2, "move-tenant: line {bad.number}: {system.unquoted_line(bad.problem)}")
    }
  }

  run = simulation.run(customer.workload, chosen.plan(), chosen.seed)
  Console.print(report.of_run(customer, run, chosen.verbose).trim_end())
  exit_code(run.outcome())
}

fn load(chosen: Options) -> Scenario {
  if chosen.file is some(file) { return scenario.parse(io.read_text(file.path())) }
  sample.generate(chosen.rows else 2000, chosen.edits else 3000, chosen.seed)
}

table exit_code(outcome: simulation.Outcome) -> u8 {
  :done       => 0
  :broken     => 1
  :unfinished => 3
}
