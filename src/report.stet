// Puts a run, or a sweep of many, into words.
import unicode
import ./chunks { Difference }
import ./events { Event }
import ./faults { Outage }
import ./follower { Stage }
import ./messages { Home, other_home }
import ./network { Traffic }
import ./referee { Ending, Pause, Violation }
import ./scenario { Scenario }
import ./schedule { StepCounts }
import ./simulation { Run }
import ./sweep { Sweep }
import ./tables { Row }

const label_width = 13

pub fn of_run(scenario: Scenario, run: Run, shows_faults: Bool) -> Text {
  workload = scenario.workload
  heading = "Moving {count(workload.rows.size(), "row")} in "
    + "{count(scenario.table_names.size, "table")}, during {count(workload.edits.size, "edit")}.\n"
  [heading, timeline(scenario, run, shows_faults), summary(run), verdict(scenario, run)]
    .filter(part => not part.is_empty())
    .join("\n")
}

fn timeline(scenario: Scenario, run: Run, shows_faults: Bool) -> Text {
  var lines = List<List<Text>>()
  for happening in run.timeline {
    is_fault = happening.event is :crashed(_) | :cut_off(_, _) | :stray_write(_)
    if is_fault and not happening.is_planned and not shows_faults { continue }
    lines.push([ms(happening.at), "{happening.node.title} {describe(scenario, happening.event)}"])
  }

  unicode.format_table(lines, [:right])
}

fn describe(scenario: Scenario, event: Event) -> Text {
  match event {
    :copied(rows) => "finished copying, and has {count(rows, "row")}"
    :found_difference(difference) => describe_repair(scenario, difference)
    :compared(rows) => "finished comparing {count(rows, "row")}"
    :checksums_differ => "found that the checksums differ, and is comparing again"
    :paused(backlog) => "paused writes, with a backlog of {count(backlog, "change")}"
    :resumed(reason) => "resumed writes, because {reason.message}"
    :handed_over => "handed over, with matching checksums"
    :took_over => "took over writes"
    :retreat_ordered => "ordered a retreat"
    :told_to_cancel => "was told to cancel the move"
    :cancelled => "cancelled the move"
    :crashed(lasts) => "crashed, {describe_outage(lasts)}"
    :cut_off(from, lasts) => "was cut off from {from.title}, {describe_outage(lasts)}"
    :stray_write(change) => "was hit by a stray write to {scenario.name_of(change.key)}"
  }
}

fn describe_outage(outage: Outage) -> Text {
  match outage {
    :lasting(length) => "for {ms(length)}"
    :for_good => "for good"
  }
}

fn describe_repair(scenario: Scenario, difference: Difference) -> Text {
  "repaired {scenario.name_of(difference.key)}: found {describe_row(scenario, difference.found)}, "
    + "expected {describe_row(scenario, difference.expected)}"
}

fn describe_row(scenario: Scenario, row: Row?) -> Text {
  some(present) = row else return "no row"
  if present.links.is_empty() { return "\"{present.value}\"" }
  "\"{present.value}\" -> {present.links.map(link => scenario.name_of(link)).join(" ")}"
}

fn summary(run: Run) -> Text {
  labelled_lines([
    ("Pauses", list_pauses(run.pauses)),
    ("Differences", describe_differences(run.difference_count(), run.open_mismatch_count())),
    ("Edits", describe_edits(run)),
    ("Faults", describe_faults(run)),
    ("Drill", run.steps.map(describe_steps)),
    ("Messages", describe_traffic(run.traffic)),
  ])
}

// The values line up in the same column in every report. A line that has none is left out.
fn labelled_lines(lines: [(Str, Text?)]) -> Text {
  lines.filter_map(((label, value)) => "{label.pad_end(label_width)}{try value}\n").join("")
}

fn list_pauses(pauses: [Pause]) -> Text {
  if pauses.is_empty() { return "none" }
  pauses.map(pause => "{ms(pause.lasted)} ({describe_ending(pause.ending)})").join(", ")
}

fn describe_edits(run: Run) -> Text {
  tally = run.cluster.tally()
  "{(tally.done - tally.refused).with_commas()} applied, {tally.refused.with_commas()} refused, "
    + "longest wait {ms(run.cluster.application.longest_wait(run.ended_at))}"
}

fn describe_faults(run: Run) -> Text {
  crashes = run.timeline.count(happening => happening.event is :crashed(_))
  cuts = run.timeline.count(happening => happening.event is :cut_off(_, _))
  stray_writes = run.timeline.count(happening => happening.event is :stray_write(_))
  "{crashes.with_noun("crash", "crashes")}, {count(cuts, "cut link")}, "
    + count(stray_writes, "stray write")
}

fn describe_steps(steps: StepCounts) -> Text {
  "{steps.done.with_commas()} done, {steps.never_reached.with_commas()} never reached"
}

fn describe_traffic(traffic: Traffic) -> Text {
  "{traffic.sent.with_commas()} sent, {traffic.lost.with_commas()} lost, "
    + "{traffic.repeated.with_commas()} repeated, {traffic.delayed.with_commas()} delayed"
}

table describe_ending(ending: Ending) -> Str {
  :switched           => "switched"
  :switched_when_idle => "switched when idle"
  :called_off         => "called off"
  :still_paused       => "still paused"
}

fn verdict(scenario: Scenario, run: Run) -> Text {
  if not run.violations.is_empty() {
    return run.violations
      .map(broken => "BROKEN: {describe_violation(scenario, broken)}.\n")
      .join("")
  }

  home = run.final_home else return where_it_stuck(run)
  rows = count(run.cluster.database(home).rows.size(), "row")
  if run.ended_as_cancelled() {
    "Done at {ms(run.ended_at)}: the move was cancelled, and {home.title} holds {rows}.\n"
  } else {
    "Done at {ms(run.ended_at)}: {home.title} serves, and both hold the same {rows}.\n"
  }
}

fn where_it_stuck(run: Run) -> Text {
  "UNFINISHED: time ran out at {ms(run.ended_at)}.\n" + labelled_lines([
    ("Old home", describe_home(run, :old_home)),
    ("New home", describe_home(run, :new_home)),
  ])
}

fn describe_home(run: Run, home: Home) -> Text {
  database = run.cluster.database(home)
  state: Text = match database.role {
    :leading(leader) => if leader.is_paused() { "paused" } else { "serving" }
    :handing_over(_) => "handing over"
    :following(follower) => {
      backlog = run.cluster.database(other_home(home)).position() - database.position()
      "{describe_stage(follower.stage)}, {count(backlog, "change")} behind"
    }
  }

  if run.down.has(home) { "{state}, down" } else { state }
}

table describe_stage(stage: Stage) -> Str {
  :copying         => "copying"
  :comparing       => "comparing"
  :comparing_again => "comparing"
  :in_step         => "following"
}

fn describe_violation(scenario: Scenario, violation: Violation) -> Text {
  match violation {
    :unexplained_difference(key) => "the copy got {scenario.name_of(key)} wrong"
    :two_writers => "both homes accepted writes at once"
    :switched_with_differences(rows) => "{count(rows, "row")} differed at a switch"
    :paused_early(backlog) => "writes paused with a backlog of {count(backlog, "change")}"
    :wrong_final_rows(home, rows) => "{home.title} ended with {count(rows, "wrong row")}"
  }
}

pub fn of_sweep(sweep: Sweep) -> Text {
  idle = sweep.idle_switches
  var text = labelled_lines([
    ("Switches", describe_pauses(sweep.switches)),
    ("When idle", if idle.is_empty() { none } else { describe_pauses(idle) }),
    ("Called off", describe_pauses(sweep.called_off)),
    ("Differences", describe_differences(sweep.differences, sweep.open_mismatches)),
    ("Drill", sweep.steps.map(describe_steps)),
    ("Cancelled", if sweep.cancelled == 0 { none } else { count(sweep.cancelled, "run") }),
  ])

  text.add("\n")
  for seed in sweep.broken_seeds { text.add("BROKEN: --seed {seed} broke a rule.\n") }
  for seed in sweep.unfinished_seeds { text.add("UNFINISHED: --seed {seed} ran out of time.\n") }
  if sweep.outcome() is :done {
    text.add("Done: {count(sweep.runs, "run")} kept every rule.\n")
  }

  text
}

fn describe_pauses(lengths: [Duration]) -> Text {
  in_order = lengths.sorted()
  longest = in_order.last() else return "none"
  "{count(in_order.size, "pause")}, median {ms(in_order[in_order.size / 2])}, longest {ms(longest)}"
}

fn describe_differences(repairs: Size, open: Size) -> Text {
  repaired = "{repairs.with_commas()} found and repaired"
  if open > 0 {
    return "{repaired}, {open.with_noun("mismatch", "mismatches")} left open"
  }

  if repairs == 0 { "none" } else { repaired }
}

fn count(number: Int, noun: Str) -> Text { number.with_noun(noun, "{noun}s") }

fn ms(time: Duration) -> Text { "{time.ms().with_commas()}ms" }
