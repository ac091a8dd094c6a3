// Reads a drill: the steps that are planned for a run, on top of its random faults.
import cli
import ./faults { Crash, Cut, Outage }
import ./lines { Problem }
import ./messages { Home, Node }

// The events that a step can be timed from.
pub type Milestone = copied | compared | paused | handed_over | took_over

// `number` says which of the run's milestones of that kind is meant, counting from 1.
pub type When = at(Duration) | after(delay: Duration, Milestone, number: Int)

pub type Action = crash(Crash) | cut(Cut) | cancel

pub data Step { when: When, action: Action }

pub fn parse(text: Str) -> List<Step> {
  var steps = List<Step>()
  lines.for_each(text, line => steps.push(read_step(line)))
  steps
}

fn read_step(line: Str) -> Step {
  (when, some(action)) = line.cut(':') else fail Problem { message: "expected `WHEN: ACTION`" }
  Step { when: read_when(when.words().list()), action: read_action(action.words().list()) }
}

fn read_when(words: [Str]) -> When {
  if words is ["at", _, ..] { return :at(read_time(words[1..])) }
  time_size = words.find("after") else words.size
  time = words[..time_size]
  match (time, words[time_size..]) {
    ([_, ..], ["after", name]) => :after(read_time(time), read_milestone(name), 1)
    ([_, ..], ["after", name, number]) => {
      :after(read_time(time), read_milestone(name), read_number(number))
    }
    else => fail Problem { message: "expected `at TIME` or `TIME after EVENT [N]`" }
  }
}

fn read_milestone(name: Str) -> Milestone {
  match name {
    "copy" => :copied
    "compare" => :compared
    "pause" => :paused
    "handover" => :handed_over
    "takeover" => :took_over
    else => fail Problem {
      message: "expected copy, compare, pause, handover or takeover, not {name}",
    }
  }
}

fn read_number(word: Str) -> Int {
  if word.to_int() is some(number) and number >= 1 { return number }
  fail Problem { message: "expected the event's number, counting from 1, not {word}" }
}

fn read_action(words: [Str]) -> Action {
  match words {
    ["crash", node, "for", _, ..] => :crash(read_crash(node, words[3..]))
    ["cut", from, "->", to, "for", _, ..] => :cut(read_cut(from, to, words[5..]))
    ["cancel"] => :cancel
    else => fail Problem { message: usage(words.first() else "") }
  }
}

table usage(word: Str) -> Str {
  "crash"  => "expected `crash NODE for TIME`"
  "cut"    => "expected `cut NODE -> NODE for TIME`"
  "cancel" => "expected nothing after `cancel`"
  else     => "expected crash, cut or cancel"
}

fn read_crash(name: Str, length: [Str]) -> Crash {
  node = read_node(name)
  if node is :application { fail Problem { message: "the application can't crash" } }
  Crash { node, lasts: read_outage(length) }
}

fn read_cut(sender: Str, receiver: Str, length: [Str]) -> Cut {
  (from, to) = (read_node(sender), read_node(receiver))
  if from == to or (Home.of(from) is none and Home.of(to) is none) {
    fail Problem { message: "a cut has to be between a home and another node" }
  }

  Cut { from, to, lasts: read_outage(length) }
}

fn read_node(name: Str) -> Node {
  match name {
    "old" => :old_home
    "new" => :new_home
    "coordinator" => :coordinator
    "application" => :application
    else => fail Problem { message: "expected old, new, coordinator or application, not {name}" }
  }
}

fn read_outage(words: [Str]) -> Outage {
  if words is ["good"] { return :for_good }
  length = read_time(words)
  if length < 1ms {
    fail Problem { message: "an outage has to last at least 1ms" }
  }

  :lasting(length)
}

// A time goes through the options' own parser, so that just the same spellings are accepted. That
// refuses a negative time, and one that `time.parse_duration` would round.
data TimeOption { time: Duration }

TimeOption is cli.Cli

// A time may be several words, as in `1m 30s`.
fn read_time(words: [Str]) -> Duration {
  text = words.join(" ")
  problem = Problem { message: "expected whole milliseconds, such as 250ms or 1.5s, not {text}" }
  option = cli.parse<TimeOption>("drill", ["--time", text]) catch _ { fail problem }
  if option.time != option.time.round_down(1ms) { fail problem }
  option.time
}
