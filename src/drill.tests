test "a drill has its steps in order, without its comments and blank lines" {
  text = "# note: a\r\n\r\n at 1.5s:crash  old for good\n\t\n"
    + "1m 30s after pause 2 : cut application -> new for 1s 1ms\r\n"
  cut = Cut { from: :application, to: :new_home, lasts: :lasting(1001ms) }
  expect parse(text) == [
    Step { when: :at(1500ms), action: :crash(Crash { node: :old_home, lasts: :for_good }) },
    Step { when: :after(90s, :paused, 2), action: :cut(cut) },
  ]
}

test "each event has its name, and the first is meant by default" {
  names = ["copy", "compare", "pause", "handover", "takeover"]
  expect names.map(name => read_when(["0ms", "after", name]))
    == Milestone.all.map(milestone => When.after(0s, milestone, 1))
}

// Returns what's wrong with this line, which follows a comment, a blank line and a step.
fn problem_with(line: Str) -> Text {
  _ = parse("# note\n\nat 1s: crash old for 1s\n{line}") catch e {
    expect e.number == 4
    return e.problem
  }

  "nothing"
}

test problem_with {
  "at 0ms: crash coordinator for 1ms"   => "nothing"
  "at 1s crash old for 1s"              => "expected `WHEN: ACTION`"
  ": crash old for 1s"                  => "expected `at TIME` or `TIME after EVENT [N]`"
  "at: crash old for 1s"                => "expected `at TIME` or `TIME after EVENT [N]`"
  "after copy: crash old for 1s"        => "expected `at TIME` or `TIME after EVENT [N]`"
  "1s after copy 1 2: crash old for 1s" => "expected `at TIME` or `TIME after EVENT [N]`"
  "1s after x: crash old for 1s"        => "expected copy, compare, pause, handover or takeover, not x"
  "1s after copy 0: crash old for 1s"   => "expected the event's number, counting from 1, not 0"
  "at 1s:"                              => "expected crash, cut or cancel"
  "at 1s: cancel"                       => "nothing"
  "at 1s: cancel # note"                => "expected nothing after `cancel`"
  "at 1s: crash old for"                => "expected `crash NODE for TIME`"
  "at 1s: crash x for 1s"               => "expected old, new, coordinator or application, not x"
  "at 1s: crash application for 1s"     => "the application can't crash"
  "at 1s: crash old for 0ms"            => "an outage has to last at least 1ms"
  "at 1s: cut old -> new for 0ms"       => "an outage has to last at least 1ms"
  "at 1s: cut old new for 1s"           => "expected `cut NODE -> NODE for TIME`"
  "# note\rat 1s: crash old for 1s"     => "a carriage return has to be followed by a line feed"
}

test "a cut is between two nodes that differ, and at least one is a home" {
  from = each("old", "new", "coordinator", "application")
  to = each("old", "new", "coordinator", "application")
  is_link = from != to and (from is "old" | "new" or to is "old" | "new")
  expect problem_with("at 1s: cut {from} -> {to} for 1s")
    == if is_link { "nothing" } else { "a cut has to be between a home and another node" }
}

test "a time may be written in any way that an option's may" {
  text = each("1500ms", "1.5s", "1s500ms", "1s 500ms", "1.5 s", "1500000us", "0.025m", "PT1.5S")
  expect read_time(text.words().list()) == 1500ms
}

test "a time is refused unless it's whole milliseconds, wherever it stands" {
  time = each("5", "-1ms", "0.5ms", "1500us", "1000001ns", "99999999999999h", "--help", "1s # note")
  line = each(
    "at {time}: crash old for 1s",
    "{time} after copy: crash old for 1s",
    "at 1s: crash old for {time}",
  )

  expect problem_with(line) == "expected whole milliseconds, such as 250ms or 1.5s, not {time}"
}
