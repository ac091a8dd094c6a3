// Tests the command line, and what's said of bad input. src/rule_tests has the rules of a move.
import server/scenarios { CommandResult, run_command, write_file }

const bakery: [u8] = embed "../examples/bakery.txt"

pub fn with_tool(scene: fn()) {
  files: [(Str, [u8])] = [("bakery", bakery), ("bad", "table a\nrow b/1 = x\n")]
  scenarios.run(main, autostart: false, files: files, scene)
}

// What a command prints. It has to exit with this code, and without an error.
pub fn output_of(command: Str, code: Int = 0) -> Text {
  result = run_command(command)
  expect result.exit_code == code and result.stderr == ""
  result.stdout
}

// The lower limits that a text states, as in "at least 1" or "0 to 100".
fn lower_limits(text: Str) -> List<Int> {
  words = text.words().map(word => word.trim_chars(ascii_set("(),")))
  var limits = List<Int>()
  for index in 0..words.size {
    match words[index..] {
      ["at", "least", word, ..] | [word, "to", ..] => {
        if word.to_int() is some(limit) { limits.push(limit) }
      }
      else => {}
    }
  }

  limits
}

test "without a file, a shop is made up" with scenarios {
  with_tool(() => {
    result = run_command("--rows 50 --edits 70")
    expect result.exit_code == 0
    expect result.stdout.starts_with("Moving 50 rows in 4 tables, during 70 edits.\n")
    expect result.stdout.contains("70 applied, 0 refused")
  })
}

test "--runs tries one seed after another" with scenarios {
  with_tool(() => {
    result = run_command("bakery --runs 5 --faults heavy --retreat-after 0s")
    expect result.exit_code == 0
    expect result.stdout.starts_with("Switches     none\nWhen idle    10 pauses")
    expect result.stdout.ends_with("Done: 5 runs kept every rule.\n")

    late = run_command("--rows 5 --edits 5 --runs 2 --seed 8 --time-limit 5ms")
    expect late.exit_code == 3
    expect late.stdout.ends_with(
      "--seed 8 ran out of time.\nUNFINISHED: --seed 9 ran out of time.\n"
    )
  })
}

test "a fault's own option overrides the level" with scenarios {
  with_tool(() => {
    result = run_command("bakery --faults off --lose 100 --time-limit 1s")
    expect result.exit_code == 3
    expect result.stdout.contains("longest wait 1,000ms\n")
    expect result.stdout.contains("500 sent, 500 lost, 0 repeated, 0 delayed\n")
    expect result.stdout.ends_with(
      "UNFINISHED: time ran out at 1,000ms.\n"
        + "Old home     serving\nNew home     copying, 0 changes behind\n"
    )
  })
}

// No command line breaks a rule, so no other test sees this code.
expect exit_code(:broken) == 1

test "bad input is refused" with scenarios {
  with_tool(() => {
    expect run_command("bad")
      == CommandResult { exit_code: 2, stderr: "move-tenant: line 2: there's no table named b\n" }
    expect run_command("x")
      == CommandResult { exit_code: 2, stderr: "move-tenant: \"x\": no such file or folder\n" }
    for option in [
      "--rows 5",
      "--rate 0",
      "--runs 2 --seed 9223372036854775807",
      "--lose 101",
      "--chunk-size 0",
      "--max-backlog -1",
      "--max-pause -1s",
    ] {
      result = run_command("bakery {option}")
      expect result.exit_code == 2 and result.stdout == ""
    }
  })
}

test "a file with a lone carriage return is refused" with scenarios {
  with_tool(() => {
    problem = "a carriage return has to be followed by a line feed"
    write_file("shop.txt", "# shop\rtable a\rrow a/1 = x\rupdate a/1 = y\r")
    expect run_command("shop.txt")
      == CommandResult { exit_code: 2, stderr: "move-tenant: line 1: {problem}\n" }

    write_file("shop.txt", "table a\r\nrow a/1 = x\rrow a/2 = y\n")
    expect run_command("shop.txt")
      == CommandResult { exit_code: 2, stderr: "move-tenant: line 2: {problem}\n" }
  })
}

test "a drill that's bad or missing is refused" with scenarios {
  with_tool(() => {
    write_file(
      "drill.txt",
      "# Two steps.\nat 1s: cancel\n5ms after copy: crash application for 1s\n",
    )
    stderr = "move-tenant: drill line 3: the application can't crash\n"
    expect run_command("--drill drill.txt") == CommandResult { exit_code: 2, stderr }
    expect run_command("--drill x")
      == CommandResult { exit_code: 2, stderr: "move-tenant: \"x\": no such file or folder\n" }
  })
}

test "if the file and the drill are both bad, it's the file that's reported" with scenarios {
  with_tool(() => {
    write_file("drill.txt", "at 1s: stop\n")
    expect run_command("bad --drill drill.txt")
      == CommandResult { exit_code: 2, stderr: "move-tenant: line 2: there's no table named b\n" }
  })
}

test "--rows, --rate and --runs are said to start at 1" with scenarios {
  with_tool(() => {
    expect output_of("--help")
      .contains(" rows in the made-up shop (2000 by default) (at least 1)\n")
    for (option, limits) in [
      ("--rows", "at least 1, and not too large"),
      ("--rate", "1 to 4294967295"),
      ("--runs", "1 to 4294967295"),
    ] {
      stderr = "move-tenant: {option} must be {limits} (see --help)\n"
      expect run_command("{option} -1") == CommandResult { exit_code: 2, stderr }
    }
  })
}

test "the help and the errors give each number's real lower limit" with scenarios {
  with_tool(() => {
    help = output_of("--help")
    var checked = 0
    for line in help.lines() {
      [option, "N" | "PERCENT", ..] = line.words().list()[..] else continue
      if option == "--seed" { continue }  // It can be any integer.

      expect lower_limits(line).size == 1
      least = lower_limits(line)[0]
      expect run_command("--rows 1 --edits 0 {option} {least}").exit_code == 0
      for too_small in [least - 1, -1, Int.min_value()] {
        refused = run_command("{option} {too_small}")
        expect refused.exit_code == 2 and lower_limits(refused.stderr) == [least]
      }

      checked += 1
    }

    expect checked > 0
  })
}
