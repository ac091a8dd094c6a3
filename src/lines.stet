// What a customer's file and a drill have in common: comments, blank lines and line endings.
import system

// What's wrong with the line that's being read.
pub data Problem { message: Text }

pub data BadLine { number: Size, problem: Text }

pub BadLine is Shown {
  fn text(self) -> LogLine { "line {@number}: {system.unquoted_line(@problem)}" }
}

// Passes on each line that isn't blank or a comment.
pub fn for_each(text: Str, read_line: fn(Str) fails Problem) {
  for index, line in text.lines() {
    number = index + 1
    if line.has('\r') {
      fail BadLine { number, problem: "a carriage return has to be followed by a line feed" }
    }

    if line.is_blank() or line.trim().starts_with("#") { continue }
    read_line(line) catch e { fail BadLine { number, problem: e.message } }
  }
}
