// Says how a run of the command should end: its output, its warnings and its exit code.
import server/scenarios { CommandResult, run_command }
import ../main { with_tool }

// All that standard error should tell of.
pub data Warnings {
  // The number of each line that can't be read, and what's wrong with it.
  unreadable: List<(Int, Text)> = [],
  ignored: Int = 0,
  is_inside_event: Bool = false,
  held: Int = 0,
  late: Int = 0,
  dropped: Int = 0,
}

pub fn Warnings.exit_code(self) -> Int {
  if @unreadable.is_empty() { 0 } else { 1 }
}

pub fn Warnings.stderr(self) -> Text {
  var lines = @unreadable.map(((number, problem)) => "line {number}: {problem}")
  if @ignored != 0 {
    lines.push("messages ignored as repeated or late: {@ignored}")
  }

  if @is_inside_event {
    lines.push("the input ended inside an event, which wasn't published")
  }

  if @held != 0 {
    lines.push("the input ended while stale, with trades unpublished: {@held}")
  }

  if @late != 0 { lines.push("late messages put back in order: {@late}") }
  if @dropped != 0 {
    lines.push("trades dropped from incomplete events: {@dropped}")
  }

  lines.map(line => "toplevels: {line}\n").join("")
}

// Runs the command, and expects just these lines of output, and just these warnings.
pub fn expect_run(arguments: Str, input: [u8], output: [Str], warnings: Warnings = Warnings {}) {
  with_tool(() => {
    expect run_command(arguments, input: input) == CommandResult {
      exit_code: warnings.exit_code(),
      stdout: output.map(line => "{line}\n").join(""),
      stderr: warnings.stderr(),
    }
  })
}
