// Runs the real main, and the real C code, on a simulated machine.
import server/scenarios { CommandResult, run_command, write_file }
import ./main

// The history is on standard input if the last argument is `-`, and otherwise in history.txt.
pub fn run_tool(arguments: Str, history: [u8]) -> CommandResult {
  var ended: CommandResult? = none
  scenarios.run(main.main, autostart: false, () => {
    if arguments.words().last() == "-" {
      ended = run_command(arguments, input: history)
    } else {
      write_file("history.txt", history)
      ended = run_command(arguments)
    }
  })

  ended else panic("the command was never run")
}

pub fn expect_report(arguments: Str, history: Str, report: Str) {
  expect run_tool(arguments, history) == CommandResult { stdout: report }
}

// There's no report, and the message has each of the `named` words.
pub fn expect_refusal(arguments: Str, history: Str, named: [Str], exit_code: Int = 2) {
  refused = run_tool(arguments, history)
  expect refused.exit_code == exit_code and refused.stdout == ""
  for words in named { expect refused.stderr.contains(words) }
}
