// which-tape [--overdue TIME] [--turn TIME] [--express N] [--reserve SIZE] HISTORY
//
// Runs a request history through the old recall queue and the new one, and compares them.
import cli
import io
import system
import ./express { ExpressLane, ExpressLimit }
import ./new_queue { Policy }
import ./old_queue
import ./parser
import ./report { Comparison }
import ./reserve
import ./units { Period, SizeOption }

// Compares two tape recall queues on a history of requests.
data Options {
  history: cli.FileOrDash,  // the history's file, or - for standard input
  overdue: Period = 4h,  // how long a request waits before it gets the next mount
  turn: Period = 30m,  // how long a newly loaded tape may keep overdue or express requests waiting
  express: ExpressLimit = 0,  // favor those who made at most N requests in the last hour
  reserve: SizeOption = SizeOption { bytes: 0 },  // keep this much disk free for express files
} where reserve.bytes == 0 or express > 0, "--reserve needs an express lane, so add --express N"

Options is cli.Cli {
  history as "HISTORY",
  overdue as "--overdue TIME",
  turn as "--turn TIME",
  express as "--express N",
  reserve as "--reserve SIZE"
}

fn main() -> u8 {
  options = cli.read<Options>("which-tape") catch e { return cli.report(e) }
  input = io.reader_or_stdin(options.history.path()).read_all() catch e {
    return complain(2, "{e}")
  }

  text = input.utf8() else return complain(1, "the history isn't UTF-8 text")
  (history, names) = parser.parse(text) catch invalid {
    return complain(1, "line {invalid.number}: {invalid.problem.message}")
  }

  policy = Policy {
    overdue_after: options.overdue.seconds(),
    turn: options.turn.seconds(),
    reserve: options.reserve.bytes,
  }

  lane = ExpressLane(history, options.express)
  reserve.check(history, lane, policy.reserve) catch e {
    name = names.file(e.file.id)
    return complain(2, "--reserve leaves no room for {name}, so it can be at most {e.most} bytes")
  }

  old_run = old_queue.replay(history)
  new_run = new_queue.replay(history, policy, lane)
  comparison = Comparison { history, names, lane, old_run, new_run }
  io.write_stdout(comparison.report()) catch e {
    return complain(3, "the report is incomplete: {e}")
  }

  0
}

fn complain(exit_code: u8, message: Str) -> u8 {
  io.report(exit_code, "which-tape: {system.unquoted_line(message)}")
}
