import random
import server/scenarios { CommandResult }
import ./choices { is_express }
import ./tool { run_tool }
import ./workloads { bursty_history, history_text, pick, random_history }

test "a reserve is refused just if it leaves no room for an ordinary request's file"
    with scenarios {
  var rng = random.new(each(0..100))
  sample = if each(false, true) { bursty_history(edit rng) } else { random_history(edit rng) }
  limit = pick(edit rng, [1, 3, 8, 16])
  ordinary =
    sample.events.filter(event => event.verb is :request and not is_express(sample, limit, event))
  largest = ordinary.sorted_by(request => -request.file.size).first()?.file

  // If every request is express, any reserve will do.
  most = largest.map(file => sample.site.disk_size - file.size) else 1_000_000_000_000_000_000

  text = history_text(sample)
  expect run_tool("--express {limit} --reserve {most} -", text).exit_code == 0

  file = largest else return
  expect run_tool("--express {limit} --reserve {most + 1} -", text) == CommandResult {
    exit_code: 2,
    stderr: "which-tape: --reserve leaves no room for f{Int(file.id)}, so it can be at most {most} bytes\n",
  }
}
