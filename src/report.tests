// Writes random histories out as text, and checks every figure that the real main prints for them.
import random
import server/scenarios
import ./choices { is_express }
import ./express { ExpressLane }
import ./history { Event }
import ./new_queue
import ./old_queue
import ./tool { run_tool }
import ./workloads { bursty_history, clock, history_text, pick, random_history, random_policy }

fn job_text(decision: Decision) -> Text {
  match decision.action {
    :mount(tape, none) => "mounts t{Int(tape)}"
    :mount(tape, some(unloaded)) => "mounts t{Int(tape)} in place of t{Int(unloaded)}"
    :read(file) => "reads f{Int(file.id)}"
  }
}

fn decision_text(next: Decision?) -> Text {
  decision = next else return "has nothing more to do"
  "{clock(decision.at)} drive {decision.drive + 1} {job_text(decision)}"
}

// Crosses off what both queues did in any drive, a second at a time, until something is left over.
fn difference_lines(old_run: Run, new_run: Run) -> List<Text> {
  var was = copy old_run.decisions, is_now = copy new_run.decisions, number = 1
  while (was + is_now).map(decision => decision.at).min() is some(second) {
    new_jobs = is_now.filter(decision => decision.at == second).map(job_text)
    both =
      was.filter(decision => decision.at == second).map(job_text).filter(job => new_jobs.has(job))
    was.retain(decision => decision.at > second or not both.has(job_text(decision)))
    is_now.retain(decision => decision.at > second or not both.has(job_text(decision)))
    number += both.size
    if (was + is_now).any(decision => decision.at == second) {
      return [
        "The queues first differ at decision {number}:",
        "old {decision_text(was.first())}",
        "new {decision_text(is_now.first())}",
      ]
    }
  }

  ["The two queues made the same decisions."]
}

type Figures { served: Int = 0, canceled: Int = 0, mean: Text = "-", longest: Text = "-" }

fn figures(sample: History, run: Run, is_counted: fn(Event) -> Bool) -> Figures {
  var found = Figures {}, total = 0, longest = 0
  for outcome in run.outcomes {
    request = sample.events[outcome.ticket]
    if not is_counted(request) { continue }
    if outcome.ending is :served { found.served += 1 } else { found.canceled += 1 }
    total += outcome.at - request.at
    longest = max(longest, outcome.at - request.at)
  }

  count = found.served + found.canceled
  if count == 0 { return found }
  Figures { ..found, mean: clock((2 * total + count) / (2 * count)), longest: clock(longest) }
}

fn totals_lines(sample: History, old_run: Run, new_run: Run) -> List<Text> {
  (was, now) = (figures(sample, old_run, _ => true), figures(sample, new_run, _ => true))
  changes = [old_run, new_run].map(run => run.decisions.count(job => job.action is not :read(_)))
  [
    "Old New",
    "Tape changes {changes[0]} {changes[1]}",
    "Requests served {was.served} {now.served}",
    "Requests canceled {was.canceled} {now.canceled}",
    "Mean wait {was.mean} {now.mean}",
    "Longest wait {was.longest} {now.longest}",
  ]
}

fn express_lines(sample: History, limit: Int, old_run: Run, new_run: Run) -> List<Text> {
  if limit == 0 { return [] }
  runs = [old_run, new_run]
  count = sample.events.count(event => event.verb is :request and is_express(sample, limit, event))
  fast = runs.map(run => figures(sample, run, request => is_express(sample, limit, request)))
  rest = runs.map(run => figures(sample, run, request => not is_express(sample, limit, request)))
  [
    "Express requests {count} {count}",
    "Express mean wait {fast[0].mean} {fast[1].mean}",
    "Other mean wait {rest[0].mean} {rest[1].mean}",
  ]
}

fn researcher_lines(sample: History, old_run: Run, new_run: Run) -> List<Text> {
  var lines: List<Text> = [
    "Old New Old mean New mean Old New",
    "Researcher Requests cancels cancels wait wait longest longest",
  ]

  for id in Set.of(sample.events.map(event => event.researcher)).keys().sorted() {
    was = figures(sample, old_run, request => request.researcher == id)
    now = figures(sample, new_run, request => request.researcher == id)
    requests = sample.events.count(event => event.verb is :request and event.researcher == id)
    cancels = "{was.canceled} {now.canceled}"
    lines.push("r{Int(id)} {requests} {cancels} {was.mean} {now.mean} {was.longest} {now.longest}")
  }

  lines
}

// The expected runs don't go through the parser, so they have any drives that it leaves out.
test "the report has the figures of the history that was written" with scenarios {
  var rng = random.new(each(0..200))
  sample = if each(false, true) { bursty_history(edit rng) } else { random_history(edit rng) }
  policy = random_policy(edit rng)
  limit = each(0, pick(edit rng, [1, 3, 8, 1_000_000]))
  old_run = old_queue.replay(sample)
  new_run = new_queue.replay(sample, policy, ExpressLane(sample, limit))
  expected = [
    difference_lines(old_run, new_run),
    totals_lines(sample, old_run, new_run) + express_lines(sample, limit, old_run, new_run),
    researcher_lines(sample, old_run, new_run),
  ]

  options = "--overdue {policy.overdue_after}s --turn {policy.turn}s --express {limit}"
  printed = run_tool("{options} -", history_text(sample))
  expect printed.exit_code == 0 and printed.stderr == ""
  expect printed.stdout.lines().map(line => line.words().list().join(" ")) == expected.join([""])
}
