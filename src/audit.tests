// Checks the rules in NOTES.md against a finished run. It shares only the timing model with the
// code that it checks.
import random
import ./choices { Backlog, is_express }
import ./express { ExpressLane, ExpressLimit }
import ./history { Event, History }
import ./new_queue { Policy }
import ./old_queue
import ./run { Decision, Outcome, Run }
import ./scenes { Read, Scene }
import ./timing { Timing }
import ./workloads { pick, random_history, random_policy }

// The old queue has no policy.
fn audit(history: History, run: Run, policy: Policy?, limit: ExpressLimit = 0) {
  favored = Set.of(history.events.filter(event => is_express(history, limit, event)))
  last = scenes.walk(history, run, policy, (scene, choice) => {
    if choice is some(decision) { expect_safe(scene, decision) }
    if policy is some(limits) { Backlog(scene, limits, favored).expect_right(choice) }
  })

  expect run.outcomes == expected_outcomes(history, last.reads)
}

fn expect_safe(scene: Scene, decision: Decision) {
  drive = scene.drives[decision.drive]
  expect drive.busy_until <= scene.now
  match decision.action {
    :mount(tape, unloaded) => {
      expect unloaded == drive.tape
      expect scene.is_shelved(tape) and scene.waiting.any(request => request.file.tape == tape)
    }
    :read(file) => {
      expect drive.tape == file.tape and scene.waiting.any(request => request.file == file)

      // The tape has had time to get here from the last drive that had it.
      expect scene.now >= (scene.put_back_at.get(file.tape) else 0) + Timing.load_time()
      expect not scene.on_disk().has(file)
      expect file.size <= scene.free_room()
    }
  }
}

// A request ends as soon as its file is on the disk, unless its own researcher cancels it first.
fn expected_outcomes(history: History, reads: [Read]) -> List<Outcome> {
  var outcomes = List<Outcome>()
  for ticket, request in history.events {
    if request.verb is :cancel { continue }
    serving = reads.first_where(
      other => other.file == request.file and request.at < other.ends_at + history.site.keep
    )
    served =
      serving.map(found => Outcome { ticket, at: max(request.at, found.ends_at), ending: :served })
    own_cancel = history.events[ticket..].first_where(
      event => event == Event { ..request, at: event.at, verb: :cancel }
    )
    canceled = own_cancel.map(event => Outcome { ticket, at: event.at, ending: :canceled })
    endings = [served, canceled].filter_map(outcome => outcome)
    outcomes.push(endings.min_by(outcome => outcome.at) else panic("a request was never served"))
  }

  outcomes
}

test "the old queue keeps every rule but the one on overdue requests" {
  var rng = random.new(each(0..300))
  sample = random_history(edit rng)
  audit(sample, old_queue.replay(sample), none)
}

fn audit_new_queue(sample: History, policy: Policy, limit: ExpressLimit = 0) {
  audit(sample, new_queue.replay(sample, policy, ExpressLane(sample, limit)), policy, limit)
}

test "the new queue keeps every rule" {
  var rng = random.new(each(0..1000))
  sample = random_history(edit rng)
  audit_new_queue(sample, random_policy(edit rng))
}

test "the new queue keeps every rule with an express lane" {
  var rng = random.new(each(0..1000))
  sample = random_history(edit rng)
  policy = random_policy(edit rng)

  audit_new_queue(sample, policy, pick(edit rng, [1, 2, 4, 8, 16, 1_000_000]))
}

// The program refuses a history in which an ordinary request's file can't leave the reserve free,
// so this leaves those requests out. Express requests for such files stay.
fn audit_with_reserve(sample: History, policy: Policy, limit: ExpressLimit) {
  events = sample.events.filter(
    event => event.verb is :cancel
      or event.file.size + policy.reserve <= sample.site.disk_size
      or is_express(sample, limit, event)
  )
  audit_new_queue(History { ..sample, events }, policy, limit)
}

test "the new queue keeps every rule with a reserve" {
  var rng = random.new(each(0..1000))
  sample = random_history(edit rng)
  disk = sample.site.disk_size

  // No file is larger than 100G, so it takes more than `spare` to make one too big for the reserve.
  spare = disk - 100_000_000_000
  policy = Policy {
    ..random_policy(edit rng),
    reserve: pick(edit rng, [spare / 10, spare / 2, spare, spare + 1, disk / 2, disk, 2 * disk]),
  }

  audit_with_reserve(sample, policy, pick(edit rng, [1, 2, 4, 8, 16]))
}

test "the new queue keeps every rule with a drive for every tape, or nearly" {
  var rng = random.new(each(0..200))
  var sample = random_history(edit rng)
  sample.site.drive_count = 5 + rng.below(4)
  policy = Policy {
    ..random_policy(edit rng),
    reserve: pick(edit rng, [0, sample.site.disk_size / 10]),
  }

  audit_with_reserve(sample, policy, pick(edit rng, [1, 4, 16]))
}

// Here `stet test --for` tries new histories, and a deadline can fall between the other events.
test "the new queue keeps every rule under any policy" (seed: u32, overdue_after: u16, turn: u16) {
  var rng = random.new(seed)
  sample = random_history(edit rng)
  policy = Policy { overdue_after, turn }
  audit_new_queue(sample, policy)
  audit_new_queue(sample, policy, 1 + rng.below(16))

  reserve = rng.below(sample.site.disk_size)
  audit_with_reserve(sample, Policy { ..policy, reserve }, 1 + rng.below(16))
}
