// Checks the rules in NOTES.md against a finished run. It works everything out slowly from the
// history and the decisions, and shares only the timing model with the code that it checks.
import random
import ./history { Event, File, History, TapeId }
import ./new_queue { Policy }
import ./old_queue
import ./run { Outcome, Run }
import ./timing { Timing }
import ./workloads { pick, random_history }

type Read { file: File, ends_at: Int }

fn audit(history: History, run: Run, overdue_after: Int?) {
  site = history.site
  var tapes = Map<Int, TapeId>(), reads = List<Read>()
  var heads = List.filled(site.drive_count, 0), busy_until = List.filled(site.drive_count, 0)
  for decision in run.decisions {
    (at, drive) = (decision.at, decision.drive)
    waiting = waiting_at(history, run, at)
    expect busy_until[drive] <= at
    match decision.action {
      :mount(tape) => {
        expect not tapes.values().has(tape)
        shelved = waiting.filter(request => not tapes.values().has(request.file.tape))
        expect shelved.any(request => request.file.tape == tape)
        if overdue_after is some(limit) and at - shelved[0].at >= limit {
          expect tape == shelved[0].file.tape
        }

        unload_time = if tapes.has(drive) { Timing.unload_time(heads[drive]) } else { 0 }
        busy_until[drive] = at + unload_time + Timing.load_time()
        tapes[drive] = tape
        heads[drive] = 0
      }
      :read(file) => {
        expect tapes.get(drive) == file.tape and waiting.any(request => request.file == file)
        on_disk = reads.filter(other => at < other.ends_at + site.keep).map(other => other.file)
        expect not on_disk.has(file)
        expect on_disk.sum(other => other.size) + file.size <= site.disk_size

        busy_until[drive] = at + Timing.read_time(heads[drive], file.offset, file.size)
        heads[drive] = file.offset + file.size
        reads.push(Read { file, ends_at: busy_until[drive] })
      }
    }
  }

  expect run.outcomes == expected_outcomes(history, reads)
}

// Oldest first.
fn waiting_at(history: History, run: Run, at: Int) -> List<Event> {
  unfinished = run.outcomes.filter(outcome => at < outcome.at)
  unfinished.map(outcome => history.events[outcome.ticket]).filter(request => request.at <= at)
}

// A request ends as soon as its file is on the disk, unless its own researcher cancels it first.
fn expected_outcomes(history: History, reads: [Read]) -> List<Outcome> {
  var outcomes = List<Outcome>()
  for ticket, request in history.events {
    if request.verb is :cancel { continue }
    serving = reads.first_where(
      other => other.file == request.file and request.at < other.ends_at + history.site.keep
    )
    served =
      serving.map(found => Outcome { ticket, at: max(request.at, found.ends_at), ending: :served })
    own_cancel = history.events[ticket..].first_where(
      event => event == Event { ..request, at: event.at, verb: :cancel }
    )
    canceled = own_cancel.map(event => Outcome { ticket, at: event.at, ending: :canceled })
    endings = [served, canceled].filter_map(outcome => outcome)
    outcomes.push(endings.min_by(outcome => outcome.at) else panic("a request was never served"))
  }

  outcomes
}

test "the old queue keeps every rule but the one on overdue requests" {
  var rng = random.new(each(0..300))
  sample = random_history(edit rng)
  audit(sample, old_queue.replay(sample), none)
}

test "the new queue keeps every rule" {
  var rng = random.new(each(0..1000))
  sample = random_history(edit rng)
  policy = Policy {
    overdue_after: pick(edit rng, [0, 300, 1800, 14_400]),
    turn: pick(edit rng, [0, 120, 1800]),
  }

  audit(sample, new_queue.replay(sample, policy), policy.overdue_after)
}
