// Random histories and policies. A history has few tapes, files and researchers, so that requests
// often collide.
import random
import ./history { Event, File, FileId, History, ResearcherId, Site, TapeId, Verb }
import ./new_queue { Policy }

const gigabyte = 1_000_000_000

pub fn pick(edit rng: random.Rng, choices: [Int]) -> Int { choices[rng.below(choices.size)] }

// It has no reserve, since which ones are accepted depends on the history.
pub fn random_policy(edit rng: random.Rng) -> Policy {
  Policy {
    overdue_after: pick(edit rng, [0, 300, 1800, 14_400]),
    turn: pick(edit rng, [0, 120, 1800]),
  }
}

// The seed also decides whether the library is quiet or swamped, and its disk roomy or tight.
pub fn random_history(edit rng: random.Rng) -> History {
  site = Site {
    drive_count: 1 + rng.below(4),
    disk_size: pick(edit rng, [100, 110, 250, 5000]) * gigabyte,
    keep: pick(edit rng, [0, 60, 600, 7200]),
  }

  tape_count = 1 + rng.below(8)
  var files = List<File>()
  for id in 0..1 + rng.below(40) {
    tape = TapeId(rng.below(tape_count))
    size = pick(edit rng, [1, 10, 10, 50, 100]) * gigabyte
    files.push(File { id: FileId(id), tape, offset: id * 100 * gigabyte, size })
  }

  History { site, events: random_events(edit rng, files) }
}

fn random_events(edit rng: random.Rng, files: [File]) -> List<Event> {
  pace = pick(edit rng, [1, 30, 90, 600])
  var events = List<Event>(), at = 0
  for _ in 0..rng.below(80) {
    at += rng.below(3) * pace
    researcher = ResearcherId(rng.below(3))
    if events.is_empty() or rng.below(4) > 0 {
      events.push(Event { at, verb: :request, researcher, file: files[rng.below(files.size)] })
    } else {
      recent = events.last_items(8)
      file = recent[rng.below(recent.size)].file
      events.push(Event { at, verb: :cancel, researcher, file })
    }
  }

  events
}

// The queues seldom agree on a long history. This is a short one, with bursts of requests for the
// same few files, so that they often do the same jobs in different drives.
pub fn bursty_history(edit rng: random.Rng) -> History {
  site = Site {
    drive_count: 2 + rng.below(2),
    disk_size: pick(edit rng, [60, 5000]) * gigabyte,
    keep: pick(edit rng, [0, 600]),
  }

  files = List.filled_by(5, id => File {
    id: FileId(id),
    tape: TapeId(id % 4),
    offset: id * 1000 * gigabyte,
    size: (id + 1) * 5 * gigabyte,
  })

  var events = List<Event>(), at = 0
  for _ in 0..4 + rng.below(8) {
    verb: Verb = if rng.below(8) > 0 { :request } else { :cancel }
    researcher = ResearcherId(rng.below(3))
    events.push(Event { at, verb, researcher, file: files[rng.below(files.size)] })
    at += pick(edit rng, [0, 0, 0, 0, 100, 600])
  }

  History { site, events }
}

// The tests write times for themselves, so that they don't rely on the code that they check.
pub fn clock(seconds: Int) -> Text {
  "{seconds / 3600}:{(seconds % 3600 / 60).zero_pad(2)}:{(seconds % 60).zero_pad(2)}"
}

// Writes a history out for the program to read. Its names are f0, t0, r0 and so on.
pub fn history_text(sample: History) -> Text {
  site = sample.site
  var text = "drives {site.drive_count}\ndisk {site.disk_size}\nkeep {site.keep}s\n"
  for file in Set.of(sample.events.map(event => event.file)) {
    text.add("file f{Int(file.id)} t{Int(file.tape)} {file.offset} {file.size}\n")
  }

  for Event { at, verb, researcher, file } in sample.events {
    text.add("{clock(at)} {verb.name} r{Int(researcher)} f{Int(file.id)}\n")
  }

  text
}
