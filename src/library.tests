import random
import ./old_queue
import ./workloads { random_history }

// The old queue's choice, restated for this Library.
fn first_come_first_served(library: Library) -> Decision? {
  at = library.now
  all = library.drives.all
  longest_idle = try all.find_min_by(drive => drive.idle_at)
  for request in library.requests.queue {
    file = request.file
    holder = all.find_where(drive => drive.tape == file.tape)
    drive = holder else longest_idle
    if not all[drive].is_idle(at) { continue }
    if file.size > library.disk.room() { return none }
    return Decision {
      at,
      drive,
      action: if holder is none { :mount(file.tape, all[drive].tape) } else { :read(file) },
    }
  }

  none
}

// This is what makes the comparison fair.
test "given the old queue's choices, the library does just what the C module does" {
  var rng = random.new(each(0..500))
  sample = random_history(edit rng)
  played = replay(sample, (edit library) => {
    while first_come_first_served(library) is some(decision) { library.start(decision) }
    none
  })

  expect played == old_queue.replay(sample)
}
