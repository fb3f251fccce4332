// The new recall queue: which tape to mount, and in what order to read it. A choice only looks at
// the Library, and keeps no state of its own.
import ./drives { Drive }
import ./history { File, FileId, History, TapeId }
import ./library { Library }
import ./requests { Request }
import ./run { Decision, Run }

pub fn replay(history: History) -> Run {
  library.replay(history, (edit state) => {
    while decide(state) is some(decision) { state.start(decision) }
    none
  })
}

// Returns the next job to start, or none if the drives should wait.
fn decide(state: Library) -> Decision? {
  claim if result is some(decision) { state.allows(decision) }

  if not state.drives.all.any(drive => drive.is_idle(state.now)) { return none }
  choose_read(state) else mount_for_batch(state)
}

fn choose_read(state: Library) -> Decision? {
  for index, drive in state.drives.all {
    if not drive.is_idle(state.now) { continue }
    file = next_on_tape(drive, state.requests.queue, state.disk.room()) else continue
    return Decision { at: state.now, drive: index, action: :read(file) }
  }

  none
}

// The head sweeps forward over the files that fit, and then goes back to the first one.
fn next_on_tape(drive: Drive, requests: [Request], room: Int) -> File? {
  readable =
    requests.filter(request => drive.tape == request.file.tape and request.file.size <= room)
  readable.min_by(request => (request.file.offset < drive.head, request.file.offset))?.file
}

fn mount_for_batch(state: Library) -> Decision? {
  drive = try spare_drive(state, state.requests.queue)
  tape = try best_batch(state, state.disk.room())
  Decision { at: state.now, drive, action: :mount(tape) }
}

// Finds an idle drive whose tape none of these requests need. As in the old queue, it's the one
// that has been idle longest, which is an empty one if there is any.
fn spare_drive(state: Library, requests: [Request]) -> Size? {
  claim if result is some(index) { is_spare(state, index, requests) }

  all = state.drives.all
  var spare: Size? = none
  for index, drive in all {
    invariant if spare is some(best) { is_spare(state, best, requests) }

    if not drive.is_idle(state.now) or is_needed(drive, requests) { continue }
    if spare is some(best) and all[best].idle_at <= drive.idle_at { continue }
    spare = index
  }

  spare
}

spec fn is_spare(state: Library, index: Int, requests: [Request]) -> Bool {
  drive = state.drives.all.get(index) else return false
  drive.idle_at <= state.now and every request in requests { drive.tape != request.file.tape }
}

fn is_needed(drive: Drive, requests: [Request]) -> Bool {
  requests.any(request => drive.tape == request.file.tape)
}

spec fn is_shelved(state: Library, tape: TapeId) -> Bool {
  every drive in state.drives.all { drive.tape != tape }
}

// What one tape could deliver into the room that the disk has now.
type Batch { bytes: Int = 0, request_count: Int = 0 }

// Finds the shelved tape that would serve the most requests. A tie goes to the longest wait.
fn best_batch(state: Library, room: Int) -> TapeId? {
  claim if result is some(tape) { is_shelved(state, tape) }

  var batches = Map<TapeId, Batch>(), counted = Set<FileId>()
  for request in state.requests.queue {
    invariant every tape, _ in batches { is_shelved(state, tape) }

    file = request.file
    if file.size > room or state.drives.holds(file.tape) { continue }
    edit batch = batches.get_or_insert(file.tape, Batch {})
    if not counted.has(file.id) {
      if file.size > room - batch.bytes { continue }
      counted.add(file.id)
      batch.bytes += file.size
    }

    batch.request_count += 1
  }

  batches.entry_list().min_by(entry => -entry.value.request_count)?.key
}
