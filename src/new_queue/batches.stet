// Which tape has the largest batch.
part of new_queue

// What one tape could deliver into the room that the disk has now.
type Batch { bytes: Int = 0, request_count: Int = 0 }

// Finds the shelved tape that would serve the most requests. A tie goes to the longest wait. None
// of their files may use the reserve, since an express or overdue mount would have come first.
fn best_batch(state: Library, room: Room) -> TapeId? {
  claim if result is some(tape) {
    is_shelved(state, tape) and has_file_that_fits(state, room, tape)
  }

  claim if result is none {
    every request in state.requests.queue {
      not is_shelved(state, request.file.tape) or not room.fits(request.file)
    }
  }

  var batches = Map<TapeId, Batch>(), counted = Set<FileId>()
  for position, request in state.requests.queue {
    invariant every tape, _ in batches {
      is_shelved(state, tape) and has_file_that_fits(state, room, tape)
    }

    invariant not batches.is_empty() or every earlier in state.requests.queue[..position] {
      not is_shelved(state, earlier.file.tape) or not room.fits(earlier.file)
    }

    file = request.file
    if not room.fits(file) or state.drives.holds(file.tape) { continue }
    edit batch = batches.get_or_insert(file.tape, Batch {})
    if not counted.has(file.id) {
      if file.size > room.outside_reserve(file) - batch.bytes { continue }
      counted.add(file.id)
      batch.bytes += file.size
    }

    batch.request_count += 1
  }

  batches.entry_list().min_by(entry => -entry.value.request_count)?.key
}

spec fn has_file_that_fits(state: Library, room: Room, tape: TapeId) -> Bool {
  any request in state.requests.queue { request.file.tape == tape and room.fits(request.file) }
}
