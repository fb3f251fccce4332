// Which tape has the largest batch.
part of chooser

// What one tape could deliver into the room that the disk has now.
type Batch { bytes: Int = 0, request_count: Int = 0 }

// Finds the shelved tape that would serve the most requests. A tie goes to the longest wait. Each
// file has the ordinary limit, since an express or overdue mount would have come first.
fn Chooser.best_batch(self) -> TapeId? {
  spec situation = @situation()
  claim if result is some(tape) {
    situation.is_shelved(tape) and situation.has_file_with_room(tape)
  }

  claim if result is none {
    every request in situation.queue {
      not situation.is_shelved(request.file.tape) or not situation.has_room(request.file)
    }
  }

  var batches = Map<TapeId, Batch>(), counted = Set<FileId>()
  for position, request in @state.requests.queue {
    invariant every tape, _ in batches {
      situation.is_shelved(tape) and situation.has_file_with_room(tape)
    }

    invariant not batches.is_empty() or every earlier in situation.queue[..position] {
      not situation.is_shelved(earlier.file.tape) or not situation.has_room(earlier.file)
    }

    file = request.file
    if not @room.fits(file) or @state.drives.holds(file.tape) { continue }
    edit batch = batches.get_or_insert(file.tape, Batch {})
    if not counted.has(file.id) {
      if file.size > @room.ordinary_limit - batch.bytes { continue }
      counted.add(file.id)
      batch.bytes += file.size
    }

    batch.request_count += 1
  }

  batches.entry_list().min_by(entry => -entry.value.request_count)?.key
}
