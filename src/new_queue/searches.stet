// Searches of the backlog for the drives' work. Each goes through it once, however many drives
// there are.
import ../library { Library }
import ../requests { Request }
import ../run { Decision }
import ../units { ByteCount }
import ./room { Room }

// For each drive, whether it's busy or one of these requests needs its tape.
pub fn busy_or_needed(state: Library, requests: [Request]) -> List<Bool> {
  busy_or_wanted(state, requests, _ => true)
}

// For each drive, whether it's busy or one of these requests has a file with room on its tape.
pub fn busy_or_readable(state: Library, requests: [Request], room: Room) -> List<Bool> {
  busy_or_wanted(state, requests, request => room.fits(request.file))
}

// Marking the busy drives first lets the search stop as soon as it has marked the idle ones.
fn busy_or_wanted(state: Library, requests: [Request], wanted: fn(Request) -> Bool) -> List<Bool> {
  claim result.size == state.drives.all.size
  claim every index, drive in state.drives.all {
    result[index]
      == (drive.idle_at > state.now
        or any request in requests { drive.tape == request.file.tape and wanted(request) })
  }

  var marks = state.drives.all.map(drive => not drive.is_idle(state.now))
  var left = marks.count(mark => not mark)
  for position, request in requests {
    invariant marks.size == state.drives.all.size and left == marks.count(mark => not mark)
    invariant every index, drive in state.drives.all {
      marks[index]
        == (drive.idle_at > state.now or any earlier in requests[..position] {
          drive.tape == earlier.file.tape and wanted(earlier)
        })
    }

    index = state.drives.holder(request.file.tape) else continue
    if marks[index] or not wanted(request) { continue }
    marks[index] = true
    left -= 1
    if left == 0 { break }
  }

  marks
}

// Each drive may read for the `wanted` requests among the first `reach[drive]` in the queue. The
// lowest numbered drive that has any goes first. Its head sweeps forward over their files, and then
// goes back to the first one.
pub fn next_read(state: Library, reach: [Size], wanted: fn(Request) -> Bool) -> Decision? {
  proved require reach.size == state.drives.all.size
    and every end in reach { end <= state.requests.queue.size }
  claim if result is some(decision) {
    decision.at == state.now
      and decision.action is :read(file)
      and any position, request in state.requests.queue {
        is_in_reach(state, reach, decision.drive, position)
          and request.file == file
          and wanted(request)
      }
  }

  claim if result is none {
    every drive in 0..reach.size {
      every position, request in state.requests.queue {
        not (is_in_reach(state, reach, drive, position) and wanted(request))
      }
    }
  }

  queue = state.requests.queue
  candidates = within_reach(state, reach)
  var first: (Size, Bool, ByteCount)? = none, next: Decision? = none
  for done, (drive, position) in candidates {
    invariant (first is none) == (next is none)
    invariant next is not none
      or every earlier in candidates[..done] { not wanted(queue[earlier.1]) }

    file = queue[position].file
    rank = (drive, file.offset < state.drives.all[drive].head, file.offset)
    if (first is some(best) and best <= rank) or not wanted(queue[position]) { continue }
    first = rank
    next = Decision { at: state.now, drive, action: :read(file) }
  }

  next
}

spec fn is_in_reach(state: Library, reach: [Size], drive: Int, position: Int) -> Bool {
  request = state.requests.queue.get(position) else return false
  state.drives.all.get(drive)?.tape == request.file.tape
    and reach.get(drive) is some(end)
    and position < end
}

// Pairs each drive with the positions of the requests for its tape. Most requests are passed over
// here, and that's quicker in a loop of its own.
fn within_reach(state: Library, reach: [Size]) -> List<(Size, Size)> {
  proved require reach.size == state.drives.all.size
    and every end in reach { end <= state.requests.queue.size }
  claim every drive: Size, position: Size {
    result.has((drive, position)) == is_in_reach(state, reach, drive, position)
  }

  var found = List<(Size, Size)>()
  for position, request in state.requests.queue[..reach.max() else 0] {
    invariant every drive: Size, earlier: Size {
      found.has((drive, earlier))
        == (earlier < position and is_in_reach(state, reach, drive, earlier))
    }

    if state.drives.holder(request.file.tape) is some(drive) and position < reach[drive] {
      found.push((drive, position))
    }
  }

  found
}
