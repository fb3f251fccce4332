// Which files have room on the staging disk.
import ../express { ExpressLane }
import ../history { File }
import ../library { Library }
import ../new_queue { Policy }
import ../units { ByteCount }
import ./rules { Situation }

// The disk's free space, some of which is held for the oldest request once that's overdue. Of
// the files that only fit by using the reserve, `exempt` has those that may.
pub type Room { free: ByteCount, held_for: File?, reserve: ByteCount, exempt: Set<File> = Set() }

pub fn Room.new(state: Library, policy: Policy, lane: ExpressLane) -> Room {
  claim result.is_for(Situation(state, policy, lane))

  held_for = match state.requests.queue.first() {
    some(oldest) if policy.deadline(oldest) <= state.now => oldest.file
    else => none
  }

  var room = Room { free: state.disk.room(), held_for, reserve: policy.reserve }
  if policy.reserve == 0 { return room }  // This saves scanning the backlog.

  // An ordinary file needs the reserve free as well, so that's held for it too.
  queue = state.requests.queue
  if held_for is some(file)
      and not queue.any(request => request.file == file and lane.has(request.ticket)) {
    return room
  }

  express = queue.filter(request => room.needs_reserve(request.file) and lane.has(request.ticket))
  room.exempt = Set.of(express.map(request => request.file))
  room
}

pub spec fn Room.is_for(self, situation: Situation) -> Bool {
  every file: File { @fits(file) == situation.has_room(file) }
}

// This is in the innermost loop of each search.
pub inline fn Room.fits(self, file: File) -> Bool {
  file.size <= @outside_reserve(file) or (@needs_reserve(file) and @exempt.has(file))
}

// The room that's neither reserved nor held for another file.
pub fn Room.outside_reserve(self, file: File) -> Int {
  @free - @reserve - if @held_for is some(other) and other != file { other.size } else { 0 }
}

fn Room.needs_reserve(self, file: File) -> Bool {
  0 < file.size - @outside_reserve(file) <= @reserve
}
