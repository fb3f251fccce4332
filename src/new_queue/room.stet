// Which files have room on the staging disk, once held room and the reserve are allowed for.
import ../express { ExpressLane }
import ../history { File }
import ../library { Library }
import ../new_queue { Policy }
import ../requests { Request }
import ./rules { Situation }

// The limits are the sizes of the largest ordinary and express files that have room. They apply to
// every file but the one that room is held for.
pub type Room {
  pub readonly ordinary_limit: Int,
  express_limit: Int,
  held: Held? = none,
  express_files: Set<File> = Set(),  // just those whose size is between the two limits
}

type Held { file: File, fits: Bool }

pub fn Room.new(state: Library, policy: Policy, lane: ExpressLane) -> Room {
  claim result.is_for(Situation(state, policy, lane))

  // An ordinary file has to leave the reserve free, and an express file may use it.
  free = state.disk.room()
  var room = Room { ordinary_limit: free - policy.reserve, express_limit: free }

  // Once the oldest request is overdue, every other file has to leave all that it needs to start.
  queue = state.requests.queue
  if queue.first() is some(oldest) and policy.deadline(oldest) <= state.now {
    needed = room_to_start(oldest.file, queue, policy, lane)
    room.held = Held { file: oldest.file, fits: needed <= free }
    room.express_limit -= needed
    room.ordinary_limit -= oldest.file.size  // This limit already leaves the reserve.
  }

  if room.express_limit == room.ordinary_limit { return room }  // This saves scanning the backlog.
  express =
    queue.filter(request => room.is_between_limits(request.file) and lane.has(request.ticket))
  room.express_files = Set.of(express.map(request => request.file))
  room
}

// This is in the innermost loop of each search.
pub inline fn Room.fits(self, file: File) -> Bool {
  if file.size <= @ordinary_limit { return true }
  if @held is some(held) and held.file == file { return held.fits }
  file.size <= @express_limit and @express_files.has(file)
}

fn Room.is_between_limits(self, file: File) -> Bool {
  @ordinary_limit < file.size <= @express_limit
}

// The file's size, and the reserve too unless an express request is waiting for it.
fn room_to_start(file: File, queue: [Request], policy: Policy, lane: ExpressLane) -> Int {
  if policy.reserve == 0 { return file.size }  // This saves scanning the backlog.
  is_express = queue.any(request => request.file == file and lane.has(request.ticket))
  if is_express { file.size } else { file.size + policy.reserve }
}

// The code and the rules agree on every file.
pub spec fn Room.is_for(self, situation: Situation) -> Bool {
  every file: File { @fits(file) == situation.has_room(file) }
}
