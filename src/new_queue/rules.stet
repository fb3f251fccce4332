// The terms in which the new queue's claims are written. Nothing here runs.
part of new_queue

spec fn is_overdue(policy: Policy, request: Request, at: Int) -> Bool {
  at - request.asked_at >= policy.overdue_after
}

spec fn is_owed_mount(state: Library, policy: Policy, request: Request, at: Int) -> Bool {
  is_overdue(policy, request, at) and is_shelved(state, request.file.tape)
}

spec fn is_shelved(state: Library, tape: TapeId) -> Bool {
  every drive in state.drives.all { drive.tape != tape }
}

// Only someone who has waited at least as long gets a mount ahead of an overdue request, or keeps
// an idle drive from it, or has a read started once their tape's turn is over.
spec fn is_fair_to(overdue: Request, state: Library, policy: Policy, choice: Decision?) -> Bool {
  queue = state.requests.queue
  decision = choice else return every drive in state.drives.all {
    drive.idle_at > state.now or any other in queue {
      other.asked_at <= overdue.asked_at and other.file.tape == drive.tape
    }
  }

  drive = state.drives.all.get(decision.drive) else return false
  match decision.action {
    :mount(tape, _) => any other in queue {
      other.asked_at <= overdue.asked_at and other.file.tape == tape
    }
    :read(file) => state.now < drive.loaded_at + policy.turn
      or any other in queue { other.asked_at <= overdue.asked_at and other.file == file }
  }
}

// A tape that someone needs is only unloaded for an overdue request that's ahead of theirs, for a
// batch while it's waiting for room, or for an express request once its turn is over.
spec fn unloads_fairly(
  state: Library,
  policy: Policy,
  lane: ExpressLane,
  decision: Decision,
) -> Bool {
  :mount(tape, _) = decision.action else return true
  drive = state.drives.all.get(decision.drive) else return false
  queue = state.requests.queue
  gives_way = gives_way_to_batch(state, policy, lane, drive, tape)
    or gives_way_to_express(state, policy, lane, drive, tape)
  gives_way or every position, request in queue {
    drive.tape != request.file.tape or any earlier in 0..position {
      queue[earlier].file.tape == tape and is_owed_mount(state, policy, queue[earlier], state.now)
    }
  }
}

// The new tape has a file that fits, and no idle drive is empty or has a tape that nobody needs.
spec fn gives_way_to_batch(
  state: Library,
  policy: Policy,
  lane: ExpressLane,
  drive: Drive,
  tape: TapeId,
) -> Bool {
  queue = state.requests.queue
  fits = any request in queue {
    request.file.tape == tape and has_room(state, policy, lane, request.file, state.now)
  }

  fits
    and may_give_up_tape(state, policy, lane, drive, state.now)
    and every index in 0..state.drives.all.size { not is_spare(state, index, queue) }
}

// Any requests for the drive's tape are for files that have no room, and none of them is overdue.
spec fn may_give_up_tape(
  state: Library,
  policy: Policy,
  lane: ExpressLane,
  drive: Drive,
  at: Int,
) -> Bool {
  every request in state.requests.queue {
    drive.tape != request.file.tape
      or not (has_room(state, policy, lane, request.file, at) or is_overdue(policy, request, at))
  }
}

spec fn spares_overdue_tapes(state: Library, policy: Policy, decision: Decision) -> Bool {
  :mount(tape, unloaded) = decision.action else return true
  queue = state.requests.queue
  every position, request in queue {
    if unloaded == request.file.tape and is_overdue(policy, request, state.now) {
      any earlier in 0..position {
        queue[earlier].file.tape == tape and is_overdue(policy, queue[earlier], state.now)
      }
    }
  }
}

// Unless an overdue request needs a mount, a shelved file that has room only waits for drives that
// are busy, or whose own tape an overdue request needs.
spec fn blocks_no_drive(state: Library, policy: Policy, lane: ExpressLane, at: Int) -> Bool {
  queue = state.requests.queue
  is_mount_owed = any request in queue { is_owed_mount(state, policy, request, at) }
  is_mount_wanted = any request in queue {
    is_shelved(state, request.file.tape) and has_room(state, policy, lane, request.file, at)
  }

  is_mount_owed or not is_mount_wanted or every drive in state.drives.all {
    drive.idle_at > at or any request in queue {
      drive.tape == request.file.tape and is_overdue(policy, request, at)
    }
  }
}

spec fn leaves_room_for_oldest(
  state: Library,
  policy: Policy,
  lane: ExpressLane,
  file: File,
  at: Int,
) -> Bool {
  oldest = state.requests.queue.first() else return true
  at - oldest.asked_at < policy.overdue_after
    or file == oldest.file
    or state.disk.used + file.size + room_to_start(state, policy, lane, oldest.file)
      <= state.disk.size
}

// This takes a time of its own, so that it can be asked of the seconds that a replay skips.
spec fn has_no_work(state: Library, policy: Policy, lane: ExpressLane, at: Int) -> Bool {
  every drive in state.drives.all {
    has_nothing_to_read(state, policy, lane, drive, at)
      and has_nothing_to_mount(state, policy, lane, drive, at)
  }
}

spec fn has_nothing_to_read(
  state: Library,
  policy: Policy,
  lane: ExpressLane,
  drive: Drive,
  at: Int,
) -> Bool {
  drive.idle_at > at or every position in 0..state.requests.queue.size {
    not may_read(state, policy, lane, drive, position, at)
  }
}

spec fn has_nothing_to_mount(
  state: Library,
  policy: Policy,
  lane: ExpressLane,
  drive: Drive,
  at: Int,
) -> Bool {
  drive.idle_at > at or every position in 0..state.requests.queue.size {
    not may_mount(state, policy, lane, drive, position, at)
  }
}

// A file that has room may be read, unless the tape's turn is over and an earlier request is owed
// a mount.
spec fn may_read(
  state: Library,
  policy: Policy,
  lane: ExpressLane,
  drive: Drive,
  position: Int,
  at: Int,
) -> Bool {
  queue = state.requests.queue
  request = queue.get(position) else return false
  drive.tape == request.file.tape
    and has_room(state, policy, lane, request.file, at)
    and (at < drive.loaded_at + policy.turn
      or every earlier in 0..position { not is_owed_mount(state, policy, queue[earlier], at) })
}

// An overdue request may take any drive whose tape no earlier request needs. Another needs room
// for its file, and a drive whose tape nobody needs, or that may give it up.
spec fn may_mount(
  state: Library,
  policy: Policy,
  lane: ExpressLane,
  drive: Drive,
  position: Int,
  at: Int,
) -> Bool {
  queue = state.requests.queue
  request = queue.get(position) else return false
  if is_owed_mount(state, policy, request, at) {
    every earlier in 0..position { drive.tape != queue[earlier].file.tape }
  } else {
    is_shelved(state, request.file.tape)
      and has_room(state, policy, lane, request.file, at)
      and may_give_up_tape(state, policy, lane, drive, at)
  }
}

spec fn has_room(state: Library, policy: Policy, lane: ExpressLane, file: File, at: Int) -> Bool {
  state.disk.used + file.size <= state.disk.size
    and leaves_room_for_oldest(state, policy, lane, file, at)
    and (leaves_reserve(state, policy, file, at) or is_express_file(state, lane, file))
}

// The least free room with which a read of the file could start.
spec fn room_to_start(state: Library, policy: Policy, lane: ExpressLane, file: File) -> Int {
  file.size + if is_express_file(state, lane, file) { 0 } else { policy.reserve }
}

spec fn is_express_file(state: Library, lane: ExpressLane, file: File) -> Bool {
  any request in state.requests.queue { request.file == file and lane.has(request.ticket) }
}

// Room that's held for the oldest request counts as taken.
spec fn leaves_reserve(state: Library, policy: Policy, file: File, at: Int) -> Bool {
  held = match state.requests.queue.first() {
    some(oldest) if is_overdue(policy, oldest, at) and oldest.file != file => oldest.file.size
    else => 0
  }

  state.disk.used + held + file.size + policy.reserve <= state.disk.size
}

spec fn is_spare(state: Library, index: Int, requests: [Request]) -> Bool {
  drive = state.drives.all.get(index) else return false
  drive.idle_at <= state.now and every request in requests { drive.tape != request.file.tape }
}
