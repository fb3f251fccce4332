// The rules of the express lane.
part of new_queue

// The request is express, and its file has room.
spec fn is_favored(state: Library, policy: Policy, lane: ExpressLane, request: Request) -> Bool {
  lane.has(request.ticket) and has_room(state, policy, lane, request.file, state.now)
}

// While an express file has room and its tape is shelved, a mount, or a read after its tape's turn,
// is only for a tape that an express or overdue request needs.
spec fn yields_to_express(
  state: Library,
  policy: Policy,
  lane: ExpressLane,
  decision: Decision,
) -> Bool {
  queue = state.requests.queue
  drive = state.drives.all.get(decision.drive) else return false
  if decision.action is :read(_) and state.now < drive.loaded_at + policy.turn { return true }
  tape = match decision.action {
    :mount(mounted, _) => mounted
    :read(file) => file.tape
  }

  not needs_express_mount(state, policy, lane) or any request in queue {
    request.file.tape == tape
      and (lane.has(request.ticket) or is_overdue(policy, request, state.now))
  }
}

// While an express request has room and needs a mount, a tape that has had its turn is only read
// for an express request that's ahead of it.
spec fn keeps_express_order(
  state: Library,
  policy: Policy,
  lane: ExpressLane,
  decision: Decision,
) -> Bool {
  :read(file) = decision.action else return true
  drive = state.drives.all.get(decision.drive) else return false
  queue = state.requests.queue
  not has_had_turn(state, policy, drive) or every position, request in queue {
    if awaits_express_mount(state, policy, lane, request) {
      any earlier in 0..position {
        queue[earlier].file == file and lane.has(queue[earlier].ticket)
      }
    }
  }
}

spec fn needs_express_mount(state: Library, policy: Policy, lane: ExpressLane) -> Bool {
  any request in state.requests.queue { awaits_express_mount(state, policy, lane, request) }
}

spec fn awaits_express_mount(
  state: Library,
  policy: Policy,
  lane: ExpressLane,
  request: Request,
) -> Bool {
  is_favored(state, policy, lane, request) and is_shelved(state, request.file.tape)
}

// The new tape has an express request with room, and the drive's own has none that's ahead of it,
// so two express requests can't keep taking a drive from each other. No idle drive is spare or
// waiting for room.
spec fn gives_way_to_express(
  state: Library,
  policy: Policy,
  lane: ExpressLane,
  drive: Drive,
  tape: TapeId,
) -> Bool {
  goes_first = any position, request in state.requests.queue {
    request.file.tape == tape
      and is_favored(state, policy, lane, request)
      and not has_express_ahead(state, policy, lane, drive, position)
  }

  goes_first and has_had_turn(state, policy, drive) and every other in state.drives.all {
    other.idle_at > state.now or not may_give_up_tape(state, policy, lane, other, state.now)
  }
}

// An express request that's ahead of this position has a file with room on the drive's tape.
spec fn has_express_ahead(
  state: Library,
  policy: Policy,
  lane: ExpressLane,
  drive: Drive,
  position: Int,
) -> Bool {
  any earlier, request in state.requests.queue {
    earlier < position
      and drive.tape == request.file.tape
      and is_favored(state, policy, lane, request)
  }
}

spec fn has_express_file(state: Library, policy: Policy, lane: ExpressLane, tape: TapeId) -> Bool {
  any request in state.requests.queue {
    request.file.tape == tape and is_favored(state, policy, lane, request)
  }
}

// The tape's turn is over, and no overdue request needs it.
spec fn has_had_turn(state: Library, policy: Policy, drive: Drive) -> Bool {
  state.now >= drive.loaded_at + policy.turn and every request in state.requests.queue {
    drive.tape != request.file.tape or not is_overdue(policy, request, state.now)
  }
}

// If the drive is idle and its tape has had its turn, it has no express file left to read for a
// request ahead of this position.
spec fn is_done_with_express(
  state: Library,
  policy: Policy,
  lane: ExpressLane,
  drive: Drive,
  position: Int,
) -> Bool {
  drive.idle_at > state.now
    or not has_had_turn(state, policy, drive)
    or not has_express_ahead(state, policy, lane, drive, position)
}

spec fn is_of_first_kind(state: Library, policy: Policy, lane: ExpressLane, drive: Drive) -> Bool {
  all = state.drives.all
  queue = state.requests.queue
  has_spare = any index in 0..all.size { is_spare(state, index, queue) }
  has_waiting = any other in all {
    other.idle_at <= state.now and may_give_up_tape(state, policy, lane, other, state.now)
  }

  if has_spare {
    return every request in queue { drive.tape != request.file.tape }
  }

  if has_waiting {
    may_give_up_tape(state, policy, lane, drive, state.now)
  } else {
    has_had_turn(state, policy, drive)
  }
}

spec fn has_no_drive_for_express(state: Library, policy: Policy, lane: ExpressLane) -> Bool {
  every drive in state.drives.all {
    drive.idle_at > state.now
      or not (may_give_up_tape(state, policy, lane, drive, state.now)
        or has_had_turn(state, policy, drive))
  }
}
