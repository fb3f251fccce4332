// The choices that favor express requests. The new queue tries these before its usual ones.
part of new_queue

// The request is express, and its file has room.
spec fn is_favored(state: Library, policy: Policy, lane: ExpressLane, request: Request) -> Bool {
  lane.has(request.ticket) and has_room(state, policy, lane, request.file, state.now)
}

// While an express file has room and its tape is shelved, a mount, or a read after its tape's turn,
// is only for a tape that an express or overdue request needs.
spec fn yields_to_express(
  state: Library,
  policy: Policy,
  lane: ExpressLane,
  decision: Decision,
) -> Bool {
  queue = state.requests.queue
  drive = state.drives.all.get(decision.drive) else return false
  if decision.action is :read(_) and state.now < drive.loaded_at + policy.turn { return true }
  tape = match decision.action {
    :mount(mounted, _) => mounted
    :read(file) => file.tape
  }

  not needs_express_mount(state, policy, lane) or any request in queue {
    request.file.tape == tape
      and (lane.has(request.ticket) or is_overdue(policy, request, state.now))
  }
}

// While an express request has room and needs a mount, a tape that has had its turn is only read
// for an express request that's ahead of it.
spec fn keeps_express_order(
  state: Library,
  policy: Policy,
  lane: ExpressLane,
  decision: Decision,
) -> Bool {
  :read(file) = decision.action else return true
  drive = state.drives.all.get(decision.drive) else return false
  queue = state.requests.queue
  not has_had_turn(state, policy, drive) or every position, request in queue {
    if awaits_express_mount(state, policy, lane, request) {
      any earlier in 0..position {
        queue[earlier].file == file and lane.has(queue[earlier].ticket)
      }
    }
  }
}

spec fn needs_express_mount(state: Library, policy: Policy, lane: ExpressLane) -> Bool {
  any request in state.requests.queue { awaits_express_mount(state, policy, lane, request) }
}

spec fn awaits_express_mount(
  state: Library,
  policy: Policy,
  lane: ExpressLane,
  request: Request,
) -> Bool {
  is_favored(state, policy, lane, request) and is_shelved(state, request.file.tape)
}

// The new tape has an express request with room, and the drive's own has none that's ahead of it,
// so two express requests can't keep taking a drive from each other. No idle drive is spare or
// waiting for room.
spec fn gives_way_to_express(
  state: Library,
  policy: Policy,
  lane: ExpressLane,
  drive: Drive,
  tape: TapeId,
) -> Bool {
  goes_first = any position, request in state.requests.queue {
    request.file.tape == tape
      and is_favored(state, policy, lane, request)
      and not has_express_ahead(state, policy, lane, drive, position)
  }

  goes_first and has_had_turn(state, policy, drive) and every other in state.drives.all {
    other.idle_at > state.now or not may_give_up_tape(state, policy, lane, other, state.now)
  }
}

// An express request that's ahead of this position has a file with room on the drive's tape.
spec fn has_express_ahead(
  state: Library,
  policy: Policy,
  lane: ExpressLane,
  drive: Drive,
  position: Int,
) -> Bool {
  any earlier, request in state.requests.queue {
    earlier < position
      and drive.tape == request.file.tape
      and is_favored(state, policy, lane, request)
  }
}

spec fn has_express_file(state: Library, policy: Policy, lane: ExpressLane, tape: TapeId) -> Bool {
  any request in state.requests.queue {
    request.file.tape == tape and is_favored(state, policy, lane, request)
  }
}

// The tape's turn is over, and no overdue request needs it.
spec fn has_had_turn(state: Library, policy: Policy, drive: Drive) -> Bool {
  state.now >= drive.loaded_at + policy.turn and every request in state.requests.queue {
    drive.tape != request.file.tape or not is_overdue(policy, request, state.now)
  }
}

// `owed` is the position of the oldest overdue request that needs a mount.
fn choose_express(
  state: Library,
  policy: Policy,
  lane: ExpressLane,
  room: Room,
  owed: Size?,
) -> Decision? {
  proved require room.is_for(state, policy, lane)
  proved require owed
    == state.requests.queue.find_where(request => is_owed_mount(state, policy, request, state.now))

  if not lane.is_open { return none }  // This saves scanning the backlog.
  next = if owed is none { express_position(state, policy, lane, room) } else { none }
  if express_read(state, policy, lane, room, owed, next) is some(read) { return read }
  express_mount(state, policy, lane, room, try next)
}

// Finds the position in the queue of the oldest express request that has room and needs a mount.
fn express_position(state: Library, policy: Policy, lane: ExpressLane, room: Room) -> Size? {
  proved require room.is_for(state, policy, lane)
  claim result == state.requests.queue.find_where(
    request => awaits_express_mount(state, policy, lane, request)
  )

  state.requests.queue.find_where(
    request => lane.has(request.ticket)
      and room.fits(request.file)
      and not state.drives.holds(request.file.tape)
  )
}

// After a tape's turn, overdue requests come first. So does the express request at `next`, which
// needs a mount, unless an overdue request keeps the tape in its drive anyway.
fn express_read(
  state: Library,
  policy: Policy,
  lane: ExpressLane,
  room: Room,
  owed: Size?,
  next: Size?,
) -> Decision? {
  proved require room.is_for(state, policy, lane)
  proved require owed
    == state.requests.queue.find_where(request => is_owed_mount(state, policy, request, state.now))
  proved require owed is not none
    or next == state.requests.queue.find_where(
      request => awaits_express_mount(state, policy, lane, request)
    )
  claim if result is some(decision) {
    state.allows(decision)
      and decision.action is :read(file)
      and has_room(state, policy, lane, file, state.now)
      and has_express_file(state, policy, lane, file.tape)
      and (owed is none or state.now < state.drives.all[decision.drive].loaded_at + policy.turn)
      and keeps_express_order(state, policy, lane, decision)
  }

  claim if result is none and owed is none and next is some(position) {
    every drive in state.drives.all { is_done_with_express(state, policy, lane, drive, position) }
  }

  // If a mount is owed, no drive reads past its turn, so the search needn't go on beyond that
  // request.
  queue = state.requests.queue
  overdue = queue[..owed else count_overdue(state, policy)]
  may_unload = idle_without(state, overdue, _ => true)
  has_no_urgent = idle_without(state, overdue, request => room.fits(request.file))
  reach: List<Size> = List.filled_by(state.drives.all.size, index => {
    drive = state.drives.all[index]
    if not drive.is_idle(state.now) { return 0 }
    if policy.is_in_turn(drive, state.now) { return queue.size }
    if owed is not none or not has_no_urgent[index] { return 0 }
    if may_unload[index] and next is some(position) { position } else { queue.size }
  })

  next_read(state, reach, request => lane.has(request.ticket) and room.fits(request.file))
}

// If the drive is idle and its tape has had its turn, it has no express file left to read for a
// request ahead of this position.
spec fn is_done_with_express(
  state: Library,
  policy: Policy,
  lane: ExpressLane,
  drive: Drive,
  position: Int,
) -> Bool {
  drive.idle_at > state.now
    or not has_had_turn(state, policy, drive)
    or not has_express_ahead(state, policy, lane, drive, position)
}

fn express_mount(
  state: Library,
  policy: Policy,
  lane: ExpressLane,
  room: Room,
  position: Size,
) -> Decision? {
  proved require room.is_for(state, policy, lane)
  proved require state.requests.queue.get(position) is some(request)
    and awaits_express_mount(state, policy, lane, request)
  proved require every drive in state.drives.all {
    is_done_with_express(state, policy, lane, drive, position)
  }

  claim if result is some(decision) {
    state.allows(decision)
      and decision.action is :mount(tape, _)
      and has_express_file(state, policy, lane, tape)
      and unloads_fairly(state, policy, lane, decision)
  }

  claim if result is none { has_no_drive_for_express(state, policy, lane) }

  drive = try drive_for_express(state, policy, lane, room)
  mount_in(state, drive, state.requests.queue[position].file.tape)
}

// Takes a spare drive, or else one that's waiting for room, or else one whose turn is over. It's
// never one whose tape an overdue request needs.
fn drive_for_express(state: Library, policy: Policy, lane: ExpressLane, room: Room) -> Size? {
  proved require room.is_for(state, policy, lane)
  claim if result is some(index) {
    state.drives.all.get(index) is some(drive)
      and drive.idle_at <= state.now
      and is_of_first_kind(state, policy, lane, drive)
  }

  claim if result is none { has_no_drive_for_express(state, policy, lane) }

  queue = state.requests.queue
  if spare_drive(state, queue) is some(spare) { return spare }

  may_unload = idle_without(state, queue[..count_overdue(state, policy)], _ => true)
  has_no_read = idle_without(state, queue, request => room.fits(request.file))
  waiting = longest_idle(state, index => may_unload[index] and has_no_read[index])
  waiting else longest_idle(
    state,
    index => may_unload[index] and not policy.is_in_turn(state.drives.all[index], state.now),
  )
}

spec fn is_of_first_kind(state: Library, policy: Policy, lane: ExpressLane, drive: Drive) -> Bool {
  all = state.drives.all
  queue = state.requests.queue
  has_spare = any index in 0..all.size { is_spare(state, index, queue) }
  has_waiting = any other in all {
    other.idle_at <= state.now and may_give_up_tape(state, policy, lane, other, state.now)
  }

  if has_spare {
    return every request in queue { drive.tape != request.file.tape }
  }

  if has_waiting {
    may_give_up_tape(state, policy, lane, drive, state.now)
  } else {
    has_had_turn(state, policy, drive)
  }
}

spec fn has_no_drive_for_express(state: Library, policy: Policy, lane: ExpressLane) -> Bool {
  every drive in state.drives.all {
    drive.idle_at > state.now
      or not (may_give_up_tape(state, policy, lane, drive, state.now)
        or has_had_turn(state, policy, drive))
  }
}
