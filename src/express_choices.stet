// The choices that favor express requests. The new queue tries these before its usual ones.
part of new_queue

// `owed` is the position of the oldest overdue request that needs a mount.
fn choose_express(state: Library, policy: Policy, lane: ExpressLane, owed: Size?) -> Decision? {
  if not lane.is_open { return none }  // This saves a scan of the backlog.
  express = state.requests.queue.filter(request => lane.has(request.ticket))
  if express.is_empty() { return none }
  if express_read(state, policy, express, owed) is some(read) { return read }
  if owed is none { express_mount(state, policy, express) } else { none }
}

// After a tape's turn, overdue requests come first.
fn express_read(state: Library, policy: Policy, express: [Request], owed: Size?) -> Decision? {
  overdue = state.requests.queue[..count_overdue(state, policy)]
  room = Room.new(state, policy)
  for index, drive in state.drives.all {
    if not drive.is_idle(state.now) { continue }
    file = next_on_tape(drive, express, room) else continue
    if policy.is_in_turn(drive, state.now)
        or (owed is none and next_on_tape(drive, overdue, room) is none) {
      return Decision { at: state.now, drive: index, action: :read(file) }
    }
  }

  none
}

fn express_mount(state: Library, policy: Policy, express: [Request]) -> Decision? {
  room = Room.new(state, policy)
  oldest = try express.first_where(
    request => request.file.size <= room.open_to(request.file)
      and not state.drives.holds(request.file.tape)
  )
  mount_in(state, try drive_for_express(state, policy, room), oldest.file.tape)
}

// Takes a spare drive, or else one that's waiting for room, or else one whose tape has had its
// turn.
fn drive_for_express(state: Library, policy: Policy, room: Room) -> Size? {
  queue = state.requests.queue
  overdue = queue[..count_overdue(state, policy)]
  spare_drive(state, queue)
    else longest_idle(
      state,
      drive => not is_needed(drive, overdue) and next_on_tape(drive, queue, room) is none,
    )
    else longest_idle(
      state,
      drive => not is_needed(drive, overdue) and not policy.is_in_turn(drive, state.now),
    )
}
