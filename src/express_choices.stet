// The choices that favor express requests. The new queue tries these before its usual ones.
part of new_queue

// `owed` is the position of the oldest overdue request that needs a mount.
fn choose_express(state: Library, policy: Policy, lane: ExpressLane, owed: Size?) -> Decision? {
  if not lane.is_open { return none }  // This saves scanning the backlog.
  if express_read(state, policy, lane, owed) is some(read) { return read }
  if owed is none { express_mount(state, policy, lane) } else { none }
}

// After a tape's turn, overdue requests come first.
fn express_read(state: Library, policy: Policy, lane: ExpressLane, owed: Size?) -> Decision? {
  queue = state.requests.queue
  overdue = queue[..count_overdue(state, policy)]
  room = Room.new(state, policy)
  for index, drive in state.drives.all {
    if not drive.is_idle(state.now) { continue }
    is_past_turn = not policy.is_in_turn(drive, state.now)
    if is_past_turn and (owed is not none or can_read(drive, overdue, room)) { continue }
    express = queue.filter(request => drive.tape == request.file.tape and lane.has(request.ticket))
    if next_on_tape(drive, express, room) is some(file) {
      return Decision { at: state.now, drive: index, action: :read(file) }
    }
  }

  none
}

fn express_mount(state: Library, policy: Policy, lane: ExpressLane) -> Decision? {
  room = Room.new(state, policy)
  oldest = try state.requests.queue.first_where(
    request => lane.has(request.ticket)
      and request.file.size <= room.open_to(request.file)
      and not state.drives.holds(request.file.tape)
  )
  mount_in(state, try drive_for_express(state, policy, room), oldest.file.tape)
}

// Takes a spare drive, or else one that's waiting for room, or else one whose turn is over. It's
// never one whose tape an overdue request needs.
fn drive_for_express(state: Library, policy: Policy, room: Room) -> Size? {
  queue = state.requests.queue
  if spare_drive(state, queue) is some(spare) { return spare }

  overdue = queue[..count_overdue(state, policy)]
  waiting =
    longest_idle(state, drive => not (is_needed(drive, overdue) or can_read(drive, queue, room)))
  waiting else longest_idle(
    state,
    drive => not (is_needed(drive, overdue) or policy.is_in_turn(drive, state.now)),
  )
}

fn can_read(drive: Drive, requests: [Request], room: Room) -> Bool {
  requests.any(
    request => drive.tape == request.file.tape and request.file.size <= room.open_to(request.file)
  )
}
