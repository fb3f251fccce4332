// The choices that favor express requests. The new queue tries these before its usual ones.
part of new_queue

// `owed` is the position of the oldest overdue request that needs a mount.
fn choose_express(state: Library, policy: Policy, lane: ExpressLane, owed: Size?) -> Decision? {
  if not lane.is_open { return none }  // This saves a scan of the backlog.
  express = state.requests.queue.filter(request => lane.has(request.ticket))
  if express.is_empty() { return none }
  express_read(state, policy, express, owed)
}

// After a tape's turn, overdue requests come first.
fn express_read(state: Library, policy: Policy, express: [Request], owed: Size?) -> Decision? {
  overdue = state.requests.queue[..count_overdue(state, policy)]
  room = Room.new(state, policy)
  for index, drive in state.drives.all {
    if not drive.is_idle(state.now) { continue }
    file = next_on_tape(drive, express, room) else continue
    if policy.is_in_turn(drive, state.now)
        or (owed is none and next_on_tape(drive, overdue, room) is none) {
      return Decision { at: state.now, drive: index, action: :read(file) }
    }
  }

  none
}
