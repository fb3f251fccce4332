// The proof that the rules never leave the new queue waiting for something that won't happen.
part of new_queue

// Each queued request is express, or its file would leave the reserve free on an empty disk.
spec fn fits_empty_disk(state: Library, policy: Policy, lane: ExpressLane) -> Bool {
  every request in state.requests.queue {
    lane.has(request.ticket) or request.file.size + policy.reserve <= state.disk.size
  }
}

// With the disk empty and every drive idle, some job may always start.
proof fn stall_leaves_work(state: Library, policy: Policy, lane: ExpressLane) {
  require fits_empty_disk(state, policy, lane)
  claim if state.is_stalled() { not has_no_work(state, policy, lane, state.now) }

  if not state.is_stalled() { return }
  queue = state.requests.queue

  // The oldest request's file has room, so it may be read if its tape is in a drive.
  prove every drive in state.drives.all {
    if drive.tape == queue[0].file.tape { may_read(state, policy, lane, drive, 0, state.now) }
  }

  first = state.drives.all[0]
  if is_owed_mount(state, policy, queue[0], state.now) {
    // Nobody is ahead of it, so it may take any drive.
    prove may_mount(state, policy, lane, first, 0, state.now)
  } else if is_shelved(state, queue[0].file.tape) {
    // Nothing is overdue. A drive may read any of its files that has room, or else give up its
    // tape.
    match queue.find_where(
      request => first.tape == request.file.tape
        and has_room(state, policy, lane, request.file, state.now)
    ) {
      some(position) => prove may_read(state, policy, lane, first, position, state.now)
      none => prove may_mount(state, policy, lane, first, 0, state.now)
    }
  }
}
