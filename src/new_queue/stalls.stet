// The proof that the rules never leave the new queue waiting for something that won't happen.
part of rules

// Each queued request is express, or its file would leave the reserve free on an empty disk.
pub spec fn Situation.fits_empty_disk(self) -> Bool {
  every request in @queue {
    @lane.has(request.ticket) or request.file.size + @policy.reserve <= @disk.size
  }
}

// With the disk empty and every drive idle, some job may always start.
pub proof fn stall_leaves_work(state: Library, policy: Policy, lane: ExpressLane) {
  require Situation(state, policy, lane).fits_empty_disk()
  claim if state.is_stalled() { not Situation(state, policy, lane).has_no_work() }

  if not state.is_stalled() { return }
  situation = Situation(state, policy, lane)
  queue = state.requests.queue

  // The oldest request's file has room, so it may be read if its tape is in a drive.
  prove every drive in state.drives.all {
    if drive.tape == queue[0].file.tape { situation.may_read(drive, 0) }
  }

  first = state.drives.all[0]
  if situation.is_owed_mount(queue[0]) {
    // Nobody is ahead of it, so it may take any drive.
    prove situation.may_mount(first, 0)
  } else if situation.is_shelved(queue[0].file.tape) {
    // Nothing is overdue. A drive may read any of its files that has room, or else give up its
    // tape.
    match queue.find_where(
      request => first.tape == request.file.tape and situation.has_room(request.file)
    ) {
      some(position) => prove situation.may_read(first, position)
      none => prove situation.may_mount(first, 0)
    }
  }
}
