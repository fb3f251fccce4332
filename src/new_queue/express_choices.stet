// The choices that favor express requests. The new queue tries these before its usual ones.
part of chooser

fn Chooser.choose_express(self) -> Decision? {
  if not @lane.is_open { return none }  // This saves scanning the backlog.
  awaited_mount = if @owed_mount is none { @find_awaited_mount() } else { none }
  if @express_read(awaited_mount) is some(read) { return read }
  @express_mount(try awaited_mount)
}

// Finds the position in the queue of the oldest express request that has room and needs a mount.
fn Chooser.find_awaited_mount(self) -> Size? {
  claim result == @situation().awaited_mount()

  @state.requests.queue.find_where(
    request => @lane.has(request.ticket)
      and @room.fits(request.file)
      and not @state.drives.holds(request.file.tape)
  )
}

// After a tape's turn, overdue requests come first. So does the express request at `awaited_mount`,
// unless an overdue request keeps the tape in its drive anyway.
fn Chooser.express_read(self, awaited_mount: Size?) -> Decision? {
  proved require @owed_mount is not none or awaited_mount == @situation().awaited_mount()
  claim if result is some(decision) {
    @state.allows(decision)
      and decision.action is :read(file)
      and @situation().has_room(file)
      and @situation().has_express_file(file.tape)
      and (@owed_mount is none or @situation().is_in_turn(@state.drives.all[decision.drive]))
      and @situation().keeps_express_order(decision)
  }

  claim if result is none and @owed_mount is none and awaited_mount is some(position) {
    every drive in @state.drives.all { @situation().is_done_with_express(drive, position) }
  }

  urgent = @urgent_requests()
  has_urgent_read = busy_or_readable(@state, urgent, @room)
  is_needed_by_urgent = busy_or_needed(@state, urgent)
  queue_size = @state.requests.queue.size
  reach = @reach(index => {
    if @owed_mount is not none or has_urgent_read[index] { return 0 }
    if is_needed_by_urgent[index] { queue_size } else { awaited_mount else queue_size }
  })

  next_read(@state, reach, request => @lane.has(request.ticket) and @room.fits(request.file))
}

fn Chooser.express_mount(self, position: Size) -> Decision? {
  proved require @state.requests.queue.get(position) is some(request)
    and @situation().awaits_express_mount(request)
  proved require every drive in @state.drives.all {
    @situation().is_done_with_express(drive, position)
  }

  claim if result is some(decision) {
    @state.allows(decision)
      and decision.action is :mount(tape, _)
      and @situation().has_express_file(tape)
      and @situation().unloads_fairly(decision)
  }

  claim if result is none { @situation().has_no_drive_for_express() }

  drive = try @drive_for_express()
  @mount_in(drive, @state.requests.queue[position].file.tape)
}

// Takes a spare drive, or else one that's waiting for room, or else one whose turn is over. It's
// never one whose tape an overdue request needs.
fn Chooser.drive_for_express(self) -> Size? {
  claim if result is some(index) {
    @state.drives.all.get(index) is some(drive)
      and drive.idle_at <= @state.now
      and @situation().is_best_kind_for_express(drive)
  }

  claim if result is none { @situation().has_no_drive_for_express() }

  queue = @state.requests.queue
  if @spare_drive(queue) is some(spare) { return spare }

  is_needed_by_overdue = busy_or_needed(@state, queue[..@count_overdue()])
  has_read = busy_or_readable(@state, queue, @room)
  waiting = @longest_idle(index => not (is_needed_by_overdue[index] or has_read[index]))
  waiting else @longest_idle(index => not (is_needed_by_overdue[index] or @is_in_turn(index)))
}
