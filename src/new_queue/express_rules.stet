// The rules of the express lane.
part of rules

// While an express file has room and its tape is shelved, a mount, or a read after its tape's turn,
// is only for a tape that an express or overdue request needs.
pub spec fn Situation.yields_to_express(self, decision: Decision) -> Bool {
  drive = @drives.get(decision.drive) else return false
  if decision.action is :read(_) and @is_in_turn(drive) { return true }
  tape = match decision.action {
    :mount(mounted, _) => mounted
    :read(file) => file.tape
  }

  not @needs_express_mount() or any request in @queue {
    request.file.tape == tape and (@lane.has(request.ticket) or @is_overdue(request))
  }
}

// While an express request has room and needs a mount, an interruptible tape is only read for an
// express request that's ahead of it.
pub spec fn Situation.keeps_express_order(self, decision: Decision) -> Bool {
  :read(file) = decision.action else return true
  drive = @drives.get(decision.drive) else return false
  not @is_interruptible(drive) or every position, request in @queue {
    if @awaits_express_mount(request) {
      any earlier in 0..position {
        @queue[earlier].file == file and @lane.has(@queue[earlier].ticket)
      }
    }
  }
}

// The new tape has an express request with room, and the drive's own has none that's ahead of it,
// so two express requests can't keep taking a drive from each other. No idle drive is spare or
// waiting for room.
pub spec fn Situation.gives_way_to_express(self, drive: Drive, tape: TapeId) -> Bool {
  goes_first = any position, request in @queue {
    request.file.tape == tape and @is_favored(request) and not @has_express_ahead(drive, position)
  }

  goes_first
    and @is_interruptible(drive)
    and every other in @drives { other.idle_at > @now or not @may_give_up_tape(other) }
}

// An express mount may take three kinds of drive: a spare one, or else one that's waiting for room,
// or else an interruptible one. This drive is of the best kind that's idle now.
pub spec fn Situation.is_best_kind_for_express(self, drive: Drive) -> Bool {
  has_spare = any index in 0..@drives.size { @is_spare(index, @queue) }
  has_waiting = any other in @drives { other.idle_at <= @now and @may_give_up_tape(other) }

  if has_spare {
    return every request in @queue { drive.tape != request.file.tape }
  }

  if has_waiting { @may_give_up_tape(drive) } else { @is_interruptible(drive) }
}

pub spec fn Situation.has_no_drive_for_express(self) -> Bool {
  every drive in @drives {
    drive.idle_at > @now or not (@may_give_up_tape(drive) or @is_interruptible(drive))
  }
}

// If the drive is idle and interruptible, it has no express file left to read for a request ahead
// of this position.
pub spec fn Situation.is_done_with_express(self, drive: Drive, position: Int) -> Bool {
  drive.idle_at > @now or not @is_interruptible(drive) or not @has_express_ahead(drive, position)
}

// The request is express, and its file has room.
pub spec fn Situation.is_favored(self, request: Request) -> Bool {
  @lane.has(request.ticket) and @has_room(request.file)
}

pub spec fn Situation.awaits_express_mount(self, request: Request) -> Bool {
  @is_favored(request) and @is_shelved(request.file.tape)
}

// The position in the queue of the oldest express request that has room and needs a mount.
pub spec fn Situation.awaited_mount(self) -> Int? {
  @queue.find_where(request => @awaits_express_mount(request))
}

pub spec fn Situation.needs_express_mount(self) -> Bool {
  any request in @queue { @awaits_express_mount(request) }
}

// An express request wants a file on the tape, and that file has room.
pub spec fn Situation.has_express_file(self, tape: TapeId) -> Bool {
  any request in @queue { request.file.tape == tape and @is_favored(request) }
}

// An express request that's ahead of this position has a file with room on the drive's tape.
pub spec fn Situation.has_express_ahead(self, drive: Drive, position: Int) -> Bool {
  any earlier, request in @queue {
    earlier < position and drive.tape == request.file.tape and @is_favored(request)
  }
}

// An express request may interrupt a tape whose turn is over, unless an overdue request needs it.
pub spec fn Situation.is_interruptible(self, drive: Drive) -> Bool {
  not @is_in_turn(drive) and not @is_needed_by_overdue(drive)
}
