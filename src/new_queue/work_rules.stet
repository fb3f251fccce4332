// When a drive has work to do, and so may not be left idle.
part of rules

pub spec fn Situation.has_no_work(self) -> Bool {
  every drive in @drives { @has_nothing_to_read(drive) and @has_nothing_to_mount(drive) }
}

pub spec fn Situation.has_nothing_to_read(self, drive: Drive) -> Bool {
  drive.idle_at > @now or every position in 0..@queue.size { not @may_read(drive, position) }
}

pub spec fn Situation.has_nothing_to_mount(self, drive: Drive) -> Bool {
  drive.idle_at > @now or every position in 0..@queue.size { not @may_mount(drive, position) }
}

// A file that has room may be read, unless the tape's turn is over and an earlier request is owed
// a mount.
pub spec fn Situation.may_read(self, drive: Drive, position: Int) -> Bool {
  request = @queue.get(position) else return false
  drive.tape == request.file.tape
    and @has_room(request.file)
    and (@is_in_turn(drive) or every earlier in 0..position { not @is_owed_mount(@queue[earlier]) })
}

// An overdue request may take any drive whose tape no earlier request needs. Another needs room
// for its file, and a drive whose tape nobody needs, or that may give it up.
pub spec fn Situation.may_mount(self, drive: Drive, position: Int) -> Bool {
  request = @queue.get(position) else return false
  if @is_owed_mount(request) {
    every earlier in 0..position { drive.tape != @queue[earlier].file.tape }
  } else {
    @is_shelved(request.file.tape) and @has_room(request.file) and @may_give_up_tape(drive)
  }
}

// Unless an overdue request needs a mount, a shelved file that has room only waits for drives that
// are busy, or whose own tape an overdue request needs.
pub spec fn Situation.blocks_no_drive(self) -> Bool {
  is_mount_owed = any request in @queue { @is_owed_mount(request) }
  is_mount_wanted = any request in @queue {
    @is_shelved(request.file.tape) and @has_room(request.file)
  }

  is_mount_owed
    or not is_mount_wanted
    or every drive in @drives { drive.idle_at > @now or @is_needed_by_overdue(drive) }
}
