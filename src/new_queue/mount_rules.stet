// Who gets the next mount, and when a tape that someone needs may be unloaded.
part of rules

pub spec fn Situation.is_fair_to_overdue(self, choice: Decision?) -> Bool {
  every request in @queue {
    if @is_owed_mount(request) { @is_fair_to(request, choice) }
  }
}

// Only someone who has waited at least as long gets a mount ahead of an overdue request, or keeps
// an idle drive from it, or has a read started once their tape's turn is over.
pub spec fn Situation.is_fair_to(self, owed: Request, choice: Decision?) -> Bool {
  decision = choice else return every drive in @drives {
    drive.idle_at > @now or any other in @queue {
      other.asked_at <= owed.asked_at and other.file.tape == drive.tape
    }
  }

  drive = @drives.get(decision.drive) else return false
  match decision.action {
    :mount(tape, _) => any other in @queue {
      other.asked_at <= owed.asked_at and other.file.tape == tape
    }
    :read(file) => @is_in_turn(drive)
      or any other in @queue { other.asked_at <= owed.asked_at and other.file == file }
  }
}

pub spec fn Situation.spares_overdue_tapes(self, decision: Decision) -> Bool {
  :mount(tape, unloaded) = decision.action else return true
  every position, request in @queue {
    if unloaded == request.file.tape and @is_overdue(request) {
      any earlier in 0..position {
        @queue[earlier].file.tape == tape and @is_overdue(@queue[earlier])
      }
    }
  }
}

// A tape that someone needs is only unloaded for an overdue request that's ahead of theirs, for a
// batch while it's waiting for room, or for an express request once its turn is over.
pub spec fn Situation.unloads_fairly(self, decision: Decision) -> Bool {
  :mount(tape, _) = decision.action else return true
  drive = @drives.get(decision.drive) else return false
  gives_way = @gives_way_to_batch(drive, tape) or @gives_way_to_express(drive, tape)
  gives_way or every position, request in @queue {
    drive.tape != request.file.tape or any earlier in 0..position {
      @queue[earlier].file.tape == tape and @is_owed_mount(@queue[earlier])
    }
  }
}

// The new tape has a file that fits, and no idle drive is empty or has a tape that nobody needs.
pub spec fn Situation.gives_way_to_batch(self, drive: Drive, tape: TapeId) -> Bool {
  @has_file_with_room(tape)
    and @may_give_up_tape(drive)
    and every index in 0..@drives.size { not @is_spare(index, @queue) }
}

// Any requests for the drive's tape are for files that have no room, and none of them is overdue.
pub spec fn Situation.may_give_up_tape(self, drive: Drive) -> Bool {
  every request in @queue {
    drive.tape != request.file.tape or not (@has_room(request.file) or @is_overdue(request))
  }
}
