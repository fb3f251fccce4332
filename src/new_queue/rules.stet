// The new queue's rules, for its claims and proofs. Nothing here runs. The rules restate the code
// on purpose, so that one slip can't change both.
part express_rules, stalls

import ../drives { Drive }
import ../express { ExpressLane }
import ../history { File, TapeId }
import ../library { Library }
import ../new_queue { Policy }
import ../requests { Request }
import ../run { Decision }
import ../staging { StagingDisk }

// All that the rules look at.
pub spec data Situation {
  now: Int,
  queue: [Request],
  drives: [Drive],
  disk: StagingDisk,
  policy: Policy,
  lane: ExpressLane,
}

pub spec fn Situation.new(state: Library, policy: Policy, lane: ExpressLane) -> Situation {
  Situation {
    now: state.now,
    queue: state.requests.queue,
    drives: state.drives.all,
    disk: state.disk,
    policy,
    lane,
  }
}

// The same library at another time, so that a rule can be asked of the seconds that a replay skips.
pub spec fn Situation.at(self, second: Int) -> Situation { Situation { ..self, now: second } }

pub spec fn Situation.is_overdue(self, request: Request) -> Bool {
  @now - request.asked_at >= @policy.overdue_after
}

pub spec fn Situation.is_owed_mount(self, request: Request) -> Bool {
  @is_overdue(request) and @is_shelved(request.file.tape)
}

pub spec fn Situation.is_shelved(self, tape: TapeId) -> Bool {
  every drive in @drives { drive.tape != tape }
}

pub spec fn Situation.is_fair_to_overdue(self, choice: Decision?) -> Bool {
  every request in @queue {
    if @is_owed_mount(request) { @is_fair_to(request, choice) }
  }
}

// Only someone who has waited at least as long gets a mount ahead of an overdue request, or keeps
// an idle drive from it, or has a read started once their tape's turn is over.
pub spec fn Situation.is_fair_to(self, overdue: Request, choice: Decision?) -> Bool {
  decision = choice else return every drive in @drives {
    drive.idle_at > @now or any other in @queue {
      other.asked_at <= overdue.asked_at and other.file.tape == drive.tape
    }
  }

  drive = @drives.get(decision.drive) else return false
  match decision.action {
    :mount(tape, _) => any other in @queue {
      other.asked_at <= overdue.asked_at and other.file.tape == tape
    }
    :read(file) => @now < drive.loaded_at + @policy.turn
      or any other in @queue { other.asked_at <= overdue.asked_at and other.file == file }
  }
}

// A tape that someone needs is only unloaded for an overdue request that's ahead of theirs, for a
// batch while it's waiting for room, or for an express request once its turn is over.
pub spec fn Situation.unloads_fairly(self, decision: Decision) -> Bool {
  :mount(tape, _) = decision.action else return true
  drive = @drives.get(decision.drive) else return false
  gives_way = @gives_way_to_batch(drive, tape) or @gives_way_to_express(drive, tape)
  gives_way or every position, request in @queue {
    drive.tape != request.file.tape or any earlier in 0..position {
      @queue[earlier].file.tape == tape and @is_owed_mount(@queue[earlier])
    }
  }
}

// The new tape has a file that fits, and no idle drive is empty or has a tape that nobody needs.
pub spec fn Situation.gives_way_to_batch(self, drive: Drive, tape: TapeId) -> Bool {
  @has_file_with_room(tape)
    and @may_give_up_tape(drive)
    and every index in 0..@drives.size { not @is_spare(index, @queue) }
}

// Any requests for the drive's tape are for files that have no room, and none of them is overdue.
pub spec fn Situation.may_give_up_tape(self, drive: Drive) -> Bool {
  every request in @queue {
    drive.tape != request.file.tape or not (@has_room(request.file) or @is_overdue(request))
  }
}

pub spec fn Situation.spares_overdue_tapes(self, decision: Decision) -> Bool {
  :mount(tape, unloaded) = decision.action else return true
  every position, request in @queue {
    if unloaded == request.file.tape and @is_overdue(request) {
      any earlier in 0..position {
        @queue[earlier].file.tape == tape and @is_overdue(@queue[earlier])
      }
    }
  }
}

// Unless an overdue request needs a mount, a shelved file that has room only waits for drives that
// are busy, or whose own tape an overdue request needs.
pub spec fn Situation.blocks_no_drive(self) -> Bool {
  is_mount_owed = any request in @queue { @is_owed_mount(request) }
  is_mount_wanted = any request in @queue {
    @is_shelved(request.file.tape) and @has_room(request.file)
  }

  is_mount_owed or not is_mount_wanted or every drive in @drives {
    drive.idle_at > @now
      or any request in @queue { drive.tape == request.file.tape and @is_overdue(request) }
  }
}

pub spec fn Situation.leaves_room_for_oldest(self, file: File) -> Bool {
  oldest = @queue.first() else return true
  @now - oldest.asked_at < @policy.overdue_after
    or file == oldest.file
    or @disk.used + file.size + @room_to_start(oldest.file) <= @disk.size
}

pub spec fn Situation.has_no_work(self) -> Bool {
  every drive in @drives { @has_nothing_to_read(drive) and @has_nothing_to_mount(drive) }
}

pub spec fn Situation.has_nothing_to_read(self, drive: Drive) -> Bool {
  drive.idle_at > @now or every position in 0..@queue.size { not @may_read(drive, position) }
}

pub spec fn Situation.has_nothing_to_mount(self, drive: Drive) -> Bool {
  drive.idle_at > @now or every position in 0..@queue.size { not @may_mount(drive, position) }
}

// A file that has room may be read, unless the tape's turn is over and an earlier request is owed
// a mount.
pub spec fn Situation.may_read(self, drive: Drive, position: Int) -> Bool {
  request = @queue.get(position) else return false
  drive.tape == request.file.tape
    and @has_room(request.file)
    and (@now < drive.loaded_at + @policy.turn
      or every earlier in 0..position { not @is_owed_mount(@queue[earlier]) })
}

// An overdue request may take any drive whose tape no earlier request needs. Another needs room
// for its file, and a drive whose tape nobody needs, or that may give it up.
pub spec fn Situation.may_mount(self, drive: Drive, position: Int) -> Bool {
  request = @queue.get(position) else return false
  if @is_owed_mount(request) {
    every earlier in 0..position { drive.tape != @queue[earlier].file.tape }
  } else {
    @is_shelved(request.file.tape) and @has_room(request.file) and @may_give_up_tape(drive)
  }
}

pub spec fn Situation.has_room(self, file: File) -> Bool {
  @disk.used + file.size <= @disk.size
    and @leaves_room_for_oldest(file)
    and (@leaves_reserve(file) or @is_express_file(file))
}

pub spec fn Situation.has_file_with_room(self, tape: TapeId) -> Bool {
  any request in @queue { request.file.tape == tape and @has_room(request.file) }
}

// The least free room with which a read of the file could start.
pub spec fn Situation.room_to_start(self, file: File) -> Int {
  file.size + if @is_express_file(file) { 0 } else { @policy.reserve }
}

pub spec fn Situation.is_express_file(self, file: File) -> Bool {
  any request in @queue { request.file == file and @lane.has(request.ticket) }
}

// Room that's held for the oldest request counts as taken.
pub spec fn Situation.leaves_reserve(self, file: File) -> Bool {
  held = match @queue.first() {
    some(oldest) if @is_overdue(oldest) and oldest.file != file => oldest.file.size
    else => 0
  }

  @disk.used + held + file.size + @policy.reserve <= @disk.size
}

pub spec fn Situation.is_spare(self, index: Int, requests: [Request]) -> Bool {
  drive = @drives.get(index) else return false
  drive.idle_at <= @now and every request in requests { drive.tape != request.file.tape }
}
