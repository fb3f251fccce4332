// The new queue's rules, for its claims and proofs. Nothing here runs. The rules restate the code
// on purpose, so that one slip can't change both.
part room_rules, mount_rules, express_rules, work_rules, stalls

import ../drives { Drive }
import ../express { ExpressLane }
import ../history { File, TapeId }
import ../library { Library }
import ../new_queue { Policy }
import ../requests { Request }
import ../run { Decision }
import ../staging { StagingDisk }

// All that the rules look at.
pub spec data Situation {
  now: Int,
  queue: [Request],
  drives: [Drive],
  disk: StagingDisk,
  policy: Policy,
  lane: ExpressLane,
}

pub spec fn Situation.new(state: Library, policy: Policy, lane: ExpressLane) -> Situation {
  Situation {
    now: state.now,
    queue: state.requests.queue,
    drives: state.drives.all,
    disk: state.disk,
    policy,
    lane,
  }
}

// The same library at another time, so that a rule can be asked of the seconds that a replay skips.
pub spec fn Situation.at(self, second: Int) -> Situation { Situation { ..self, now: second } }

pub spec fn Situation.is_overdue(self, request: Request) -> Bool {
  @now - request.asked_at >= @policy.overdue_after
}

pub spec fn Situation.is_shelved(self, tape: TapeId) -> Bool {
  every drive in @drives { drive.tape != tape }
}

// An overdue request is owed a mount if its tape isn't in a drive.
pub spec fn Situation.is_owed_mount(self, request: Request) -> Bool {
  @is_overdue(request) and @is_shelved(request.file.tape)
}

pub spec fn Situation.is_in_turn(self, drive: Drive) -> Bool {
  @now < drive.loaded_at + @policy.turn
}

spec fn Situation.is_needed_by_overdue(self, drive: Drive) -> Bool {
  any request in @queue { drive.tape == request.file.tape and @is_overdue(request) }
}

// The drive is idle, and none of these requests needs its tape, if it has one.
pub spec fn Situation.is_spare(self, index: Int, requests: [Request]) -> Bool {
  drive = @drives.get(index) else return false
  drive.idle_at <= @now and every request in requests { drive.tape != request.file.tape }
}
