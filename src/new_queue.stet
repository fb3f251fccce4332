// The new recall queue: which tape to mount, and in what order to read it. A choice only looks at
// the Library and the ExpressLane, and keeps no state of its own.
part new_queue/rules, new_queue/express_rules, new_queue/stalls
part new_queue/chooser, new_queue/express_choices, new_queue/room, new_queue/batches

import ./drives { Drive }
import ./express { ExpressLane }
import ./history { File, FileId, History, TapeId }
import ./library { Library }
import ./requests { Request }
import ./reserve
import ./run { Decision, Run }
import ./new_queue/searches { idle_without, next_read }
import ./units { ByteCount, Seconds }

// A request is overdue once it has waited `overdue_after`. For `turn` after a tape is loaded, its
// drive may start reads that keep an overdue or express request from being mounted. Without that, a
// backlog would cost a tape change for every file. `reserve` is disk room that's kept for express
// files.
pub data Policy { overdue_after: Seconds, turn: Seconds, reserve: ByteCount = 0 }

pub fn replay(history: History, policy: Policy, lane: ExpressLane) -> Run {
  proved require history.is_valid() and reserve.is_workable(history, lane, policy.reserve)

  // **Overdue requests get the next available mount, oldest first,** all through the run.
  claim before Library.start(state, decision) {
    every request in state.requests.queue {
      if is_owed_mount(state, policy, request, state.now) {
        is_fair_to(request, state, policy, decision)
      }
    }
  }

  // A mount is no use if a later request can take the tape out again before it's read.
  claim before Library.start(state, decision) { unloads_fairly(state, policy, lane, decision) }

  // **An overdue request only loses its tape to an overdue request that's ahead of it.**
  claim before Library.start(state, decision) { spares_overdue_tapes(state, policy, decision) }

  // **While an express file needs a mount, other tapes get no mount, and no more than their turn,**
  // unless an express or overdue request needs them.
  claim before Library.start(state, decision) { yields_to_express(state, policy, lane, decision) }

  // **Nor do later express requests prolong a turn,** unless an overdue request needs the tape.
  claim before Library.start(state, decision) { keeps_express_order(state, policy, lane, decision) }

  // **Only an express file's read leaves less than the reserve free.**
  claim before Library.start(state, decision) {
    if decision.action is :read(file)
        and state.disk.size - state.disk.used - file.size < policy.reserve {
      is_express_file(state, lane, file)
    }
  }

  // **Once the oldest request is overdue, no other read leaves less free than it needs to start.**
  claim before Library.start(state, decision) {
    if decision.action is :read(file)
        and state.requests.queue.first() is some(oldest)
        and is_overdue(policy, oldest, state.now)
        and file != oldest.file {
      state.disk.size - state.disk.used - file.size
        >= room_to_start(state, policy, lane, oldest.file)
    }
  }

  // No read takes room that's in use, held for the oldest request or reserved for others.
  claim before Library.start(state, decision) {
    if decision.action is :read(file) { has_room(state, policy, lane, file, state.now) }
  }

  // The clock never passes a second in which a drive had work to do. That includes the second in
  // which a request becomes overdue.
  claim before Library.advance(state, to) {
    every second in state.now..to { has_no_work(state, policy, lane, second) }
  }

  // **A waiting tape doesn't block a drive,** unless an overdue request needs it.
  claim before Library.advance(state, to) {
    every second in state.now..to { blocks_no_drive(state, policy, lane, second) }
  }

  // **The queue never stalls** with someone waiting, the disk empty and every drive idle.
  claim before Library.advance(state, _) { not state.is_stalled() }

  // **If I don't cancel, I get my file.** The first claim rules out a run that gives up on me.
  claim before Library.finish(state) { state.requests.queue.is_empty() }
  claim result.accounts_for(history.events)

  library.replay(history, (edit state) => {
    while decide(state, policy, lane) is some(decision) { state.start(decision) }
    next_deadline(state, policy)
  })
}

fn Policy.deadline(self, request: Request) -> Seconds { request.asked_at + @overdue_after }

fn Policy.is_in_turn(self, drive: Drive, now: Seconds) -> Bool { now < drive.loaded_at + @turn }
