// The new recall queue, and what's proved of a whole run. new_queue/rules.stet defines the terms
// that the claims use, and new_queue/chooser.stet makes the choices.
import ./express { ExpressLane }
import ./history { History }
import ./library { Library }
import ./new_queue/chooser
import ./new_queue/rules { Situation }
import ./requests { Request }
import ./reserve
import ./run { Run }
import ./units { ByteCount, Seconds }

// A request is overdue once it has waited `overdue_after`. For `turn` after a tape is loaded, its
// drive may start reads that keep an overdue or express request from being mounted. Without that, a
// backlog would cost a tape change for every file. `reserve` is disk room that's kept for express
// files.
pub data Policy { overdue_after: Seconds, turn: Seconds, reserve: ByteCount = 0 }

pub fn Policy.deadline(self, request: Request) -> Seconds { request.asked_at + @overdue_after }

pub fn replay(history: History, policy: Policy, lane: ExpressLane) -> Run {
  proved require history.is_valid() and reserve.is_workable(history, lane, policy.reserve)

  // **Overdue requests get the next available mount, oldest first,** all through the run.
  claim before Library.start(state, decision) {
    Situation(state, policy, lane).is_fair_to_overdue(decision)
  }

  // A mount is no use if a later request can take the tape out again before it's read.
  claim before Library.start(state, decision) {
    Situation(state, policy, lane).unloads_fairly(decision)
  }

  // **An overdue request only loses its tape to an overdue request that's ahead of it.**
  claim before Library.start(state, decision) {
    Situation(state, policy, lane).spares_overdue_tapes(decision)
  }

  // **While an express file needs a mount, other tapes get no mount, and no more than their turn,**
  // unless an express or overdue request needs them.
  claim before Library.start(state, decision) {
    Situation(state, policy, lane).yields_to_express(decision)
  }

  // **Nor do later express requests prolong a turn,** unless an overdue request needs the tape.
  claim before Library.start(state, decision) {
    Situation(state, policy, lane).keeps_express_order(decision)
  }

  // **Only an express file's read leaves less than the reserve free.**
  claim before Library.start(state, decision) {
    if decision.action is :read(file)
        and state.disk.size - state.disk.used - file.size < policy.reserve {
      Situation(state, policy, lane).is_express_file(file)
    }
  }

  // **Once the oldest request is overdue, no other read leaves less free than it needs to start.**
  claim before Library.start(state, decision) {
    situation = Situation(state, policy, lane)
    if decision.action is :read(file)
        and state.requests.queue.first() is some(oldest)
        and situation.is_overdue(oldest)
        and file != oldest.file {
      state.disk.size - state.disk.used - file.size
        >= oldest.file.size + situation.reserve_for(oldest.file)
    }
  }

  // No read takes room that's in use, held for the oldest request or reserved for others.
  claim before Library.start(state, decision) {
    if decision.action is :read(file) { Situation(state, policy, lane).has_room(file) }
  }

  // The clock never passes a second in which a drive had work to do. That includes the second in
  // which a request becomes overdue.
  claim before Library.advance(state, to) {
    every second in state.now..to { Situation(state, policy, lane).at(second).has_no_work() }
  }

  // **A waiting tape doesn't block a drive,** unless an overdue request needs it.
  claim before Library.advance(state, to) {
    every second in state.now..to { Situation(state, policy, lane).at(second).blocks_no_drive() }
  }

  // **The queue never stalls** with someone waiting, the disk empty and every drive idle.
  claim before Library.advance(state, _) { not state.is_stalled() }

  // **If I don't cancel, I get my file.** The first claim rules out a run that gives up on me.
  claim before Library.finish(state) { state.requests.queue.is_empty() }
  claim result.accounts_for(history.events)

  library.replay(history, (edit state) => {
    while chooser.decide(state, policy, lane) is some(decision) { state.start(decision) }
    chooser.next_deadline(state, policy)
  })
}
