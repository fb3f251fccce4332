// What a recall queue did with a history.
import ./history { Event, File, FileId, Names, TapeId }
import ./units { Seconds }

// A mount unloads the tape that its drive had, which is none if the drive was empty.
pub type Action = mount(tape: TapeId, unloaded: TapeId?) | read(File)

// Drives count from 0 here, and from 1 in a report.
pub data Decision { at: Seconds, drive: Size, action: Action }

pub fn Decision.describe(self, names: Names) -> Text {
  action = match @action {
    :mount(tape, none) => "mounts {names.tape(tape)}"
    :mount(tape, some(unloaded)) => "mounts {names.tape(tape)} in place of {names.tape(unloaded)}"
    :read(file) => "reads {names.file(file.id)}"
  }

  "{units.clock(@at)} drive {@drive + 1} {action}"
}

// A request's ticket is its position among the history's events.
pub type Ticket = Size

pub type Ending = served | canceled
pub data Outcome { ticket: Ticket, at: Seconds, ending: Ending }

// The decisions are in the order they were made. Each request has one outcome, in ticket order.
pub data Run { decisions: List<Decision> = [], outcomes: List<Outcome> = [] }

// Each request ends just once, and for a good reason.
pub spec fn Run.accounts_for(self, events: [Event]) -> Bool {
  ends_once = every ticket: Ticket {
    @outcomes.count(outcome => outcome.ticket == ticket)
      == if events.get(ticket)?.verb == :request { 1 } else { 0 }
  }

  ends_once and every outcome in @outcomes { outcome.is_justified(events, @decisions) }
}

// A request is only served after a read of its file has started. It's only canceled by a later
// cancel of that file, by the same researcher.
pub spec fn Outcome.is_justified(self, events: [Event], decisions: [Decision]) -> Bool {
  request = events.get(@ticket) else return false
  match @ending {
    :served => request.at <= @at and is_read_before(decisions, request.file.id, @at)
    :canceled => any position in @ticket..events.size {
      cancel = events[position]
      cancel.verb is :cancel
        and cancel.researcher == request.researcher
        and cancel.file.id == request.file.id
        and cancel.at == @at
    }
  }
}

pub spec fn is_read_before(decisions: [Decision], id: FileId, at: Int) -> Bool {
  any decision in decisions {
    decision.action is :read(file) and file.id == id and decision.at < at
  }
}

// Outcomes are recorded as they happen, so a replay ends by calling this.
pub fn Run.in_ticket_order(take self) -> Run {
  claim is_permutation(result.outcomes, old @outcomes) and result.decisions == old @decisions

  @outcomes.sort_by_int(outcome => outcome.ticket)
  self
}
