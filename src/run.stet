// What a recall queue did with a history.
import ./history { File, Names, TapeId }
import ./units { Seconds }

pub type Action = mount(TapeId) | read(File)

// Drives count from 0 here, and from 1 in a report.
pub data Decision { at: Seconds, drive: Size, action: Action }

pub fn Decision.describe(self, names: Names) -> Text {
  action = match @action {
    :mount(tape) => "mounts {names.tape(tape)}"
    :read(file) => "reads {names.file(file.id)}"
  }

  "{units.clock(@at)} drive {@drive + 1} {action}"
}

// A request's ticket is its position among the history's events.
pub type Ticket = Size

pub type Ending = served | canceled
pub data Outcome { ticket: Ticket, at: Seconds, ending: Ending }

// The decisions are in the order they were made. Each request has one outcome, in ticket order.
pub data Run { decisions: List<Decision> = [], outcomes: List<Outcome> = [] }

// Outcomes are recorded as they happen, so a replay ends by calling this.
pub fn Run.in_ticket_order(take self) -> Run {
  @outcomes.sort_by_int(outcome => outcome.ticket)
  self
}
