// Which requests are express. That depends on the history alone, so it's worked out once.
import ./history { Event, History, ResearcherId }
import ./run { Ticket }

// The most requests that a researcher may make in an hour, and still be express.
pub type ExpressLimit = Int where 0 <= it <= 1_000_000, "has to be a whole number from 0 to 1000000"

const hour = 3600

// `marks` is indexed by Ticket. It's empty if the lane is closed, so that costs nothing.
pub type ExpressLane { pub readonly is_open: Bool, marks: List<Bool> }

pub fn ExpressLane.closed() -> ExpressLane { ExpressLane { is_open: false, marks: [] } }

pub fn ExpressLane.new(history: History, limit: ExpressLimit) -> ExpressLane {
  if limit == 0 { return ExpressLane.closed() }
  ExpressLane { is_open: true, marks: mark_express(history.events, limit) }
}

pub fn ExpressLane.has(self, ticket: Ticket) -> Bool { @is_open and @marks.get(ticket) == true }

// Slides an hour over the events. `counts` has each researcher's requests in events[start..end].
fn mark_express(events: [Event], limit: ExpressLimit) -> List<Bool> {
  var marks = List<Bool>(), counts = Map<ResearcherId, Int>(), start = 0, end = 0
  for event in events {
    while end < events.size and events[end].at <= event.at {
      if events[end].verb is :request { counts.get_or_insert(events[end].researcher, 0) += 1 }
      end += 1
    }

    while events[start].at <= event.at - hour {
      if events[start].verb is :request { counts.get_or_insert(events[start].researcher, 0) -= 1 }
      start += 1
    }

    marks.push(event.verb is :request and counts[event.researcher] <= limit)
  }

  marks
}
