// Which requests are express. That depends on the history alone, so it's worked out once.
import ./history { Event, History, ResearcherId }
import ./run { Ticket }

// The most requests that a researcher may make in an hour, and still be express.
pub type ExpressLimit = Int where 0 <= it <= 1_000_000, "has to be a whole number from 0 to 1000000"

const hour = 3600

// `marks` is indexed by Ticket. It's empty if the lane is closed, so that costs nothing.
pub type ExpressLane { pub readonly is_open: Bool, marks: List<Bool> }

pub fn ExpressLane.closed() -> ExpressLane { ExpressLane { is_open: false, marks: [] } }

pub fn ExpressLane.new(history: History, limit: ExpressLimit) -> ExpressLane {
  proved require history.is_valid()
  claim result.is_open == (limit > 0)

  // **A request is express if its researcher made at most `limit` in the hour that ends with it.**
  claim every ticket, event in history.events {
    result.has(ticket) == is_express(history.events, limit, event)
  }

  if limit == 0 { return ExpressLane.closed() }
  ExpressLane { is_open: true, marks: mark_express(history.events, limit) }
}

pub fn ExpressLane.has(self, ticket: Ticket) -> Bool { @is_open and @marks.get(ticket) == true }

spec fn is_express(events: [Event], limit: Int, event: Event) -> Bool {
  event.verb is :request
    and events.count(
      other => is_request_by(other, event.researcher) and 0 <= event.at - other.at < 3600
    ) <= limit
}

spec fn is_request_by(event: Event, researcher: ResearcherId) -> Bool {
  event.verb is :request and event.researcher == researcher
}

// Slides an hour over the events. `counts` has each researcher's requests in events[start..end].
fn mark_express(events: [Event], limit: ExpressLimit) -> List<Bool> {
  proved require history.is_in_order(events)
  claim result.size == events.size
  claim every ticket, event in events { result[ticket] == is_express(events, limit, event) }

  var marks = List<Bool>(), counts = Map<ResearcherId, Int>(), start = 0, end = 0
  for ticket, event in events {
    invariant marks.size == ticket and 0 <= start <= end <= events.size and start <= ticket

    // The marks so far are right, and the hour's two ends only ever have to move forward.
    invariant every earlier in 0..ticket {
      marks[earlier] == is_express(events, limit, events[earlier])
    }

    invariant are_counted(counts, events[start..end])
    invariant ticket == events.size or every i in 0..end { events[i].at <= events[ticket].at }
    invariant ticket == events.size
      or every i in 0..start { events[i].at <= events[ticket].at - hour }

    while end < events.size and events[end].at <= event.at {
      invariant start <= end <= events.size and are_counted(counts, events[start..end])
      invariant every i in 0..end { events[i].at <= event.at }

      if events[end].verb is :request { counts.get_or_insert(events[end].researcher, 0) += 1 }
      end += 1
    }

    while events[start].at <= event.at - hour {
      invariant 0 <= start <= ticket and are_counted(counts, events[start..end])

      // All that has been dropped from the counts is at least an hour old.
      invariant every i in 0..start { events[i].at <= event.at - hour }

      if events[start].verb is :request { counts.get_or_insert(events[start].researcher, 0) -= 1 }
      start += 1
    }

    proof count_in_hour(events, start, end, event)
    marks.push(event.verb is :request and counts[event.researcher] <= limit)
  }

  marks
}

spec fn are_counted(counts: Map<ResearcherId, Int>, events: [Event]) -> Bool {
  every researcher: ResearcherId {
    (counts.get(researcher) else 0) == events.count(event => is_request_by(event, researcher))
  }
}

// The events before `start` and from `end` on are outside the hour, and the rest are all in it.
proof fn count_in_hour(events: [Event], start: Int, end: Int, event: Event) {
  require 0 <= start <= end <= events.size
  require every i, other in events { (start <= i < end) == (0 <= event.at - other.at < 3600) }
  claim events.count(
    other => is_request_by(other, event.researcher) and 0 <= event.at - other.at < 3600
  ) == events[start..end].count(other => is_request_by(other, event.researcher))
}
