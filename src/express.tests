import random
import ./choices
import ./parser
import ./samples { Sample }
import ./workloads { random_history }

// For each line, whether it's an express request.
fn express_lines(limit: ExpressLimit, events: List<Str>) -> List<Bool> {
  (parsed, _) = parser.parse(Sample { events }.text())
  lane = ExpressLane(parsed, limit)
  List.filled_by(events.size, ticket => lane.has(ticket))
}

test "a request counts for less than an hour, and only against its own researcher" {
  expect express_lines(1, ["0:00 request ann a1", "0:59:59 request ann a2"]) == [true, false]
  expect express_lines(1, ["0:00 request ann a1", "1:00 request ann a2"]) == [true, true]
  expect express_lines(1, ["0:00 request ann a1", "0:00 request Ann a2"]) == [true, true]
}

test "later lines count if they're in the same second" {
  events: List<Str> = ["0:00 request ann a1", "0:00 request ann a2", "0:00:01 request ann a3"]

  expect express_lines(0, events) == [false, false, false]
  expect express_lines(1, events) == [false, false, false]
  expect express_lines(2, events) == [true, true, false]
  expect express_lines(3, events) == [true, true, true]
}

test "a repeated or canceled request counts, and a cancel doesn't" {
  events: List<Str> = ["0:00 request ann a1", "0:01 cancel ann a1", "0:02 request ann a1"]

  expect express_lines(1, events) == [true, false, false]
  expect express_lines(2, events) == [true, false, true]
}

test "the lane has the requests that counting each one's hour finds" {
  var rng = random.new(each(0..300))
  sample = random_history(edit rng)
  limit = rng.below(12)
  lane = ExpressLane(sample, limit)
  for ticket, event in sample.events {
    expect lane.has(ticket) == (event.verb is :request and choices.is_express(sample, limit, event))
  }
}
