const ann = ResearcherId(0)
const bo = ResearcherId(1)

fn request(ticket: Ticket, researcher: ResearcherId, id: FileId) -> Request {
  Request { ticket, researcher, file: File { id, tape: 0, offset: 0, size: 1 }, asked_at: ticket }
}

// Ann has asked twice for file 0, which Bo wants too, and once for file 1.
fn shared_requests() -> Requests {
  var requests = Requests.new()
  for made in [request(0, ann, 0), request(1, ann, 1), request(2, bo, 0), request(3, ann, 0)] {
    requests.enqueue(made)
  }

  requests
}

test "a cancel removes just that researcher's requests for that file" {
  var requests = shared_requests()
  canceled = requests.cancel(ann, 0)
  expect canceled == [request(0, ann, 0), request(3, ann, 0)]
  expect requests.queue == [request(1, ann, 1), request(2, bo, 0)]
}

test "a read goes on for the others when one researcher cancels" {
  var requests = shared_requests()
  requests.start_read(0, 50)
  canceled = requests.cancel(ann, 0)
  early = requests.deliver(49)
  on_time = requests.deliver(50)
  expect canceled.size == 2 and early == []
  expect on_time == [Outcome { ticket: 2, at: 50, ending: :served }]
  expect requests.queue == [request(1, ann, 1)] and requests.deliveries == []
}
