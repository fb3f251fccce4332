// Who is waiting for what. Researchers who share a file each keep a request of their own, with its
// own place in the queue.
import ./history { File, FileId, ResearcherId }
import ./run { Outcome, Ticket }
import ./units { Seconds }

pub data Request { ticket: Ticket, researcher: ResearcherId, file: File, asked_at: Seconds }

// A request whose file is being read.
pub data Delivery { request: Request, ready_at: Seconds }

pub type Requests {
  pub readonly queue: List<Request> = [],
  pub readonly deliveries: List<Delivery> = [],
}
  // The queue has its oldest request first.
  claim every j in 0..@queue.size {
    every i in 0..j { @queue[i].asked_at <= @queue[j].asked_at }
  }

pub fn Requests.new() -> Requests { Requests {} }

// How many of the requests have this ticket.
pub spec fn Requests.count(self, ticket: Ticket) -> Int {
  @queue.count(request => request.ticket == ticket)
    + @deliveries.count(delivery => delivery.request.ticket == ticket)
}

pub fn Requests.enqueue(edit self, request: Request) {
  require if @queue.last() is some(latest) { latest.asked_at <= request.asked_at }

  @queue.push(request)
}

// Adds a request to a read that has already started.
pub fn Requests.join_read(edit self, request: Request, ready_at: Seconds) {
  @deliveries.push(Delivery { request, ready_at })
}

// One read serves everyone who is queued for the file.
pub fn Requests.start_read(edit self, file: FileId, ready_at: Seconds) {
  claim every ticket: Ticket { @count(ticket) == (old self).count(ticket) }

  served = @queue.filter(request => request.file.id == file)
  @deliveries += served.map(request => Delivery { request, ready_at })
  @queue.retain(request => request.file.id != file)
}

pub fn Requests.deliver(edit self, now: Seconds) -> List<Outcome> {
  claim every ticket: Ticket {
    @count(ticket) + result.count(outcome => outcome.ticket == ticket) == (old self).count(ticket)
  }

  due = @deliveries.filter(delivery => delivery.ready_at <= now)
  @deliveries.retain(delivery => delivery.ready_at > now)
  due.map(done => Outcome { ticket: done.request.ticket, at: done.ready_at, ending: :served })
}

// Removes and returns all of the researcher's requests for the file.
pub fn Requests.cancel(edit self, researcher: ResearcherId, file: FileId) -> List<Request> {
  // **Canceling never cancels for anyone else.** Every other request is still there, in the same
  // order or with the same delivery time, and isn't among those returned.
  claim @queue
    == (old @queue).filter(other => other.researcher != researcher or other.file.id != file)
  claim @deliveries == (old @deliveries).filter(
    other => other.request.researcher != researcher or other.request.file.id != file
  )
  claim every request in result { request.researcher == researcher and request.file.id == file }
  claim every ticket: Ticket {
    @count(ticket) + result.count(request => request.ticket == ticket) == (old self).count(ticket)
  }

  queued = @queue.filter(request => request.matches(researcher, file))
  reading = @deliveries.filter(delivery => delivery.request.matches(researcher, file))
  @queue.retain(request => not request.matches(researcher, file))
  @deliveries.retain(delivery => not delivery.request.matches(researcher, file))
  prove every ticket: Ticket {
    @queue.count(request => request.ticket == ticket)
        + queued.count(request => request.ticket == ticket)
      == (old @queue).count(request => request.ticket == ticket)
  }

  prove every ticket: Ticket {
    @deliveries.count(delivery => delivery.request.ticket == ticket)
        + reading.count(delivery => delivery.request.ticket == ticket)
      == (old @deliveries).count(delivery => delivery.request.ticket == ticket)
  }

  queued + reading.map(delivery => delivery.request)
}

fn Request.matches(self, researcher: ResearcherId, file: FileId) -> Bool {
  @researcher == researcher and @file.id == file
}
