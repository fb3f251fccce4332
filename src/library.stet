// The library that the new queue runs in. It behaves as the C module does, but chooses nothing.
import ./drives { Drive, Drives }
import ./history { Event, File, History, Site }
import ./requests { Request, Requests }
import ./run { Decision, Outcome, Run, Ticket }
import ./staging { StagedFile, StagingDisk }
import ./units { Seconds, earliest }

pub type Library {
  pub readonly now: Seconds = 0,
  pub readonly drives: Drives,
  pub readonly disk: StagingDisk,
  pub readonly requests: Requests,
  pub readonly run: Run = Run {},
  received: ProofOnly<List<Event>> = proof_only([]),  // the history so far
}
  claim every method except [advance] { @now == old @now }
  claim every method except [start] {
    @drives.all == old @drives.all and @run.decisions == old @run.decisions
  }

  claim every method {
    @disk.size == old @disk.size and @disk.keep == old @disk.keep
  }

  // **No file loses its room during its read,** or before it has been kept long enough.
  claim every method {
    every id, staged in old @disk.files {
      if @now < staged.ready_at + old @disk.keep { @disk.files.get(id) == staged }
    }
  }

  // Nor does it keep that room any longer.
  claim every _, staged in @disk.files { @now < staged.ready_at + @disk.keep }

  // Every queued request could be served, and needs a read.
  claim every request in @requests.queue {
    @can_serve(request.file) and not @disk.files.has(request.file.id)
  }

  // **No request is lost.** Each is queued, is being read or has ended, and only one of those.
  claim every ticket: Ticket {
    @requests.count(ticket) + @run.outcomes.count(outcome => outcome.ticket == ticket)
      == if @received.get(ticket)?.verb == :request { 1 } else { 0 }
  }

  claim every request in @requests.queue { @has_received(request) }
  claim every delivery in @requests.deliveries {
    @has_received(delivery.request)
      and @now < delivery.ready_at
      and @disk.files.get(delivery.request.file.id)?.ready_at == delivery.ready_at
  }

  // A request only ends for a good reason, and isn't served until its file has been read in full.
  claim every id, staged in @disk.files { run.is_read_before(@run.decisions, id, staged.ready_at) }
  claim every outcome in @run.outcomes { outcome.is_justified(@received, @run.decisions) }
  claim every method {
    (old @run.outcomes).is_prefix_of(@run.outcomes)
      and every outcome in @run.outcomes[old @run.outcomes.size..] {
        outcome.ending is :canceled
          or is_ready(old @disk, @received[outcome.ticket].file, outcome.at)
      }
  }

// Plays a history out. Whenever something has changed, `dispatch` gives the drives their work. It
// returns a later time at which it wants to be asked again even if nothing has, or none.
pub fn replay(history: History, dispatch: fn(edit Library) -> Seconds?) -> Run {
  proved require history.is_valid()
  claim result.accounts_for(history.events)

  var library = Library.new(history.site), ticket = 0
  loop {
    invariant ticket <= history.events.size and library.received == history.events[..ticket]

    while history.events.get(ticket) is some(event) and event.at == library.now {
      invariant ticket <= history.events.size and library.received == history.events[..ticket]

      library.receive(ticket, event)
      ticket += 1
    }

    wake_at = dispatch(edit library)
    next = earliest([wake_at, library.next_change(), history.events.get(ticket)?.at]) else break
    library.advance(next)
  }

  // The loop only ends once no event is left, so the run accounts for the whole history.
  prove library.received == history.events
  library.finish()
}

fn Library.new(site: Site) -> Library {
  claim result.drives.all == List.filled(site.drive_count, Drive {})
  claim result.disk.size == site.disk_size and result.disk.keep == site.keep

  Library {
    drives: Drives.new(site.drive_count),
    disk: StagingDisk.new(site.disk_size, site.keep),
    requests: Requests.new(),
  }
}

spec fn Library.has_received(self, request: Request) -> Bool {
  Request { ticket, researcher, file, asked_at } = request
  asked_at <= @now
    and @received.get(ticket) == Event { at: asked_at, verb: :request, researcher, file }
}

spec fn is_ready(disk: StagingDisk, file: File, at: Int) -> Bool {
  disk.files.get(file.id) is some(staged) and staged.ready_at <= at
}

spec fn Library.can_serve(self, file: File) -> Bool {
  @drives.all.size > 0 and file.size <= @disk.size
}

// Someone is waiting, and there's no job to finish and no file to expire.
pub spec fn Library.is_stalled(self) -> Bool {
  @requests.queue.size > 0
    and @disk.files.is_empty()
    and every drive in @drives.all { drive.idle_at <= @now }
}

pub spec fn Library.allows(self, decision: Decision) -> Bool {
  drive = @drives.all.get(decision.drive) else return false
  is_safe = match decision.action {
    :mount(tape, unloaded) => unloaded == drive.tape
      and every other in @drives.all { other.tape != tape }
    // **A read starts only when its file has room on disk.**
    :read(file) => drive.tape == file.tape
      and @disk.used + file.size <= @disk.size
      and not @disk.files.has(file.id)
  }

  is_safe and decision.at == @now and drive.idle_at <= @now
}

// This is the only way to start a mount or a read.
pub fn Library.start(edit self, decision: Decision) {
  proved require @allows(decision)
  claim @run.decisions == old @run.decisions + [decision] and @received == old @received

  // The file takes its room at once, and is ready when the drive is done.
  claim if decision.action is :read(file) {
    @disk.files.get(file.id)
      == StagedFile { size: file.size, ready_at: @drives.all[decision.drive].idle_at }
  }

  // A tape's turn is only begun by its mount.
  claim @drives.all.size == old @drives.all.size
  claim every index, drive in old @drives.all {
    @drives.all[index].loaded_at
      == if index == decision.drive and decision.action is :mount(_, _) {
        @drives.all[index].idle_at
      } else {
        drive.loaded_at
      }
  }

  match decision.action {
    :mount(tape, _) => @drives.mount(decision.drive, tape, @now)
    :read(file) => {
      ready_at = @drives.read(decision.drive, file, @now)
      @disk.admit(file, ready_at)
      @requests.start_read(file.id, ready_at)
    }
  }

  @run.decisions.push(decision)
}

fn Library.receive(edit self, ticket: Ticket, event: Event) {
  proved require ticket == @received.size and event.at == @now
  proved require event.verb is :cancel or @can_serve(event.file)
  claim @received == old @received + [event]

  match event.verb {
    :request => @accept(ticket, event)
    :cancel => @cancel(event)
  }
}

fn Library.accept(edit self, ticket: Ticket, event: Event) {
  proved require ticket == @received.size and event.at == @now
  proved require event.verb is :request and @can_serve(event.file)
  claim @received == old @received + [event]

  @received = proof_only(@received + [event])
  request = Request { ticket, researcher: event.researcher, file: event.file, asked_at: @now }
  match @disk.files.get(request.file.id) {
    none => @requests.enqueue(request)
    some(staged) if staged.ready_at > @now => @requests.join_read(request, staged.ready_at)
    some(_) => @run.outcomes.push(Outcome { ticket: request.ticket, at: @now, ending: :served })
  }
}

fn Library.cancel(edit self, event: Event) {
  proved require event.verb is :cancel and event.at == @now
  claim @received == old @received + [event]

  claim every request in @requests.queue {
    request.researcher != event.researcher or request.file.id != event.file.id
  }

  // Nobody else loses a request, a read that's under way or a file on the disk.
  claim every request in old @requests.queue {
    request.researcher == event.researcher or @requests.queue.has(request)
  }

  claim every delivery in old @requests.deliveries {
    delivery.request.researcher == event.researcher or @requests.deliveries.has(delivery)
  }

  claim @drives.all == old @drives.all and identical(@disk.files, old @disk.files)

  @received = proof_only(@received + [event])
  canceled = @requests.cancel(event.researcher, event.file.id)
  @run.outcomes += canceled.map(request => Outcome {
    ticket: request.ticket,
    at: @now,
    ending: :canceled,
  })
}

fn Library.next_change(self) -> Seconds? {
  claim every drive in @drives.all {
    drive.idle_at <= @now or (result is some(at) and at <= drive.idle_at)
  }

  claim every _, staged in @disk.files { result is some(at) and at <= staged.ready_at + @disk.keep }

  next_idle = @drives.all.filter(drive => not drive.is_idle(@now)).map(drive => drive.idle_at).min()
  earliest([next_idle, @disk.next_expiry()])
}

fn Library.advance(edit self, to: Seconds) {
  require to > @now

  // The clock stops whenever a drive comes free or a file expires.
  proved require every drive in @drives.all { drive.idle_at <= @now or to <= drive.idle_at }
  proved require every _, staged in @disk.files { to <= staged.ready_at + @disk.keep }

  @now = to
  @run.outcomes += @requests.deliver(to)
  @disk.expire(to)
}

fn Library.finish(take self) -> Run {
  proved require @disk.files.is_empty()
  claim result.accounts_for(@received)

  // `replay` takes any `dispatch`, and its claim needs this check to hold for one that gives up.
  // The new queue is proved never to fail it, but a test's own `dispatch` isn't.
  if not @requests.queue.is_empty() { panic("the drives stopped with requests still queued") }
  @run.in_ticket_order()
}
