// Which reserves a history can be run with. A request that isn't express has to leave the reserve
// free, so it would wait forever if its file couldn't do that on an empty disk.
import ./express { ExpressLane }
import ./history { Event, File, History }
import ./run { Ticket }
import ./units { ByteCount }

// `most` is the largest reserve that leaves room for the file.
pub data ReserveTooLarge { file: File, most: Int }

pub spec fn is_workable(history: History, lane: ExpressLane, reserve: Int) -> Bool {
  every ticket, event in history.events {
    if is_ordinary(lane, ticket, event) { event.file.size + reserve <= history.site.disk_size }
  }
}

spec fn is_ordinary(lane: ExpressLane, ticket: Ticket, event: Event) -> Bool {
  event.verb is :request and not lane.has(ticket)
}

// Fails with the largest file that's kept out, or the first of those to be asked for.
pub fn check(history: History, lane: ExpressLane, reserve: ByteCount) {
  claim succeeds == is_workable(history, lane, reserve)

  // The reserve that it suggests is the largest that would be accepted.
  claim if fails ReserveTooLarge { most, .. } {
    is_workable(history, lane, most) and not is_workable(history, lane, most + 1)
  }

  var largest: File? = none
  for ticket, event in history.events {
    if event.verb is :cancel or lane.has(ticket) { continue }
    if largest is some(file) and file.size >= event.file.size { continue }
    largest = event.file
  }

  file = largest else return
  most = history.site.disk_size - file.size
  if reserve > most { fail ReserveTooLarge { file, most } }
}
