// A tape library, and what its researchers asked of it. Both queues replay the same History.
import ./units { ByteCount, Seconds }

// Each kind of id counts from 0, in the order that the history first names them.
pub type TapeId = distinct Int
pub type FileId = distinct Int
pub type ResearcherId = distinct Int

// `offset` is how far along its tape the file begins.
pub data File { id: FileId, tape: TapeId, offset: ByteCount, size: ByteCount }

pub type Verb = request | cancel
pub data Event { at: Seconds, verb: Verb, researcher: ResearcherId, file: File }

// `keep` is how long a file stays on the staging disk after it has been read.
pub data Site { drive_count: Size, disk_size: ByteCount, keep: Seconds }

pub data History { site: Site, events: List<Event> }

// The events are in order of time, and the site could serve each request.
pub spec fn History.is_valid(self) -> Bool {
  is_in_order(@events) and every event in @events {
    event.verb is :cancel or (@site.drive_count > 0 and event.file.size <= @site.disk_size)
  }
}

pub spec fn is_in_order(events: [Event]) -> Bool {
  every j in 0..events.size {
    every i in 0..j { events[i].at <= events[j].at }
  }
}

// The name behind each id.
pub data Names { tapes: List<Text>, files: List<Text>, researchers: List<Text> }

pub fn Names.tape(self, id: TapeId) -> Str { @tapes[Int(id)] }
pub fn Names.file(self, id: FileId) -> Str { @files[Int(id)] }
pub fn Names.researcher(self, id: ResearcherId) -> Str { @researchers[Int(id)] }
