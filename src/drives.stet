// The library's drives. How long each job takes is up to the C timing model.
import ./history { File, TapeId }
import ./timing { Timing }
import ./units { Seconds }

// A busy drive already shows the tape and the head position that its job will leave it with.
pub data Drive { tape: TapeId? = none, head: Int = 0, loaded_at: Seconds = 0, idle_at: Seconds = 0 }

pub fn Drive.is_idle(self, now: Seconds) -> Bool { @idle_at <= now }

pub type Drives { pub readonly all: List<Drive> }
  // **A tape is never in two drives.**
  claim every i in 0..@all.size {
    every j in 0..@all.size {
      i == j or @all[i].tape is none or @all[i].tape != @all[j].tape
    }
  }

pub fn Drives.new(count: Size) -> Drives { Drives { all: List.filled(count, Drive {}) } }

pub fn Drives.holds(self, tape: TapeId) -> Bool {
  claim result == any drive in @all { drive.tape == tape }

  @all.any(drive => drive.tape == tape)
}

// Unloads the drive's tape, if it has one, and loads the new one.
pub fn Drives.mount(edit self, index: Size, tape: TapeId, now: Seconds) {
  proved require index < @all.size and @all[index].is_idle(now) and not @holds(tape)

  drive = @all[index]
  unload_time = if drive.tape is none { 0 } else { Timing.unload_time(drive.head) }
  loaded_at = now + unload_time + Timing.load_time()
  @all[index] = Drive { tape, head: 0, loaded_at, idle_at: loaded_at }
}

// Returns when the read will end.
pub fn Drives.read(edit self, index: Size, file: File, now: Seconds) -> Seconds {
  proved require index < @all.size and @all[index].is_idle(now) and @all[index].tape == file.tape

  drive = @all[index]
  idle_at = now + Timing.read_time(drive.head, file.offset, file.size)
  @all[index] = Drive { ..drive, head: file.offset + file.size, idle_at }
  idle_at
}
