// The library's drives. How long each job takes is up to the C timing model.
import ./history { File, TapeId }
import ./timing { Timing }
import ./units { Seconds }

// A busy drive already shows the tape and the head position that its job will leave it with.
pub data Drive { tape: TapeId? = none, head: Int = 0, loaded_at: Seconds = 0, idle_at: Seconds = 0 }

pub fn Drive.is_idle(self, now: Seconds) -> Bool { @idle_at <= now }

pub type Drives { pub readonly all: List<Drive> }
  // **A tape is never in two drives.**
  claim every i in 0..@all.size {
    every j in 0..@all.size {
      i == j or @all[i].tape is none or @all[i].tape != @all[j].tape
    }
  }

  // Only a mount changes a drive's tape, or when it was loaded, so nothing else renews a turn.
  claim every method except [mount] {
    @all.size == old @all.size and every i, drive in old @all {
      @all[i].tape == drive.tape and @all[i].loaded_at == drive.loaded_at
    }
  }

pub fn Drives.new(count: Size) -> Drives { Drives { all: List.filled(count, Drive {}) } }

pub fn Drives.holds(self, tape: TapeId) -> Bool {
  claim result == any drive in @all { drive.tape == tape }

  @all.any(drive => drive.tape == tape)
}

// Unloads the drive's tape, if it has one, and loads the new one.
pub fn Drives.mount(edit self, index: Size, tape: TapeId, now: Seconds) {
  proved require index < @all.size and @all[index].is_idle(now) and not @holds(tape)
  claim @all == (old @all).with_item_at(index, @all[index]) and @all[index].tape == tape

  // The tape's turn begins when the C module says that it has been loaded.
  claim @all[index].loaded_at == @all[index].idle_at
  claim any Timing.load_time() returned load {
    if (old @all)[index].tape is none {
      @all[index].loaded_at == now + load
    } else {
      any Timing.unload_time(head) returned unload {
        head == (old @all)[index].head and @all[index].loaded_at == now + unload + load
      }
    }
  }

  drive = @all[index]
  unload_time = if drive.tape is none { 0 } else { Timing.unload_time(drive.head) }
  loaded_at = now + unload_time + Timing.load_time()
  @all[index] = Drive { tape, head: 0, loaded_at, idle_at: loaded_at }
}

// Returns when the read will end.
pub fn Drives.read(edit self, index: Size, file: File, now: Seconds) -> Seconds {
  proved require index < @all.size and @all[index].is_idle(now) and @all[index].tape == file.tape
  claim @all == (old @all).with_item_at(index, @all[index]) and @all[index].idle_at == result
  claim result > now
  claim any Timing.read_time(head, offset, size) returned time {
    head == (old @all)[index].head
      and offset == file.offset
      and size == file.size
      and result == now + time
  }

  drive = @all[index]
  idle_at = now + Timing.read_time(drive.head, file.offset, file.size)
  @all[index] = Drive { ..drive, head: file.offset + file.size, idle_at }
  idle_at
}
