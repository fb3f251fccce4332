// The library's drives. How long each job takes is up to the C timing model.
import ./history { File, TapeId }
import ./timing { Timing }
import ./units { Seconds }

// A tape's time in a drive, from when the robot takes it out of its slot until it's back there.
pub data Stay { tape: TapeId, fetched_at: Seconds, returned_at: Seconds }

// A busy drive already shows the tape and the head position that its job will leave it with. During
// a mount, it may still have the tape of its `last_stay`.
pub data Drive {
  tape: TapeId? = none,
  head: Int = 0,
  fetched_at: Seconds = 0,
  loaded_at: Seconds = 0,
  idle_at: Seconds = 0,
  last_stay: Stay? = none,
}

pub fn Drive.is_idle(self, now: Seconds) -> Bool { @idle_at <= now }

spec fn Drive.has(self, tape: TapeId, at: Int) -> Bool {
  (@tape == tape and @fetched_at <= at)
    or (@last_stay is some(stay) and stay.tape == tape and stay.fetched_at <= at < stay.returned_at)
}

// `holders` is indexed by TapeId, so that finding a tape's drive doesn't take a search.
pub type Drives { pub readonly all: List<Drive>, holders: List<Size?> = [] }
  // **A tape is never in two drives,** even while it's being loaded or unloaded.
  claim every i in 0..@all.size {
    every j in 0..@all.size {
      every tape: TapeId, at: Int {
        i == j or not (@all[i].has(tape, at) and @all[j].has(tape, at))
      }
    }
  }

  // A drive has one tape at a time. So a stay is over before the next mount, which forgets it.
  claim every drive in @all {
    drive.fetched_at <= drive.loaded_at <= drive.idle_at
      and if drive.last_stay is some(stay) { stay.returned_at <= drive.fetched_at }
  }

  // Nor is a tape given to two drives.
  claim every i in 0..@all.size {
    every j in 0..@all.size {
      i == j or @all[i].tape is none or @all[i].tape != @all[j].tape
    }
  }

  // `holders` has just the tapes that are in drives.
  claim every index, drive in @all {
    if drive.tape is some(tape) {
      0 <= Int(tape) < @holders.size and @holders[Int(tape)] == index
    }
  }

  claim every tape, holder in @holders {
    if holder is some(index) { index < @all.size and @all[index].tape == TapeId(tape) }
  }

  // Only a mount changes a drive's tape, or when it was loaded, so nothing else renews a turn.
  claim every method except [mount] {
    @all.size == old @all.size and every i, drive in old @all {
      @all[i] == Drive { ..drive, head: @all[i].head, idle_at: @all[i].idle_at }
    }
  }

pub fn Drives.new(count: Size) -> Drives { Drives { all: List.filled(count, Drive {}) } }

// Finds the drive that has the tape.
pub fn Drives.holder(self, tape: TapeId) -> Size? {
  claim if result is some(index) { index < @all.size }
  claim every index, drive in @all { (result == index) == (drive.tape == tape) }

  try @holders.get(Int(tape))
}

pub fn Drives.holds(self, tape: TapeId) -> Bool {
  claim result == any drive in @all { drive.tape == tape }

  @holder(tape) is not none
}

// The first time, no sooner than `from`, at which no drive is still unloading the tape.
fn Drives.in_slot_from(self, tape: TapeId, from: Seconds) -> Seconds {
  claim result >= from and every drive in @all {
    if drive.last_stay is some(stay) and stay.tape == tape { stay.returned_at <= result }
  }

  claim result == from or any drive in @all {
    drive.last_stay is some(stay) and stay.tape == tape and stay.returned_at == result
  }

  var at = from
  for drive in @all {
    if drive.last_stay is some(stay) and stay.tape == tape { at = max(at, stay.returned_at) }
  }

  at
}

// Unloads the drive's tape, if it has one, and loads the new one. In between, it waits for any
// other drive that's still unloading that.
pub fn Drives.mount(edit self, index: Size, tape: TapeId, now: Seconds) {
  proved require index < @all.size and @all[index].is_idle(now) and not @holds(tape)
  claim @all == (old @all).with_item_at(index, @all[index]) and @all[index].tape == tape

  // The tape's turn begins when the C module says that it has been loaded.
  claim @all[index].loaded_at == @all[index].idle_at
  claim any Timing.load_time() returned load {
    @all[index].loaded_at == @all[index].fetched_at + load
  }

  // The old tape stays for as long as the C module says that it takes to unload.
  claim match (old @all)[index].tape {
    none => @all[index].last_stay is none
    some(unloaded) => any Timing.unload_time(head) returned unload {
      head == (old @all)[index].head
        and @all[index].last_stay is some(stay)
        and stay.tape == unloaded
        and stay.fetched_at == (old @all)[index].fetched_at
        and stay.returned_at == now + unload
    }
  }

  // The new one is fetched as soon as this drive is empty and the tape is back in its slot.
  claim @all[index].fetched_at >= now
  claim @all[index].fetched_at == (@all[index].last_stay?.returned_at else now)
    or any other in old @all {
      other.last_stay is some(stay)
        and stay.tape == tape
        and stay.returned_at == @all[index].fetched_at
    }

  drive = @all[index]
  last_stay = drive.tape.map(unloaded => Stay {
    tape: unloaded,
    fetched_at: drive.fetched_at,
    returned_at: now + Timing.unload_time(drive.head),
  })

  fetched_at = @in_slot_from(tape, last_stay?.returned_at else now)
  loaded_at = fetched_at + Timing.load_time()
  @all[index] = Drive { tape, head: 0, fetched_at, loaded_at, idle_at: loaded_at, last_stay }

  if drive.tape is some(unloaded) { @holders[Int(unloaded)] = none }
  @holders.grow_to(Int(tape) + 1, none)
  @holders[Int(tape)] = index
}

// Returns when the read will end.
pub fn Drives.read(edit self, index: Size, file: File, now: Seconds) -> Seconds {
  proved require index < @all.size and @all[index].is_idle(now) and @all[index].tape == file.tape
  claim @all == (old @all).with_item_at(index, @all[index]) and @all[index].idle_at == result
  claim result > now
  claim any Timing.read_time(head, offset, size) returned time {
    head == (old @all)[index].head
      and offset == file.offset
      and size == file.size
      and result == now + time
  }

  drive = @all[index]
  idle_at = now + Timing.read_time(drive.head, file.offset, file.size)
  @all[index] = Drive { ..drive, head: file.offset + file.size, idle_at }
  idle_at
}
