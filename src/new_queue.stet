// The new recall queue: which tape to mount, and in what order to read it. A choice only looks at
// the Library and the ExpressLane, and keeps no state of its own.
part new_queue/rules, new_queue/express_rules, new_queue/stalls, new_queue/express_choices

import ./drives { Drive }
import ./express { ExpressLane }
import ./history { File, FileId, History, TapeId }
import ./library { Library }
import ./requests { Request }
import ./reserve
import ./run { Decision, Run }
import ./searches { idle_without, next_read }
import ./units { ByteCount, Seconds }

// A request is overdue once it has waited `overdue_after`. For `turn` after a tape is loaded, its
// drive may start reads that keep an overdue or express request from being mounted. Without that, a
// backlog would cost a tape change for every file. `reserve` is disk room that's kept for express
// files.
pub data Policy { overdue_after: Seconds, turn: Seconds, reserve: ByteCount = 0 }

pub fn replay(history: History, policy: Policy, lane: ExpressLane) -> Run {
  proved require history.is_valid() and reserve.is_workable(history, lane, policy.reserve)

  // **Overdue requests get the next available mount, oldest first,** all through the run.
  claim before Library.start(state, decision) {
    every request in state.requests.queue {
      if is_owed_mount(state, policy, request, state.now) {
        is_fair_to(request, state, policy, decision)
      }
    }
  }

  // A mount is no use if a later request can take the tape out again before it's read.
  claim before Library.start(state, decision) { unloads_fairly(state, policy, lane, decision) }

  // **An overdue request only loses its tape to an overdue request that's ahead of it.**
  claim before Library.start(state, decision) { spares_overdue_tapes(state, policy, decision) }

  // **While an express file needs a mount, other tapes get no mount, and no more than their turn,**
  // unless an express or overdue request needs them.
  claim before Library.start(state, decision) { yields_to_express(state, policy, lane, decision) }

  // **Nor do later express requests prolong a turn,** unless an overdue request needs the tape.
  claim before Library.start(state, decision) { keeps_express_order(state, policy, lane, decision) }

  // **Only an express file's read leaves less than the reserve free.**
  claim before Library.start(state, decision) {
    if decision.action is :read(file)
        and state.disk.size - state.disk.used - file.size < policy.reserve {
      is_express_file(state, lane, file)
    }
  }

  // **Once the oldest request is overdue, no other read leaves less free than it needs to start.**
  claim before Library.start(state, decision) {
    if decision.action is :read(file)
        and state.requests.queue.first() is some(oldest)
        and is_overdue(policy, oldest, state.now)
        and file != oldest.file {
      state.disk.size - state.disk.used - file.size
        >= room_to_start(state, policy, lane, oldest.file)
    }
  }

  // No read takes room that's in use, held for the oldest request or reserved for others.
  claim before Library.start(state, decision) {
    if decision.action is :read(file) { has_room(state, policy, lane, file, state.now) }
  }

  // The clock never passes a second in which a drive had work to do. That includes the second in
  // which a request becomes overdue.
  claim before Library.advance(state, to) {
    every second in state.now..to { has_no_work(state, policy, lane, second) }
  }

  // **A waiting tape doesn't block a drive,** unless an overdue request needs it.
  claim before Library.advance(state, to) {
    every second in state.now..to { blocks_no_drive(state, policy, lane, second) }
  }

  // **The queue never stalls** with someone waiting, the disk empty and every drive idle.
  claim before Library.advance(state, _) { not state.is_stalled() }

  // **If I don't cancel, I get my file.** The first claim rules out a run that gives up on me.
  claim before Library.finish(state) { state.requests.queue.is_empty() }
  claim result.accounts_for(history.events)

  library.replay(history, (edit state) => {
    while decide(state, policy, lane) is some(decision) { state.start(decision) }
    next_deadline(state, policy)
  })
}

// Returns the next job to start, or none if the drives should wait.
fn decide(state: Library, policy: Policy, lane: ExpressLane) -> Decision? {
  claim if result is some(decision) { state.allows(decision) }

  // **Overdue requests get the next available mount, oldest first.**
  claim every request in state.requests.queue {
    if is_owed_mount(state, policy, request, state.now) {
      is_fair_to(request, state, policy, result)
    }
  }

  claim if result is some(decision) { unloads_fairly(state, policy, lane, decision) }
  claim if result is some(decision) { yields_to_express(state, policy, lane, decision) }
  claim if result is some(decision) { keeps_express_order(state, policy, lane, decision) }

  // A read leaves the room that's held for the oldest overdue request, and the reserve if it has
  // to.
  claim if result?.action is some(:read(file)) { has_room(state, policy, lane, file, state.now) }

  // **A drive is only left idle if there's no work that it may do.**
  claim if result is none { has_no_work(state, policy, lane, state.now) }

  // Whatever the rules above make it wait for, it never waits for something that won't happen.
  claim if result is none and fits_empty_disk(state, policy, lane) { not state.is_stalled() } by {
    stall_leaves_work(state, policy, lane)
  }

  if not state.drives.all.any(drive => drive.is_idle(state.now)) { return none }
  overdue = overdue_position(state, policy)
  room = Room.new(state, policy, lane)
  if choose_express(state, policy, lane, room, overdue) is some(express) { return express }
  if choose_read(state, policy, lane, room, overdue) is some(read) { return read }
  match overdue {
    some(position) => mount_for_overdue(state, position)
    none => mount_for_batch(state, policy, lane, room)
  }
}

fn Policy.deadline(self, request: Request) -> Seconds { request.asked_at + @overdue_after }

fn Policy.is_in_turn(self, drive: Drive, now: Seconds) -> Bool { now < drive.loaded_at + @turn }

// Finds the position in the queue of the oldest request that needs a mount.
fn oldest_shelved(state: Library) -> Size? {
  state.requests.queue.find_where(request => not state.drives.holds(request.file.tape))
}

fn overdue_position(state: Library, policy: Policy) -> Size? {
  claim result
    == state.requests.queue.find_where(request => is_owed_mount(state, policy, request, state.now))

  position = try oldest_shelved(state)
  if policy.deadline(state.requests.queue[position]) <= state.now { position } else { none }
}

// The overdue requests are the first in the queue.
fn count_overdue(state: Library, policy: Policy) -> Size {
  claim result <= state.requests.queue.size
  claim every position, request in state.requests.queue {
    is_overdue(policy, request, state.now) == (position < result)
  }

  cutoff = state.now - policy.overdue_after
  state.requests.queue.partition_point(request => request.asked_at <= cutoff)
}

// A request that becomes overdue may take a drive that's waiting for room.
fn next_deadline(state: Library, policy: Policy) -> Seconds? {
  deadline = policy.deadline(state.requests.queue[try oldest_shelved(state)])
  if deadline > state.now { deadline } else { none }
}

// The disk's free space, some of which is held for the oldest request once that's overdue. Of
// the files that only fit by using the reserve, `exempt` has those that may.
type Room { free: ByteCount, held_for: File?, reserve: ByteCount, exempt: Set<File> = Set() }

fn Room.new(state: Library, policy: Policy, lane: ExpressLane) -> Room {
  claim result.is_for(state, policy, lane)

  held_for = match state.requests.queue.first() {
    some(oldest) if policy.deadline(oldest) <= state.now => oldest.file
    else => none
  }

  var room = Room { free: state.disk.room(), held_for, reserve: policy.reserve }
  if policy.reserve == 0 { return room }  // This saves scanning the backlog.

  // An ordinary file needs the reserve free as well, so that's held for it too.
  queue = state.requests.queue
  if held_for is some(file)
      and not queue.any(request => request.file == file and lane.has(request.ticket)) {
    return room
  }

  express = queue.filter(request => room.needs_reserve(request.file) and lane.has(request.ticket))
  room.exempt = Set.of(express.map(request => request.file))
  room
}

spec fn Room.is_for(self, state: Library, policy: Policy, lane: ExpressLane) -> Bool {
  every file: File {
    @fits(file) == has_room(state, policy, lane, file, state.now)
  }
}

// This is in the innermost loop of each search.
inline fn Room.fits(self, file: File) -> Bool {
  file.size <= @outside_reserve(file) or (@needs_reserve(file) and @exempt.has(file))
}

// The room that's neither reserved nor held for another file.
fn Room.outside_reserve(self, file: File) -> Int {
  @free - @reserve - if @held_for is some(other) and other != file { other.size } else { 0 }
}

fn Room.needs_reserve(self, file: File) -> Bool {
  0 < file.size - @outside_reserve(file) <= @reserve
}

// During its turn, a tape is simply read in order. After that its overdue requests go first, and
// none is read that came after an overdue request that needs a mount.
fn choose_read(
  state: Library,
  policy: Policy,
  lane: ExpressLane,
  room: Room,
  overdue: Size?,
) -> Decision? {
  proved require room.is_for(state, policy, lane)
  proved require overdue
    == state.requests.queue.find_where(request => is_owed_mount(state, policy, request, state.now))
  claim if result is none {
    every drive in state.drives.all { has_nothing_to_read(state, policy, lane, drive, state.now) }
  }

  queue = state.requests.queue
  ahead_count = overdue else queue.size
  urgent_count = min(ahead_count, count_overdue(state, policy))
  has_no_urgent = idle_without(state, queue[..urgent_count], request => room.fits(request.file))
  reach: List<Size> = List.filled_by(state.drives.all.size, index => {
    drive = state.drives.all[index]
    if not drive.is_idle(state.now) { return 0 }
    if policy.is_in_turn(drive, state.now) { return queue.size }
    if has_no_urgent[index] { ahead_count } else { urgent_count }
  })

  next_read(state, reach, request => room.fits(request.file))
}

fn mount_for_overdue(state: Library, position: Size) -> Decision? {
  queue = state.requests.queue
  drive = spare_drive(state, queue) else try spare_drive(state, queue[..position])
  mount_in(state, drive, queue[position].file.tape)
}

// No drive has anything to read by now, so an idle one whose tape is needed is waiting for room.
// If there's no other, it gives up that tape, unless an overdue request needs it.
fn mount_for_batch(state: Library, policy: Policy, lane: ExpressLane, room: Room) -> Decision? {
  proved require room.is_for(state, policy, lane)
  proved require every request in state.requests.queue {
    not is_owed_mount(state, policy, request, state.now)
  }

  proved require every drive in state.drives.all {
    has_nothing_to_read(state, policy, lane, drive, state.now)
  }

  claim if result is some(decision) {
    decision.action is :mount(tape, _)
      and state.allows(decision)
      and (is_spare(state, decision.drive, state.requests.queue)
        or gives_way_to_batch(state, policy, lane, state.drives.all[decision.drive], tape))
  }

  claim if result is none {
    every drive in state.drives.all { has_nothing_to_mount(state, policy, lane, drive, state.now) }
  }

  queue = state.requests.queue
  overdue_count = count_overdue(state, policy)
  drive = spare_drive(state, queue) else try spare_drive(state, queue[..overdue_count])
  tape = try best_batch(state, room)
  mount_in(state, drive, tape)
}

fn mount_in(state: Library, drive: Size, tape: TapeId) -> Decision {
  Decision { at: state.now, drive, action: :mount(tape, state.drives.all[drive].tape) }
}

// Finds an idle drive whose tape none of these requests need.
fn spare_drive(state: Library, requests: [Request]) -> Size? {
  claim if result is some(index) { is_spare(state, index, requests) }
  claim if result is none {
    every index in 0..state.drives.all.size { not is_spare(state, index, requests) }
  }

  is_unneeded = idle_without(state, requests, _ => true)
  longest_idle(state, index => is_unneeded[index])
}

// As in the old queue, a mount takes the drive that has been idle longest, which is an empty one if
// there is any.
fn longest_idle(state: Library, may_take: fn(Size) -> Bool) -> Size? {
  claim if result is some(index) {
    state.drives.all.get(index) is some(drive) and drive.idle_at <= state.now and may_take(index)
  }

  claim if result is none {
    every index, drive in state.drives.all { drive.idle_at > state.now or not may_take(index) }
  }

  all = state.drives.all
  var longest: Size? = none
  for index, drive in all {
    if not drive.is_idle(state.now) or not may_take(index) { continue }
    if longest is some(best) and all[best].idle_at <= drive.idle_at { continue }
    longest = index
  }

  longest
}

// What one tape could deliver into the room that the disk has now.
type Batch { bytes: Int = 0, request_count: Int = 0 }

// Finds the shelved tape that would serve the most requests. A tie goes to the longest wait. None
// of their files may use the reserve, since an express or overdue mount would have come first.
fn best_batch(state: Library, room: Room) -> TapeId? {
  claim if result is some(tape) {
    is_shelved(state, tape) and has_file_that_fits(state, room, tape)
  }

  claim if result is none {
    every request in state.requests.queue {
      not is_shelved(state, request.file.tape) or not room.fits(request.file)
    }
  }

  var batches = Map<TapeId, Batch>(), counted = Set<FileId>()
  for position, request in state.requests.queue {
    invariant every tape, _ in batches {
      is_shelved(state, tape) and has_file_that_fits(state, room, tape)
    }

    invariant not batches.is_empty() or every earlier in state.requests.queue[..position] {
      not is_shelved(state, earlier.file.tape) or not room.fits(earlier.file)
    }

    file = request.file
    if not room.fits(file) or state.drives.holds(file.tape) { continue }
    edit batch = batches.get_or_insert(file.tape, Batch {})
    if not counted.has(file.id) {
      if file.size > room.outside_reserve(file) - batch.bytes { continue }
      counted.add(file.id)
      batch.bytes += file.size
    }

    batch.request_count += 1
  }

  batches.entry_list().min_by(entry => -entry.value.request_count)?.key
}

spec fn has_file_that_fits(state: Library, room: Room, tape: TapeId) -> Bool {
  any request in state.requests.queue { request.file.tape == tape and room.fits(request.file) }
}
