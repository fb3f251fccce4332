// The new queue's choices: which tape to mount, in which drive, and what to read next. A choice
// only looks at the Library and the ExpressLane, and keeps no state of its own.
part express_choices, batches

import ../express { ExpressLane }
import ../history { FileId, TapeId }
import ../library { Library }
import ../new_queue { Policy }
import ../requests { Request }
import ../run { Decision }
import ../units { Seconds }
import ./room { Room }
import ./rules { Situation }
import ./searches { busy_or_needed, busy_or_readable, next_read }

// Returns the next job to start, or none if the drives should wait.
pub fn decide(state: Library, policy: Policy, lane: ExpressLane) -> Decision? {
  spec situation = Situation(state, policy, lane)
  claim if result is some(decision) { state.allows(decision) }

  // **Overdue requests get the next available mount, oldest first.**
  claim situation.is_fair_to_overdue(result)

  claim if result is some(decision) { situation.unloads_fairly(decision) }
  claim if result is some(decision) { situation.yields_to_express(decision) }
  claim if result is some(decision) { situation.keeps_express_order(decision) }

  // A read leaves the room that's held for the oldest overdue request, and the reserve if it has
  // to.
  claim if result?.action is some(:read(file)) { situation.has_room(file) }

  // **A drive is only left idle if there's no work that it may do.**
  claim if result is none { situation.has_no_work() }

  // Whatever the rules above make it wait for, it never waits for something that won't happen.
  claim if result is none and situation.fits_empty_disk() { not state.is_stalled() } by {
    rules.stall_leaves_work(state, policy, lane)
  }

  if not state.drives.all.any(drive => drive.is_idle(state.now)) { return none }
  chooser = Chooser(state, policy, lane)
  if chooser.choose_express() is some(express) { return express }
  if chooser.choose_read() is some(read) { return read }
  match chooser.owed_mount {
    some(position) => chooser.mount_for_overdue(position)
    none => chooser.mount_for_batch()
  }
}

// A request that becomes overdue may take a drive that's waiting for room.
pub fn next_deadline(state: Library, policy: Policy) -> Seconds? {
  deadline = policy.deadline(state.requests.queue[try oldest_shelved(state)])
  if deadline > state.now { deadline } else { none }
}

// What one decision goes by. `owed_mount` is the position in the queue of the oldest overdue
// request that needs a mount.
type Chooser {
  state: read Library,
  policy: Policy,
  lane: read ExpressLane,
  room: Room,
  owed_mount: Size?,
}
  claim @room.is_for(@situation())
  claim @owed_mount
    == @state.requests.queue.find_where(request => @situation().is_owed_mount(request))

fn Chooser.new(state: Library, policy: Policy, lane: ExpressLane) -> Chooser {
  owed_mount = find_owed_mount(state, policy)
  Chooser { state, policy, lane, room: Room(state, policy, lane), owed_mount }
}

spec fn Chooser.situation(self) -> Situation { Situation(@state, @policy, @lane) }

fn find_owed_mount(state: Library, policy: Policy) -> Size? {
  position = try oldest_shelved(state)
  if policy.deadline(state.requests.queue[position]) <= state.now { position } else { none }
}

// Finds the position in the queue of the oldest request that needs a mount.
fn oldest_shelved(state: Library) -> Size? {
  state.requests.queue.find_where(request => not state.drives.holds(request.file.tape))
}

// During its turn, a tape is simply read in order. After that its overdue requests go first, and
// none is read that came after an overdue request that needs a mount.
fn Chooser.choose_read(self) -> Decision? {
  claim if result is none {
    every drive in @state.drives.all { @situation().has_nothing_to_read(drive) }
  }

  urgent = @urgent_requests()
  has_urgent_read = busy_or_readable(@state, urgent, @room)
  ahead_count = @owed_mount else @state.requests.queue.size
  reach = @reach(index => if has_urgent_read[index] { urgent.size } else { ahead_count })
  next_read(@state, reach, request => @room.fits(request.file))
}

// For each drive, how many requests from the front of the queue it may read for. That's none if
// it's busy, and all of them during its tape's turn.
fn Chooser.reach(self, after_turn: fn(Size) -> Size) -> List<Size> {
  List.filled_by(@state.drives.all.size, index => {
    if not @state.drives.all[index].is_idle(@state.now) { return 0 }
    if @is_in_turn(index) { @state.requests.queue.size } else { after_turn(index) }
  })
}

fn Chooser.is_in_turn(self, drive: Size) -> Bool {
  @state.now < @state.drives.all[drive].loaded_at + @policy.turn
}

// The overdue requests that are ahead of any that's owed a mount.
fn Chooser.urgent_requests(self) -> [Request] {
  @state.requests.queue[..@owed_mount else @count_overdue()]
}

fn Chooser.mount_for_overdue(self, position: Size) -> Decision? {
  queue = @state.requests.queue
  drive = @spare_drive(queue) else try @spare_drive(queue[..position])
  @mount_in(drive, queue[position].file.tape)
}

// No drive has anything to read by now, so an idle one whose tape is needed is waiting for room.
// If there's no other, it gives up that tape, unless an overdue request needs it.
fn Chooser.mount_for_batch(self) -> Decision? {
  proved require every request in @state.requests.queue { not @situation().is_owed_mount(request) }
  proved require every drive in @state.drives.all { @situation().has_nothing_to_read(drive) }

  claim if result is some(decision) {
    decision.action is :mount(tape, _)
      and @state.allows(decision)
      and (@situation().is_spare(decision.drive, @state.requests.queue)
        or @situation().gives_way_to_batch(@state.drives.all[decision.drive], tape))
  }

  claim if result is none {
    every drive in @state.drives.all { @situation().has_nothing_to_mount(drive) }
  }

  queue = @state.requests.queue
  overdue_count = @count_overdue()
  drive = @spare_drive(queue) else try @spare_drive(queue[..overdue_count])
  tape = try @best_batch()
  @mount_in(drive, tape)
}

fn Chooser.mount_in(self, drive: Size, tape: TapeId) -> Decision {
  Decision { at: @state.now, drive, action: :mount(tape, @state.drives.all[drive].tape) }
}

// Finds an idle drive whose tape none of these requests need.
fn Chooser.spare_drive(self, requests: [Request]) -> Size? {
  claim if result is some(index) { @situation().is_spare(index, requests) }
  claim if result is none {
    every index in 0..@state.drives.all.size { not @situation().is_spare(index, requests) }
  }

  is_needed = busy_or_needed(@state, requests)
  @longest_idle(index => not is_needed[index])
}

// As in the old queue, a mount takes the drive that has been idle longest, which is an empty one if
// there is any.
fn Chooser.longest_idle(self, may_take: fn(Size) -> Bool) -> Size? {
  claim if result is some(index) {
    @state.drives.all.get(index) is some(drive) and drive.idle_at <= @state.now and may_take(index)
  }

  claim if result is none {
    every index, drive in @state.drives.all { drive.idle_at > @state.now or not may_take(index) }
  }

  all = @state.drives.all
  var longest: Size? = none
  for index, drive in all {
    if not drive.is_idle(@state.now) or not may_take(index) { continue }
    if longest is some(best) and all[best].idle_at <= drive.idle_at { continue }
    longest = index
  }

  longest
}

// The overdue requests are the first in the queue.
fn Chooser.count_overdue(self) -> Size {
  claim result <= @state.requests.queue.size
  claim every position, request in @state.requests.queue {
    @situation().is_overdue(request) == (position < result)
  }

  cutoff = @state.now - @policy.overdue_after
  @state.requests.queue.partition_point(request => request.asked_at <= cutoff)
}
