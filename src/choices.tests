// What the new queue has to do in a scene, restated from README.md and NOTES.md for the audit.
import ./history { Event, File, History, TapeId }
import ./new_queue { Policy }
import ./run { Decision }
import ./scenes { Drive, Scene }

pub fn is_express(history: History, limit: Int, request: Event) -> Bool {
  own = history.events.filter(
    event => event.verb is :request and event.researcher == request.researcher
  )
  own.count(other => 0 <= request.at - other.at < 3600) <= limit
}

// The requests whose read hasn't started, oldest first, and what they're up against.
pub type Backlog {
  scene: read Scene,
  policy: Policy,
  queue: List<Event>,
  favored: List<Event>,  // the express requests in the queue
  free_room: Int,
}

// `express` is all of the history's express requests.
pub fn Backlog.new(scene: Scene, policy: Policy, express: Set<Event>) -> Backlog {
  on_disk = scene.on_disk()
  queue = scene.waiting.filter(request => not on_disk.has(request.file))
  favored = queue.filter(request => express.has(request))
  Backlog { scene, policy, queue, favored, free_room: scene.free_room() }
}

pub fn Backlog.expect_right(self, choice: Decision?) {
  if (@express_read() else @express_mount()) is some(express) {
    expect choice == express
    return
  }

  decision = choice else return @expect_nothing_to_do()
  match decision.action {
    :mount(tape, _) => {
      @expect_right_drive(decision.drive)
      @expect_right_tape(tape)
    }
    :read(file) => expect file == @next_in_sweep(@scene.drives[decision.drive])
  }
}

fn Backlog.express_read(self) -> Decision? {
  for index, drive in @scene.drives {
    if drive.busy_until > @scene.now { continue }
    is_overdue_first =
      @owed_mount() is not none or @with_room(drive, @queue).any(request => @is_overdue(request))
    if is_overdue_first and not @is_in_turn(drive) { continue }
    if sweep(drive, @with_room(drive, @may_go_first(drive))) is some(file) {
      return Decision { at: @scene.now, drive: index, action: :read(file) }
    }
  }

  none
}

// A drive whose turn is over, and whose tape no overdue request needs, only makes express reads for
// those ahead of the oldest express request that's waiting for a mount.
fn Backlog.may_go_first(self, drive: Drive) -> [Event] {
  is_kept = @queue.any(request => drive.tape == request.file.tape and @is_overdue(request))
  if @is_in_turn(drive) or is_kept { return @favored }
  @favored[..@oldest_for_mount() else @favored.size]
}

// The position among the express requests of the oldest whose file has room and whose tape is
// shelved.
fn Backlog.oldest_for_mount(self) -> Size? {
  @favored.find_where(request => @fits(request.file) and @scene.is_shelved(request.file.tape))
}

fn Backlog.express_mount(self) -> Decision? {
  if @owed_mount() is not none { return none }
  tape = @favored[try @oldest_for_mount()].file.tape
  var ranks = List<(Int, Int, Size)>()
  for index, drive in @scene.drives {
    if @express_kind(drive) is some(kind) { ranks.push((kind, drive.busy_until, index)) }
  }

  (_, _, drive) = try ranks.min()
  Decision { at: @scene.now, drive, action: :mount(tape, @scene.drives[drive].tape) }
}

// Which of the three kinds of drive that an express mount may take this is, if any.
fn Backlog.express_kind(self, drive: Drive) -> Int? {
  needing = @queue.filter(request => drive.tape == request.file.tape)
  if drive.busy_until > @scene.now or needing.any(request => @is_overdue(request)) { return none }
  if needing.is_empty() { return 1 }
  if needing.all(request => not @fits(request.file)) { return 2 }
  if @is_in_turn(drive) { none } else { 3 }
}

// A tape that nobody needs is unloaded before one that somebody does. Then it's the drive that has
// been idle longest, and the first of those.
fn Backlog.expect_right_drive(self, chosen: Size) {
  expect @is_available(@scene.drives[chosen])
  for index, drive in @scene.drives {
    if @is_available(drive) { expect @unloading_rank(chosen) <= @unloading_rank(index) }
  }
}

fn Backlog.unloading_rank(self, index: Size) -> (Bool, Int, Int) {
  drive = @scene.drives[index]
  (@queue.any(request => drive.tape == request.file.tape), drive.busy_until, index)
}

fn Backlog.expect_right_tape(self, tape: TapeId) {
  if @owed_mount() is some(position) {
    expect tape == @queue[position].file.tape
    return
  }

  // Of the largest batches, it's the one that has the oldest request.
  wanted = @queue.filter(request => @scene.is_shelved(request.file.tape) and @fits(request.file))
  tapes = wanted.map(request => request.file.tape)
  largest = tapes.map(other => @batch_size(other)).max()
  expect tape == tapes.first_where(other => @batch_size(other) == largest)
}

// A batch takes a tape's files in the order they were asked for, and skips those that don't fit.
fn Backlog.batch_size(self, tape: TapeId) -> Int {
  var taken = List<File>()
  for Event { file, .. } in @queue {
    if file.tape == tape and taken.sum(other => other.size) + file.size <= @room_for(file) {
      taken.push_unique(file)
    }
  }

  @queue.count(request => taken.has(request.file))
}

// After a tape's turn, its overdue requests have a sweep of their own.
fn Backlog.next_in_sweep(self, drive: Drive) -> File? {
  var requests = @readable(drive)
  if not @is_in_turn(drive) and requests.any(request => @is_overdue(request)) {
    requests.retain(request => @is_overdue(request))
  }

  sweep(drive, requests)
}

fn sweep(drive: Drive, requests: [Event]) -> File? {
  files = requests.map(request => request.file).sorted_by(file => file.offset)
  files.first_where(file => file.offset >= drive.head) else files.first()
}

// A drive is only left idle if it has nothing to read, and can't be given a tape that's wanted.
fn Backlog.expect_nothing_to_do(self) {
  wants_mount = @owed_mount() is not none
    or @queue.any(request => @scene.is_shelved(request.file.tape) and @fits(request.file))
  for drive in @scene.drives {
    if drive.busy_until > @scene.now { continue }
    expect @readable(drive) == []
    expect not (wants_mount and @is_available(drive))
  }
}

fn Backlog.is_overdue(self, request: Event) -> Bool {
  @scene.now - request.at >= @policy.overdue_after
}

fn Backlog.is_in_turn(self, drive: Drive) -> Bool { @scene.now - drive.loaded_at < @policy.turn }

// The position of the oldest overdue request that needs a mount.
fn Backlog.owed_mount(self) -> Size? {
  @queue.find_where(request => @is_overdue(request) and @scene.is_shelved(request.file.tape))
}

// The requests that no overdue request can push aside.
fn Backlog.ahead(self) -> [Event] { @queue[..@owed_mount() else @queue.size] }

fn Backlog.fits(self, file: File) -> Bool { file.size <= @room_for(file) }

// Only an express file may use the reserve. Once the oldest request is overdue, any other file
// leaves all the room that it needs.
fn Backlog.room_for(self, file: File) -> Int {
  oldest = @queue[0]
  is_held = @is_overdue(oldest) and oldest.file != file
  if is_held and not @is_express_file(oldest.file) {
    return @free_room - oldest.file.size - @policy.reserve
  }

  held = if is_held { oldest.file.size } else { 0 }
  @free_room - held - if @is_express_file(file) { 0 } else { @policy.reserve }
}

fn Backlog.is_express_file(self, file: File) -> Bool {
  @favored.any(request => request.file == file)
}

// The requests that an idle drive may serve now.
fn Backlog.readable(self, drive: Drive) -> List<Event> {
  @with_room(drive, if @is_in_turn(drive) { @queue[..] } else { @ahead() })
}

// Those of the requests whose file is on the drive's tape, and has room.
fn Backlog.with_room(self, drive: Drive, requests: [Event]) -> List<Event> {
  requests.filter(request => drive.tape == request.file.tape and @fits(request.file))
}

// An overdue request can take a tape out from under those who came after it. A batch can take one
// from those whose files have no room, unless one of them is overdue.
fn Backlog.is_available(self, drive: Drive) -> Bool {
  if drive.busy_until > @scene.now or not @readable(drive).is_empty() { return false }
  if @owed_mount() is not none {
    return @ahead().all(request => drive.tape != request.file.tape)
  }

  waiting = @queue.filter(request => drive.tape == request.file.tape)
  waiting.all(request => not @fits(request.file) and not @is_overdue(request))
}
