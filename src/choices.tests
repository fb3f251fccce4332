// What the new queue has to do in a scene, restated from README.md and NOTES.md for the audit.
import ./history { Event, File }
import ./new_queue { Policy }
import ./run { Decision }
import ./scenes { Drive, Scene }

// The requests whose read hasn't started, oldest first, and what they're up against.
pub type Backlog { scene: read Scene, policy: Policy, queue: List<Event>, free_room: Int }

pub fn Backlog.new(scene: Scene, policy: Policy) -> Backlog {
  on_disk = scene.on_disk()
  queue = scene.waiting.filter(request => not on_disk.has(request.file))
  Backlog { scene, policy, queue, free_room: scene.free_room() }
}

pub fn Backlog.expect_right(self, choice: Decision?) {
  decision = choice else return @expect_nothing_to_do()
  drive = @scene.drives[decision.drive]
  match decision.action {
    :mount(tape) => {
      expect @is_available(drive)
      if @owed_mount() is some(position) { expect tape == @queue[position].file.tape }
    }
    :read(file) => expect @readable(drive).any(request => request.file == file)
  }
}

// A drive is only left idle if it has nothing to read, and can't be given a tape that's wanted.
fn Backlog.expect_nothing_to_do(self) {
  wants_mount = @owed_mount() is not none
    or @queue.any(request => @scene.is_shelved(request.file.tape) and @fits(request.file))
  for drive in @scene.drives {
    if drive.busy_until > @scene.now { continue }
    expect @readable(drive) == []
    expect not (wants_mount and @is_available(drive))
  }
}

fn Backlog.is_overdue(self, request: Event) -> Bool {
  @scene.now - request.at >= @policy.overdue_after
}

fn Backlog.is_in_turn(self, drive: Drive) -> Bool { @scene.now - drive.loaded_at < @policy.turn }

// The position of the oldest overdue request that needs a mount.
fn Backlog.owed_mount(self) -> Size? {
  @queue.find_where(request => @is_overdue(request) and @scene.is_shelved(request.file.tape))
}

// The requests that no overdue request can push aside.
fn Backlog.ahead(self) -> [Event] { @queue[..@owed_mount() else @queue.size] }

fn Backlog.fits(self, file: File) -> Bool { file.size <= @room_for(file) }

// Room is held for the oldest request once it's overdue.
fn Backlog.room_for(self, file: File) -> Int {
  oldest = @queue[0]
  is_held = @is_overdue(oldest) and oldest.file != file
  @free_room - if is_held { oldest.file.size } else { 0 }
}

// The requests that an idle drive may serve now.
fn Backlog.readable(self, drive: Drive) -> List<Event> {
  allowed = if @is_in_turn(drive) { @queue[..] } else { @ahead() }
  allowed.filter(request => drive.tape == request.file.tape and @fits(request.file))
}

fn Backlog.is_available(self, drive: Drive) -> Bool {
  drive.busy_until <= @scene.now
    and @readable(drive).is_empty()
    and @ahead().all(request => drive.tape != request.file.tape)
}
