// Rebuilds the library at each point of a finished run, for the audits. It works everything out
// slowly from the history and the run, and shares only the timing model with the code.
import ./history { Event, File, History, Site, TapeId }
import ./new_queue { Policy }
import ./run { Decision, Run }
import ./timing { Timing }

pub data Drive { tape: TapeId? = none, head: Int = 0, loaded_at: Int = 0, busy_until: Int = 0 }
pub data Read { file: File, ends_at: Int }

pub data Scene {
  site: Site,
  drives: List<Drive>,
  now: Int = 0,
  reads: List<Read> = [],                 // all that have started so far
  waiting: List<Event> = [],              // oldest first, including those whose file is being read
  put_back_at: Map<TapeId, Int> = Map(),  // when each tape's latest unloading ends
}

pub fn Scene.on_disk(self) -> List<File> {
  @reads.filter(read => @now < read.ends_at + @site.keep).map(read => read.file)
}

pub fn Scene.free_room(self) -> Int { @site.disk_size - @on_disk().sum(file => file.size) }

pub fn Scene.is_shelved(self, tape: TapeId) -> Bool { @drives.all(drive => drive.tape != tape) }

// Visits each decision, with the scene just before it. Also visits, with no decision, the end of
// every second in which anything could have changed, whether or not the queue noticed.
pub fn walk(history: History, run: Run, policy: Policy?, visit: fn(Scene, Decision?)) -> Scene {
  site = history.site
  var scene = Scene { site, drives: List.filled(site.drive_count, Drive {}) }, started = 0
  loop {
    scene.waiting = waiting_at(history, run, scene.now)
    while run.decisions.get(started) is some(decision) and decision.at == scene.now {
      visit(scene, decision)
      scene.start(decision)
      started += 1
    }

    visit(scene, none)
    times = scene.notable_times(policy)
      + history.events.map(event => event.at)
      + run.decisions.map(decision => decision.at)
    scene.now = times.filter(time => time > scene.now).min() else break
  }

  expect started == run.decisions.size
  scene
}

fn waiting_at(history: History, run: Run, at: Int) -> List<Event> {
  unfinished = run.outcomes.filter(outcome => at < outcome.at)
  unfinished.map(outcome => history.events[outcome.ticket]).filter(request => request.at <= at)
}

fn Scene.notable_times(self, policy: Policy?) -> List<Int> {
  var times = @drives.map(drive => drive.busy_until)
  times += @reads.map(read => read.ends_at + @site.keep)
  if policy is some(limits) {
    times += @drives.map(drive => drive.loaded_at + limits.turn)
    times += @waiting.map(request => request.at + limits.overdue_after)
  }

  times
}

fn Scene.start(edit self, decision: Decision) {
  edit drive = @drives[decision.drive]
  match decision.action {
    :mount(tape, _) => {
      unload_time = if drive.tape is none { 0 } else { Timing.unload_time(drive.head) }
      if drive.tape is some(unloaded) { @put_back_at[unloaded] = @now + unload_time }
      loaded_at = max(@now + unload_time, @put_back_at.get(tape) else 0) + Timing.load_time()
      drive = Drive { tape, loaded_at, busy_until: loaded_at }
    }
    :read(file) => {
      drive.busy_until = @now + Timing.read_time(drive.head, file.offset, file.size)
      drive.head = file.offset + file.size
      @reads.push(Read { file, ends_at: drive.busy_until })
    }
  }
}
