import random
import ./express { ExpressLane }
import ./new_queue
import ./old_queue
import ./run { Run }
import ./workloads { bursty_history, random_policy }

fn tape_changes(run: Run) -> Int {
  run.decisions.count(decision => decision.action is not :read(_))
}

test "runs that aren't found to differ have the same waits and tape changes" {
  var swapped_count = 0
  for seed in 0..2000 {
    var rng = random.new(seed)
    sample = bursty_history(edit rng)
    policy = random_policy(edit rng)
    (old_run, new_run) =
      (old_queue.replay(sample), new_queue.replay(sample, policy, ExpressLane.closed()))
    if find(old_run.decisions, new_run.decisions) is not none { continue }
    expect old_run.outcomes == new_run.outcomes
    expect tape_changes(old_run) == tape_changes(new_run)
    if Set.of(old_run.decisions) != Set.of(new_run.decisions) { swapped_count += 1 }
  }

  // Enough of those runs gave the same jobs to different drives.
  expect swapped_count >= 50
}
