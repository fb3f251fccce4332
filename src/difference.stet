// Where two runs part ways. Jobs that start in the same second start together, so the order in
// which a queue got to them isn't a difference. Nor is the drive that it gave them to.
import ./run { Decision }
import ./units { Seconds, earliest }

// The runs agree before the second `at`. They share `shared_count` decisions up to its end, and
// then each has its own next one, or none if it has nothing more to do.
pub data Difference { at: Seconds, shared_count: Int, left: Decision?, right: Decision? }

pub fn find(left: [Decision], right: [Decision]) -> Difference? {
  require is_in_order(left) and is_in_order(right)

  // **Runs only differ if one made a decision that the other didn't.**
  claim (result is none)
    == every decision: Decision { makes(left, decision) == makes(right, decision) }

  // What's shown is the first such decision, beside what the other run did instead.
  claim if result is some(first) {
    (first.left?.at == first.at or first.right?.at == first.at)
      and is_next(first.left, left, right, first.at)
      and is_next(first.right, right, left, first.at)
  }

  claim if result is some(first) {
    every decision: Decision {
      decision.at >= first.at or makes(left, decision) == makes(right, decision)
    }
  }

  at = try earliest([first_unshared_at(left, right), first_unshared_at(right, left)])
  Difference {
    at,
    shared_count: left.count(decision => decision.at <= at and includes(right, decision)),
    left: next_after_shared(left, right, at),
    right: next_after_shared(right, left, at),
  }
}

// When this run first made a decision that the other didn't.
fn first_unshared_at(own: [Decision], other: [Decision]) -> Seconds? {
  proved require is_in_order(own) and is_in_order(other)
  claim every decision in own {
    makes(other, decision) or (result is some(at) and at <= decision.at)
  }

  claim if result is some(at) {
    any decision in own { decision.at == at and not makes(other, decision) }
  }

  own.first_where(decision => not includes(other, decision))?.at
}

fn next_after_shared(own: [Decision], other: [Decision], at: Seconds) -> Decision? {
  proved require is_in_order(own) and is_in_order(other)
  claim is_next(result, own, other, at)

  own.first_where(decision => decision.at > at or not includes(other, decision))
}

// This only looks through the decision's own second.
fn includes(decisions: [Decision], wanted: Decision) -> Bool {
  proved require is_in_order(decisions)
  claim result == makes(decisions, wanted)

  start = decisions.partition_point(decision => decision.at < wanted.at)
  end = decisions.partition_point(decision => decision.at <= wanted.at)
  decisions[start..end].any(decision => decision.action == wanted.action)
}

// In that same second, some drive reads the same file, or mounts the same tape in place of the same
// one. Two mounts in empty drives both unload none.
spec fn makes(decisions: [Decision], wanted: Decision) -> Bool {
  any decision in decisions {
    decision.at == wanted.at and match (decision.action, wanted.action) {
      (:read(a), :read(b)) => a == b
      (:mount(a, a_unloaded), :mount(b, b_unloaded)) => a == b and a_unloaded == b_unloaded
      else => false
    }
  }
}

// Leaving out what both runs did up to the end of the second `at`, `next` is this run's earliest.
spec fn is_next(next: Decision?, own: [Decision], other: [Decision], at: Int) -> Bool {
  shown = next else return every decision in own { decision.at <= at and makes(other, decision) }
  own.has(shown) and (shown.at > at or not makes(other, shown)) and every decision in own {
    shown.at <= decision.at or (decision.at <= at and makes(other, decision))
  }
}

fn is_in_order(decisions: [Decision]) -> Bool { decisions.is_sorted_by(decision => decision.at) }
