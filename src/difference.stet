// Where two runs part ways. Jobs that start in the same second start together, so the order in
// which a queue got to them isn't a difference.
import ./run { Decision }
import ./units { Seconds }

// The runs agree before the second `at`. They share `shared_count` decisions up to its end, and
// then each has its own next one, or none if it has nothing more to do.
pub data Difference { at: Seconds, shared_count: Int, left: Decision?, right: Decision? }

pub fn find(left: [Decision], right: [Decision]) -> Difference? {
  require is_in_order(left) and is_in_order(right)

  // **Runs only differ if one made a decision that the other didn't.**
  claim (result is none) == every decision: Decision { left.has(decision) == right.has(decision) }

  // What's shown is the first such decision, beside what the other run did instead.
  claim if result is some(first) {
    (first.left?.at == first.at or first.right?.at == first.at)
      and is_next(first.left, left, right, first.at)
      and is_next(first.right, right, left, first.at)
  }

  claim if result is some(first) {
    every decision: Decision {
      decision.at >= first.at or left.has(decision) == right.has(decision)
    }
  }

  if left == right { return none }
  position = left.common_prefix(right).size
  (left_next, right_next) = (left.get(position), right.get(position))
  at = try [left_next, right_next].filter_map(next => next?.at).min()
  Difference { at, shared_count: position, left: left_next, right: right_next }
}

// Leaving out what both runs did up to the end of the second `at`, `next` is this run's earliest.
spec fn is_next(next: Decision?, own: [Decision], other: [Decision], at: Int) -> Bool {
  shown = next else return every decision in own { decision.at <= at and other.has(decision) }
  own.has(shown) and (shown.at > at or not other.has(shown)) and every decision in own {
    shown.at <= decision.at or (decision.at <= at and other.has(decision))
  }
}

fn is_in_order(decisions: [Decision]) -> Bool { decisions.is_sorted_by(decision => decision.at) }
