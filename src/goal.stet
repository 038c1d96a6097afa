// Says which positions a sort has to settle.
import ./proofs/order { are_in_order_up_to, could_be_repeats }
import ./proofs/ranks { are_ranked_up_to }

// What's wanted of a group: just its whole order, or its records ranked between two positions.
// Those count from the group's start, so either may be outside it.
//
// Ranking needs each position's repeats: how many of the records before it have the same key, or
// are in the same tie if that isn't wanted. They're left in the scratch list, so they take no more
// memory.
pub type Goal = order | ranked(Int, Int)

pub fn Goal.needs_repeats(self) -> Bool { self is not :order }

// Whether any of the positions from `start` to `end` is wanted.
pub fn Goal.needs(self, start: Int, end: Int) -> Bool {
  match self {
    :order => true
    :ranked(goal_start, goal_end) => start < goal_end and goal_start < end
  }
}

// Returns the same goal, for the part of the group that begins at `start`.
pub fn Goal.from(self, start: Int) -> Goal {
  match self {
    :order => :order
    :ranked(goal_start, goal_end) => :ranked(goal_start - start, goal_end - start)
  }
}

// Returns the goal that `count` ascending records have to meet, so that they meet this one once
// they're turned round.
pub fn Goal.before_turning(self, count: Int) -> Goal {
  match self {
    // Turning mustn't swap equal keys, so it needs the repeats at every position.
    :order => :ranked(0, count)
    // A position that's `n` from the start afterward is `n` from the end before.
    :ranked(start, end) => :ranked(count - end, count - start)
  }
}

// The claims are written in terms of these definitions, which are never compiled.

// Whether the records are as sorted as the goal needs, and have any repeats that it needs.
pub spec fn Goal.is_met(self, keys: [List<u8>], records: [Int], repeats: [Int]) -> Bool {
  @is_met_up_to(keys, records, repeats, records.size)
}

// The same for the first `count` records, which all come before the rest.
pub spec fn Goal.is_met_up_to(
  self,
  keys: [List<u8>],
  records: [Int],
  repeats: [Int],
  count: Int,
) -> Bool {
  opaque

  match self {
    :order => are_in_order_up_to(keys, records, count)
    :ranked(start, end) => are_ranked_up_to(:ascending, keys, records, repeats, start, end, count)
  }
}

// Whether the first `count` repeats are possible, if they're needed. That doesn't depend on the
// keys.
pub spec fn Goal.has_repeats(self, repeats: [Int], count: Int) -> Bool {
  opaque

  self is :order or could_be_repeats(repeats, count)
}

// Whether this is the same goal as `whole`, for the part that begins at `start`.
pub spec fn Goal.is_part_of(self, whole: Goal, start: Int) -> Bool {
  match whole {
    :order => self is :order
    :ranked(goal_start, goal_end) =>
      self is :ranked(a, b) and a + start == goal_start and b + start == goal_end
  }
}
