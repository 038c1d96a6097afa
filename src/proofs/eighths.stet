// Why a sample has a record from each eighth of its group.
part of sample

// Returns the first stretch that starts in an eighth.
spec fn eighth_stretch(eighth: Int, stretches: Int) -> Int { (eighth * stretches + 7) / 8 }

// Whether each eighth's stretch is among those that a new sample always takes.
spec fn lists_eighths(order: [Int], stretches: Int, first_swept: Int) -> Bool {
  every eighth in 0..8 {
    any turn in 0..min(first_swept + min_sample_size, order.size) {
      order[turn] == eighth_stretch(eighth, stretches)
    }
  }
}

proof fn whole_order_lists_eighths(order: [Int], stretches: Int, first_swept: Int) {
  require min_sample_size <= stretches <= first_swept + min_sample_size, order.size == stretches
  require every stretch in 0..stretches { order.has(stretch) }
  claim lists_eighths(order, stretches, first_swept)

  prove every eighth in 0..8 { order.has(eighth_stretch(eighth, stretches)) }
}

// What's known after `done` parts of a sweep. The sweep of eight parts lists the eighths, and it
// and those before it list at most 15 stretches.
spec fn has_swept(order: [Int], stretches: Int, first: Int, parts: Int, done: Int) -> Bool {
  if parts > 8 { return lists_eighths(order, stretches, first) }

  parts is 1 | 2 | 4 | 8
    and order.size < first + parts + done
    and (parts < 8 or every eighth in 0..done { order.has(eighth_stretch(eighth, stretches)) })
}

spec fn has_begun(positions: [Int], size: Int, stretches: Int, stretch: Int) -> Bool {
  0 <= stretch < stretches <= size and positions.has(first_sampled(stretch, stretches, size))
}

spec fn have_begun(positions: [Int], size: Int, stretches: Int, finished: [Int]) -> Bool {
  every stretch in finished { has_begun(positions, size, stretches, stretch) }
}

spec fn has_eighths(positions: [Int], size: Int, stretches: Int) -> Bool {
  every eighth in 0..8 {
    has_begun(positions, size, stretches, eighth_stretch(eighth, stretches))
  }
}

proof fn eighths_have_begun(positions: [Int], size: Int, stretches: Int, route: Route, turn: Int) {
  require 0 <= turn <= route.order.size
  require turn >= min(route.first_swept + min_sample_size, route.order.size)
  require lists_eighths(route.order, stretches, route.first_swept),
    have_begun(positions, size, stretches, route.order[..turn])
  claim has_eighths(positions, size, stretches)
}

proof fn eighths_are_sampled(positions: [Int], size: Int, stretches: Int) {
  require has_eighths(positions, size, stretches), are_long_enough(stretches, size)
  claim every eighth in 0..8 {
    any at in positions { 8 * at / size == eighth }
  }

  prove every eighth in 0..8 {
    8 * first_sampled(eighth_stretch(eighth, stretches), stretches, size) / size == eighth
  } by {
    stretch_is_in_eighth(eighth, stretches, size)
  }
}

spec fn are_long_enough(stretches: Int, size: Int) -> Bool {
  (stretches == min_sample_size and size > max_held)
    or min_sample_size < stretches <= size / stretch_size
}

proof fn stretch_is_in_eighth(eighth: Int, stretches: Int, size: Int) {
  require 0 <= eighth < 8, are_long_enough(stretches, size)

  spec stretch = eighth_stretch(eighth, stretches)
  claim 8 * first_sampled(stretch, stretches, size) / size == eighth

  spec (each, over) = (size / stretches, size % stretches)
  spec (start, at) = (stretch * each + min(stretch, over), first_sampled(stretch, stretches, size))
  prove start <= at < start + each

  // The whole stretch is inside the eighth, so it doesn't matter where its run starts.
  prove eighth * size <= 8 * start by { cases eighth }
  prove 8 * (start + each) <= (eighth + 1) * size by { cases eighth }
}
