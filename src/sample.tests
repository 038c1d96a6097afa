type GroupSize = Int where min_sample_size <= it <= 1 << 40

test "each longest run is inside its own stretch" (size: GroupSize) {
  stretches = max(size / stretch_size, min_sample_size)
  expect stretch_start(0, stretches, size) == 0
  expect stretch_start(stretches, stretches, size) == size
  for stretch in [0, 1, 7, stretches / 2, stretches - 1] {
    start = stretch_start(stretch, stretches, size)
    first = run_start(stretch, stretches, size)
    expect start
      <= first
      < first + max_run(stretches, size)
      <= stretch_start(stretch + 1, stretches, size)
  }
}
