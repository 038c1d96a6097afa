type GroupSize = Int where sample_size <= it <= 1 << 40

test "each sampled position is inside its own stretch" (size: GroupSize) {
  expect stretch_start(0, size) == 0 and stretch_start(sample_size, size) == size
  for stretch in 0..sample_size {
    position = sampled_position(stretch, size)
    expect stretch_start(stretch, size) <= position < stretch_start(stretch + 1, size)
  }
}
