test "an entry keeps its record number" (record: Record, rest: [u8]) {
  layout = Layout(record + 1)
  expect layout.record(layout.pack(layout.places() - 1, rest, record)) == record
}

test "the fields don't spill at their limits" {
  count = 1 << each(28..=40)
  layout = Layout(count)
  lowest = layout.pack(0, "", 0)
  inside = layout.pack(layout.places() - 2, [u8(0xff); 8], count - 1)
  highest = layout.pack(layout.places() - 1, [u8(0); 9], count - 1)
  expect lowest.is_before(inside) and inside.is_before(highest)
  expect [lowest, inside, highest].map(entry => layout.record(entry)) == [0, count - 1, count - 1]
  expect [lowest, inside, highest].map(entry => layout.is_whole_key(entry)) == [true, true, false]
}
