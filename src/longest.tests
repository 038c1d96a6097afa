fn longest_of(sizes: [Int]) -> Longest {
  var longest = Longest()
  for size in sizes { longest.add(size) }
  longest
}

test "the longest sizes are kept in order" (sizes: List<u16>) {
  added = sizes.map(size => Int(size))
  expect longest_of(added).sizes[..] == (List.filled(16, 0) + added).sorted().last_items(16)
}

test "only keys that are far longer than the rest are outsized" {
  longest = longest_of(List.filled(20, 100) + [5000, 264, 265])
  expect longest.outsized() == [265, 5000]
  expect longest.excess_bytes() == 165 + 4900
}

test "long keys stop being outsized once there are 16" {
  expect longest_of(List.filled(15, 5000)).excess_bytes() == 15 * 5000
  expect longest_of(List.filled(16, 5000)).excess_bytes() == 0
}
