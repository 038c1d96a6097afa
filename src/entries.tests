fn abbreviated(key: [u8], prefix: [u8]) -> Entry { Entry.abbreviate(0, key, prefix) }

test "keys on both sides of a prefix keep their order" {
  keys = ["", "a", "lo", "lo\0", "loa", "log", "log/", "log/\0", "log/a", "log0", "lp", "m", "z"]
  for i in 1..keys.size {
    expect abbreviated(keys[i - 1], "log/").is_before(abbreviated(keys[i], "log/"))
  }
}

test "exactly eight bytes after the prefix are kept" {
  expect abbreviated("id:1234567a+", "id:").is_before(abbreviated("id:1234567b+", "id:"))
  expect abbreviated("id:12345678a", "id:").is_tied_with(abbreviated("id:12345678b", "id:"))
  expect abbreviated("id:12345678", "id:").is_whole_key()
  expect not abbreviated("id:123456789", "id:").is_whole_key()
}

test "an entry keeps its record number" (record: Record, key: [u8], prefix: [u8]) {
  expect Entry.abbreviate(record, key, prefix).record() == record
}

test "the fields don't spill at their limits" {
  prefix = List.filled(max_prefix_size, u8(1))
  last_record = (1 << 40) - 1
  lowest = Entry.abbreviate(0, "", prefix)
  inside = Entry.abbreviate(last_record, prefix, prefix)
  highest = Entry.abbreviate(last_record, [u8(0xff); 9], prefix)
  expect lowest.is_before(inside) and inside.is_before(highest)
  expect lowest.record() == 0 and inside.record() == last_record and highest.record() == last_record
  expect lowest.is_whole_key() and inside.is_whole_key() and not highest.is_whole_key()
}

// Keys are cut from one stem and given a short ending, so that they often share bytes.
type Cut = Int where 0 <= it <= 20
data Twig { cut: Cut, ending: List<u8> }

fn Twig.bytes(self) -> List<u8> {
  concat(["abc\0\0def\0\0\0\0\0\0\0\0\0ghi".bytes[..@cut], @ending])
}

test "no prefix makes abbreviations disagree with keys" (a: Twig, b: Twig, prefix: Twig) {
  first = abbreviated(a.bytes(), prefix.bytes())
  second = abbreviated(b.bytes(), prefix.bytes())
  if not first.is_tied_with(second) {
    expect first.is_before(second) == (a.bytes() < b.bytes())
  } else if first.is_whole_key() {
    expect a.bytes() == b.bytes()
  }
}
