fn mean_key_size(kind: Kind) -> Int {
  table = Table(kind, 200)
  var keys = List<u8>()
  for record in 0..200 { table.add_key(record, edit keys) }
  expect 190 <= table.bytes.size / 200 <= 210
  keys.size / 200
}

test "URLs have about 50 bytes" { expect 45 <= mean_key_size(:urls) <= 55 }

test "paths have about 110 bytes" { expect 100 <= mean_key_size(:paths) <= 120 }
