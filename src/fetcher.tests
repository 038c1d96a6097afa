import /abbrevsort

// The claim about the order starts with `gave`, and would say nothing if no real sort met that.
fn sort_keys(keys: [List<u8>]) {
  tested claim gave(keys)

  _ = abbrevsort.sort(keys.size, (record, edit key) => key.extend(keys[record]))
}

test "a function that gives each record its own key meets `gave`" (keys: List<List<u8>>) {
  sort_keys(keys)
}

fn page_keys(keys: [List<u8>]) {
  tested claim gave(keys)

  _ = abbrevsort.sort_page(keys.size, (record, edit key) => key.extend(keys[record]), 1, 2, true)
}

test "it meets `gave` for a page too" (keys: List<List<u8>>) { page_keys(keys) }
