// Every fetch goes through here, so that it's counted, and so that claims can say what was fetched.
import ./entries { Record }
import ./proofs/order { key_of }

pub type Fetcher { pub readonly fetches: Int }

pub fn Fetcher.new() -> Fetcher { Fetcher { fetches: 0 } }

// Replaces `key` with a record's key.
pub inline fn Fetcher.get<E>(
  edit self,
  record: Record,
  edit key: List<u8>,
  fetch: fn(Int, edit List<u8>) fails E,
) fails E {
  claim before call_fetch(asked, list, _) { asked == record and list.is_empty() }

  @fetches += 1
  key.clear()
  call_fetch(record, edit key, fetch)
}

// A claim can't name the calls of a parameter, so it names this function's. Nothing else may call
// `fetch`, since claims wouldn't see it.
pub fn call_fetch<E>(record: Int, edit key: List<u8>, fetch: fn(Int, edit List<u8>) fails E)
    fails E {
  fetch(record, edit key)
}

pub spec fn Fetcher.since(self, was: Fetcher) -> Int { @fetches - was.fetches }

// Whether the count has gone up by one for each call of the caller's function, since it was `was`.
pub spec fn Fetcher.has_counted(self, was: Fetcher) -> Bool { @since(was) == call_fetch.calls.size }

// Whether the caller's function has given each record its key from `keys`, every time so far.
pub spec fn gave(keys: [List<u8>]) -> Bool {
  every call_fetch(record, key, _) returned _ { key == key_of(keys, record) }
}
