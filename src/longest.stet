// Finds a sample's outsized keys, which are the few that are far longer than the rest. An odd huge
// value mustn't thin the sample, so these keys and their prefixes are held besides its budget.

// This keeps them well within the 65 whole keys that a sort may hold.
const max_outsized = 15

// An outsized key is longer than twice an ordinary one, plus this many bytes. They keep a short
// key from being outsized just because the others are tiny.
const margin = 64

// The sizes of the longest keys so far, least first.
pub type Longest { sizes: [Int; max_outsized + 1] }

pub fn Longest.new() -> Longest { Longest { sizes: [0; max_outsized + 1] } }

pub fn Longest.add(edit self, size: Int) {
  if size <= @sizes[0] { return }

  at = @sizes.partition_point(other => other < size) - 1
  @sizes.copy_items(1, 0, at)
  @sizes[at] = size
}

// Returns the size of the longest key that can't be outsized, since too many others are as long.
// It's 0 until there are more than `max_outsized` keys, so until then any long key is outsized.
fn Longest.ordinary_size(self) -> Int { @sizes[0] }

// Returns the outsized keys' sizes.
pub fn Longest.outsized(self) -> [Int] {
  @sizes[@sizes.partition_point(size => size <= 2 * @ordinary_size() + margin)..]
}

// Returns how many more bytes the outsized keys take than ordinary ones would.
pub fn Longest.excess_bytes(self) -> Int { @outsized().sum(size => size - @ordinary_size()) }
