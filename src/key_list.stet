// Whole keys, end to end in one buffer. A sample keeps its keys in one, and so does a batch.
import masks

// This many bytes can be read past the end of any key, so that keys can be compared a block at a
// time.
pub const block_size = 32

// `keys` is what the list stands for, in proofs.
pub type KeyList {
  pub readonly bytes: List<u8>,
  pub readonly starts: List<Int>,
  pub readonly keys: ProofOnly<List<List<u8>>> = proof_only([]),
}
  claim @starts.size == @keys.size + 1
  claim every start in @starts { 0 <= start <= @starts[@keys.size] <= @bytes.size }
  claim every i in 0..@keys.size {
    @starts[i + 1] == @starts[i] + @keys[i].size and appears_at(@bytes, @keys[i], @starts[i])
  }

pub fn KeyList.new() -> KeyList { KeyList { bytes: List.filled(block_size, 0), starts: [0] } }

pub fn KeyList.count(self) -> Int { @starts.size - 1 }

pub fn KeyList.byte_count(self) -> Int { @starts[@starts.size - 1] }

pub fn KeyList.key(self, number: Int) -> [u8] { @bytes[@starts[number]..@starts[number + 1]] }

pub inline fn KeyList.push(edit self, key: [u8]) {
  claim @keys == old @keys + [key]

  start = @byte_count()
  @bytes.grow_to(start + key.size + block_size, 0)
  @bytes[start..start + key.size].copy_from(key)
  @starts.push(start + key.size)
  @keys = proof_only(@keys + [key])
}

pub fn KeyList.reserve(edit self, keys: Int, bytes: Int) {
  @bytes.reserve_exact(bytes)
  @starts.reserve_exact(keys)
}

pub fn KeyList.clear(edit self) {
  @starts.truncate(1)
  @keys = proof_only([])
}

// Returns how many bytes are the same at the start of both, up to `limit`. Each has to go on for a
// block past that.
pub inline fn shared_size(a: [u8], b: [u8], limit: Int) -> Int {
  claim min(limit, 0) <= result <= min(limit, min(a.size, b.size))
  claim every i in 0..result { a[i] == b[i] }
  claim result == limit or a.get(result) != b.get(result)

  var at: Size = 0
  loop {
    block_a = a[at..at + block_size]
    block_b = b[at..at + block_size]
    differing = masks.bitmask_x32(k => block_a[k] != block_b[k])
    if (differing != 0) | (at + block_size >= limit) {
      return min(at + differing.trailing_zeros(), limit)
    }

    at += block_size
  }
}
