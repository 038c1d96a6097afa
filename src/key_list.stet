// Whole keys, end to end in one buffer.
pub type KeyList { bytes: List<u8>, starts: List<Int> }

pub fn KeyList.new() -> KeyList { KeyList { bytes: [], starts: [0] } }

pub fn KeyList.count(self) -> Int { @starts.size - 1 }

pub fn KeyList.byte_count(self) -> Int { @bytes.size }

pub fn KeyList.key(self, number: Int) -> [u8] { @bytes[@starts[number]..@starts[number + 1]] }

pub fn KeyList.push(edit self, key: [u8]) {
  @bytes.extend(key)
  @starts.push(@bytes.size)
}

pub fn KeyList.reserve(edit self, keys: Int, bytes: Int) {
  @bytes.reserve_exact(bytes)
  @starts.reserve_exact(keys)
}

pub fn KeyList.clear(edit self) {
  @bytes.clear()
  @starts.truncate(1)
}
