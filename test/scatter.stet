// Turns numbers into words for keys. No two numbers give the same word.

// Spreads consecutive numbers evenly over all the words.
pub fn scatter(number: Int) -> u64 { u64(number) *% 0x9e37_79b9_7f4a_7c15 }

// This mixes more, so that its words look random.
pub fn hash(number: Int) -> u64 {
  scattered = scatter(number + 1)
  (scattered ^ (scattered >> 29)) *% 0xbf58_476d_1ce4_e5b9
}
