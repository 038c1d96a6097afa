// This file is only here for its proofs. It shows that what `sort` claims is enough.
import ./abbrevsort { is_stable_order, is_stable_order_in }

// Only one order meets the claim, and it's the one that the prelude's stable sort gives.
pub proof fn stable_order_is_the_plain_sort(keys: [List<u8>], order: [Int]) {
  require is_stable_order(keys, order)
  claim if plain_order(keys) returns plain { order == plain }

  if plain_order(keys) returns plain {
    permutation_sorted(plain, order, (a, b) => (keys.get(a) else [], a) < (keys.get(b) else [], b))
  }
}

fn plain_order(keys: [List<u8>]) -> List<Int> {
  var order = List.filled_by(keys.size, record => record)
  order.sort_with((a, b) => keys[a].less(keys[b]))
  order
}

// Descending, no record comes before one that has a larger key, and equal keys aren't swapped.
pub proof fn largest_keys_are_first(keys: [List<u8>], order: [Int], i: Int, j: Int) {
  require is_stable_order_in(:descending, keys, order), 0 <= i < j < order.size
  claim not keys[order[i]].less(keys[order[j]])
  claim if keys[order[i]] == keys[order[j]] { order[i] < order[j] }
}
