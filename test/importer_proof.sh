#!/bin/sh
# Releases a program whose own claims rely on those of `sort` and `sort_page`. It has to prove ours
# again, under stricter rules than we do, and without proofs/found/.
set -eu

package=$PWD
program=$(mktemp -d)
trap 'rm -rf "$program"' EXIT
cd "$program"
stet new . tool empty
stet add "$package" local/abbrevsort

cat > src/main.stet << 'END'
import local/abbrevsort { Page, Sorted }

fn sort_keys(keys: [List<u8>]) -> Sorted {
  claim is_permutation(result.order, range_list(0, keys.size))
  claim if keys.size <= 8 { result.fetches <= 3 * keys.size }

  abbrevsort.sort(keys.size, (record, edit key) => key.extend(keys[record]))
}

fn top_ten(keys: [List<u8>]) -> Page {
  claim abbrevsort.is_possible_page(keys.size, 0, result)
  claim if keys.size <= 8 { result.fetches <= 3 * keys.size }

  abbrevsort.sort_page(keys.size, (record, edit key) => key.extend(keys[record]), 0, 10)
}

fn largest_ten(keys: [List<u8>]) -> Page {
  claim abbrevsort.is_possible_page(keys.size, 0, result)

  abbrevsort.sort_page(keys.size, (at, edit key) => key.extend(keys[at]), 0, 10, false, :descending)
}

// Nothing in the package uses this name, so only an importer would miss it.
claim abbrevsort.are_ranks([[2], [1], [1]], [1, 2, 0], [0, 0, 2])

fn main() {
  Console.print("{sort_keys([[2], [1]]).order} {top_ten([[2], [1], [1]]).ranks}")
  Console.print("{largest_ten([[2], [1], [1]]).ranks}")
}
END
stet prove --thorough --fresh
stet release
test "$(out/main)" = "[1, 0] [0, 0, 2]
[0, 1, 1]"
