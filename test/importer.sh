#!/bin/sh
# Adds the package to a new program, as README.md says to, and releases and runs that program. The
# package's own gate can't show this, since an importer's release proves other things than it does.
set -eu

package=$PWD
program=$(mktemp -d)
trap 'rm -rf "$program"' EXIT
cd "$program"
stet new . tool empty
stet add "$package" local/abbrevsort

release_example() {
  awk -v wanted="$1" '/^```$/ { on = 0 } on; /^```stet$/ { on = ++seen == wanted }' \
    "$package/README.md" > src/main.stet
  stet release
}

release_example 1
test "$(out/main)" = "[2, 1, 3, 0] in 4 fetches"

# A program with no claims of its own shouldn't have to wait for ours.
if stet release 2>&1 | grep '^Proved'; then exit 1; fi

release_example 2
test "$(out/main)" = "[3, 5, 6] ranked [1, 1, 4]
[2, 1, 3, 5] ranked [0, 1, 1, 1]
[[2], [1, 3, 5], [6], [0, 4]] in 7 fetches"

release_example 3
test "$(out/main)" = "Zoe, Bob, Anna ranked [0, 0, 2]
[1, 4, 3, 2, 0] in 5 fetches"

# A release checks `sort` again for each function that it's given, so try every kind.
cat > src/main.stet << 'END'
import local/abbrevsort

data Unreadable {}

fn main() {
  // This function fails.
  _ = abbrevsort.sort(100, (record, edit key) => {
    if record == 50 { fail Unreadable {} }
    key.push(u8(record))
  }) catch _ {
    Console.print("failed")
  }

  _ = abbrevsort.sort_page(100, (_, edit _key) => fail Unreadable {}, skip: 5, limit: 5) catch _ {
    Console.print("the page failed")
  }

  // This one waits, and changes a variable.
  var calls = 0
  _ = abbrevsort.sort(3, (record, edit key) => {
    _ = Timer.sleep(1ms)
    calls += 1
    key.push(u8(record))
  })

  Console.print("{calls} calls")

  // This one sorts each record's own tags.
  records = [["c", "b"], ["d", "a"]]
  sorted = abbrevsort.sort(records.size, (record, edit key) => {
    tags = records[record]
    by_name = abbrevsort.sort(tags.size, (tag, edit name) => name.extend(tags[tag]))
    for tag in by_name.order { key.extend(tags[tag]) }
  })

  Console.print("{sorted.order} in {sorted.fetches} fetches")
}
END
stet release
test "$(out/main)" = "failed
the page failed
3 calls
[1, 0] in 2 fetches"
