#!/bin/sh
# Adds the package to a new library that takes the direction from its own callers. It builds that
# library for every language, and calls it from Python, Rust and C.
set -eu

package=$PWD
library=$(mktemp -d)
trap 'rm -rf "$library"' EXIT
cd "$library"
stet new . package empty --name names
stet add "$package" local/abbrevsort

cat > names.stet << 'END'
pub module

import local/abbrevsort

export fn order(names: [Text], direction: abbrevsort.Direction) -> List<Int> {
  abbrevsort.sort(names.size, (record, edit key) => key.extend(names[record]), direction).order
}
END

# It also takes and returns each public type, including any that's added later.
sed -nE 's/^pub (type|data|table) ([A-Za-z0-9]+).*/\2/p' "$package/abbrevsort.stet" > types
grep -qx Direction types
while read -r type; do
  name=$(echo "$type" | tr '[:upper:]' '[:lower:]')
  echo "export fn same_$name(value: abbrevsort.$type) -> abbrevsort.$type { value }" >> names.stet
done < types

for language in python rust c js wasm go swift kotlin; do
  stet build names.stet --lib $language -o dist/$language
done

expected="[2, 1, 3, 0]
[0, 1, 3, 2]"

python3 -m zipfile -e dist/python/*.whl dist/wheel
cat > dist/wheel/host.py << 'END'
from stet_names import Direction, order

for direction in [Direction.ascending, Direction.descending]:
    print(order(["pear", "fig", "apple", "fig"], direction))
END
test "$(python3 dist/wheel/host.py)" = "$expected"

mkdir -p dist/rust/examples
cat > dist/rust/examples/host.rs << 'END'
use stet_names::{order, Direction};

fn main() {
    let names = ["pear", "fig", "apple", "fig"].map(String::from);
    for direction in [Direction::Ascending, Direction::Descending] {
        println!("{:?}", order(&names, direction).unwrap());
    }
}
END
test "$(cd dist/rust && cargo run --quiet --offline --example host)" = "$expected"

cat > dist/c/host.c << 'END'
#include "names.h"
#include <stdio.h>

int main(void) {
  names_Text fruit[] = {{"pear", 4, 0}, {"fig", 3, 0}, {"apple", 5, 0}, {"fig", 3, 0}};
  names_Direction directions[] = {names_Direction_ascending, names_Direction_descending};
  for (int at = 0; at < 2; at++) {
    names_IntList order = names_order((names_TextSlice){fruit, 4}, directions[at]);
    for (size_t i = 0; i < order.size; i++) printf("%s%d", i ? ", " : "[", (int)order.data[i]);
    puts("]");
    names_drop_IntList(&order);
  }
}
END
cc dist/c/host.c dist/c/names_rt.c dist/c/libnames.a -pthread -o dist/c/host
test "$(dist/c/host)" = "$expected"
