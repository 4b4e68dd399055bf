#!/bin/sh
# Does what test/importer_claims.sh does, for positions, ranges, shares and lookups. It takes
# minutes, so the gate leaves it out. Run it from the package's top.
set -eu

. test/importer/setup.sh

cat > src/main.stet <<'END'
import local/combinatorics {
  Cursor, combinations, partitions, permutations, power_set, product, product_as_written,
}

fn replayed(cursor: Cursor<Text>, list: [Text]) -> (Int, List<Text>) {
  position = cursor.position_of(list, (a, b) => a < b) else 0
  var share = cursor.range(position, cursor.bounds().end).share(0, 2)
  (share.position(), share.next() else [])
}

fn replayed_lists(items: List<Text>, size: Size) -> List<(Int, List<Text>)> {
  claim never panics
  claim terminates

  [
    replayed(permutations(items, (a, b) => a < b), items),
    replayed(combinations(items, size, (a, b) => a < b), items),
    replayed(product([items, items], (a, b) => a < b), items),
    replayed(product_as_written([items, items], (a, b) => a < b), items),
    replayed(power_set(items, (a, b) => a < b), items),
  ]
}

fn partition_progress(items: [Text]) -> (Int, Int) {
  claim never panics except ["deep recursion"]
  claim terminates

  cursor = partitions(items, (a, b) => a < b)
  (cursor.position(), cursor.bounds().end)
}

fn replayed_partition(items: [Text], blocks: [List<Text>]) -> List<List<Text>> {
  claim terminates

  cursor = partitions(items, (a, b) => a < b)
  position = cursor.position_of(blocks, (a, b) => a < b) else 0
  cursor.range(position, cursor.bounds().end).share(0, 2).first() else []
}

fn main() {
  items: List<Text> = ["n", "o", "o", "n"]
  Console.print("{replayed_lists(items, 2)}")
  Console.print("{partition_progress(items)} {replayed_partition(items, [items])}")
}
END

stet prove --thorough
