#!/bin/sh
# Proves a program whose own claims rest on what README.md says about ending and panicking. An
# importer's prover reads the package's code, and doesn't get all of the package's invariants.
set -eu

. test/importer/setup.sh

cat > src/main.stet <<'END'
import local/combinatorics { Cursor, combinations, partitions, permutations, power_set, product }

fn middle(take cursor: Cursor<Text>) -> List<Text> {
  cursor.jump_to(cursor.total() / 2)
  cursor.next() else []
}

fn middle_lists(items: List<Text>, size: Size) -> List<List<Text>> {
  claim never panics
  claim terminates

  [
    middle(permutations(items, (a, b) => a < b)),
    middle(combinations(items, size, (a, b) => a < b)),
    middle(product([items, items], (a, b) => a < b)),
    middle(power_set(items, (a, b) => a < b)),
  ]
}

fn total_and_first_partition(items: [Text]) -> (Int, List<List<Text>>) {
  claim never panics except ["deep recursion"]
  claim terminates

  var cursor = partitions(items, (a, b) => a < b)
  (cursor.total(), cursor.next() else [])
}

fn partition_at(items: [Text], position: Int) -> List<List<Text>> {
  claim terminates

  var cursor = partitions(items, (a, b) => a < b)
  cursor.jump_to(position)
  cursor.next() else []
}

fn main() {
  items: List<Text> = ["n", "o", "o", "n"]
  Console.print("{middle_lists(items, 2)}")
  Console.print("{total_and_first_partition(items)} {partition_at(items, 3)}")
}
END

stet prove --thorough
