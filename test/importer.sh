#!/bin/sh
# Releases a program that adds the package as README.md says, with a comparison that no proof covers.
# It mustn't have to prove the package's claims again, as a `proved require` on a pub function would
# make it.
set -eu

. test/importer/setup.sh

cat > src/main.stet <<'END'
import local/combinatorics

fn main() {
  var calls = 0
  var anagrams = combinatorics.permutations(["n", "o", "o", "n"], (a, b) => {
    calls += 1
    a < b
  })
  calls_to_make = calls
  Console.print("{anagrams.total()}")

  anagrams.jump_to(4)
  for letters in take anagrams { Console.print(letters.join("")) }
  Console.print("{calls - calls_to_make}")
  Console.print("{combinatorics.partitions([0.5, 0.5, 2.0], (a, b) => a < b).count()}")

  shared = combinatorics.permutations(["n", "o", "o", "n"], (a, b) => a < b).share(1, 4)
  found = shared.position_of(["o", "o", "n", "n"], (a, b) => {
    calls += 1
    a < b
  })
  Console.print("{shared.position()} {shared.bounds().end} {found else -1}")

  written = combinatorics.product_as_written([["b", "a"], ["y", "x"]], (a, b) => {
    calls += 1
    a < b
  })
  Console.print("{written.position_of(["b", "x"], (a, b) => a < b) else -1}")
}
END

stet prove > verdict.txt 2>&1
if grep claims verdict.txt; then exit 1; fi

stet release
test "$(out/main | tr '\n' ' ')" = "6 onon oonn 0 4 2 4 5 1 "
