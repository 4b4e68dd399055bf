#!/bin/sh
# Proves a program whose own claims rest on what README.md says about ending and panicking. An
# importer's prover reads the package's code, and doesn't get all of the package's invariants.
set -eu

package=$(pwd)
scratch=$(mktemp -d)
trap 'rm -rf "$scratch"' EXIT

cd "$scratch"
stet new user tool empty
cd user
rm -f src/*.tests
stet add "$package" local/combinatorics

cat > src/main.stet <<'END'
import local/combinatorics

fn anagram_at(letters: [Text], position: Int) -> List<Text>? {
  claim terminates

  var anagrams = combinatorics.permutations(letters, (a, b) => a < b)
  anagrams.jump_to(position)
  anagrams.next()
}

fn main() { Console.print("{anagram_at(["o", "n"], 1) else []}") }
END

stet prove --thorough
