#!/bin/sh
# Builds a program from README.md's own examples, to prove and test that they work as shown.
set -eu

. test/importer/setup.sh

# Prints the example that has this text.
example() {
  awk -v text="$1" '
    /^```/ { if (inside && index(block, text)) printf "%s", block; inside = !inside; block = ""; next }
    { block = block $0 "\n" }
  ' "$package/README.md"
}

indent() { sed 's/^./  &/'; }

# The recipe for replaying gets its cursor with `edit`, so that a test can see if it moves.
recipe=$(example 'logged =' | grep -v '^logged =' | indent)

cat > src/main.stet <<END
$(example 'fn main')

fn divide_and_replay() {
$(example '.share(' | indent)

$(example 'logged =' | indent)
}

fn replay(edit configurations: combinatorics.Cursor<Text>, logged: [Text]) {
$recipe
}

fn replay_partition(edit configurations: combinatorics.PartitionCursor<Text>, logged: [List<Text>]) {
$recipe
}

$(example 'fn nan_last')

pub proof fn nan_last_orders_all_floats(items: [F64], a: F64, b: F64) {
  claim is_strict_weak_order(items, nan_last)
  claim if a.is_nan() { not nan_last(a, b) and nan_last(b, a) == not b.is_nan() }
  claim if not a.is_nan() and not b.is_nan() { nan_last(a, b) == (a < b) }
}

$(example 'claim terminates')
END

cp "$package/test/importer/readme.tests.in" src/main.tests

stet prove --thorough
stet test --thorough
