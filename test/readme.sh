#!/bin/sh
# Builds a program from README.md's own examples, and tests it, so that they work as shown.
set -eu

package=$(pwd)
scratch=$(mktemp -d)
trap 'rm -rf "$scratch"' EXIT

# Prints the example that has this text.
example() {
  awk -v text="$1" '
    /^```/ { if (inside && index(block, text)) printf "%s", block; inside = !inside; block = ""; next }
    { block = block $0 "\n" }
  ' "$package/README.md"
}

indent() { sed 's/^./  &/'; }

cd "$scratch"
stet new user tool empty
cd user
stet add "$package" local/combinatorics

# The recipe for replaying gets its cursor with `edit`, so that a test can see if it moves.
recipe=$(example 'logged =' | grep -v '^logged =' | indent)

cat > src/main.stet <<END
$(example 'fn main')

fn replay(edit configurations: combinatorics.Cursor<Text>, logged: [Text]) {
$recipe
}
END

cat > src/main.tests <<'END'
import local/combinatorics { Cursor, permutations, product }
import system { FakeStdout }

fn ascending(a: Text, b: Text) -> Bool { a < b }

fn words(line: Str) -> List<Text> { line.words().map(word => "{word}") }

// Returns what the recipe prints, and checks that it leaves the cursor where it was.
fn replayed(original: Cursor<Text>, logged: [Text]) -> Text {
  var stdout = FakeStdout.new(), cursor = copy original
  with Console = edit stdout { replay(edit cursor, logged) }
  expect cursor == original
  stdout.out.utf8_lossy()
}

test "the recipe replays the last position that fits" {
  flags = product(List.filled(63, words("0 1")), ascending)
  all_on: List<Text> = List.filled(63, "1")
  expect replayed(flags, all_on) == "replaying 9223372036854775807: {all_on}\n"
  expect flags.position() == 0
}

test "the recipe replays an arrangement or says that it's absent, even on a finished cursor" {
  var whole = permutations(words("1 2 3"), ascending)
  whole.jump_to(each(0, 6))
  expect replayed(whole, words("2 3 1")) == "replaying 3: {words("2 3 1")}\n"
  expect replayed(whole, words("3 2 1")) == "replaying 5: {words("3 2 1")}\n"
  expect replayed(whole, words("1 2 4")) == "{words("1 2 4")} is absent\n"
}
END

stet test --thorough
