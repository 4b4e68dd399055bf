// The tests of the program that test/readme.sh makes from README.md's examples. They only build
// there, so this file's name keeps the package's own `stet test` from reading it.

import local/combinatorics {
  Cursor, PartitionCursor, combinations, partitions, permutations, power_set, product, product_as_written,
}
import system { FakeLog, FakeStdout }

fn ascending(a: Text, b: Text) -> Bool { a < b }

fn words(line: Str) -> List<Text> { line.words().map(word => "{word}") }

fn names(count: Int) -> List<Text> { List.filled_by(count, i => "{i}") }

test "the examples of anagrams, shares and a replay print what they say" {
  var stdout = FakeStdout.new()
  with Console = edit stdout, Log = FakeLog.new() {
    expect main() == 0
    divide_and_replay()
  }

  expect stdout.out.utf8_lossy() == """
    6 anagrams
    onon
    oonn
    1 of 3: linux release ipv6
    2 of 3: macos debug ipv4
    3 of 3: macos debug ipv6
    replaying 5: ["macos", "debug", "ipv6"]

    """
}

// Returns what the recipe prints, and checks that it leaves the cursor where it was.
fn replayed(original: Cursor<Text>, logged: [Text]) -> Text {
  var stdout = FakeStdout.new(), cursor = copy original
  with Console = edit stdout { replay(edit cursor, logged) }
  expect cursor == original
  stdout.out.utf8_lossy()
}

fn replayed_partition(original: PartitionCursor<Text>, logged: [List<Text>]) -> Text {
  var stdout = FakeStdout.new(), cursor = copy original
  with Console = edit stdout { replay_partition(edit cursor, logged) }
  expect cursor == original
  stdout.out.utf8_lossy()
}

test "the recipe replays the last position that fits" {
  flags = product(List.filled(63, words("0 1")), ascending)
  all_on: List<Text> = List.filled(63, "1")
  expect replayed(flags, all_on) == "replaying 9223372036854775807: {all_on}\n"
  expect flags.position() == 0
}

test "the recipe replays an arrangement or says that it's absent, even on a finished cursor" {
  var whole = permutations(words("1 2 3"), ascending)
  whole.jump_to(each(0, 6))
  expect replayed(whole, words("2 3 1")) == "replaying 3: {words("2 3 1")}\n"
  expect replayed(whole, words("3 2 1")) == "replaying 5: {words("3 2 1")}\n"
  expect replayed(whole, words("1 2 4")) == "{words("1 2 4")} is absent\n"
}

fn sequences(items: List<Text>) -> List<Cursor<Text>> {
  [
    permutations(items, ascending),
    combinations(items, items.size / 2, ascending),
    product(List.filled(items.size / 4 + 1, items), ascending),
    product_as_written(List.filled(items.size / 4 + 1, items), ascending),
    power_set(items, ascending),
  ]
}

test "the recipe replays everything in a short sequence once, wherever the cursor stands" {
  for whole in sequences(words(each("", "a", "b a", "b a b", "c a b a d"))) {
    var moving = copy whole
    for position, list in (copy whole).list() {
      _ = moving.next()
      expect replayed(moving, list) == "replaying {position}: {list}\n"
      expect replayed(moving, list + ["z"]) == "{list + ["z"]} is absent\n"
    }
  }
}

type Position = Int where 0 <= it

test "the recipe replays any position of a sequence whose total overflows" (drawn: Position) {
  for whole in sequences(names(70)) {
    for position in [Int.max_value() - drawn, drawn] {
      var moved = copy whole
      moved.jump_to(position)
      list = try moved.next()
      expect replayed(moved, list) == "replaying {position}: {list}\n"
    }
  }
}

test "the recipe replays any partition when the total overflows, or says that it's absent" (drawn: Position) {
  var moved = partitions(names(30), ascending)
  for position in [Int.max_value() - drawn, drawn] {
    moved.jump_to(position)
    blocks = try moved.next()
    expect replayed_partition(moved, blocks.reversed()) == "replaying {position}: {blocks}\n"
    expect replayed_partition(moved, blocks[1..]) == "{blocks[1..]} is absent\n"
  }
}

test "the example of floats prints what it says" {
  var stdout = FakeStdout.new()
  with Console = edit stdout { print_test_values() }
  expect stdout.out.utf8_lossy() == "[[1], [2], [3], [NaN]]\n"
}

test "with nan_last, NaN is one more value, whatever its bits" {
  nan = each(F64.nan(), -F64.nan(), F64.from_bits(0x7ff0_0000_0000_0001))
  values: List<F64> = [3.0, F64.nan(), 1.0, 2.0, nan]
  written = product_as_written([values], nan_last)
  expect "{(copy written).list()}" == "[[3], [NaN], [1], [2]]"
  expect written.position_of([nan], nan_last) == 1
  expect "{product([values], nan_last).list()}" == "[[1], [2], [3], [NaN]]"
  expect permutations(values, nan_last).total() == 60
  expect product_as_written([[3.0, 1.0, 2.0]], nan_last).position_of([nan], nan_last) is none
}

test "with nan_last, the two zeros are equal, and both products keep the first of them" {
  values: List<F64> = [1.0, -0.0, 0.0]
  sorted = product([values], nan_last)
  written = product_as_written([values], nan_last)

  // Dividing by a zero shows its sign, which == doesn't.
  expect (copy sorted).map(tuple => 1.0 / tuple[0]) == [-F64.infinity(), 1.0]
  expect (copy written).map(tuple => 1.0 / tuple[0]) == [1.0, -F64.infinity()]
  expect sorted.position_of([0.0], nan_last) == 0 and written.position_of([0.0], nan_last) == 1
  expect permutations(values, nan_last).total() == 3
}

test "the loop that's proved to end goes through a cursor's bounds, even if its total overflows" {
  expect count_sorted(product([[1, 2, 3], [1, 2, 3]], (a, b) => a < b)) == 6

  subsets = power_set(List.filled_by(70, i => i), (a, b) => a < b)
  expect count_sorted(subsets.range(Int.max_value() - 5, Int.max_value())) == 5
}
