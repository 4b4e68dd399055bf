import combinatorics { permutations }
import ./brute_force { by_rank, cards, hands }

test "a word's anagrams come once each, in dictionary order" {
  anagrams = permutations(["n", "o", "o", "n"], (a, b) => a < b).map(letters => letters.join(""))
  expect anagrams == ["nnoo", "nono", "noon", "onno", "onon", "oonn"]
}

test "permutations match brute force" {
  for hand in hands(6) {
    expect permutations(hand, by_rank).list() == brute_force.permutations(hand)
  }
}

test "a comparison written with <= finds the same ties" {
  hand = cards([2, 1, 2, 1, 3])
  expect permutations(hand, (a, b) => a.rank <= b.rank) == permutations(hand, by_rank)
}

test "a copy of a cursor moves by itself" {
  var original = permutations([1, 2, 3], (a, b) => a < b)
  _ = original.next()
  var other = copy original
  expect other == original
  expect other.next() == [1, 3, 2] and other.next() == [2, 1, 3]
  expect other != original
  expect original.next() == [1, 3, 2]
}

test "a finished cursor stays finished" {
  var cursor = permutations([7], (a, b) => a < b)
  expect cursor.next() == [7]
  expect cursor.next() is none and cursor.next() is none
}
