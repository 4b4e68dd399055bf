import ./runs { sort_into_runs }

fn families_of(items: [Int], size: Size) -> List<Family> {
  (_, runs) = sort_into_runs(items, (a, b) => a < b)
  spans = items.map(item => Span { start: item, end: item + item % 3 + 1 })
  [:permutations(runs), :combinations(runs, size), :product(spans, :sorted), :power_set(runs)]
}

type Item = Int where 0 <= it <= 4
type Position = Int where it >= 0

test "each step's picks are located at the next position" (items: [Item; 6]) {
  for family in families_of(items.map(item => Int(item)), each(0..=6)) {
    var picks = family.at(0) else panic("none of these is empty"), position = 0
    expect family.locate(picks) == 0
    while family.advance(edit picks) {
      position += 1
      expect family.locate(picks) == position
    }
  }
}

fn long_families(extra: [u8]) -> List<Family> {
  families_of(List.filled_by(80, i => i) + extra.map(n => Int(n % 90)), 40)
}

test "locating undoes a far jump" (extra: List<u8>, position: Position) {
  for family in long_families(extra) {
    expect family.at(position) is some(picks) and family.locate(picks) == position
  }
}

test "the first position that overflows is one past the largest Int" (extra: List<u8>) {
  for family in long_families(extra) {
    var picks = family.at(Int.max_value()) else panic("the total overflows")
    expect family.locate(picks) == Int.max_value()
    expect family.advance(edit picks) and family.locate(picks) is none
  }
}
