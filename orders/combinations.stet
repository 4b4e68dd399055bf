// Combinations in dictionary order. `picks` is ascending, and takes equal items from the start of
// their run.

import ./counts { is_within, lands_in }
import ./runs { Runs, has_lower_indexes }

pub fn first(runs: Runs, size: Size) -> List<Int>? {
  if size > runs.ends.size { none } else { List.filled_by(size, i => i) }
}

// Changes `picks` to the next combination, or returns false if it's the last.
pub fn advance(runs: Runs, edit picks: [Int]) -> Bool {
  claim if runs.is_selection(old picks) { runs.is_selection(picks) }
  claim if result { runs.is_later(old picks, picks) }

  // No combination is skipped.
  claim every other: List<Int> {
    if other.size == picks.size and runs.is_selection(other) and runs.is_later(old picks, other) {
      result and not has_lower_indexes(other, picks)
    }
  }

  for slot in reverse 0..picks.size {
    greater = runs.ends[picks[slot]]
    if picks.size - slot <= runs.ends.size - greater {
      for later in slot..picks.size { picks[later] = greater + (later - slot) }
      return true
    }
  }

  false
}

// Returns the number of combinations, or none if it overflows.
pub fn total(runs: Runs, size: Size) -> Int? {
  if size > runs.ends.size { return 0 }

  needed = min(size, runs.ends.size - size)
  var choices = Choices.of_nothing()
  for run in runs.list() { choices = choices.with_run(run.size(), needed) }
  choices.count(size)
}

// Returns the combination at `position`, or none if there are too few.
pub fn at(runs: Runs, size: Size, position: Int) -> List<Int>? {
  require position >= 0

  if size > runs.ends.size { return none }

  // This is a stack of the choices from the last run, the last two runs, and so on.
  needed = min(size, runs.ends.size - size)
  all_runs = runs.list()
  var stack = List<Choices>(), choices = Choices.of_nothing()
  for run in reverse all_runs {
    stack.push(replace(edit choices, choices.with_run(run.size(), needed)))
  }

  if not is_within(position, choices.count(size)) { return none }

  var picks = List<Int>(), to_skip = position
  for run in all_runs {
    later_runs = stack.pop() else panic("each run has its choices")
    wanted = size - picks.size
    var copies = min(run.size(), wanted)
    while not lands_in(edit to_skip, later_runs.count(wanted - copies)) { copies -= 1 }
    for pick in run.start..run.start + copies { picks.push(pick) }
  }

  picks
}

// How many combinations of each size some items have. Those counts rise to a peak at half the
// items, and then fall as they rose. So `rising` stops at the peak, or at the first count that
// overflows, which keeps it short when there are many runs.
type Choices { items: Int, rising: List<Int> }

fn Choices.of_nothing() -> Choices { Choices { items: 0, rising: [1] } }

fn Choices.count(self, size: Int) -> Int? {
  if 0 <= size <= @items { @rising.get(min(size, @items - size)) } else { 0 }
}

// Adds a run of equal items. The result only knows the combinations that take at most `needed`
// items, or that leave at most that many.
fn Choices.with_run(self, run_size: Int, needed: Int) -> Choices {
  items = @items + run_size

  // A combination takes from none to all of the run, so its count is a sum over a sliding window.
  var rising = List<Int>(), window = 0
  for size in 0..=min(needed, items / 2) {
    leaving = @count(size - run_size - 1) else panic("it was added to the window earlier")
    entering = @count(size) else break
    window = (window - leaving).checked_add(entering) else break
    rising.push(window)
  }

  Choices { items, rising }
}
