// What the user's comparison means. The code asks it through the first two functions, and claims
// speak of it through the rest. They're kept apart so that one slip can't change both.

// Asking both ways makes `<=` mean the same as `<`. Otherwise it would hide every tie, and the
// user would get duplicates.
pub fn is_strictly_before<T>(a: T, b: T, before: fn(T, T) -> Bool) -> Bool {
  before(a, b) and not before(b, a)
}

// Under `<`, neither of two equal items is before the other. Under `<=`, both are.
pub fn is_equal<T>(a: T, b: T, before: fn(T, T) -> Bool) -> Bool { before(a, b) == before(b, a) }

pub spec fn precedes<T: Exact>(a: T, b: T, before: fn(T, T) -> Bool) -> Bool {
  before(a, b) and not before(b, a)
}

pub spec fn are_equal<T: Exact>(a: T, b: T, before: fn(T, T) -> Bool) -> Bool {
  not precedes(a, b, before) and not precedes(b, a, before)
}

pub spec fn is_ascending<T: Exact>(items: [T], before: fn(T, T) -> Bool) -> Bool {
  every j in 0..items.size {
    every i in 0..j { precedes(items[i], items[j], before) }
  }
}

pub spec fn has_equal<T: Exact>(items: [T], item: T, before: fn(T, T) -> Bool) -> Bool {
  any other in items { are_equal(other, item, before) }
}

pub spec fn is_consistent<T: Exact>(items: [T], before: fn(T, T) -> Bool) -> Bool {
  is_strict_weak_order(items, (a, b) => precedes(a, b, before))
}

pub spec fn has_only_items_of<T: Exact>(items: [T], all: [T]) -> Bool {
  every item in items {
    any other in all { identical(other, item) }
  }
}

pub proof fn fewer_items_stay_consistent<T: Exact>(items: [T], all: [T], before: fn(T, T) -> Bool) {
  require has_only_items_of(items, all), is_consistent(all, before)
  claim is_consistent(items, before)
}
