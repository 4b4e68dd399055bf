// A count is an `Int?`, where none means that it overflows. Such a count is greater than any
// position, which is all that a jump has to know about it.

// Whether the count is exact, or is none because the exact number doesn't fit.
pub spec fn stands_for(count: Int?, exact: Int) -> Bool {
  if count is some(known) { known == exact } else { exact > Int.max_value() }
}

pub spec fn is_count(count: Int?) -> Bool { (count else 0) >= 0 }

pub fn is_within(position: Int, count: Int?) -> Bool {
  if count is some(known) { position < known } else { true }
}

// A jump goes through groups of consecutive arrangements, with `position` counted from the start of
// the current group. Returns true if it's in this group, and otherwise counts it from the next.
pub fn lands_in(edit position: Int, group_size: Int?) -> Bool {
  if group_size is some(size) and position >= size {
    position -= size
    return false
  }

  true
}
