// For proofs about lists whose order doesn't matter.

// Whether `part` can be picked out of `whole`, using each item once at most.
pub spec fn is_drawn_from<T: Exact>(part: [T], whole: [T]) -> Bool {
  every item in part { part.count_of(item) <= whole.count_of(item) }
}

pub proof fn count_without<T: Exact>(items: [T], at: Int, is_counted: fn(T) -> Bool) {
  require 0 <= at < items.size
  claim items.without(at).count(is_counted) == items.count(is_counted) - Int(is_counted(items[at]))
}

pub proof fn part_has_no_more<T: Exact>(part: [T], whole: [T], is_counted: fn(T) -> Bool) {
  require is_drawn_from(part, whole)
  claim part.count(is_counted) <= whole.count(is_counted)
  decreases part.size

  if part.size > 0 {
    if whole.find_where(item => identical(item, part[0])) is some(at) {
      part_has_no_more(part.without(0), whole.without(at), is_counted)
    }
  }
}
