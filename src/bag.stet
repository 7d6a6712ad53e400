// For proofs about lists whose order doesn't matter.

// Whether `part` can be picked out of `whole`, using each item once at most.
pub spec fn is_drawn_from<T: Exact>(part: [T], whole: [T]) -> Bool {
  every item in part { part.count_of(item) <= whole.count_of(item) }
}

pub proof fn count_without<T: Exact>(items: [T], at: Int, is_counted: fn(T) -> Bool) {
  require 0 <= at < items.size
  claim items.without(at).count(is_counted) == items.count(is_counted) - Int(is_counted(items[at]))
}

pub proof fn copies_without<T: Exact>(items: [T], at: Int, item: T) {
  require 0 <= at < items.size
  claim items.without(at).count_of(item) == items.count_of(item) - Int(identical(items[at], item))
}

pub proof fn part_has_no_more_copies<T: Exact>(part: [T], whole: [T], item: T) {
  require is_drawn_from(part, whole)
  claim part.count_of(item) <= whole.count_of(item)

  count_of_identical(part, item)
}

pub proof fn part_has_no_more<T: Exact>(part: [T], whole: [T], is_counted: fn(T) -> Bool) {
  require is_drawn_from(part, whole)
  claim part.count(is_counted) <= whole.count(is_counted)
  decreases part.size

  if part.size > 0 {
    count_of_identical(part, part[0])
    count_of_identical(whole, part[0])
    if whole.find_where(item => identical(item, part[0])) is some(at) {
      prove every item in part.without(0) {
        part.without(0).count_of(item) <= whole.without(at).count_of(item)
      } by {
        part_has_no_more_copies(part, whole, item)
        copies_without(part, 0, item)
        copies_without(whole, at, item)
      }

      part_has_no_more(part.without(0), whole.without(at), is_counted)
      count_without(part, 0, is_counted)
      count_without(whole, at, is_counted)
    }
  }
}
