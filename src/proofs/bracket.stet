// Lemmas for the claims about the bracket, grouped by the claims that they serve. Those that only
// `no_match_is_needless` uses are in needed.stet.
part of bracket

// For the claims of `merge` and `shortlist` that the matches they ask for `are_due`.

// Both lists have the same applications from `from..to`, apart from any that have withdrawn.
spec fn Field.places_alike(self, one: [Int], other: [Int], from: Int, to: Int) -> Bool {
  every number in from..to {
    @withdrawn.has(number) or one.has(number) == other.has(number)
  }
}

proof fn one_match_stays_due(
  field: Field,
  pair: Pair,
  was: [Int],
  placed: [Int],
  from: Int,
  to: Int,
) {
  require field.is_due(pair, was, from, to) and field.places_alike(was, placed, from, to)
  decreases to - from
  claim field.is_due(pair, placed, from, to) and from <= pair.low and pair.high < to

  middle = from + (to - from) / 2
  if pair.high < middle {
    one_match_stays_due(field, pair, was, placed, from, middle)
  } else if pair.low >= middle {
    one_match_stays_due(field, pair, was, placed, middle, to)
  }
}

// A branch's matches are still due once the rest of the bracket has been merged with it.
proof fn all_matches_stay_due(field: Field, branch: Branch, placed: [Int], from: Int, to: Int) {
  require field.are_due(branch.needed, branch.ranked, from, to)
  claim every pair in branch.needed {
    if field.places_alike(branch.ranked, placed, from, to) {
      field.is_due(pair, placed, from, to) and from <= pair.low and pair.high < to
    }
  } by {
    one_match_stays_due(field, pair, branch.ranked, placed, from, to)
  }
}

// For `withdrawal_keeps_places` and `new_results_keep_places`, which both rest on `order_grows`.
// needed.stet uses that too, and `order_is_within`.

// Each meeting that `earlier` decides is decided the same way.
spec fn Field.builds_on(self, earlier: Field) -> Bool {
  @size == earlier.size and every low: Int {
    every high: Int {
      earlier.meeting(low, high) is :undecided or @meeting(low, high) == earlier.meeting(low, high)
    }
  }
}

// It starts as `earlier` does, and if that was complete, it's no different.
spec fn Order.goes_on_from(self, earlier: Order) -> Bool {
  earlier.ranked.is_prefix_of(@ranked) and (not earlier.needed.is_empty() or self == earlier)
}

spec fn Order.is_within(self, from: Int, to: Int) -> Bool {
  every number in @ranked { from <= number < to }
}

proof fn merged_is_within(
  field: Field,
  left: Order,
  right: Order,
  at_left: Int,
  at_right: Int,
  from: Int,
  to: Int,
) {
  require left.is_within(from, to) and right.is_within(from, to)
  decreases max(left.ranked.size - at_left, 0) + max(right.ranked.size - at_right, 0)
  claim field.merged(left, right, at_left, at_right).is_within(from, to)

  if 0 <= at_left < left.ranked.size and 0 <= at_right < right.ranked.size {
    merged_is_within(field, left, right, at_left + 1, at_right, from, to)
    merged_is_within(field, left, right, at_left, at_right + 1, from, to)
  }
}

proof fn order_is_within(field: Field, from: Int, to: Int) {
  decreases to - from
  claim field.order(from, to).is_within(from, to)

  if to - from >= 2 {
    middle = from + (to - from) / 2
    order_is_within(field, from, middle)
    order_is_within(field, middle, to)
    merged_is_within(field, field.order(from, middle), field.order(middle, to), 0, 0, from, to)
  }
}

proof fn merged_grows(
  before: Field,
  after: Field,
  left: Order,
  right: Order,
  new_left: Order,
  new_right: Order,
  at_left: Int,
  at_right: Int,
  middle: Int,
) {
  require after.builds_on(before) and new_left.goes_on_from(left) and new_right.goes_on_from(right)
  require left.is_within(1, middle) and right.is_within(middle, before.size + 1)
  require 0 <= at_left <= left.ranked.size and 0 <= at_right <= right.ranked.size
  decreases left.ranked.size - at_left + right.ranked.size - at_right
  claim after.merged(new_left, new_right, at_left, at_right)
    .goes_on_from(before.merged(left, right, at_left, at_right))

  if at_left < left.ranked.size and at_right < right.ranked.size {
    merged_grows(before, after, left, right, new_left, new_right, at_left + 1, at_right, middle)
    merged_grows(before, after, left, right, new_left, new_right, at_left, at_right + 1, middle)
  }
}

proof fn order_grows(before: Field, after: Field, from: Int, to: Int) {
  require after.builds_on(before) and 1 <= from and to <= before.size + 1
  decreases to - from
  claim after.order(from, to).goes_on_from(before.order(from, to))

  if to - from >= 2 {
    middle = from + (to - from) / 2
    order_grows(before, after, from, middle)
    order_grows(before, after, middle, to)

    // So each meeting has its lower number on the left.
    order_is_within(before, from, middle)

    // And its higher number on the right.
    order_is_within(before, middle, to)
    merged_grows(
      before,
      after,
      before.order(from, middle),
      before.order(middle, to),
      after.order(from, middle),
      after.order(middle, to),
      0,
      0,
      middle,
    )
  }
}

// For `standing_follows_from_facts`, which rests on `same_order`.

proof fn same_front(one: Field, other: Field, half: Order, at: Int) {
  require one.has_facts_of(other)
  decreases half.ranked.size - at
  claim one.front(half, at) == other.front(half, at)

  if 0 <= at < half.ranked.size { same_front(one, other, half, at + 1) }
}

proof fn same_survivors(one: Field, other: Field, numbers: [Int], opponents: [Int]) {
  require one.has_facts_of(other)
  claim one.survivors(numbers, opponents) == other.survivors(numbers, opponents)

  if numbers.size > 0 {
    same_survivors(one, other, numbers[..numbers.size - 1], opponents)
  }
}

proof fn same_merged(
  one: Field,
  other: Field,
  left: Order,
  right: Order,
  at_left: Int,
  at_right: Int,
) {
  require one.has_facts_of(other)
  decreases max(left.ranked.size - at_left, 0) + max(right.ranked.size - at_right, 0)
  claim one.merged(left, right, at_left, at_right) == other.merged(left, right, at_left, at_right)

  if 0 <= at_left < left.ranked.size and 0 <= at_right < right.ranked.size {
    same_merged(one, other, left, right, at_left + 1, at_right)
    same_merged(one, other, left, right, at_left, at_right + 1)
  } else {
    same_front(one, other, left, at_left)
    same_front(one, other, right, at_right)
    same_survivors(one, other, one.front(left, at_left), one.front(right, at_right))
    same_survivors(one, other, one.front(right, at_right), one.front(left, at_left))
  }
}

proof fn same_order(one: Field, other: Field, from: Int, to: Int) {
  require one.has_facts_of(other)
  decreases to - from
  claim one.order(from, to) == other.order(from, to)

  if to - from >= 2 {
    middle = from + (to - from) / 2
    same_order(one, other, from, middle)
    same_order(one, other, middle, to)
    same_merged(one, other, one.order(from, middle), one.order(middle, to), 0, 0)
  }
}

// For each public proof in knockout.stet, to get from an order to its places.

proof fn same_running(one: Field, other: Field, numbers: [Int]) {
  require every number: Int { one.withdrawn.get(number) == other.withdrawn.get(number) }
  claim one.running(numbers) == other.running(numbers)

  if numbers.size > 0 { same_running(one, other, numbers[..numbers.size - 1]) }
}

proof fn running_without(before: Field, after: Field, number: Int, numbers: [Int]) {
  require is_withdrawal(before, after, number)
  claim after.running(numbers) == before.running(numbers).filter(placed => placed != number)

  if numbers.size > 0 {
    running_without(before, after, number, numbers[..numbers.size - 1])
  }
}
