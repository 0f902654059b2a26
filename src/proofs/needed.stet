// Lemmas for `no_match_is_needless`. New results only ever narrow down who could come up next, so
// an application that was bound to forfeit stays so.
part of bracket

// Nobody new is among `these`, and if anyone was in the running, someone still is.
spec fn Field.narrows(self, these: [Int], earlier: [Int]) -> Bool {
  (every number in these { earlier.has(number) })
    and (not @all_withdrew(these) or @all_withdrew(earlier))
}

// `later` goes on with some of `earlier`'s contenders, or if that waited for the pair, it still
// does.
spec fn Field.bears_out(self, later: Order, earlier: Order, pair: Pair) -> Bool {
  @narrows(@front(later, earlier.ranked.size), earlier.contenders)
    and (not earlier.needed.has(pair)
      or (later.ranked == earlier.ranked and later.needed.has(pair)))
}

// One of its contenders is in the running exactly when it has a match to play.
spec fn Field.has_contenders(self, order: Order) -> Bool {
  order.needed.is_empty() == @all_withdrew(order.contenders)
}

spec fn Field.survives(self, number: Int, numbers: [Int], opponents: [Int]) -> Bool {
  numbers.has(number)
    and (@all_withdrew(opponents)
      or any other in opponents { @meeting(number, other) is :low_wins | :undecided })
}

// `these` could be what goes up when some of `lows` meet some of `highs`.
spec fn Field.come_from(self, these: [Int], lows: [Int], highs: [Int]) -> Bool {
  (every number in these {
    @survives(number, lows, highs) or @survives(number, highs, lows)
  }) and (not @all_withdrew(these) or (@all_withdrew(lows) and @all_withdrew(highs)))
}

// The half can send nobody past these opponents until the pair have played.
spec fn Field.awaits(self, half: Order, at: Int, pair: Pair, opponents: [Int]) -> Bool {
  half.needed.has(pair)
    and @are_bound_to_forfeit(half.rest(at), opponents)
    and (at == half.ranked.size or not @all_withdrew(opponents))
}

proof fn who_survives(field: Field, numbers: [Int], opponents: [Int]) {
  claim every number: Int {
    field.survivors(numbers, opponents).has(number) == field.survives(number, numbers, opponents)
  }
}

proof fn survivors_come_from(field: Field, lows: [Int], highs: [Int]) {
  claim field.come_from(field.survivors(lows, highs) + field.survivors(highs, lows), lows, highs)
}

proof fn merged_has_contenders(
  field: Field,
  left: Order,
  right: Order,
  at_left: Int,
  at_right: Int,
  middle: Int,
) {
  require field.has_contenders(left) and field.has_contenders(right)
  require left.is_within(1, middle) and right.is_within(middle, field.size + 1)
  require 0 <= at_left <= left.ranked.size and 0 <= at_right <= right.ranked.size
  decreases left.ranked.size - at_left + right.ranked.size - at_right
  claim field.has_contenders(field.merged(left, right, at_left, at_right))

  if at_left < left.ranked.size and at_right < right.ranked.size {
    merged_has_contenders(field, left, right, at_left + 1, at_right, middle)
    merged_has_contenders(field, left, right, at_left, at_right + 1, middle)
  } else {
    survivors_come_from(field, field.front(left, at_left), field.front(right, at_right))
  }
}

proof fn order_has_contenders(field: Field, from: Int, to: Int) {
  require 1 <= from and to <= field.size + 1
  decreases to - from
  claim field.has_contenders(field.order(from, to))

  if to - from >= 2 {
    middle = from + (to - from) / 2
    order_has_contenders(field, from, middle)
    order_has_contenders(field, middle, to)

    // With the same of the other half, each meeting has its lower number on the left.
    order_is_within(field, from, middle)
    merged_has_contenders(field, field.order(from, middle), field.order(middle, to), 0, 0, middle)
  }
}

proof fn front_of_same_rest(field: Field, one: Order, at: Int, other: Order, other_at: Int) {
  require at >= 0 and other_at >= 0
  require one.rest(at) == other.rest(other_at) and one.contenders == other.contenders
  decreases one.ranked.size - at
  claim field.front(one, at) == field.front(other, other_at)

  if at < one.ranked.size { front_of_same_rest(field, one, at + 1, other, other_at + 1) }
}

// What a merge sends up first comes from what its halves do.
proof fn merged_front(field: Field, left: Order, right: Order, at_left: Int, at_right: Int) {
  require field.has_contenders(left) and field.has_contenders(right)
  require 0 <= at_left <= left.ranked.size and 0 <= at_right <= right.ranked.size
  decreases left.ranked.size - at_left + right.ranked.size - at_right
  claim field.come_from(
    field.front(field.merged(left, right, at_left, at_right), 0),
    field.front(left, at_left),
    field.front(right, at_right),
  )

  spec whole = field.merged(left, right, at_left, at_right)
  if at_left < left.ranked.size and at_right < right.ranked.size {
    merged_front(field, left, right, at_left + 1, at_right)
    merged_front(field, left, right, at_left, at_right + 1)
    match field.meeting(left.ranked[at_left], right.ranked[at_right]) {
      :low_wins =>
        front_of_same_rest(field, whole, 1, field.merged(left, right, at_left + 1, at_right), 0)
      :high_wins =>
        front_of_same_rest(field, whole, 1, field.merged(left, right, at_left, at_right + 1), 0)
      else => {}
    }
  } else if at_left == left.ranked.size and left.needed.is_empty() {
    front_of_same_rest(field, whole, 0, right, at_right)
  } else if at_right == right.ranked.size and right.needed.is_empty() {
    front_of_same_rest(field, whole, 0, left, at_left)
  } else {
    survivors_come_from(field, field.front(left, at_left), field.front(right, at_right))
  }
}

proof fn front_narrows(before: Field, after: Field, was: Order, half: Order, at: Int) {
  require adds_results(before, after) and was.ranked.is_prefix_of(half.ranked)
  require after.narrows(after.front(half, was.ranked.size), was.contenders)
  require 0 <= at <= was.ranked.size
  decreases was.ranked.size - at
  claim after.narrows(after.front(half, at), before.front(was, at))

  if at < was.ranked.size { front_narrows(before, after, was, half, at + 1) }
}

proof fn survivors_narrow(
  before: Field,
  after: Field,
  these: [Int],
  lows: [Int],
  highs: [Int],
  new_lows: [Int],
  new_highs: [Int],
) {
  require adds_results(before, after) and after.come_from(these, new_lows, new_highs)
  require after.narrows(new_lows, lows) and after.narrows(new_highs, highs)
  claim after.narrows(these, before.survivors(lows, highs) + before.survivors(highs, lows))

  who_survives(before, lows, highs)
  who_survives(before, highs, lows)
  prove every number in these {
    before.survives(number, lows, highs) or before.survives(number, highs, lows)
  }
}

// A half whose rest are bound to forfeit sends nobody up, and so the merge waits for its match.
proof fn forfeits_stall(
  field: Field,
  pair: Pair,
  left: Order,
  right: Order,
  at_left: Int,
  at_right: Int,
) {
  require field.has_contenders(left) and field.has_contenders(right)
  require 0 <= at_left <= left.ranked.size and 0 <= at_right <= right.ranked.size
  decreases left.ranked.size - at_left + right.ranked.size - at_right
  claim if field.awaits(left, at_left, pair, field.front(right, at_right))
      or field.awaits(right, at_right, pair, field.front(left, at_left)) {
    whole = field.merged(left, right, at_left, at_right)
    whole.ranked.is_empty() and whole.needed.has(pair)
  }

  if at_left < left.ranked.size and at_right < right.ranked.size {
    forfeits_stall(field, pair, left, right, at_left + 1, at_right)
    forfeits_stall(field, pair, left, right, at_left, at_right + 1)
  }
}

proof fn still_awaits(
  before: Field,
  after: Field,
  pair: Pair,
  was: Order,
  half: Order,
  at: Int,
  opponents: [Int],
  new_opponents: [Int],
) {
  require adds_results(before, after) and after.bears_out(half, was, pair)
  require after.narrows(new_opponents, opponents)
  claim if before.awaits(was, at, pair, opponents) { after.awaits(half, at, pair, new_opponents) }
}

proof fn merged_stalls(
  before: Field,
  after: Field,
  pair: Pair,
  left: Order,
  right: Order,
  new_left: Order,
  new_right: Order,
  at_left: Int,
  at_right: Int,
) {
  require adds_results(before, after)
  require not after.wins.has((pair.low, pair.high)) and not after.wins.has((pair.high, pair.low))
  require new_left.goes_on_from(left) and new_right.goes_on_from(right)
  require before.has_contenders(left) and before.has_contenders(right)
  require after.has_contenders(new_left) and after.has_contenders(new_right)
  require after.bears_out(new_left, left, pair) and after.bears_out(new_right, right, pair)
  require 0 <= at_left <= left.ranked.size and 0 <= at_right <= right.ranked.size
  decreases left.ranked.size - at_left + right.ranked.size - at_right
  claim after.bears_out(
    after.merged(new_left, new_right, at_left, at_right),
    before.merged(left, right, at_left, at_right),
    pair,
  )

  spec was = before.merged(left, right, at_left, at_right)
  spec whole = after.merged(new_left, new_right, at_left, at_right)
  if at_left < left.ranked.size and at_right < right.ranked.size {
    spec meeting = before.meeting(left.ranked[at_left], right.ranked[at_right])
    if meeting is :undecided { return }

    (next_left, next_right) = if meeting is :low_wins | :low_forfeits {
      (at_left + 1, at_right)
    } else {
      (at_left, at_right + 1)
    }

    merged_stalls(before, after, pair, left, right, new_left, new_right, next_left, next_right)
    if meeting is :low_wins | :high_wins {
      spec rest = after.merged(new_left, new_right, next_left, next_right)
      front_of_same_rest(after, whole, was.ranked.size, rest, was.ranked.size - 1)
    }
  } else if at_left == left.ranked.size and left.needed.is_empty() {
    front_of_same_rest(after, whole, was.ranked.size, new_right, right.ranked.size)
  } else if at_right == right.ranked.size and right.needed.is_empty() {
    front_of_same_rest(after, whole, was.ranked.size, new_left, left.ranked.size)
  } else {
    (lows, highs) = (before.front(left, at_left), before.front(right, at_right))
    (new_lows, new_highs) = (after.front(new_left, at_left), after.front(new_right, at_right))
    front_narrows(before, after, left, new_left, at_left)
    front_narrows(before, after, right, new_right, at_right)
    merged_front(after, new_left, new_right, at_left, at_right)
    survivors_narrow(before, after, after.front(whole, 0), lows, highs, new_lows, new_highs)
    if was.needed.has(pair) {
      prove before.awaits(left, at_left, pair, highs) or before.awaits(right, at_right, pair, lows)
      still_awaits(before, after, pair, left, new_left, at_left, highs, new_highs)
      still_awaits(before, after, pair, right, new_right, at_right, lows, new_lows)
      forfeits_stall(after, pair, new_left, new_right, at_left, at_right)
      prove whole.ranked.is_empty() and whole.needed.has(pair)
    }
  }
}

proof fn order_stalls(before: Field, after: Field, pair: Pair, from: Int, to: Int) {
  require adds_results(before, after) and 1 <= from and to <= before.size + 1
  require not after.wins.has((pair.low, pair.high)) and not after.wins.has((pair.high, pair.low))
  decreases to - from
  claim after.bears_out(after.order(from, to), before.order(from, to), pair)

  if to - from < 2 { return }

  middle = from + (to - from) / 2
  order_stalls(before, after, pair, from, middle)
  order_stalls(before, after, pair, middle, to)

  // The prover also uses these two for the other half, and the second for `after`.
  order_grows(before, after, from, middle)
  order_has_contenders(before, from, middle)

  (left, right) = (before.order(from, middle), before.order(middle, to))
  (new_left, new_right) = (after.order(from, middle), after.order(middle, to))
  merged_stalls(before, after, pair, left, right, new_left, new_right, 0, 0)
}
