// Lemmas for the claims about the bracket.
part of bracket

// Both lists have the same applications from `from..to`, apart from any that have withdrawn.
spec fn Field.places_alike(self, one: [Int], other: [Int], from: Int, to: Int) -> Bool {
  every number in from..to {
    @withdrawn.has(number) or one.has(number) == other.has(number)
  }
}

proof fn stays_due(field: Field, pair: Pair, was: [Int], placed: [Int], from: Int, to: Int) {
  require field.is_due(pair, was, from, to) and field.places_alike(was, placed, from, to)
  decreases to - from
  claim field.is_due(pair, placed, from, to) and from <= pair.low and pair.high < to

  middle = from + (to - from) / 2
  if pair.high < middle {
    stays_due(field, pair, was, placed, from, middle)
  } else if pair.low >= middle {
    stays_due(field, pair, was, placed, middle, to)
  }
}

// A part's matches are still due once the rest of the bracket has been merged with it.
proof fn stay_due(field: Field, part: Standing, placed: [Int], from: Int, to: Int) {
  require field.are_due(part, from, to) and field.places_alike(part.ranked, placed, from, to)
  claim every pair in part.needed {
    field.is_due(pair, placed, from, to) and from <= pair.low and pair.high < to
  } by {
    stays_due(field, pair, part.ranked, placed, from, to)
  }
}
