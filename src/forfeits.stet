// Decides whose matches to ask for when a half of the bracket has nobody to send up yet. The other
// half's are usually not needed, since its leader is waiting. But if all that it has ranked are
// bound to forfeit, the matches that find their replacement can open at once.
//
// Each function here with a claim is checked against the spec of the same name in knockout.stet.
part of bracket

// `ranked` have gone up, and the halves can't meet again until one has played more matches.
fn waiting(
  field: Field,
  take ranked: List<Int>,
  left: Branch,
  right: Branch,
  at_left: Int,
  at_right: Int,
) -> Branch {
  require 0 <= at_left <= left.ranked.size and 0 <= at_right <= right.ranked.size
  claim result.order()
    == led_by(ranked, field.waiting(left.order(), right.order(), at_left, at_right))

  (lows, highs) = (front(field, left, at_left), front(field, right, at_right))
  var needed = List<Pair>()
  if are_bound_to_forfeit(field, left.ranked[at_left..], highs) { needed.extend(left.needed) }
  if are_bound_to_forfeit(field, right.ranked[at_right..], lows) { needed.extend(right.needed) }

  contenders = survivors(field, lows, highs) + survivors(field, highs, lows)
  Branch { ranked, needed, contenders }
}

// All whom a half could send up from position `at` on, as far as the first that's in the running.
fn front(field: Field, half: Branch, at: Int) -> List<Int> {
  require 0 <= at <= half.ranked.size
  claim result == field.front(half.order(), at)

  for last in at..half.ranked.size {
    invariant field.front(half.order(), at)
      == half.ranked[at..last] + field.front(half.order(), last)

    if not field.withdrawn.has(half.ranked[last]) { return half.ranked[at..last + 1] }
  }

  half.ranked[at..] + half.contenders
}

// Whether each of `numbers`, if there are any, has withdrawn and has no settled match with one of
// these opponents, so that it can't go up. A late conflict can leave it such a match.
fn are_bound_to_forfeit(field: Field, numbers: [Int], opponents: [Int]) -> Bool {
  claim result == field.are_bound_to_forfeit(numbers, opponents)

  numbers.all(number => {
    field.withdrawn.has(number)
      and not opponents.any(
        other => field.wins.has((number, other)) or field.wins.has((other, number))
      )
  })
}

// Those of `numbers` that could win a match with one of the opponents, or outlast them all.
fn survivors(field: Field, numbers: [Int], opponents: [Int]) -> List<Int> {
  claim result == field.survivors(numbers, opponents)

  if opponents.all(other => field.withdrawn.has(other)) { return numbers }

  numbers.filter(number => opponents.any(other => field.could_beat(number, other)))
}

fn Field.could_beat(self, number: Int, opponent: Int) -> Bool {
  @wins.has((number, opponent))
    or not (@wins.has((opponent, number)) or @withdrawn.has(number) or @withdrawn.has(opponent))
}
