// The knockout tournament. Nothing about it is stored: the places, and the matches that have to be
// played next, are worked out from the comparisons that are settled.
//
// Each half of a bracket sends up its applications one at a time, best first, and the two halves'
// best meet in a match. Once a winner has gone up, the next one from its half takes its seat. So a
// later place replays only the matches on the last winner's path.
part forfeits, knockout, proofs/bracket, proofs/needed

pub data Field {
  size: Size,                // The applications are numbered from 1 to this.
  withdrawn: Map<Int, Int>,  // For each that has withdrawn, how many had done so before it.
  wins: Set<(Int, Int)>,     // Each is a winner and a loser.
}

// Whether `number` forfeits an unsettled match. If both have withdrawn, the first to go has already
// forfeited it, and later matches may rest on that.
fn Field.forfeits(self, number: Int, opponent: Int) -> Bool {
  turn = @withdrawn.get(number) else return false
  opponents_turn = @withdrawn.get(opponent) else return true
  turn <= opponents_turn
}

// Two applications that meet in a match.
pub data Pair { low: Int, high: Int } where low < high
pub Pair is Ordered

pub fn Pair.of(one: Int, other: Int) -> Pair? {
  if one == other { none } else { Pair { low: min(one, other), high: max(one, other) } }
}

pub fn Pair.has(self, number: Int) -> Bool { @low == number or @high == number }

// The places that are decided, and the matches that the next one is waiting for.
pub data Standing { ranked: List<Int>, needed: List<Pair> }

// How far a part of the bracket has got.
data Branch {
  ranked: List<Int>,   // Those that it has sent up, best first. Some may have withdrawn.
  needed: List<Pair>,  // It can send up no more until these are settled.

  // All who could follow `ranked`, up to and including the first that's still in the running. Only
  // forfeits.stet needs them.
  contenders: List<Int> = [],
}

// Any way of scoring the applications. The claims below hold for all of them at once.
pub spec fn score(scores: [Int], number: Int) -> Int { scores.get(number) else 0 }

// No settled match was won by the side with the lower score.
pub spec fn Field.agrees_with(self, scores: [Int]) -> Bool {
  every win in @wins { score(scores, win.0) >= score(scores, win.1) }
}

pub spec fn is_descending(ranked: [Int], scores: [Int]) -> Bool {
  every i in 0..ranked.size {
    every j in i..ranked.size { score(scores, ranked[i]) >= score(scores, ranked[j]) }
  }
}

// Nobody in `from..to` who is still in the running was left out in favor of a lower score.
spec fn Field.passes_nobody_over(self, ranked: [Int], from: Int, to: Int, scores: [Int]) -> Bool {
  every number in from..to {
    if not @withdrawn.has(number) and not ranked.has(number) {
      every placed in ranked { score(scores, placed) >= score(scores, number) }
    }
  }
}

spec fn Field.is_all_ranked(self, ranked: [Int], from: Int, to: Int) -> Bool {
  every number in from..to { @withdrawn.has(number) or ranked.has(number) }
}

pub spec fn has_each_once(ranked: [Int], from: Int, to: Int) -> Bool {
  (every number in ranked { from <= number < to }) and every i in 0..ranked.size {
    every j in i + 1..ranked.size { ranked[i] != ranked[j] }
  }
}

spec fn Field.are_playable(self, pairs: [Pair]) -> Bool {
  every pair in pairs {
    1 <= pair.low
      and pair.high <= @size
      and not @withdrawn.has(pair.low)
      and not @withdrawn.has(pair.high)
      and not @wins.has((pair.low, pair.high))
      and not @wins.has((pair.high, pair.low))
  }
}

// What's true of the branch that has the applications in `from..to`.
spec fn Field.is_branch_of(self, branch: Branch, from: Int, to: Int) -> Bool {
  has_each_once(branch.ranked, from, to)
    and @are_playable(branch.needed)
    and (branch.needed.size > 0 or @is_all_ranked(branch.ranked, from, to))
}

spec fn Field.is_on_merit(self, ranked: [Int], from: Int, to: Int) -> Bool {
  every scores: List<Int> {
    if @agrees_with(scores) {
      is_descending(ranked, scores) and @passes_nobody_over(ranked, from, to, scores)
    }
  }
}

// `number` is still after a place, and a chain of settled wins leads from it to everyone else in
// `from..to` who is.
spec fn Field.leads(self, number: Int, placed: [Int], from: Int, to: Int) -> Bool {
  from <= number < to
    and not @withdrawn.has(number)
    and not placed.has(number)
    and every scores: List<Int> {
      if @agrees_with(scores) {
        every other in from..to {
          @withdrawn.has(other)
            or placed.has(other)
            or score(scores, number) >= score(scores, other)
        }
      }
    }
}

// The pair lead the two halves of `from..to`, or of a part of the bracket inside it. So a knockout
// among those who have no place can't do without their match.
spec fn Field.is_due(self, pair: Pair, placed: [Int], from: Int, to: Int) -> Bool {
  decreases to - from

  if to - from < 2 { return false }

  middle = from + (to - from) / 2
  if pair.high < middle { return @is_due(pair, placed, from, middle) }
  if pair.low >= middle { return @is_due(pair, placed, middle, to) }

  @leads(pair.low, placed, from, middle) and @leads(pair.high, placed, middle, to)
}

spec fn Field.are_due(self, pairs: [Pair], placed: [Int], from: Int, to: Int) -> Bool {
  every pair in pairs { @is_due(pair, placed, from, to) }
}

// The first `length` places. It's finished when it needs no match.
pub fn shortlist(field: Field, length: Size) -> Standing {
  claim result.ranked == field.places(length) and result.needed == field.needs(length)
  claim result.ranked.size <= length and has_each_once(result.ranked, 1, field.size + 1)
  claim every number in result.ranked { not field.withdrawn.has(number) }
  claim field.is_on_merit(result.ranked, 1, field.size + 1)

  // It asks for no match that's settled or has a withdrawn side, and for none once it's full.
  claim field.are_playable(result.needed)
  claim if result.ranked.size == length { result.needed.is_empty() }

  // Each match that it asks for is between the leaders of two halves of the bracket.
  claim field.are_due(result.needed, result.ranked, 1, field.size + 1)

  // It doesn't stop early.
  claim if result.needed.is_empty() {
    result.ranked.size == length or field.is_all_ranked(result.ranked, 1, field.size + 1)
  }

  whole = play(field, 1, field.size + 1)
  places = whole.ranked.filter(number => not field.withdrawn.has(number))
  if places.size >= length { return Standing { ranked: places[..length], needed: [] } }

  proof all_matches_stay_due(field, whole, places, 1, field.size + 1)
  Standing { ranked: places, needed: whole.needed }
}

// Ranks the applications in `from..to`. A withdrawn one keeps its seat for as long as its matches
// are settled, so that its leaving doesn't undo what was decided through it.
fn play(field: Field, from: Int, to: Int) -> Branch {
  require 1 <= from <= to <= field.size + 1
  decreases to - from
  claim terminates
  claim result.order() == field.order(from, to)
  claim field.is_branch_of(result, from, to)
  claim field.is_on_merit(result.ranked, from, to)
  claim field.are_due(result.needed, result.ranked, from, to)

  if to == from { return Branch { ranked: [], needed: [] } }
  if to - from == 1 { return Branch { ranked: [from], needed: [] } }

  middle = from + (to - from) / 2

  // allow(deep-input): each call halves the range
  merge(field, play(field, from, middle), play(field, middle, to), from, middle, to)
}

// `left` is the branch of `from..middle`, and `right` is that of `middle..to`.
fn merge(field: Field, left: Branch, right: Branch, from: Int, middle: Int, to: Int) -> Branch {
  require 1 <= from <= middle <= to <= field.size + 1
  proved require field.is_branch_of(left, from, middle) and field.is_branch_of(right, middle, to)
  proved require field.is_on_merit(left.ranked, from, middle)
    and field.is_on_merit(right.ranked, middle, to)
  proved require to - from >= 2 and middle == from + (to - from) / 2
  proved require field.are_due(left.needed, left.ranked, from, middle)
    and field.are_due(right.needed, right.ranked, middle, to)
  claim result.order() == field.merged(left.order(), right.order(), 0, 0)
  claim field.is_branch_of(result, from, to)
  claim field.is_on_merit(result.ranked, from, to)
  claim field.are_due(result.needed, result.ranked, from, to)

  (ranked, at_left, at_right) = play_meetings(field, left, right, from, middle, to)
  if left.ranked.get(at_left) is some(low) and right.ranked.get(at_right) is some(high) {
    prove field.leads(low, ranked, from, middle) and field.leads(high, ranked, middle, to)
    return Branch { ranked, needed: [Pair { low, high }], contenders: [low, high] }
  }

  if left.has_nobody_from(at_left) {
    proof all_matches_stay_due(field, right, ranked + right.ranked[at_right..], middle, to)
    return unopposed(ranked, right, at_right)
  }

  if right.has_nobody_from(at_right) {
    proof all_matches_stay_due(field, left, ranked + left.ranked[at_left..], from, middle)
    return unopposed(ranked, left, at_left)
  }

  proof all_matches_stay_due(field, left, ranked, from, middle)
  proof all_matches_stay_due(field, right, ranked, middle, to)
  waiting(field, ranked, left, right, at_left, at_right)
}

// Has the halves' leaders meet, until a half runs out or a match has yet to be settled. Returns the
// winners in order, and the position that each half has got to.
fn play_meetings(
  field: Field,
  left: Branch,
  right: Branch,
  from: Int,
  middle: Int,
  to: Int,
) -> (List<Int>, Size, Size) {
  proved require 1 <= from <= middle <= to <= field.size + 1
  proved require field.is_branch_of(left, from, middle) and field.is_branch_of(right, middle, to)
  proved require field.is_on_merit(left.ranked, from, middle)
    and field.is_on_merit(right.ranked, middle, to)
  claim field.has_merged(left, right, result.0, result.1, result.2, from, to)
  claim if left.ranked.get(result.1) is some(low) and right.ranked.get(result.2) is some(high) {
    field.meeting(low, high) is :undecided
  }

  var ranked = List<Int>(), at_left = 0, at_right = 0
  while at_left < left.ranked.size and at_right < right.ranked.size {
    invariant field.has_merged(left, right, ranked, at_left, at_right, from, to)

    (low, high) = (left.ranked[at_left], right.ranked[at_right])
    if field.wins.has((low, high)) {
      ranked.push(low)
      at_left += 1
    } else if field.wins.has((high, low)) {
      ranked.push(high)
      at_right += 1
    } else if field.forfeits(low, high) {
      at_left += 1
    } else if field.forfeits(high, low) {
      at_right += 1
    } else {
      break
    }
  }

  (ranked, at_left, at_right)
}

// `ranked` is what comes of the halves' meetings before these positions.
spec fn Field.has_merged(
  self,
  left: Branch,
  right: Branch,
  ranked: [Int],
  at_left: Int,
  at_right: Int,
  from: Int,
  to: Int,
) -> Bool {
  @merged(left.order(), right.order(), 0, 0)
      == led_by(ranked, @merged(left.order(), right.order(), at_left, at_right))
    and has_each_once(ranked, from, to)
    and @is_on_merit(ranked, from, to)
    and (every placed in ranked { left.ranked.has(placed) or right.ranked.has(placed) })
    and @has_drawn(ranked, left.ranked, at_left)
    and @has_drawn(ranked, right.ranked, at_right)
}

// Those of a half before position `at` are in `ranked`, unless they withdrew. The rest aren't in
// it, and are no better than any that are.
spec fn Field.has_drawn(self, ranked: [Int], half: [Int], at: Int) -> Bool {
  0 <= at <= half.size
    and (every i in 0..at { @withdrawn.has(half[i]) or ranked.has(half[i]) })
    and (every i in at..half.size { not ranked.has(half[i]) })
    and every scores: List<Int> {
      if @agrees_with(scores) {
        every placed in ranked {
          every i in at..half.size { score(scores, placed) >= score(scores, half[i]) }
        }
      }
    }
}

// It has nobody to send up from position `at` on, and no match that could give it more.
fn Branch.has_nobody_from(self, at: Int) -> Bool { at == @ranked.size and @needed.is_empty() }

// The rest of a half goes up after `ranked`, since the other has nobody left.
fn unopposed(take ranked: List<Int>, half: Branch, at: Int) -> Branch {
  require 0 <= at <= half.ranked.size

  Branch { ..half, ranked: ranked + half.ranked[at..] }
}
