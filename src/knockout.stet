// A slow definition of the bracket, which is never built. `shortlist` is proved to agree with it,
// so that other claims can name a field's standing, and compare the standings of two fields.
part of bracket

type Meeting = low_wins | high_wins | low_forfeits | high_forfeits | undecided

spec fn Field.meeting(self, low: Int, high: Int) -> Meeting {
  if @wins.has((low, high)) { return :low_wins }
  if @wins.has((high, low)) { return :high_wins }

  match (@withdrawn.get(low), @withdrawn.get(high)) {
    (none, none) => :undecided
    (some(_), none) => :low_forfeits
    (none, some(_)) => :high_forfeits
    (some(low_turn), some(high_turn)) => if low_turn <= high_turn {
      :low_forfeits
    } else {
      :high_forfeits
    }
  }
}

// A Branch for specs, whose lists have no limit on their size.
spec data Order { ranked: List<Int>, needed: List<Pair>, contenders: List<Int> }

spec fn Branch.order(self) -> Order {
  Order { ranked: @ranked, needed: @needed, contenders: @contenders }
}

// What two halves send up, from these positions in their orders on.
spec fn Field.merged(self, left: Order, right: Order, at_left: Int, at_right: Int) -> Order {
  decreases max(left.ranked.size - at_left, 0) + max(right.ranked.size - at_right, 0)

  match (left.ranked.get(at_left), right.ranked.get(at_right)) {
    (some(low), some(high)) => match @meeting(low, high) {
      :low_wins => led_by([low], @merged(left, right, at_left + 1, at_right))
      :high_wins => led_by([high], @merged(left, right, at_left, at_right + 1))
      :low_forfeits => @merged(left, right, at_left + 1, at_right)
      :high_forfeits => @merged(left, right, at_left, at_right + 1)
      :undecided => Order {
        ranked: [],
        needed: if 0 < low < high <= @size { [Pair { low, high }] } else { [] },
        contenders: [low, high],
      }
    }
    (none, _) if left.needed.is_empty() => Order { ..right, ranked: right.rest(at_right) }
    (_, none) if right.needed.is_empty() => Order { ..left, ranked: left.rest(at_left) }
    else => @waiting(left, right, at_left, at_right)
  }
}

spec fn Order.rest(self, at: Int) -> [Int] {
  if 0 <= at <= @ranked.size { @ranked[at..] } else { [] }
}

// At least one half has run out, and has matches to play.
spec fn Field.waiting(self, left: Order, right: Order, at_left: Int, at_right: Int) -> Order {
  (lows, highs) = (@front(left, at_left), @front(right, at_right))
  Order {
    ranked: [],
    needed: (if @are_bound_to_forfeit(left.rest(at_left), highs) { left.needed } else { [] })
      + (if @are_bound_to_forfeit(right.rest(at_right), lows) { right.needed } else { [] }),
    contenders: @survivors(lows, highs) + @survivors(highs, lows),
  }
}

spec fn Field.front(self, half: Order, at: Int) -> [Int] {
  decreases half.ranked.size - at

  number = half.ranked.get(at) else return half.contenders
  if @withdrawn.has(number) { [number] + @front(half, at + 1) } else { [number] }
}

spec fn Field.are_bound_to_forfeit(self, numbers: [Int], opponents: [Int]) -> Bool {
  every number in numbers {
    @withdrawn.has(number)
      and every other in opponents { @meeting(number, other) is :low_forfeits | :high_forfeits }
  }
}

spec fn Field.all_withdrew(self, numbers: [Int]) -> Bool {
  every number in numbers { @withdrawn.has(number) }
}

spec fn Field.survivors(self, numbers: [Int], opponents: [Int]) -> [Int] {
  if @all_withdrew(opponents) { return numbers }

  numbers.filter(
    number => opponents.any(other => @meeting(number, other) is :low_wins | :undecided)
  )
}

spec fn led_by(first: [Int], rest: Order) -> Order { Order { ..rest, ranked: first + rest.ranked } }

spec fn Field.order(self, from: Int, to: Int) -> Order {
  decreases to - from

  if to - from < 2 {
    return Order { ranked: range_list(from, to), needed: [], contenders: [] }
  }

  middle = from + (to - from) / 2
  @merged(@order(from, middle), @order(middle, to), 0, 0)
}

spec fn Field.running(self, numbers: [Int]) -> [Int] {
  numbers.filter(number => not @withdrawn.has(number))
}

// The places that are decided, up to `length` of them.
pub spec fn Field.places(self, length: Int) -> [Int] {
  all = @running(@order(1, @size + 1).ranked)
  if all.size > length >= 0 { all[..length] } else { all }
}

// The matches that the next place is waiting for.
pub spec fn Field.needs(self, length: Int) -> [Pair] {
  if @places(length).size == length { [] } else { @order(1, @size + 1).needed }
}

// The two have the same applications, withdrawals and wins, in whatever order those are kept.
pub spec fn Field.has_facts_of(self, other: Field) -> Bool {
  @size == other.size
    and (every number: Int { @withdrawn.get(number) == other.withdrawn.get(number) })
    and every win: (Int, Int) { @wins.has(win) == other.wins.has(win) }
}

pub proof fn standing_follows_from_facts(one: Field, other: Field, length: Int) {
  require one.has_facts_of(other)
  claim one.places(length) == other.places(length) and one.needs(length) == other.needs(length)

  same_order(one, other, 1, one.size + 1)
  same_running(one, other, one.order(1, one.size + 1).ranked)
}

// `after` is `before` once `number` has withdrawn, later than any other.
pub spec fn is_withdrawal(before: Field, after: Field, number: Int) -> Bool {
  after.size == before.size
    and (every win: (Int, Int) { after.wins.has(win) == before.wins.has(win) })
    and (every other: Int {
      other == number or after.withdrawn.get(other) == before.withdrawn.get(other)
    })
    and not before.withdrawn.has(number)
    and after.withdrawn.get(number) is some(turn)
    and every _, earlier in before.withdrawn { earlier < turn }
}

pub proof fn withdrawal_keeps_places(before: Field, after: Field, number: Int, length: Size) {
  require is_withdrawal(before, after, number)

  // Everyone else who had a place still has one, in the same order and ahead of any newcomer.
  claim before.places(length).filter(placed => placed != number).is_prefix_of(after.places(length))

  // A finished shortlist that it wasn't on stays as it was, and asks for no match.
  claim if before.needs(length).is_empty() and not before.places(length).has(number) {
    after.places(length) == before.places(length) and after.needs(length).is_empty()
  }

  order_grows(before, after, 1, before.size + 1)
  spec was = before.order(1, before.size + 1).ranked
  spec places = before.places(length)
  running_without(before, after, number, was)

  // The places are the first of those who were in the running.
  prove before.running(was) == places + before.running(was)[places.size..]
  prove if not places.has(number) { places.filter(placed => placed != number) == places }
}

// A shortlist of any length has the places that it had, and if it was finished, it still is.
pub spec fn Field.keeps_places_of(self, earlier: Field) -> Bool {
  every length: Size {
    earlier.places(length).is_prefix_of(@places(length))
      and (not earlier.needs(length).is_empty()
        or (@places(length) == earlier.places(length) and @needs(length).is_empty()))
  }
}

// `after` is `before` with more results, each in a match that was neither settled nor forfeited.
pub spec fn adds_results(before: Field, after: Field) -> Bool {
  after.size == before.size
    and (every number: Int { after.withdrawn.get(number) == before.withdrawn.get(number) })
    and (every win in before.wins { after.wins.has(win) })
    and every win in after.wins {
      before.wins.has(win) or before.meeting(win.0, win.1) is :undecided
    }
}

pub proof fn new_results_keep_places(before: Field, after: Field) {
  require adds_results(before, after)
  claim after.keeps_places_of(before)

  order_grows(before, after, 1, before.size + 1)
  same_running(before, after, before.order(1, before.size + 1).ranked)
}

// However the other matches go, no further place is given until one that was asked for is played.
pub proof fn no_match_is_needless(before: Field, after: Field, pair: Pair, length: Size) {
  require before.needs(length).has(pair) and adds_results(before, after)
  require not after.wins.has((pair.low, pair.high)) and not after.wins.has((pair.high, pair.low))
  claim after.places(length) == before.places(length) and after.needs(length).has(pair)

  order_stalls(before, after, pair, 1, before.size + 1)
  same_running(before, after, before.order(1, before.size + 1).ranked)
}
