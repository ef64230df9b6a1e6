// Rounds a divided count of eggs. Each count of one or more becomes the nearest whole number, and
// each smaller one is rounded as usual. If those don't add up, the parts give way to the total.
part of rounding

// True if the total and each part are whole, or less than one.
spec fn Rounded.has_egg_counts(self) -> Bool {
  tolerance.is_egg_count(@amount_of(@steps))
    and every part in @parts { tolerance.is_egg_count(@amount_of(part)) }
}

// True if no part is lost, and one that has no share of this total or of a range's spread is empty.
spec fn Rounded.keeps_parts_of(self, division: Division, spread: Division) -> Bool {
  @parts.size == division.portions.size + 1 and every at, part in @parts {
    if division.share_at(at).top > 0 {
      @amount_of(part).top > 0 or @amount_of(@steps).top == 0
    } else {
      @amount_of(part).top == 0 or spread.share_at(at).top > 0
    }
  }
}

// True if a cook may be shown these counts for that many eggs, their portions and what's left.
pub spec fn Rounded.is_fair_for_eggs(self, division: Division, total: Ratio) -> Bool {
  tolerance.is_fair_for_eggs(@amount_of(@steps), total)
    and @has_egg_counts()
    and @keeps_parts_of(division, division)
}

// `usual` is how a count of anything else would be rounded.
pub fn for_eggs(usual: Rounded, division: Division, total: Fraction) -> Rounded {
  claim if total.value().is_below(ratio(1, 1)) { result == usual }
  claim if usual.is_fair_for(division, total.value(), units.item) {
    result.is_fair_for_eggs(division, total.value())
  }

  eggs = egg_total(usual.total(), total)
  rounded = if is_under_one(total) {
    copy usual
  } else {
    Rounded.of(share_out(eggs.top, exact_parts(division, total), usual))
  }

  if rounded.total() != eggs
      or not rounded.check_egg_counts()
      or not rounded.check_parts(division, division) {
    panic("whole eggs can always be shared out")
  }

  rounded
}

fn egg_total(usual: Fraction, exact: Fraction) -> Fraction {
  claim if is_fair(usual.value(), exact.value(), units.item) {
    tolerance.is_fair_for_eggs(result.value(), exact.value())
  }

  if is_under_one(exact) { return usual }

  eggs = nearest(exact.top, exact.bottom)
  proof ratios.nearest_of(eggs.value(), exact.top.value(), exact.bottom.value())
  Fraction.whole(eggs)
}

fn is_egg_count(count: Fraction) -> Bool {
  claim if result { tolerance.is_egg_count(count.value()) }

  count.is_whole() or is_under_one(count)
}

fn Rounded.check_egg_counts(self) -> Bool {
  claim if result { @has_egg_counts() }

  for at in 0..@parts.size {
    if not is_egg_count(@part(at)) { return false }
  }

  is_egg_count(@total())
}

fn Rounded.check_parts(self, division: Division, spread: Division) -> Bool {
  require @parts.size == division.portions.size + 1, spread.portions.size == division.portions.size
  claim if result { @keeps_parts_of(division, spread) }

  of_spread = sizes(spread)
  for at, size in sizes(division) {
    is_right = if size.is_zero() {
      @parts[at].is_zero() or not of_spread[at].is_zero()
    } else {
      not @parts[at].is_zero() or @steps.is_zero()
    }

    if not is_right { return false }
  }

  true
}

fn is_under_one(count: Fraction) -> Bool { count.is_below(Fraction.of(1)) }

fn sum_of(counts: [Fraction]) -> Fraction {
  var sum = Fraction.of(0)
  for count in counts { sum = sum.plus(count) }
  sum
}

// Returns each portion, and then what's left.
fn exact_parts(division: Division, total: Fraction) -> List<Fraction> {
  sizes(division).map(size => total.times(Fraction.new(size, division.whole)))
}

fn Rounded.of(counts: [Fraction]) -> Rounded {
  var step = Fraction.of(1)
  for count in counts { step = step.common_measure(count) }

  var parts = List<Nat>(), steps = Nat.zero()
  for count in counts {
    part = count.over(step).top
    steps = steps.add(part)
    parts.push(part)
  }

  Rounded { step, steps, parts }
}

// Returns a count for each of the exact parts, so that they add up to `eggs`.
fn share_out(eggs: Nat, exact: [Fraction], usual: Rounded) -> List<Fraction> {
  var small = List<Size>(), large = List<Size>()
  for at, part in exact {
    if not is_under_one(part) { large.push(at) } else if not part.is_zero() { small.push(at) }
  }

  // Each large part needs an egg, and the small parts have to come to whole eggs between them.
  spare = eggs.checked_sub(Nat.from_u64(u64(large.size))) else panic("each is one or more")
  as_usual = small.map(at => usual.part(at))
  kept = sum_of(as_usual)
  is_kept = kept.is_whole()
    and as_usual.all(is_egg_count)
    and if large.is_empty() { kept.top == spare } else { kept.top.compare(spare) <= 0 }
  if not is_kept and spare.is_zero() {
    large.sort_with((a, b) => exact[b].is_below(exact[a]))
    small.push(large.pop() else panic("there's an egg, and so a large part"))
  }

  sharing = small.map(at => copy exact[at])
  var wanted = large.map(at => Wanted.part_of(eggs, exact[at]))
  wanted.push(
    if is_kept {
      Wanted.just(kept.top)
    } else {
      Wanted.part_of(Nat.from_u64(u64(small.size)), sum_of(sharing))
    }
  )

  whole = fit(wanted, eggs)
  shared = if is_kept { as_usual } else { split(whole[large.size], sharing) }
  var counts = List.filled(exact.size, Fraction.of(0))
  for index, at in large { counts[at] = Fraction.whole(whole[index]) }
  for index, at in small { counts[at] = shared[index] }
  counts
}

// Splits the eggs in proportion to the parts, with one at most for each.
fn split(eggs: Nat, parts: [Fraction]) -> List<Fraction> {
  var counts = List.filled(parts.size, Fraction.of(1))
  var open = List.filled_by(parts.size, at => at), left = Fraction.whole(eggs), sum = sum_of(parts)
  open.sort_with((a, b) => parts[a].is_below(parts[b]))
  while open.last() is some(largest) and not parts[largest].times(left).is_below(sum) {
    (left, sum) = (left.distance(Fraction.of(1)), sum.distance(parts[largest]))
    _ = open.pop()
  }

  if open.is_empty() { return counts }

  division = Division.in_proportion(Rounded.of(open.map(at => copy parts[at])).parts)
  rounded = for_kitchen(division, left, units.item, keeps_total: true)
  for index, at in open { counts[at] = rounded.part(index) }
  counts
}

// A whole count that's still to be chosen.
data Wanted { exact: Fraction, least: Nat, most: Nat }

fn Wanted.just(count: Nat) -> Wanted {
  Wanted { exact: Fraction.whole(count), least: count, most: count }
}

// A part that isn't nothing has an egg at least.
fn Wanted.part_of(eggs: Nat, exact: Fraction) -> Wanted {
  if exact.is_zero() { return Wanted.just(Nat.zero()) }
  Wanted { exact, least: Nat.from_u64(1), most: eggs }
}

fn Wanted.best(self) -> Nat {
  count = nearest(@exact.top, @exact.bottom)
  if count.compare(@least) < 0 { @least } else if count.compare(@most) > 0 { @most } else { count }
}

// Returns the best counts, if they add up to the total. Otherwise those that rounding moved
// furthest take turns to give or take one. In a tie, the earlier has more.
fn fit(wanted: [Wanted], total: Nat) -> List<Nat> {
  var counts = wanted.map(part => part.best()), sum = Nat.zero()
  for count in counts { sum = sum.add(count) }
  if sum == total { return counts }

  // The sum is added to each, since a Fraction can't be negative.
  shortfalls = List.filled_by(
    wanted.size,
    at => wanted[at].exact.plus(Fraction.whole(sum)).distance(Fraction.whole(counts[at])),
  )
  var order = List.filled_by(wanted.size, at => at)
  order.sort_with((a, b) => shortfalls[b].is_below(shortfalls[a]))
  is_short = sum.compare(total) < 0
  if not is_short { order.reverse() }

  while sum != total {
    order.retain(at => counts[at] != if is_short { wanted[at].most } else { wanted[at].least })
    if order.is_empty() { panic("the total is within the parts' limits") }
    for at in order {
      if sum == total { break }
      (counts[at], sum) = (moved(counts[at], is_short), moved(sum, is_short))
    }
  }

  counts
}

fn moved(count: Nat, is_up: Bool) -> Nat {
  one = Nat.from_u64(1)
  if is_up { count.add(one) } else { count.checked_sub(one) else panic("it's above its least") }
}
