// What a mark takes from an amount that the method has already given.
part of pantry

fn Pantry.apply_portion(
  edit self,
  ingredient: Size,
  at: Size,
  mark: Mark,
  portion: Portion,
) -> Use {
  proved require @is_next(at, mark) and @has_no_new_user() and mark.meaning == :portion(portion)
  claim @has_ingredients_of(old self)
  claim if fails problem {
    problem.is_refusal() and is_deserved(problem, mark, @batches)
  }

  claim if succeeds {
    result.ingredient == ingredient
      and has_amount(@batches, at, mark, result)
      and @is_picked_up_by(result, mark)
      and if result.batch is some(number) { @batches.get(number)?.ingredient == ingredient }
  }

  part = @part_meant(ingredient, at, mark, portion)
    else return @take_portion(ingredient, @choose_latest(ingredient, mark, portion), at, portion)
  if @is_spent_for(part, mark) { fail Problem.nothing_left }
  @take_portion(ingredient, part, at, @portion_of_part(part, at, mark, portion))
}

// Returns the mixture or the set-aside batch that the mark's words point to, if they point to one.
fn Pantry.part_meant(edit self, ingredient: Size, at: Size, mark: Mark, portion: Portion) -> Size? {
  if not @calls_mixture(ingredient, mark) { return @choose_described(ingredient, mark, portion) }
  if portion is :measured(_) { fail Problem.measured_mixture }
  @mixture_from(@choose_for_mixture(ingredient, mark, portion), at, mark.is_remainder)
}

// "Half the melted butter" is half of what was melted, unlike "the reserved half".
fn Pantry.portion_of_part(self, part: Size, at: Size, mark: Mark, portion: Portion) -> Portion {
  :of_total(share) = portion else return portion
  if mark.is_reserved { return portion }
  :of_reserved(if mark.is_remainder { @share_of_rest(part, at, share) } else { share })
}

// A mention takes nothing, unless it picks up a portion that was set aside. It has to say so, as
// "the reserved butter" and "the melted butter" do, since "the butter" may mean some other part.
fn Pantry.mention(edit self, ingredient: Size, at: Size, mark: Mark) -> Use {
  proved require @is_next(at, mark) and @has_no_new_user() and mark.meaning is :mention
  claim @has_ingredients_of(old self)
  claim if fails problem {
    problem.is_refusal() and is_deserved(problem, mark, @batches)
  }

  claim if succeeds {
    result.ingredient == ingredient
      and has_amount(@batches, at, mark, result)
      and @is_picked_up_by(result, mark)
      and if result.batch is some(number) { @batches.get(number)?.ingredient == ingredient }
  }

  reserves =
    @described_batches(ingredient, mark).filter(batch => @batches[batch].source is :reserved(_))
  all = Portion.of_rest(Fraction.of(1))
  if @choose_among(reserves, mark, all) is some(reserve) {
    is_mixture = @calls_mixture(ingredient, mark)
    batch = if is_mixture { @mixture_from(reserve, at, is_of_rest: true) } else { reserve }
    return @take_portion(ingredient, batch, at, all)
  }

  means_unblended = mark.is_reserved
    and name_keys.without_treatment(mark.key()) is none
    and @unblended_batches(ingredient) is not none
  var was_waiting = false
  for edit aside in @set_aside {
    if means_unblended and aside.is_blend { continue }
    if aside.used_by is none and aside.is_used_with(Use { ingredient }, @batches) {
      (aside.used_by, was_waiting) = (at, true)
    }
  }

  if mark.is_reserved and not reserves.is_empty() and not was_waiting { fail Problem.nothing_left }
  Use { ingredient }
}

// Takes what's left of the batch that the mark at `portion` took from.
fn Pantry.take_rest_after(edit self, portion: Size, at: Size, mark: Mark) -> Use {
  proved require @is_next(at, mark) and @has_no_new_user() and mark.meaning is :rest_after(_)
  claim @has_ingredients_of(old self)
  claim if fails problem { problem.is_refusal() and problem is not :too_much(..) }
  claim if succeeds {
    portion < at
      and @uses[portion]?.batch == result.batch
      and has_amount(@batches, at, mark, result)
      and is_in_stock(result, at, @ingredients, @batches)
      and @is_picked_up_by(result, mark)
  }

  // It takes all that's left.
  claim if succeeds {
    result.batch is some(number)
      and @batches[number].share_for(at, result)
        == ratio(1, 1).times((old @batches)[number].division.rest())
  }

  some(Use { ingredient, batch: some(batch), portion: some(_) }) =
    @uses[portion] else fail Problem.no_amount
  if @batches[batch].spent_by is not none and @batches[batch].mixture is none {
    fail Problem.nothing_left
  }

  @take_portion(ingredient, batch, at, :of_rest(Fraction.of(1)))
}

// A portion that's refused takes nothing, so one mistake doesn't flag every portion after it.
fn Pantry.take_portion(
  edit self,
  ingredient: Size,
  batch: Size,
  at: Size,
  portion: Portion,
) -> Use {
  proved require at == @uses.size and @has_no_new_user()

  // Once a blend has been used, a portion in it gives only shares of a mixture, with no amount.
  proved require if @batches.get(batch) is some(kept) {
    kept.spent_by is none or kept.mixture is not none
  }

  spec from = (old @batches)[batch]
  claim every aside in @set_aside {
    if aside.used_by == at { fits(Use { ingredient, batch }, aside, @batches) }
  }

  claim @set_aside == old @set_aside or any aside in old @set_aside {
    any member in aside.members { member.batch == batch }
  }

  claim batch < (old @batches).size
  claim if fails { @batches == old @batches }
  claim @ingredients == old @ingredients and identical(@index.by_key, old @index.by_key)

  // It's refused if it's more than remains, if nothing remains or if its unit is of another kind,
  // and only then. But a share of a range may also be wider than what remains.
  claim if fails problem {
    match problem {
      :too_much(number, wanted, _) => number == batch
        and from.is_share_for(wanted.value(), portion)
        and from.division.rest().is_below(wanted.value())
      :none_at_low_end(..) => from.has_empty_side() and portion is :measured(_) | :of_total(_)
      :too_wide => from.total is :range(_) and portion is not :measured(_)
      :nothing_left => not from.has_some_left()
      :wrong_unit(_) => portion is :measured(amount) and not from.converts_to(amount.unit)
      else => false
    }
  }

  claim if succeeds {
    result == Use { ingredient, batch, portion: from.takers.size }
      and @batches.size == (old @batches).size
      and @batches[batch] == Batch {
        ..from,
        division: @batches[batch].division,
        spread: @batches[batch].spread,
        takers: @batches[batch].takers,
        settled: @batches[batch].settled,
      }
      and @batches[batch].settled == from.settled_after(portion)
      and @batches[batch].share_for(at, result) is some(share)
      and from.is_share_for(share, portion)
      and not from.division.rest().is_below(share)
      and from.is_spread_for(@batches[batch].spread.share_at(from.takers.size), portion)
  }

  for edit aside in @set_aside {
    if aside.used_by is none and aside.is_used_with(Use { ingredient, batch }, @batches) {
      aside.used_by = at
    }
  }

  wanted = share_wanted(@batches, batch, portion)
  of_spread = spread_wanted(@batches, batch, portion)
  edit taken = @batches[batch]
  left = taken.division.share_left()
  if taken.is_used_up() { fail Problem.nothing_left }
  if left.is_below(wanted) { fail Problem.too_much(batch, wanted, left) }
  if not taken.take_shares(at, wanted, of_spread else fail Problem.too_wide) {
    fail Problem.too_wide
  }

  if portion is :measured(amount) and taken.total is :twin(..) and taken.settled is none {
    @settle(taken.origin, taken.total.side_for(amount.unit) else panic("it was accepted"))
  }

  Use { ingredient, batch, portion: @batches[batch].takers.size - 1 }
}

fn Pantry.settle(edit self, origin: Size, side: Side) {
  claim @batches.size == (old @batches).size
  claim every at, was in old @batches {
    @batches[at]
      == Batch { ..was, settled: if was.is_open_twin_of(origin) { side } else { was.settled } }
  }

  for edit batch in @batches {
    if batch.is_open_twin_of(origin) { batch.settled = side }
  }
}

fn Batch.is_open_twin_of(self, origin: Size) -> Bool {
  @origin == origin and @total is :twin(..) and @settled is none
}
