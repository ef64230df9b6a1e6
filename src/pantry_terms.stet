// The terms that the pantry's claims use, apart from those in pantry_flags.stet. None of this is
// built into the program.
part of pantry

pub spec fn is_rest(mark: Mark) -> Bool { mark.meaning is :rest_after(_) }

// True unless the problem says that the mark takes more than remains, and it doesn't.
spec fn is_deserved(problem: Problem, mark: Mark, batches: [Batch]) -> Bool {
  :too_much(batch, wanted, _) = problem else return true
  from = batches.get(batch) else return false
  from.division.rest().is_below(wanted.value()) and match mark.meaning {
    :portion(portion) => from.is_share_for(wanted.value(), portion)
    :fresh_share(share, _) => wanted.value() == share.value()
    :mention => wanted.value() == ratio(1, 1).times(from.division.rest())
    :fresh(_) | :unmeasured | :rest_after(_) | :misread(_) => false
  }
}

// True if the portion is that share of this batch. What "half the sugar" is of a reserved part of
// the sugar is left out.
spec fn Batch.is_share_for(self, share: Ratio, portion: Portion) -> Bool {
  match portion {
    :of_total(part) => @source is :reserved(_) or share == part.value()
    :of_reserved(part) => share == part.value()
    :of_rest(part) => share == part.value().times(@division.rest())
    :measured(amount) => @is_share_for_measure(share, amount, @side_used_by(amount.unit))
  }
}

// The same, for a range's spread. So a share is taken of each end, and a measure comes off both.
spec fn Batch.is_spread_for(self, share: Ratio, portion: Portion) -> Bool {
  @total is not :range(_) or match portion {
    :of_total(part) => @source is :reserved(_) or share == part.value()
    :of_reserved(part) => share == part.value()
    :of_rest(part) => share == part.value().times(@spread.rest())
    :measured(_) => share.top == 0
  }
}

// The exact size of a portion of this total, which is the batch's own or one of its measures.
pub spec fn Batch.part_of(self, total: Quantity, side: Side, index: Int) -> Ratio {
  share = @division.share_at(index)
  if total is :range(_) and side is :second {
    rounding.high_end(total.value(:first), total.value(:second), share, @spread.share_at(index))
  } else {
    total.value(side).times(share)
  }
}

spec fn Batch.is_share_for_measure(self, share: Ratio, amount: Measure, side: Side) -> Bool {
  @total.value(side).times(share) == amount.amount.value()
    and amount.unit.converts_to(@total.at(side).unit)
}

// A measured portion uses the measure that's been settled on, or else the one in its own unit, or
// else the first that it converts to.
spec fn Batch.side_used_by(self, unit: Unit) -> Side {
  if @settled is some(side) { return side }
  if @total.at(:first).unit == unit { return :first }
  if @total.at(:second).unit == unit { return :second }
  if unit.converts_to(@total.at(:first).unit) { :first } else { :second }
}

spec fn Batch.converts_to(self, unit: Unit) -> Bool {
  unit.converts_to(@total.at(@settled else :first).unit)
    or unit.converts_to(@total.at(@settled else :second).unit)
}

spec fn Batch.has_empty_side(self) -> Bool {
  @total.value(:first).top == 0 or @total.value(:second).top == 0
}

spec fn Batch.settled_after(self, portion: Portion) -> Side? {
  if portion is :measured(amount) and @total is :twin(..) {
    @side_used_by(amount.unit)
  } else {
    @settled
  }
}

pub spec fn Pantry.batch_of(self, use: Use?) -> Batch? { @batches.get(try (try use).batch) }

// The share of its batch that the mark at `at` took.
pub spec fn Batch.share_for(self, at: Int, use: Use) -> Ratio? {
  index = try use.portion
  if @takers.get(index) == at { @division.shares().get(index) } else { none }
}

pub spec fn has_amount(batches: [Batch], at: Int, mark: Mark, use: Use) -> Bool {
  opaque
  number = use.batch else return use.portion is none and mark.meaning is :mention | :unmeasured
  batch = batches.get(number) else return false
  share = batch.share_for(at, use)
  if use.portion is some(index) and (share is none or not batch.has_spread_for(index, mark)) {
    return false
  }

  match mark.meaning {
    :fresh(total) =>
      batch.source is :bought and batch.mark == at and batch.total == total and use.portion is none
    :fresh_share(part, total) => batch.source is :bought
      and batch.mark == at
      and batch.total == total
      and share == part.value()
    :portion(:measured(amount)) => if share is some(taken) {
      batch.is_share_for_measure(taken, amount, batch.settled else :first)
        and (batch.total is not :twin(..) or batch.settled is not none)
    } else {
      batch.source is :made and batch.total == :plain(amount)
    }
    :portion(:of_total(part)) => if batch.source is :reserved(_) {
      share is not none
    } else {
      share == part.value()
    }
    :portion(:of_reserved(part)) => share == part.value()
    :portion(:of_rest(_)) | :rest_after(_) | :mention => share is not none
    :unmeasured | :misread(_) => false
  }
}

spec fn Batch.has_spread_for(self, index: Int, mark: Mark) -> Bool {
  match mark.meaning {
    :fresh_share(part, _) => @is_spread_for(@spread.share_at(index), :of_total(part))
    :portion(portion) => portion is :of_rest(_) or @is_spread_for(@spread.share_at(index), portion)
    else => true
  }
}

spec fn is_portion(reserve: Batch, id: PortionId, batches: [Batch]) -> Bool {
  batches.get(id.batch) is some(batch)
    and id.index < batch.takers.size
    and reserve.origin == batch.origin
    and reserve.settled == batch.settled
    and reserve.total.has_form_of(batch.total)
    and every side: Side {
      reserve.total.value(side) == batch.part_of(batch.total, side, id.index)
    }
}

spec fn brings_in(mark: Mark) -> Bool { mark.meaning is :fresh(_) | :fresh_share(..) | :unmeasured }

spec fn buys(mark: Mark, total: Quantity) -> Bool {
  mark.meaning is :fresh(written) | :fresh_share(_, written) and written == total
}

spec fn Ingredient.owns_lists(self, at: Int, batches: [Batch]) -> Bool {
  (every number in @batches {
    batches.get(number) is some(batch)
      and batch.ingredient == at
      and batch.source is not :reserved(_)
  })
    and (every number in @reserves {
      batches.get(number) is some(batch) and batch.ingredient == at and batch.source is :reserved(_)
    })
    and every later, number in @batches {
      every i in 0..later { @batches[i] < number }
    }
}

spec fn is_in_stock(use: Use, at: Int, ingredients: [Ingredient], batches: [Batch]) -> Bool {
  ingredients.get(use.ingredient) is some(ingredient)
    and ingredient.mark <= at
    and if use.batch is some(number) {
      batches.get(number) is some(batch) and batch.ingredient == use.ingredient
    }
}

// True if no ingredient has been added, and the same ones are bought.
spec fn Pantry.has_ingredients_of(self, before: Pantry) -> Bool {
  identical(@index.by_key, before.index.by_key)
    and @ingredients.size == before.ingredients.size
    and every at, was in before.ingredients {
      @ingredients[at].mark == was.mark and @ingredients[at].is_bought == was.is_bought
    }
}

// The same, of the ingredients that come before the mark at `at`.
spec fn has_no_rival(
  key: Text,
  ingredient: Int,
  at: Int,
  by_key: Map<Text, Size>,
  ingredients: [Ingredient],
) -> Bool {
  name_index.is_named(key, ingredient, by_key) or every full, other in by_key {
    if (full == key or name_keys.is_run_of(key, full))
        and ingredients.get(other) is some(rival)
        and rival.mark < at {
      other == ingredient
    }
  }
}

// The marks of each thing that's been set aside.
spec fn Pantry.aside_marks(self) -> [[Size]] { @set_aside.map(aside => aside.marks) }

spec fn Pantry.keeps_track_of(self, group: [Size]) -> Bool {
  every mark in group {
    mark < @uses.size
      and if @uses[mark] is not none {
        any marks in @aside_marks() { marks.has(mark) }
      }
  }
}

// True if each member is of the ingredient of one of the marks that were set aside, and is a
// reserve if that mark took a portion.
spec fn Aside.is_from(self, uses: [Use?], batches: [Batch]) -> Bool {
  not @marks.is_empty()
    and @members.size == @marks.size
    and (every mark in @marks { mark < uses.size })
    and every at, member in @members {
      uses[@marks[at]]?.ingredient == member.ingredient
        and if member.batch is some(number) { batches.get(number)?.ingredient == member.ingredient }
        and if uses[@marks[at]] is some(Use { batch: some(batch), portion: some(index), .. }) {
          member.batch is some(number)
            and batches.get(number)?.source == :reserved(PortionId { batch, index })
        }
    }
}

// Adding more of an ingredient doesn't use what was set aside, and nor does some other part of it.
spec fn picks_up(use: Use, mark: Mark, aside: Aside, batches: [Batch]) -> Bool {
  not brings_in(mark) and fits(use, aside, batches)
}

spec fn fits(use: Use, aside: Aside, batches: [Batch]) -> Bool {
  (any member in aside.members { member.ingredient == use.ingredient })
    and every member in aside.members {
      if member.ingredient == use.ingredient and is_reserve(member, batches) {
        is_reserve(use, batches) and any other in aside.members { other.batch == use.batch }
      }
    }
}

spec fn is_reserve(use: Use, batches: [Batch]) -> Bool {
  use.batch is some(number) and batches.get(number)?.source is some(:reserved(_))
}

pub spec fn Batch.has_some_left(self) -> Bool {
  @division.left.value() > 0
    or @total is :range(_)
      and @total.value(:first).is_below(@total.value(:second))
      and @spread.left.value() > 0
}

// The rest are about the mark that's being read, and only carry the proofs from one mark to the
// next.

spec fn Pantry.is_next(self, at: Int, mark: Mark) -> Bool {
  at == @uses.size and at < @marks.size and @marks[at].mark == mark
}

// True if the next mark has added nothing yet.
spec fn Pantry.is_between_marks(self) -> Bool {
  @has_no_new_name() and @has_no_new_purchase() and @has_no_new_user()
}

spec fn Pantry.has_no_new_name(self) -> Bool {
  every ingredient in @ingredients { ingredient.mark < @uses.size }
}

spec fn Pantry.has_no_new_purchase(self) -> Bool {
  every batch in @batches {
    if batch.source is :bought { batch.mark < @uses.size }
  }
}

spec fn Pantry.has_no_new_user(self) -> Bool {
  every aside in @set_aside { aside.used_by != @uses.size }
}

spec fn Pantry.has_only_refusals(self) -> Bool {
  every flag in @flags { flag.problem.is_refusal() }
}

// True if this use picks up each thing that the next mark has been said to use.
spec fn Pantry.is_picked_up_by(self, use: Use, mark: Mark) -> Bool {
  every aside in @set_aside {
    if aside.used_by == @uses.size { picks_up(use, mark, aside, @batches) }
  }
}
