// Follows what a mark calls a mixture, as "half the flour mixture" does. Its shares have no amount.
part of pantry

// Returns true for "the flour mixture", but not for something that's listed as "stuffing mixture".
fn Pantry.calls_mixture(self, ingredient: Size, mark: Mark) -> Bool {
  name_keys.is_mixture(mark.key()) and not @index.shortened_to("mixture").has(ingredient)
}

pub fn Pantry.takes_from_mixture(self, at: Size) -> Bool {
  claim result == (@batch_of(@uses[at]) is some(from) and from.mixture is not none)

  @uses[at]?.batch is some(batch) and @batches[batch].mixture is not none
}

// Returns the batch whose shares are those of the mixture that's made from this one.
fn Pantry.mixture_from(edit self, batch: Size, at: Size, is_of_rest: Bool) -> Size {
  claim batch < (old @batches).size
    and @batches.get(result)?.ingredient == (old @batches)[batch].ingredient
  claim @batches.get(result)?.mixture is not none
  claim @has_ingredients_of(old self) and @set_aside == old @set_aside

  is_whole = @batches[batch].mixture is not none or @batches[batch].takers.is_empty()
  mixed = if is_whole { batch } else { @mixed_part(batch, at, is_of_rest) }
  if @batches[mixed].mixture is none {
    @batches[mixed].mixture = at
    @batches[mixed].became_mixture_later = @batches[mixed].was_set_aside
  }

  mixed
}

// Once an amount has been divided by name, a mixture holds only a part of it. That's the latest
// portion that wasn't set aside. With none, or for "the remaining", it's all that's left.
fn Pantry.mixed_part(edit self, batch: Size, at: Size, is_of_rest: Bool) -> Size {
  claim batch < (old @batches).size
    and @batches.get(result)?.ingredient == (old @batches)[batch].ingredient
  claim @has_ingredients_of(old self) and @set_aside == old @set_aside

  Batch { ingredient, takers, .. } = @batches[batch]
  started = @ingredients[ingredient].reserves.last_where(reserve => {
    part = @batches[reserve]
    part.source is :reserved(id)
      and id.batch == batch
      and part.mixture is not none
      and part.is_part_used()
  })

  if started is some(mixture) { return mixture }

  portions = List.filled_by(takers.size, index => PortionId { batch, index })
  latest = portions.last_where(id => not @is_set_aside(id))
  if latest is some(id) and @reserve_of(id) is some(mixture) { return mixture }

  mixed = if (latest is none or is_of_rest) and not @batches[batch].is_used_up() {
    @take_rest(batch, at)
  } else {
    latest else portions[portions.size - 1]
  }

  @reserve_of(mixed) else @add_reserve(ingredient, at, mixed, :mixture)
}

fn Pantry.take_rest(edit self, batch: Size, at: Size) -> PortionId {
  edit taken = @batches[batch]
  if not taken.take_shares(at, taken.division.share_left(), taken.spread.share_left()) {
    panic("what's left is never too much")
  }

  PortionId { batch, index: taken.takers.size - 1 }
}

// If the part is the rest that this very mark took, as "the other half of the flour mixture" may,
// then its share was of the whole amount, unless that has nothing left at its low end.
fn Pantry.share_of_rest(self, part: Size, at: Size, share: Fraction) -> Fraction {
  :reserved(id) = @batches[part].source else return share
  whole = @batches[id.batch]
  rest = whole.division.share_of(id.index)
  if whole.takers[id.index] == at and not rest.is_zero() { share.over(rest) } else { share }
}
