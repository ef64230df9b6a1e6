// Which of an ingredient's batches a mark takes from. Nothing here changes the pantry.
//
// Each `choose_` function returns one batch. A portion comes from `choose_for_mixture` if its mark
// says "mixture", or else from `choose_described` if a word such as "reserved" or "melted" points
// to something that was set aside, or else from `choose_latest`. Each `_batches` function lists the
// candidates for `choose_among`.
part of pantry

// Returns none unless the mark's words say that its portion is of something that was set aside.
fn Pantry.choose_described(self, ingredient: Size, mark: Mark, portion: Portion) -> Size? {
  claim if result is some(batch) { @batches.get(batch)?.ingredient == ingredient }

  kept = @described_batches(ingredient, mark)
  if mark.is_reserved { return @choose_among(kept, mark, portion) else kept.last() }
  if mark.is_remainder {
    return @choose_among(kept.filter(batch => @batches[batch].is_part_used()), mark, portion)
  }

  if @choose_among(kept, mark, portion) is some(batch) { return batch }

  // Once it's used up, "the melted butter" may be some that's been measured since.
  used_up = try kept.last()
  latest = try @ingredients[ingredient].batches.last()
  last_user = try (@batches[used_up].spent_by else @batches[used_up].takers.last())
  if last_user > @batches[latest].mark { used_up } else { none }
}

// A portion comes from the latest amount, but "the remaining" goes back to one that's part used.
// Once an amount is used up, all that can remain of it is what was set aside. That leaves out what
// is in a blend, unless a word such as "melted" points to it.
fn Pantry.choose_latest(self, ingredient: Size, mark: Mark, portion: Portion) -> Size {
  claim if succeeds { @batches.get(result)?.ingredient == ingredient }
  claim if fails problem { problem is :no_amount }
  claim if succeeds { not @is_spent_for(result, mark) }
  claim if succeeds and @batches[result].is_in_blend {
    @described_batches(ingredient, mark).has(result)
  }

  Ingredient { batches, reserves, .. } = @ingredients[ingredient]
  if mark.is_remainder
      and batches.last_where(batch => @batches[batch].is_part_used()) is some(batch) {
    return batch
  }

  latest = batches.last() else fail Problem.no_amount
  if @batches[latest].is_used_up() and (mark.is_remainder or portion is :measured(_)) {
    named = @described_batches(ingredient, mark)
    spare = reserves.filter(reserve => not @batches[reserve].is_in_blend or named.has(reserve))
    @choose_among(spare, mark, portion) else latest
  } else {
    latest
  }
}

// Returns the batch that the mark's mixture is, or was made from. "The remaining" goes back to an
// earlier mixture, but not to a plain part that was set aside.
fn Pantry.choose_for_mixture(self, ingredient: Size, mark: Mark, portion: Portion) -> Size {
  claim if succeeds { @batches.get(result)?.ingredient == ingredient }
  claim if fails problem { problem is :no_amount }

  if @choose_described(ingredient, mark, portion) is some(kept) { return kept }

  Ingredient { batches, reserves, .. } = @ingredients[ingredient]
  latest = batches.last() else fail Problem.no_amount
  if not mark.is_remainder { return latest }

  mixtures = (batches + reserves).filter(batch => @batches[batch].mixture is not none)
  mixtures.last_where(batch => @batches[batch].is_part_used())
    else @choose_among(mixtures + @described_batches(ingredient, mark), mark, portion)
    else mixtures.last_where(batch => batch > latest)
    else latest
}

// Returns the last batch that has some left for the mark. For a measured portion, one that has just
// that much is better, and so is one that has enough.
fn Pantry.choose_among(self, batches: [Size], mark: Mark, portion: Portion) -> Size? {
  claim if result is some(batch) { batches.has(batch) and not @is_spent_for(batch, mark) }

  open =
    batches.filter(batch => not @batches[batch].is_used_up() and not @is_spent_for(batch, mark))
  :measured(wanted) = portion else return open.last()
  enough = open.filter(batch => {
    @batches[batch].amount_left(wanted.unit) is some(left) and not left.is_below(wanted.amount)
  })

  enough.last_where(
    batch => @batches[batch].amount_left(wanted.unit) == wanted.amount
      and not @batches[batch].has_spread_left()
  )
    else enough.last()
    else open.last()
}

// Returns the set-aside batches that the mark's words point to, as "reserved" or "melted" may.
fn Pantry.described_batches(self, ingredient: Size, mark: Mark) -> List<Size> {
  claim every batch in result { @batches.get(batch)?.ingredient == ingredient }
  claim if not mark.is_reserved and name_keys.without_treatment(mark.key()) is none {
    result.is_empty()
  }

  key = mark.key()
  if name_keys.without_treatment(key) is not none and not @index.by_key.has(key) {
    may_mean_part = mark.is_reserved and name_keys.is_mixture(key)
    described = @set_aside_batches(ingredient, aside => {
      aside.is_described_by(key) or may_mean_part and aside.marks.any(at => @takes_from_mixture(at))
    })

    if not described.is_empty() { return described }
  }

  if not mark.is_reserved { return [] }
  @unblended_batches(ingredient) else @set_aside_batches(ingredient, _ => true)
}

// Returns the batches that were set aside with no other ingredient, or none if all that was set
// aside like that has been used. What was set aside with no amount has no batch.
fn Pantry.unblended_batches(self, ingredient: Size) -> List<Size>? {
  claim if result is some(kept) {
    every batch in kept { @batches.get(batch)?.ingredient == ingredient }
  }

  kept = @set_aside_batches(ingredient, aside => not aside.is_blend)
    .filter(batch => not @batches[batch].is_in_blend)
  has_some = kept.any(batch => not @batches[batch].is_used_up())
    or @set_aside.any(aside => aside.used_by is none and aside.members == [Use { ingredient }])
  if has_some { kept } else { none }
}

// Returns the whole amounts, and then the portions, in the things set aside that are wanted. A
// whole amount is left out once a mention has used it, or a portion of it has been set aside.
fn Pantry.set_aside_batches(self, ingredient: Size, is_wanted: fn(Aside) -> Bool) -> List<Size> {
  claim every batch in result { @batches.get(batch)?.ingredient == ingredient }

  var wholes = List<Size>(), portions = List<Size>()
  for aside in @set_aside {
    for member in aside.members {
      batch = member.batch else continue
      if member.ingredient != ingredient or not is_wanted(aside) { continue }
      if @batches[batch].source is :reserved(parent) {
        wholes.retain(whole => whole != parent.batch)
        portions.push(batch)
      } else if aside.used_by is none or not @batches[batch].takers.is_empty() {
        wholes.push(batch)
      }
    }
  }

  wholes + portions
}
