// Does what one mark says: brings an ingredient in, or finds the one that it takes from.
part of pantry

fn Pantry.apply(edit self, at: Size, mark: Mark, is_set_aside: Bool) -> Use {
  proved require @is_next(at, mark) and @is_between_marks()
  claim if mark.meaning is :misread(_) { fails }
  claim if mark.meaning is :fresh(_) and mark.name_of_whole() is none { succeeds }
  claim if fails problem {
    problem.is_refusal() and is_deserved(problem, mark, @batches)
  }

  claim if succeeds {
    has_amount(@batches, at, mark, result) and is_in_stock(result, at, @ingredients, @batches)
  }

  claim if succeeds { @is_picked_up_by(result, mark) }
  claim if succeeds {
    if mark.meaning is :rest_after(portion) {
      portion < at and @uses[portion]?.batch == result.batch
    } else {
      has_no_rival(mark.key(), result.ingredient, at, @index.by_key, @ingredients)
    }
  }

  claim if succeeds and brings_in(mark) { @index.by_key.get(mark.key()) == result.ingredient }

  // Adding more never clears a reminder, even if the mark is refused.
  claim if brings_in(mark) { @set_aside == old @set_aside }

  // Only a mark that brings something in changes what's to be bought.
  claim if not brings_in(mark) {
    every number, ingredient in @ingredients {
      ingredient.is_bought == ((old @ingredients).get(number) is some(was) and was.is_bought)
    }
  }

  if @is_vague_portion(mark) { fail Problem.misread(:vague_portion) }

  match mark.meaning {
    :fresh(total) => @add_batch(@introduce(at, mark), at, total, :bought)
    :fresh_share(share, total) => {
      ingredient = @add_batch(@introduce(at, mark), at, total, :bought).ingredient
      @take_portion(ingredient, @batches.size - 1, at, :of_total(share))
    }
    :unmeasured => {
      ingredient = @introduce(at, mark)
      @ingredients[ingredient].extras.push(at)
      Use { ingredient }
    }
    :mention => @mention(@find_or_make(at, mark, is_set_aside), at, mark)
    :portion(portion) => {
      ingredient = @find_or_make(at, mark, is_set_aside and portion is :measured(_))
      if @ingredients[ingredient].mark == at and portion is :measured(total) {
        return @add_batch(ingredient, at, :plain(total), :made)
      }

      @apply_portion(ingredient, at, mark, portion)
    }
    :rest_after(portion) => @take_rest_after(portion, at, mark)
    :misread(reason) => fail Problem.misread(reason)
  }
}

// Returns true if what reads as a new ingredient is a part of an earlier one.
fn Pantry.is_vague_portion(self, mark: Mark) -> Bool {
  if mark.meaning is not :fresh(_) | :fresh_share(..) | :unmeasured { return false }

  whole = mark.name_of_whole() else return false
  _ = @index.find(whole) catch problem { return problem is not :unknown }
  true
}

// Returns the ingredient with just this name, which is added if it's new.
fn Pantry.introduce(edit self, at: Size, mark: Mark, is_bought: Bool = true) -> Size {
  proved require @is_next(at, mark) and @has_no_new_name()
  claim @index.by_key.get(mark.key()) == result
    and @batches == old @batches
    and @set_aside == old @set_aside
  claim @ingredients == old @ingredients
    or @ingredients == old @ingredients + [Ingredient { mark: at, is_bought }]

  key = mark.key()
  if @index.by_key.get(key) is some(known) { return known }

  @index.add(key)
  @ingredients.push(Ingredient { mark: at, is_bought })
  @ingredients.size - 1
}

// Something that first appears as it's set aside, such as "the custard", was made along the way.
fn Pantry.find_or_make(edit self, at: Size, mark: Mark, may_be_new: Bool) -> Size {
  proved require @is_next(at, mark) and @has_no_new_name()
  claim if succeeds {
    result < @ingredients.size and has_no_rival(mark.key(), result, at, @index.by_key, @ingredients)
  }

  claim @batches == old @batches and @set_aside == old @set_aside
  claim @ingredients == old @ingredients
    or @ingredients == old @ingredients + [Ingredient { mark: at, is_bought: false }]

  @index.find(mark.distinct_name()) catch problem {
    if problem is :unknown and may_be_new {
      @introduce(at, mark, is_bought: false)
    } else {
      fail problem
    }
  }
}

// Returns none unless the name fits just one ingredient.
pub fn Pantry.ingredient_named(self, name: Str) -> Size? {
  @index.find(name) catch _ { none }
}

fn Pantry.add_batch(edit self, ingredient: Size, at: Size, total: Quantity, source: Source) -> Use {
  proved require source is not :reserved(_)
    and if source is :bought {
      at == @uses.size
        and @has_no_new_purchase()
        and @marks.get(at) is some(placed)
        and buys(placed.mark, total)
        and @index.by_key.get(placed.mark.key()) == ingredient
    }

  batch = @batches.size
  if source is :bought { @ingredients[ingredient].is_bought = true }
  @ingredients[ingredient].batches.push(batch)
  @batches.push(Batch { ingredient, mark: at, total, source, origin: batch })
  Use { ingredient, batch }
}
