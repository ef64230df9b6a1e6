// Follows each ingredient through the method: what's brought in, how it's divided and what goes
// wrong. All of it is exact, and none of it depends on the servings.
import ./division { Division }
import ./fraction { Fraction }
import ./marks { Mark, Misread, Portion }
import ./measure { Measure }
import ./names
import ./recipe { Recipe }

// Marks, ingredients and batches are named by their positions in their lists.

// `mark` is the first that names it.
pub data Ingredient { mark: Size, batches: List<Size> = [] }

// One amount of an ingredient, as `mark` measures it out. `takers` has the mark that took each of
// the division's portions.
pub data Batch {
  mark: Size,
  total: Measure,
  division: Division = Division.new(),
  takers: List<Size> = [],
}

// The shares are of the batch's total.
pub type Problem =
  | misread(Misread)
  | unknown
  | ambiguous(first: Size, second: Size)
  | no_amount
  | wrong_unit(batch: Size)
  | too_much(batch: Size, wanted: Fraction, left: Fraction)
  | nothing_left
  | left_over(batch: Size)

pub data Flag { mark: Size, problem: Problem }

// Ingredients are in the order of their first use, and flags in the order of their marks.
pub type Pantry {
  pub readonly ingredients: List<Ingredient> = [],
  pub readonly batches: List<Batch> = [],
  pub readonly flags: List<Flag> = [],
  by_key: Map<Text, Size> = Map(),
}

pub fn follow(recipe: Recipe) -> Pantry {
  var pantry = Pantry {}
  for at, placed in recipe.marks {
    pantry.apply(at, placed.mark) catch problem { pantry.flags.push(Flag { mark: at, problem }) }
  }

  pantry.flag_leftovers()
  pantry.flags.sort_by(flag => flag.mark)
  pantry
}

fn Pantry.apply(edit self, at: Size, mark: Mark) {
  match mark.meaning {
    :fresh(total) => _ = @add_batch(@introduce(at, mark), at, total)
    :fresh_share(share, total) => {
      batch = @add_batch(@introduce(at, mark), at, total)
      @take_portion(batch, at, :of_total(share))
    }
    :unmeasured => _ = @introduce(at, mark)
    :mention => _ = @find(mark.name)
    :portion(portion) => @take_portion(@batch_for(@find(mark.name), portion), at, portion)
    :misread(reason) => fail Problem.misread(reason)
  }
}

// Returns the ingredient with just this name, which is added if it's new.
fn Pantry.introduce(edit self, at: Size, mark: Mark) -> Size {
  ingredient = @by_key.get_or_insert(names.key(mark.name), @ingredients.size)
  if ingredient == @ingredients.size { @ingredients.push(Ingredient { mark: at }) }
  ingredient
}

// Finds the ingredient that a later mark means, though its name may have been shortened, or may
// say what's been done to it.
fn Pantry.find(self, name: Str) -> Size {
  var key = names.key(name)
  loop {
    if @by_key.get(key) is some(ingredient) { return ingredient }

    match @by_key.filter_map((full, ingredient) => if names.is_short_for(key, full) {
      ingredient
    } else {
      none
    }) {
      [] => key = copy names.without_treatment(key) else fail Problem.unknown
      [only] => return only
      [first, second, ..] => fail Problem.ambiguous(first, second)
    }
  }
}

fn Pantry.add_batch(edit self, ingredient: Size, at: Size, total: Measure) -> Size {
  @ingredients[ingredient].batches.push(@batches.size)
  @batches.push(Batch { mark: at, total })
  @batches.size - 1
}

// A portion comes from the latest amount, but "the remaining" goes back to one that's part used.
fn Pantry.batch_for(self, ingredient: Size, portion: Portion) -> Size {
  batches = @ingredients[ingredient].batches
  if portion is :of_rest(_)
      and batches.last_where(batch => @batches[batch].is_part_used()) is some(batch) {
    return batch
  }

  batches.last() else fail Problem.no_amount
}

// An amount that's never divided is used whole, where it's measured.
fn Batch.is_part_used(self) -> Bool { not @takers.is_empty() and not @division.left.is_zero() }

// A portion that's refused takes nothing, so one mistake doesn't flag every portion after it.
fn Pantry.take_portion(edit self, batch: Size, at: Size, portion: Portion) {
  edit source = @batches[batch]
  left = source.division.share_left()
  wanted = match portion {
    :of_total(share) => share
    :of_rest(share) => share.times(left)
    :measured(amount) => {
      if not amount.unit.converts_to(source.total.unit) { fail Problem.wrong_unit(batch) }
      amount.amount.over(source.total.amount)
    }
  }

  if left.is_zero() { fail Problem.nothing_left }
  if not source.division.take_share(wanted) { fail Problem.too_much(batch, wanted, left) }
  source.takers.push(at)
}

fn Pantry.flag_leftovers(edit self) {
  for at, batch in @batches {
    if batch.is_part_used() and batch.takers.last() is some(mark) {
      @flags.push(Flag { mark, problem: :left_over(at) })
    }
  }
}
