// Follows each ingredient through the method: what's brought in, how it's divided and what goes
// wrong. All of it is exact, and none of it depends on the servings.
part pantry_marks, pantry_portions, pantry_choices, pantry_shares
part pantry_asides, pantry_mixtures, pantry_flags, pantry_terms

import ./asides { Group }
import ./division { Division }
import ./fraction { Fraction }
import ./marks { Mark, Portion }
import ./measure { Measure }
import ./name_index { NameIndex }
import ./name_keys
import ./problems { Flag, Problem }
import ./quantity { Quantity, Side }
import ./ranges { Range }
import ./ratio as ratios { Ratio, ratio }
import ./recipe { Placed, Recipe }
import ./rounding
import ./units { Unit }

// Marks, ingredients and batches are named by their positions in their lists.
//
// A "mixture" is what a mark calls by that word, as in "half the flour mixture". A "blend" is
// several ingredients that were set aside together, as in "brown [beef] in [oil] and set aside",
// whatever they're called later. A batch can be either, both or neither.

// `mark` is the first that names it. It isn't bought if it's made along the way, as pasta water is.
// `reserves` has a batch for each of its portions that was set aside, or went into a mixture.
// `extras` has each mark that's a bare name, and so asks for some more.
pub data Ingredient {
  mark: Size,
  is_bought: Bool = true,
  batches: List<Size> = [],
  reserves: List<Size> = [],
  extras: List<Size> = [],
}

pub data PortionId { batch: Size, index: Size }

// A portion that's set aside or mixed is a batch too, so that it can be divided in its turn.
pub type Source = bought | made | reserved(PortionId)

// One amount of an ingredient, as `mark` measures it out. `takers` has the mark that took each of
// the division's portions. `mixture` is the first mark to call it a mixture. The shares are then of
// that mixture, whose amount isn't known, since `total` is only this ingredient's.
//
// `origin` is the batch that was first measured out, which is this one unless it's a reserve. The
// first measured portion of a twin leaves all the batches of its origin `settled` on one measure.
// For a range, `division` shares out the low end, and `spread` what the high end has beyond that.
//
// A reserve `was_set_aside` unless it was only cut out to be a mixture. One that was set aside
// `became_mixture_later` if it's a mixture now, but was a plain amount when its portion was taken.
//
// A reserve `is_in_blend` if it, or one that it came from, was set aside with another ingredient.
// `spent_by` is the mark that used that blend by way of something else in it. Only its shares as
// a mixture can be taken after that.
pub data Batch {
  ingredient: Size,
  mark: Size,
  total: Quantity,
  source: Source,
  origin: Size,
  settled: Side? = none,
  division: Division = Division.new(),
  spread: Division = Division.new(),
  takers: List<Size> = [],
  mixture: Size? = none,
  was_set_aside: Bool = false,
  became_mixture_later: Bool = false,
  is_in_blend: Bool = false,
  spent_by: Size? = none,
}

// What a mark that was understood stands for.
pub data Use { ingredient: Size, batch: Size? = none, portion: Size? = none }

// Ingredients are in the order of their first use, and flags in the order of their marks. `uses`
// has an entry for each mark, which is none if the mark was refused, or is an unmarked rest with
// nothing to take.
pub type Pantry {
  pub readonly ingredients: List<Ingredient> = [],
  pub readonly batches: List<Batch> = [],
  pub readonly flags: List<Flag> = [],
  pub readonly uses: List<Use?> = [],
  index: NameIndex = NameIndex.new(),
  pub readonly set_aside: List<Aside> = [],
  pub readonly marks: ProofOnly<List<Placed>>,
}
  claim every method { @marks == old @marks }
  claim every method except [put_aside] { @aside_marks() == (old self).aside_marks() }
  claim every method except [read_mark] { @uses == old @uses }
  claim every method except [read_mark, flag_unused] { @flags == old @flags }
  claim @uses.size <= @marks.size

  // A mark is flagged as refused if it was refused, and only then. An unmarked rest never is.
  claim every at, use in @uses {
    if use is none and not is_rest(@marks[at].mark) {
      any flag in @flags { flag.mark == at and flag.problem.is_refusal() }
    }
  }
  claim every flag in @flags {
    if flag.problem.is_refusal() {
      flag.mark < @uses.size and @uses[flag.mark] is none and not is_rest(@marks[flag.mark].mark)
    }
  }

  // A mark whose amount couldn't be read is always refused.
  claim every at, use in @uses {
    if @marks[at].mark.meaning is :misread(_) { use is none }
  }

  // A new amount is always accepted, unless its name may be that of a part of an earlier one.
  claim every at, use in @uses {
    if @marks[at].mark.meaning is :fresh(_) and @marks[at].mark.name_of_whole() is none {
      use is not none
    }
  }

  // Each mark that's accepted has just the amount that it asks for, and no two have the same
  // portion. A Division's portions can't come to more than its total, so none is overdrawn.
  claim every batch in @batches { batch.takers.size == batch.division.portions.size }
  claim every batch in @batches {
    if batch.total is :range(_) { batch.takers.size == batch.spread.portions.size }
  }
  claim every at, found in @uses {
    if found is some(use) { has_amount(@batches, at, @marks[at].mark, use) }
  }

  // A reserve is exactly the portion that was set aside.
  claim every batch in @batches {
    if batch.source is :reserved(parent) { is_portion(batch, parent, @batches) }
  }

  claim every batch in @batches { batch.settled is none or batch.total is :twin(..) }
  claim every batch in @batches {
    batch.source is :reserved(_) or not batch.is_in_blend and batch.spent_by is none
  }

  // There's one ingredient for each name, and they're in the order of their first marks.
  claim @index.by_key.size == @ingredients.size
  claim every at, ingredient in @ingredients {
    ingredient.mark <= @uses.size
      and ingredient.mark < @marks.size
      and @index.by_key.get(@marks[ingredient.mark].mark.key()) == at
  }
  claim every key, at in @index.by_key {
    at < @ingredients.size and key == @marks[@ingredients[at].mark].mark.key()
  }
  claim every later, ingredient in @ingredients {
    every at in 0..later { @ingredients[at].mark < ingredient.mark }
  }

  // Each batch is in its own ingredient's lists, once, and in no other's.
  claim every at, batch in @batches {
    @ingredients.get(batch.ingredient) is some(ingredient)
      and if batch.source is :reserved(_) {
        ingredient.reserves.has(at)
      } else {
        ingredient.batches.has(at)
      }
  }
  claim every at, ingredient in @ingredients { ingredient.owns_lists(at, @batches) }

  // An accepted mark has an ingredient that comes no later, and one that brings something in has
  // the ingredient of just its name.
  claim every at, found in @uses {
    if found is some(use) {
      is_in_stock(use, at, @ingredients, @batches)
        and if brings_in(@marks[at].mark) {
          @index.by_key.get(@marks[at].mark.key()) == use.ingredient
        }
    }
  }

  // An unmarked rest comes from the very amount that its portion did.
  claim every at, found in @uses {
    if found is some(use) and @marks[at].mark.meaning is :rest_after(portion) {
      portion < at and @uses[portion]?.batch == use.batch
    }
  }

  // Any other mark has an ingredient of just its name, or else its words fit no other earlier one.
  claim every at, found in @uses {
    if found is some(use) and not is_rest(@marks[at].mark) {
      has_no_rival(@marks[at].mark.key(), use.ingredient, at, @index.by_key, @ingredients)
    }
  }

  // What's bought is just what a mark brings in, and is bought once. So no portion adds to it.
  claim every batch in @batches {
    if batch.source is :bought {
      batch.mark <= @uses.size
        and @marks.get(batch.mark) is some(placed)
        and buys(placed.mark, batch.total)
        and @index.by_key.get(placed.mark.key()) == batch.ingredient
        and @ingredients[batch.ingredient].is_bought
    }
  }
  claim every later, batch in @batches {
    every at in 0..later {
      if batch.source is :bought and @batches[at].source is :bought {
        @batches[at].mark < batch.mark
      }
    }
  }

  // What's set aside counts as used only once a later mark has picked it up, or has been refused.
  claim every aside in @set_aside {
    aside.is_from(@uses, @batches)
      and if aside.used_by is some(user) {
        user <= @uses.size
          and (every mark in aside.marks { mark < user })
          and if @uses.get(user) is some(some(use)) {
            picks_up(use, @marks[user].mark, aside, @batches)
          }
      }
  }

pub fn follow(recipe: Recipe) -> Pantry {
  claim result.marks == recipe.marks and result.uses.size == recipe.marks.size
  claim result.flags_what_is_unused()

  // Whatever the method's words set aside is kept track of, unless its mark was refused.
  claim every group in asides.find(recipe) {
    if asides.last_of(group) < recipe.marks.size { result.keeps_track_of(group.marks) }
  }

  groups = asides.find(recipe)
  aside_marks = Set.of(groups.flat_map(group => copy group.marks))
  var pantry = Pantry { marks: proof_only(recipe.marks) }, next_group = 0
  for at, placed in recipe.marks {
    invariant pantry.marks == recipe.marks and pantry.uses.size == at and pantry.is_between_marks()
    invariant 0 <= next_group <= groups.size and pantry.has_only_refusals()
    invariant every i in 0..next_group { pantry.keeps_track_of(groups[i].marks) }
    invariant every i in next_group..groups.size { asides.last_of(groups[i]) >= at }

    pantry.read_mark(placed.mark, aside_marks.has(at))
    while groups.get(next_group) is some(group) and group.marks.last() == at {
      pantry.put_aside(group)
      next_group += 1
    }
  }

  pantry.flag_unused()
  pantry
}

fn Pantry.read_mark(edit self, mark: Mark, is_set_aside: Bool) {
  proved require @is_next(@uses.size, mark) and @is_between_marks()
  claim @uses.size == old @uses.size + 1 and (old @uses).is_prefix_of(@uses) and @is_between_marks()
  claim if (old self).has_only_refusals() { @has_only_refusals() }
  claim @flags == old @flags
    or @flags.last() is some(flag)
      and @flags == old @flags + [flag]
      and is_deserved(flag.problem, mark, @batches)

  at = @uses.size
  use = @apply(at, mark, is_set_aside) catch problem {
    if mark.meaning is not :rest_after(_) { @flags.push(Flag { mark: at, problem }) }
    return @uses.push(none)
  }

  if mark.meaning is :mention | :portion(_) { @spend_blends(at, use) }
  @uses.push(use)
}
