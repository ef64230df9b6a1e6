// Follows each ingredient through the method: what's brought in, how it's divided and what goes
// wrong. All of it is exact, and none of it depends on the servings.
part pantry_choices, pantry_portions, pantry_shares, pantry_terms

import ./asides { Group }
import ./division { Division }
import ./fraction { Fraction }
import ./marks { Mark, Portion }
import ./measure { Measure }
import ./name_index { NameIndex }
import ./names
import ./problems { Flag, Problem }
import ./quantity { Quantity, Side }
import ./ranges { Range }
import ./ratio as ratios { Ratio, ratio }
import ./recipe { Placed, Recipe }
import ./rounding
import ./units { Unit }

// Marks, ingredients and batches are named by their positions in their lists.
//
// A "mixture" is what a mark calls by that word, as in "half the flour mixture". A "blend" is
// several ingredients that were set aside together, as in "brown [beef] in [oil] and set aside",
// whatever they're called later. A batch can be either, both or neither.

// `mark` is the first that names it. It isn't bought if it's made along the way, as pasta water is.
// `reserves` has a batch for each of its portions that was set aside, or went into a mixture.
// `extras` has each mark that's a bare name, and so asks for some more.
pub data Ingredient {
  mark: Size,
  is_bought: Bool = true,
  batches: List<Size> = [],
  reserves: List<Size> = [],
  extras: List<Size> = [],
}

pub data PortionId { batch: Size, index: Size }

// A portion that's set aside or mixed is a batch too, so that it can be divided in its turn.
pub type Source = bought | made | reserved(PortionId)

// One amount of an ingredient, as `mark` measures it out. `takers` has the mark that took each of
// the division's portions. `mixture` is the first mark to call it a mixture. The shares are then of
// that mixture, whose amount isn't known, since `total` is only this ingredient's.
//
// `origin` is the batch that was first measured out, which is this one unless it's a reserve. The
// first measured portion of a twin leaves all the batches of its origin `settled` on one measure.
// For a range, `division` shares out the low end, and `spread` what the high end has beyond that.
//
// A reserve `was_set_aside` unless it was only cut out to be a mixture. One that was set aside
// `became_mixture_later` if it's a mixture now, but was a plain amount when its portion was taken.
//
// A reserve `is_in_blend` if it, or one that it came from, was set aside with another ingredient.
// `spent_by` is the mark that used that blend by way of something else in it. Only its shares as
// a mixture can be taken after that.
pub data Batch {
  ingredient: Size,
  mark: Size,
  total: Quantity,
  source: Source,
  origin: Size,
  settled: Side? = none,
  division: Division = Division.new(),
  spread: Division = Division.new(),
  takers: List<Size> = [],
  mixture: Size? = none,
  was_set_aside: Bool = false,
  became_mixture_later: Bool = false,
  is_in_blend: Bool = false,
  spent_by: Size? = none,
}

// What a mark that was understood stands for.
pub data Use { ingredient: Size, batch: Size? = none, portion: Size? = none }

// One thing that was set aside. It's used again when any of its members is, and `used_by` is the
// first mark that does so. A member with no batch stands for the ingredient in general. `words`
// say what was done to it. It's a blend if it has more than one ingredient.
pub data Aside {
  marks: List<Size>,
  members: List<Use>,
  words: List<Text>,
  is_blend: Bool,
  used_by: Size? = none,
}

// Returns true if the name, such as "melted butter", says what was done to this.
fn Aside.is_described_by(self, name_key: Str) -> Bool {
  @is_blend and names.is_mixture(name_key) or names.is_result_of(name_key, @words)
}

// Returns true if using this batch of the ingredient, or with none just mentioning it, uses what
// was set aside. If that has a portion of the ingredient, then no other part of it counts.
fn Aside.is_used_with(self, use: Use, batches: [Batch]) -> Bool {
  has_portion =
    @members.any(member => member.ingredient == use.ingredient and member.is_of_reserve(batches))
  if has_portion and not use.is_of_reserve(batches) { return false }

  @members.any(
    member => member.ingredient == use.ingredient
      and (use.batch is none or member.batch == use.batch)
  )
}

fn Use.is_of_reserve(self, batches: [Batch]) -> Bool {
  @batch is some(batch) and batches[batch].source is :reserved(_)
}

// Ingredients are in the order of their first use, and flags in the order of their marks. `uses`
// has an entry for each mark, which is none if the mark was refused, or is an unmarked rest with
// nothing to take.
pub type Pantry {
  pub readonly ingredients: List<Ingredient> = [],
  pub readonly batches: List<Batch> = [],
  pub readonly flags: List<Flag> = [],
  pub readonly uses: List<Use?> = [],
  index: NameIndex = NameIndex.new(),
  pub readonly set_aside: List<Aside> = [],
  pub readonly marks: ProofOnly<List<Placed>>,
}
  claim every method { @marks == old @marks }
  claim every method except [put_aside] { @aside_marks() == (old self).aside_marks() }
  claim every method except [read_mark] { @uses == old @uses }
  claim every method except [read_mark, flag_unused] { @flags == old @flags }
  claim @uses.size <= @marks.size

  // A mark is flagged as refused if it was refused, and only then. An unmarked rest never is.
  claim every at, use in @uses {
    if use is none and not is_rest(@marks[at].mark) {
      any flag in @flags { flag.mark == at and flag.problem.is_refusal() }
    }
  }
  claim every flag in @flags {
    if flag.problem.is_refusal() {
      flag.mark < @uses.size and @uses[flag.mark] is none and not is_rest(@marks[flag.mark].mark)
    }
  }

  // A mark whose amount couldn't be read is always refused.
  claim every at, use in @uses {
    if @marks[at].mark.meaning is :misread(_) { use is none }
  }

  // A new amount is always accepted, unless its name may be that of a part of an earlier one.
  claim every at, use in @uses {
    if @marks[at].mark.meaning is :fresh(_) and @marks[at].mark.name_of_whole() is none {
      use is not none
    }
  }

  // Each mark that's accepted has just the amount that it asks for, and no two have the same
  // portion. A Division's portions can't come to more than its total, so none is overdrawn.
  claim every batch in @batches { batch.takers.size == batch.division.portions.size }
  claim every batch in @batches {
    if batch.total is :range(_) { batch.takers.size == batch.spread.portions.size }
  }
  claim every at, found in @uses {
    if found is some(use) { has_amount(@batches, at, @marks[at].mark, use) }
  }

  // A reserve is exactly the portion that was set aside.
  claim every batch in @batches {
    if batch.source is :reserved(parent) { is_portion(batch, parent, @batches) }
  }

  claim every batch in @batches { batch.settled is none or batch.total is :twin(..) }
  claim every batch in @batches {
    batch.source is :reserved(_) or not batch.is_in_blend and batch.spent_by is none
  }

  // There's one ingredient for each name, and they're in the order of their first marks.
  claim @index.by_key.size == @ingredients.size
  claim every at, ingredient in @ingredients {
    ingredient.mark <= @uses.size
      and ingredient.mark < @marks.size
      and @index.by_key.get(@marks[ingredient.mark].mark.key()) == at
  }
  claim every key, at in @index.by_key {
    at < @ingredients.size and key == @marks[@ingredients[at].mark].mark.key()
  }
  claim every later, ingredient in @ingredients {
    every at in 0..later { @ingredients[at].mark < ingredient.mark }
  }

  // Each batch is in its own ingredient's lists, once, and in no other's.
  claim every at, batch in @batches {
    @ingredients.get(batch.ingredient) is some(ingredient)
      and if batch.source is :reserved(_) {
        ingredient.reserves.has(at)
      } else {
        ingredient.batches.has(at)
      }
  }
  claim every at, ingredient in @ingredients { ingredient.owns_lists(at, @batches) }

  // An accepted mark has an ingredient that comes no later, and one that brings something in has
  // the ingredient of just its name.
  claim every at, found in @uses {
    if found is some(use) {
      is_in_stock(use, at, @ingredients, @batches)
        and if brings_in(@marks[at].mark) {
          @index.by_key.get(@marks[at].mark.key()) == use.ingredient
        }
    }
  }

  // An unmarked rest comes from the very amount that its portion did.
  claim every at, found in @uses {
    if found is some(use) and @marks[at].mark.meaning is :rest_after(portion) {
      portion < at and @uses[portion]?.batch == use.batch
    }
  }

  // Any other mark has an ingredient of just its name, or else its words fit no other earlier one.
  claim every at, found in @uses {
    if found is some(use) and not is_rest(@marks[at].mark) {
      has_no_rival(@marks[at].mark.key(), use.ingredient, at, @index.by_key, @ingredients)
    }
  }

  // What's bought is just what a mark brings in, and is bought once. So no portion adds to it.
  claim every batch in @batches {
    if batch.source is :bought {
      batch.mark <= @uses.size
        and @marks.get(batch.mark) is some(placed)
        and buys(placed.mark, batch.total)
        and @index.by_key.get(placed.mark.key()) == batch.ingredient
        and @ingredients[batch.ingredient].is_bought
    }
  }
  claim every later, batch in @batches {
    every at in 0..later {
      if batch.source is :bought and @batches[at].source is :bought {
        @batches[at].mark < batch.mark
      }
    }
  }

  // What's set aside counts as used only once a later mark has picked it up, or has been refused.
  claim every aside in @set_aside {
    aside.is_from(@uses, @batches)
      and if aside.used_by is some(user) {
        user <= @uses.size
          and (every mark in aside.marks { mark < user })
          and if @uses.get(user) is some(some(use)) {
            picks_up(use, @marks[user].mark, aside, @batches)
          }
      }
  }

pub fn follow(recipe: Recipe) -> Pantry {
  claim result.marks == recipe.marks and result.uses.size == recipe.marks.size
  claim result.flags_what_is_unused()

  // Whatever the method's words set aside is kept track of, unless its mark was refused.
  claim every group in asides.find(recipe) {
    if asides.last_of(group) < recipe.marks.size { result.keeps_track_of(group.marks) }
  }

  groups = asides.find(recipe)
  aside_marks = Set.of(groups.flat_map(group => copy group.marks))
  var pantry = Pantry { marks: proof_only(recipe.marks) }, next_group = 0
  for at, placed in recipe.marks {
    invariant pantry.marks == recipe.marks and pantry.uses.size == at and pantry.is_between_marks()
    invariant 0 <= next_group <= groups.size and pantry.has_only_refusals()
    invariant every i in 0..next_group { pantry.keeps_track_of(groups[i].marks) }
    invariant every i in next_group..groups.size { asides.last_of(groups[i]) >= at }

    pantry.read_mark(placed.mark, aside_marks.has(at))
    while groups.get(next_group) is some(group) and group.marks.last() == at {
      pantry.put_aside(group)
      next_group += 1
    }
  }

  pantry.flag_unused()
  pantry
}

fn Pantry.read_mark(edit self, mark: Mark, is_set_aside: Bool) {
  proved require @is_next(@uses.size, mark) and @is_between_marks()
  claim @uses.size == old @uses.size + 1 and (old @uses).is_prefix_of(@uses) and @is_between_marks()
  claim if (old self).has_only_refusals() { @has_only_refusals() }
  claim @flags == old @flags
    or @flags.last() is some(flag)
      and @flags == old @flags + [flag]
      and is_deserved(flag.problem, mark, @batches)

  at = @uses.size
  use = @apply(at, mark, is_set_aside) catch problem {
    if mark.meaning is not :rest_after(_) { @flags.push(Flag { mark: at, problem }) }
    return @uses.push(none)
  }

  if mark.meaning is :mention | :portion(_) { @spend_blends(at, use) }
  @uses.push(use)
}

// Using a blend uses all the portions in it, and not just the one that it was called by.
fn Pantry.spend_blends(edit self, at: Size, use: Use) {
  var others = List<Size>()
  for aside in @set_aside {
    if aside.is_blend and aside.used_by is not none and aside.is_used_with(use, @batches) {
      others.extend(
        aside.members.filter_map(member => member.batch).filter(batch => batch != use.batch)
      )
    }
  }

  for batch in others {
    if @batches[batch].is_in_blend and @batches[batch].spent_by is none { @spend(batch, at) }
  }
}

// Whatever was set aside again from the batch is spent with it.
fn Pantry.spend(edit self, batch: Size, at: Size) {
  proved require @batches.get(batch)?.is_in_blend == true

  @batches[batch].spent_by = at
  for reserve in @ingredients[@batches[batch].ingredient].reserves {
    if @batches[reserve].source is :reserved(parent) and @batches[reserve].spent_by is none {
      @batches[reserve].spent_by = @batches[parent.batch].spent_by
    }
  }
}

// Returns true if the batch has gone in with its blend, and the mark doesn't say "mixture". For
// "the reserved sugar", it's enough that some has been used as "the sugar mixture".
fn Pantry.is_spent_for(self, batch: Size, mark: Mark) -> Bool {
  kept = @batches[batch]
  is_shared_out = kept.is_in_blend and kept.became_mixture_later
  is_used = kept.spent_by is not none or mark.is_reserved and is_shared_out
  is_used and not @calls_mixture(kept.ingredient, mark)
}

fn Pantry.apply(edit self, at: Size, mark: Mark, is_set_aside: Bool) -> Use {
  proved require @is_next(at, mark) and @is_between_marks()
  claim if mark.meaning is :misread(_) { fails }
  claim if mark.meaning is :fresh(_) and mark.name_of_whole() is none { succeeds }
  claim if fails problem {
    problem.is_refusal() and is_deserved(problem, mark, @batches)
  }

  claim if succeeds {
    has_amount(@batches, at, mark, result) and is_in_stock(result, at, @ingredients, @batches)
  }

  claim if succeeds { @is_picked_up_by(result, mark) }
  claim if succeeds {
    if mark.meaning is :rest_after(portion) {
      portion < at and @uses[portion]?.batch == result.batch
    } else {
      has_no_rival(mark.key(), result.ingredient, at, @index.by_key, @ingredients)
    }
  }

  claim if succeeds and brings_in(mark) { @index.by_key.get(mark.key()) == result.ingredient }

  // Adding more never clears a reminder, even if the mark is refused.
  claim if brings_in(mark) { @set_aside == old @set_aside }

  // Only a mark that brings something in changes what's to be bought.
  claim if not brings_in(mark) {
    every number, ingredient in @ingredients {
      ingredient.is_bought == ((old @ingredients).get(number) is some(was) and was.is_bought)
    }
  }

  if @is_vague_portion(mark) { fail Problem.misread(:vague_portion) }

  match mark.meaning {
    :fresh(total) => @add_batch(@introduce(at, mark), at, total, :bought)
    :fresh_share(share, total) => {
      ingredient = @add_batch(@introduce(at, mark), at, total, :bought).ingredient
      @take_portion(ingredient, @batches.size - 1, at, :of_total(share))
    }
    :unmeasured => {
      ingredient = @introduce(at, mark)
      @ingredients[ingredient].extras.push(at)
      Use { ingredient }
    }
    :mention => @mention(@find_or_make(at, mark, is_set_aside), at, mark)
    :portion(portion) => {
      ingredient = @find_or_make(at, mark, is_set_aside and portion is :measured(_))
      if @ingredients[ingredient].mark == at and portion is :measured(total) {
        return @add_batch(ingredient, at, :plain(total), :made)
      }

      @apply_portion(ingredient, at, mark, portion)
    }
    :rest_after(portion) => @take_rest_after(portion, at, mark)
    :misread(reason) => fail Problem.misread(reason)
  }
}

// Returns true if what reads as a new ingredient is a part of an earlier one.
fn Pantry.is_vague_portion(self, mark: Mark) -> Bool {
  if mark.meaning is not :fresh(_) | :fresh_share(..) | :unmeasured { return false }

  whole = mark.name_of_whole() else return false
  _ = @index.find(whole) catch problem { return problem is not :unknown }
  true
}

// Returns the ingredient with just this name, which is added if it's new.
fn Pantry.introduce(edit self, at: Size, mark: Mark, is_bought: Bool = true) -> Size {
  proved require @is_next(at, mark) and @has_no_new_name()
  claim @index.by_key.get(mark.key()) == result
    and @batches == old @batches
    and @set_aside == old @set_aside
  claim @ingredients == old @ingredients
    or @ingredients == old @ingredients + [Ingredient { mark: at, is_bought }]

  key = mark.key()
  if @index.by_key.get(key) is some(known) { return known }

  @index.add(key)
  @ingredients.push(Ingredient { mark: at, is_bought })
  @ingredients.size - 1
}

// Something that first appears as it's set aside, such as "the custard", was made along the way.
fn Pantry.find_or_make(edit self, at: Size, mark: Mark, may_be_new: Bool) -> Size {
  proved require @is_next(at, mark) and @has_no_new_name()
  claim if succeeds {
    result < @ingredients.size and has_no_rival(mark.key(), result, at, @index.by_key, @ingredients)
  }

  claim @batches == old @batches and @set_aside == old @set_aside
  claim @ingredients == old @ingredients
    or @ingredients == old @ingredients + [Ingredient { mark: at, is_bought: false }]

  @index.find(mark.distinct_name()) catch problem {
    if problem is :unknown and may_be_new {
      @introduce(at, mark, is_bought: false)
    } else {
      fail problem
    }
  }
}

// Returns none unless the name fits just one ingredient.
pub fn Pantry.ingredient_named(self, name: Str) -> Size? {
  @index.find(name) catch _ { none }
}

fn Pantry.add_batch(edit self, ingredient: Size, at: Size, total: Quantity, source: Source) -> Use {
  proved require source is not :reserved(_)
    and if source is :bought {
      at == @uses.size
        and @has_no_new_purchase()
        and @marks.get(at) is some(placed)
        and buys(placed.mark, total)
        and @index.by_key.get(placed.mark.key()) == ingredient
    }

  batch = @batches.size
  if source is :bought { @ingredients[ingredient].is_bought = true }
  @ingredients[ingredient].batches.push(batch)
  @batches.push(Batch { ingredient, mark: at, total, source, origin: batch })
  Use { ingredient, batch }
}

// Returns true for "the flour mixture", but not for something that's listed as "stuffing mixture".
fn Pantry.calls_mixture(self, ingredient: Size, mark: Mark) -> Bool {
  names.is_mixture(mark.key()) and not @index.shortened_to("mixture").has(ingredient)
}

// Returns the batch whose shares are those of the mixture that's made from this one.
fn Pantry.mixture_from(edit self, batch: Size, at: Size, is_of_rest: Bool) -> Size {
  claim batch < (old @batches).size
    and @batches.get(result)?.ingredient == (old @batches)[batch].ingredient
  claim @batches.get(result)?.mixture is not none
  claim @has_ingredients_of(old self) and @set_aside == old @set_aside

  is_whole = @batches[batch].mixture is not none or @batches[batch].takers.is_empty()
  mixed = if is_whole { batch } else { @mixed_part(batch, at, is_of_rest) }
  if @batches[mixed].mixture is none {
    @batches[mixed].mixture = at
    @batches[mixed].became_mixture_later = @batches[mixed].was_set_aside
  }

  mixed
}

// Once an amount has been divided by name, a mixture holds only a part of it. That's the latest
// portion that wasn't set aside. With none, or for "the remaining", it's all that's left.
fn Pantry.mixed_part(edit self, batch: Size, at: Size, is_of_rest: Bool) -> Size {
  claim batch < (old @batches).size
    and @batches.get(result)?.ingredient == (old @batches)[batch].ingredient
  claim @has_ingredients_of(old self) and @set_aside == old @set_aside

  Batch { ingredient, takers, .. } = @batches[batch]
  started = @ingredients[ingredient].reserves.last_where(reserve => {
    part = @batches[reserve]
    part.source is :reserved(id)
      and id.batch == batch
      and part.mixture is not none
      and part.is_part_used()
  })

  if started is some(mixture) { return mixture }

  portions = List.filled_by(takers.size, index => PortionId { batch, index })
  latest = portions.last_where(id => not @is_set_aside(id))
  if latest is some(id) and @reserve_of(id) is some(mixture) { return mixture }

  mixed = if (latest is none or is_of_rest) and not @batches[batch].is_used_up() {
    @take_rest(batch, at)
  } else {
    latest else portions[portions.size - 1]
  }

  @reserve_of(mixed) else @add_reserve(ingredient, at, mixed, :mixture)
}

fn Pantry.take_rest(edit self, batch: Size, at: Size) -> PortionId {
  edit taken = @batches[batch]
  if not taken.take_shares(at, taken.division.share_left(), taken.spread.share_left()) {
    panic("what's left is never too much")
  }

  PortionId { batch, index: taken.takers.size - 1 }
}

// If the part is the rest that this very mark took, as "the other half of the flour mixture" may,
// then its share was of the whole amount, unless that has nothing left at its low end.
fn Pantry.share_of_rest(self, part: Size, at: Size, share: Fraction) -> Fraction {
  :reserved(id) = @batches[part].source else return share
  whole = @batches[id.batch]
  rest = whole.division.share_of(id.index)
  if whole.takers[id.index] == at and not rest.is_zero() { share.over(rest) } else { share }
}

fn Pantry.reserve_of(self, id: PortionId) -> Size? {
  reserves = @ingredients[@batches[id.batch].ingredient].reserves
  reserves.first_where(reserve => @batches[reserve].source == :reserved(id))
}

pub fn Pantry.is_set_aside(self, id: PortionId) -> Bool {
  @reserve_of(id) is some(reserve) and @batches[reserve].was_set_aside
}

pub fn Pantry.takes_from_mixture(self, at: Size) -> Bool {
  claim result == (@batch_of(@uses[at]) is some(from) and from.mixture is not none)

  @uses[at]?.batch is some(batch) and @batches[batch].mixture is not none
}

fn Pantry.put_aside(edit self, group: Group) {
  proved require @is_between_marks()
  claim @is_between_marks() and @keeps_track_of(group.marks)
  claim (old self).aside_marks().is_prefix_of(@aside_marks())

  ingredients = group.marks.filter_map(at => @uses[at]?.ingredient)
  is_blend = ingredients.any(ingredient => ingredient != ingredients[0])
  words = group.words(after: @divided_within(group))
  var aside = Aside { marks: [], members: [], words, is_blend }
  for done, at in group.marks {
    invariant aside.marks.is_empty() and aside.members.is_empty() or aside.is_from(@uses, @batches)
    invariant every mark in group.marks[..done] {
      mark < @uses.size and if @uses[mark] is not none { aside.marks.has(mark) }
    }

    use = @uses[at] else continue
    aside.marks.push(at)
    aside.members.push(
      if use.batch is some(batch) and use.portion is some(index) {
        reserve = @add_reserve(use.ingredient, at, PortionId { batch, index }, :set_aside(is_blend))
        Use { ingredient: use.ingredient, batch: reserve }
      } else if @ingredients[use.ingredient].extras.has(at) {
        use
      } else {
        Use { ..use, batch: use.batch else @undivided_batch(use.ingredient) }
      }
    )
  }

  if not aside.marks.is_empty() { @set_aside.push(aside) }
}

// Returns the mark of an amount that a later mark of the group takes a portion of. What was done up
// to there was done to all of it, and so doesn't tell the portion from the rest.
fn Pantry.divided_within(self, group: Group) -> Size? {
  measured_at = group.marks.filter_map(at => {
    use = try @uses[at]
    if use.portion is none { none } else { @batches[try use.batch].mark }
  })

  group.marks.last_where(at => measured_at.has(at) and @uses[at]?.portion is none)
}

// Returns the amount that "the parsley" stands for, which is the latest, unless that's been
// divided.
fn Pantry.undivided_batch(self, ingredient: Size) -> Size? {
  claim if result is some(batch) { @batches.get(batch)?.ingredient == ingredient }

  latest = try @ingredients[ingredient].batches.last()
  if @batches[latest].takers.is_empty() { latest } else { none }
}

// Why a portion becomes a batch of its own.
type Purpose = set_aside(is_blend: Bool) | mixture

fn Pantry.add_reserve(
  edit self,
  ingredient: Size,
  at: Size,
  parent: PortionId,
  purpose: Purpose,
) -> Size {
  claim if (old self).is_between_marks() { @is_between_marks() }
  claim @set_aside == old @set_aside
  claim result == (old @batches).size
  claim @batches.last() is some(added)
    and @batches == old @batches + [added]
    and added.ingredient == ingredient
    and added.source == :reserved(parent)

  from = @batches[parent.batch]

  // A group is put aside after its last mark, which may be the one that first says "mixture".
  became_mixture_later = from.mixture is some(named_by) and named_by > at
  batch = @batches.size
  @batches.push(Batch {
    ingredient,
    mark: at,
    total: from.portion(parent.index),
    source: :reserved(parent),
    origin: from.origin,
    settled: from.settled,
    mixture: from.mixture,
    was_set_aside: purpose is :set_aside(_),
    became_mixture_later,
    is_in_blend: purpose is :set_aside(true) or from.is_in_blend,
    spent_by: from.spent_by,
  })

  @ingredients[ingredient].reserves.push(batch)
  batch
}

fn Pantry.flag_unused(edit self) {
  proved require @has_only_refusals()
  claim @flags_what_is_unused()

  for at, aside in @set_aside {
    invariant @flags_asides(at)
    invariant every flag in @flags { is_true_of_end(flag.problem, @set_aside, @batches) }

    if aside.used_by is none {
      @flags.push(Flag { mark: aside.marks[0], problem: :never_used(aside.marks, aside.is_blend) })
    }
  }

  for at, batch in @batches {
    invariant @flags_asides(@set_aside.size) and @flags_leftovers(at)
    invariant every flag in @flags { is_true_of_end(flag.problem, @set_aside, @batches) }

    if batch.is_part_used() and batch.takers.last() is some(mark) {
      @flags.push(Flag { mark, problem: :left_over(at) })
    }
  }

  @flags.sort_by(flag => flag.mark)
}
