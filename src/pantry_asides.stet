// Keeps track of what's set aside, and of the blends among that, until it's used again.
part of pantry

// One thing that was set aside. It's used again when any of its members is, and `used_by` is the
// first mark that does so. A member with no batch stands for the ingredient in general. `words`
// say what was done to it. It's a blend if it has more than one ingredient.
pub data Aside {
  marks: List<Size>,
  members: List<Use>,
  words: List<Text>,
  is_blend: Bool,
  used_by: Size? = none,
}

// Returns true if the name, such as "melted butter", says what was done to this.
fn Aside.is_described_by(self, name_key: Str) -> Bool {
  @is_blend and name_keys.is_mixture(name_key) or name_keys.is_result_of(name_key, @words)
}

// Returns true if using this batch of the ingredient, or with none just mentioning it, uses what
// was set aside. If that has a portion of the ingredient, then no other part of it counts.
fn Aside.is_used_with(self, use: Use, batches: [Batch]) -> Bool {
  has_portion =
    @members.any(member => member.ingredient == use.ingredient and member.is_of_reserve(batches))
  if has_portion and not use.is_of_reserve(batches) { return false }

  @members.any(
    member => member.ingredient == use.ingredient
      and (use.batch is none or member.batch == use.batch)
  )
}

fn Use.is_of_reserve(self, batches: [Batch]) -> Bool {
  @batch is some(batch) and batches[batch].source is :reserved(_)
}

fn Pantry.put_aside(edit self, group: Group) {
  proved require @is_between_marks()
  claim @is_between_marks() and @keeps_track_of(group.marks)
  claim (old self).aside_marks().is_prefix_of(@aside_marks())

  ingredients = group.marks.filter_map(at => @uses[at]?.ingredient)
  is_blend = ingredients.any(ingredient => ingredient != ingredients[0])
  words = group.words(after: @divided_within(group))
  var aside = Aside { marks: [], members: [], words, is_blend }
  for done, at in group.marks {
    invariant aside.marks.is_empty() and aside.members.is_empty() or aside.is_from(@uses, @batches)
    invariant every mark in group.marks[..done] {
      mark < @uses.size and if @uses[mark] is not none { aside.marks.has(mark) }
    }

    use = @uses[at] else continue
    aside.marks.push(at)
    aside.members.push(
      if use.batch is some(batch) and use.portion is some(index) {
        reserve = @add_reserve(use.ingredient, at, PortionId { batch, index }, :set_aside(is_blend))
        Use { ingredient: use.ingredient, batch: reserve }
      } else if @ingredients[use.ingredient].extras.has(at) {
        use
      } else {
        Use { ..use, batch: use.batch else @undivided_batch(use.ingredient) }
      }
    )
  }

  if not aside.marks.is_empty() { @set_aside.push(aside) }
}

// Returns the mark of an amount that a later mark of the group takes a portion of. What was done up
// to there was done to all of it, and so doesn't tell the portion from the rest.
fn Pantry.divided_within(self, group: Group) -> Size? {
  measured_at = group.marks.filter_map(at => {
    use = try @uses[at]
    if use.portion is none { none } else { @batches[try use.batch].mark }
  })

  group.marks.last_where(at => measured_at.has(at) and @uses[at]?.portion is none)
}

// Returns the amount that "the parsley" stands for, which is the latest, unless that's been
// divided.
fn Pantry.undivided_batch(self, ingredient: Size) -> Size? {
  claim if result is some(batch) { @batches.get(batch)?.ingredient == ingredient }

  latest = try @ingredients[ingredient].batches.last()
  if @batches[latest].takers.is_empty() { latest } else { none }
}

// Why a portion becomes a batch of its own.
type Purpose = set_aside(is_blend: Bool) | mixture

fn Pantry.add_reserve(
  edit self,
  ingredient: Size,
  at: Size,
  parent: PortionId,
  purpose: Purpose,
) -> Size {
  claim if (old self).is_between_marks() { @is_between_marks() }
  claim @set_aside == old @set_aside
  claim result == (old @batches).size
  claim @batches.last() is some(added)
    and @batches == old @batches + [added]
    and added.ingredient == ingredient
    and added.source == :reserved(parent)

  from = @batches[parent.batch]

  // A group is put aside after its last mark, which may be the one that first says "mixture".
  became_mixture_later = from.mixture is some(named_by) and named_by > at
  batch = @batches.size
  @batches.push(Batch {
    ingredient,
    mark: at,
    total: from.portion(parent.index),
    source: :reserved(parent),
    origin: from.origin,
    settled: from.settled,
    mixture: from.mixture,
    was_set_aside: purpose is :set_aside(_),
    became_mixture_later,
    is_in_blend: purpose is :set_aside(true) or from.is_in_blend,
    spent_by: from.spent_by,
  })

  @ingredients[ingredient].reserves.push(batch)
  batch
}

fn Pantry.reserve_of(self, id: PortionId) -> Size? {
  reserves = @ingredients[@batches[id.batch].ingredient].reserves
  reserves.first_where(reserve => @batches[reserve].source == :reserved(id))
}

pub fn Pantry.is_set_aside(self, id: PortionId) -> Bool {
  @reserve_of(id) is some(reserve) and @batches[reserve].was_set_aside
}

// Using a blend uses all the portions in it, and not just the one that it was called by.
fn Pantry.spend_blends(edit self, at: Size, use: Use) {
  var others = List<Size>()
  for aside in @set_aside {
    if aside.is_blend and aside.used_by is not none and aside.is_used_with(use, @batches) {
      others.extend(
        aside.members.filter_map(member => member.batch).filter(batch => batch != use.batch)
      )
    }
  }

  for batch in others {
    if @batches[batch].is_in_blend and @batches[batch].spent_by is none { @spend(batch, at) }
  }
}

// Whatever was set aside again from the batch is spent with it.
fn Pantry.spend(edit self, batch: Size, at: Size) {
  proved require @batches.get(batch)?.is_in_blend == true

  @batches[batch].spent_by = at
  for reserve in @ingredients[@batches[batch].ingredient].reserves {
    if @batches[reserve].source is :reserved(parent) and @batches[reserve].spent_by is none {
      @batches[reserve].spent_by = @batches[parent.batch].spent_by
    }
  }
}

// Returns true if the batch has gone in with its blend, and the mark doesn't say "mixture". For
// "the reserved sugar", it's enough that some has been used as "the sugar mixture".
fn Pantry.is_spent_for(self, batch: Size, mark: Mark) -> Bool {
  kept = @batches[batch]
  is_shared_out = kept.is_in_blend and kept.became_mixture_later
  is_used = kept.spent_by is not none or mark.is_reserved and is_shared_out
  is_used and not @calls_mixture(kept.ingredient, mark)
}
