// The method as the cook reads it: without brackets, with its quantities scaled, and with the
// amount of each share worked out.
import ./amounts as scaling { Amounts, stands_for, stands_for_portion }
import ./marks { Mark }
import ./measure { Measure }
import ./numbers
import ./pantry { Pantry, PortionId, Use }
import ./quantity { Quantity }
import ./recipe { Piece, Placed, Recipe, Step }
import ./rewriting

// `worked_out` is the amount of a share, such as the 100 g that "half the sugar" comes to.
pub data Span { words: Text, mark: Size? = none, worked_out: Text? = none }

pub fn Span.text(self) -> Text {
  if @worked_out is some(amount) { "{@words} ({amount})" } else { @words }
}

pub const no_break_space = "\u{a0}"

const before_numbers = ascii_set("(/")

// The same as `text`, but each quantity is held to its unit, so that no line ends between them.
pub fn Span.text_to_wrap(self) -> Text {
  if @mark is none { return @words }

  var joined = "", separator = ""
  text = @text()
  for word in text.split(' ') {
    joined.add("{separator}{word}")
    has_number = word.split_in(before_numbers).any(numbers.starts_number)
    separator = if has_number { no_break_space } else { " " }
  }

  joined
}

// True if the span has all that scaling has to leave as the cook wrote it. That's the prose, an
// unmarked rest, a time or temperature that was put in brackets, and at the original servings,
// everything.
pub spec fn keeps_words(span: Span, piece: Piece, recipe: Recipe, is_original: Bool) -> Bool {
  match piece {
    :prose(words) => span.words == words and span.worked_out is none
    :mark(at) => if recipe.marks.get(at) is some(placed) {
      if is_original or placed.mark.meaning is :rest_after(_) | :misread(:time_or_heat) {
        span.words == placed.mark.words
      }
    }
  }
}

pub spec fn keeps_step(spans: [Span], step: Step, recipe: Recipe, is_original: Bool) -> Bool {
  spans.size == step.pieces.size
    and every at, piece in step.pieces { keeps_words(spans[at], piece, recipe, is_original) }
}

// True if `shown` is the written amount times the ratio of the servings, within the limits for the
// units that its batch was measured in. It's the very amount that was rounded together with the
// rest of that batch, so that the steps add up as the list does. A refused mark has no batch.
spec fn is_scaled(
  shown: Quantity,
  mark: Mark,
  found: Use?,
  pantry: Pantry,
  amounts: Amounts,
) -> Bool {
  written = mark.amount() else return false
  use = found
    else return stands_for(shown, written, amounts.times(), amounts.names_egg(mark, pantry))
  batch = use.batch else return false
  if mark.meaning is :portion(:measured(taken)) and use.portion is some(index) {
    shown is :plain(part)
      and is_scaled_part(part, taken, PortionId { batch, index }, pantry, amounts)
  } else {
    shown == amounts.shown_total(batch)
      and stands_for(shown, written, amounts.times(), amounts.is_egg(use.ingredient))
  }
}

// The parts of a reserved portion are left to `Amounts.are_right_for`.
spec fn is_scaled_part(
  shown: Measure,
  written: Measure,
  id: PortionId,
  pantry: Pantry,
  amounts: Amounts,
) -> Bool {
  opaque
  from = pantry.batches.get(id.batch) else return false
  any part: Quantity {
    is_worked_out(part, id, pantry, amounts)
      and shown.amount == part.first().amount
      and (shown.unit == written.unit or shown.unit == part.first().unit)
      and (from.source is :reserved(_)
        or scaling.side_stands_for_part(
          part,
          :first,
          written.amount.value(),
          amounts.times(),
          amounts.is_egg(from.ingredient),
        ))
  }
}

// True if `shown` is that share of the batch's written amount, scaled and rounded with the rest.
spec fn is_worked_out(shown: Quantity, id: PortionId, pantry: Pantry, amounts: Amounts) -> Bool {
  batch = pantry.batches.get(id.batch) else return false
  amounts.shows_portion(id, shown)
    and shown.has_form_of(batch.divided())
    and (batch.source is :reserved(_) or stands_for_portion(shown, batch, id.index, amounts))
}

// True if the span for the mark at `at` has its quantity scaled, and its share worked out. A share
// of a mixture has no amount, and nor has an unmarked rest or a share that comes to nothing.
pub spec fn shows_amounts(span: Span, at: Int, pantry: Pantry, amounts: Amounts) -> Bool {
  opaque
  Placed { mark, .. } = pantry.marks.get(at) else return false
  use = pantry.uses.get(at) else return false
  has_words = if amounts.times() is not none and mark.amount() is not none {
    any shown: Quantity {
      span.words == rewriting.with_amount(mark, shown)
        and is_scaled(shown, mark, use, pantry, amounts)
    }
  } else {
    span.words == mark.words
  }

  if mark.meaning is not :portion(:measured(_)) | :rest_after(_)
      and use is some(Use { batch: some(batch), portion: some(index), .. })
      and pantry.batches.get(batch) is some(from)
      and from.mixture is none {
    has_words and any shown: Quantity {
      span.worked_out == shown.write_if_any()
        and is_worked_out(shown, PortionId { batch, index }, pantry, amounts)
    }
  } else {
    has_words and span.worked_out is none
  }
}

pub spec fn scales_step(spans: [Span], step: Step, pantry: Pantry, amounts: Amounts) -> Bool {
  spans.size == step.pieces.size and every at, piece in step.pieces {
    if piece is :mark(mark) { shows_amounts(spans[at], mark, pantry, amounts) }
  }
}

pub fn write(recipe: Recipe, pantry: Pantry, amounts: Amounts) -> List<List<Span>> {
  proved require pantry.marks == recipe.marks and amounts.are_right_for(pantry)
  claim result.size == recipe.steps.size
  claim every at, step in recipe.steps {
    keeps_step(result[at], step, recipe, amounts.factor is none)
      and scales_step(result[at], step, pantry, amounts)
  }

  recipe.steps.map(step => write_step(step, recipe, pantry, amounts))
}

fn write_step(step: Step, recipe: Recipe, pantry: Pantry, amounts: Amounts) -> List<Span> {
  proved require pantry.marks == recipe.marks and amounts.are_right_for(pantry)
  claim keeps_step(result, step, recipe, amounts.factor is none)
  claim scales_step(result, step, pantry, amounts)

  step.pieces.map(piece => match piece {
    :prose(words) => Span { words }
    :mark(at) => write_mark(at, recipe.marks[at].mark, pantry, amounts)
  })
}

pub fn write_mark(at: Size, mark: Mark, pantry: Pantry, amounts: Amounts) -> Span {
  claim if amounts.factor is none or mark.meaning is :rest_after(_) | :misread(_) {
    result.words == mark.words
  }

  claim if pantry.marks.get(at)?.mark == mark and amounts.are_right_for(pantry) {
    shows_amounts(result, at, pantry, amounts)
  }

  use = pantry.uses[at]
  words = if amounts.factor is not none and mark.amount() is some(written) {
    rewriting.with_amount(mark, scaled_quantity(at, mark, written, pantry, amounts))
  } else {
    copy mark.words
  }

  worked_out = if mark.meaning is not :portion(:measured(_)) | :rest_after(_)
      and not pantry.takes_from_mixture(at)
      and portion_of(use) is some(id) {
    shown_portion(id, pantry, amounts).write_if_any()
  } else {
    none
  }

  Span { words, mark: at, worked_out }
}

fn shown_portion(id: PortionId, pantry: Pantry, amounts: Amounts) -> Quantity {
  require id.index < pantry.batches[id.batch].takers.size
  claim if amounts.are_right_for(pantry) { is_worked_out(result, id, pantry, amounts) }

  shown = amounts.portion(id)
  proof if amounts.are_right_for(pantry) { scaling.portion_is_scaled(amounts, pantry, id, shown) }
  shown
}

fn portion_of(use: Use?) -> PortionId? {
  found = try use
  PortionId { batch: try found.batch, index: try found.portion }
}

fn scaled_quantity(
  at: Size,
  mark: Mark,
  written: Quantity,
  pantry: Pantry,
  amounts: Amounts,
) -> Quantity {
  claim at < pantry.uses.size
  claim if pantry.marks[at].mark == mark
      and mark.amount() == written
      and amounts.are_right_for(pantry) {
    is_scaled(result, mark, pantry.uses[at], pantry, amounts)
  }

  use = pantry.uses[at] else return amounts.scale(written, amounts.names_egg(mark, pantry))
  batch = use.batch else panic("a quantity has a batch")
  if mark.meaning is :portion(:measured(taken)) and use.portion is some(index) {
    :plain(scaled_part(taken, PortionId { batch, index }, pantry, amounts))
  } else {
    amounts.total(batch)
  }
}

// Spoons that are taken from millilitres stay as spoons, if they come out evenly.
fn scaled_part(written: Measure, id: PortionId, pantry: Pantry, amounts: Amounts) -> Measure {
  claim if amounts.are_right_for(pantry)
      and pantry.batches.get(id.batch) is some(from)
      and from.division.shares().get(id.index) is some(share)
      and from.total.value(from.settled else :first).times(share) == written.amount.value() {
    is_scaled_part(result, written, id, pantry, amounts)
  }

  part = shown_portion(id, pantry, amounts)
  shown = part.first()
  as_written = Measure { ..shown, unit: written.unit }
  if written.unit.family == shown.unit.family or as_written.is_friendly() {
    as_written
  } else {
    shown
  }
}
