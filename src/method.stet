// The method as the cook reads it: without brackets, with its quantities scaled, and with the
// amount of each share worked out.
import ./amounts as scaling { Amounts, stands_for }
import ./marks { Mark }
import ./measure { Measure }
import ./numbers
import ./pantry { Batch, Pantry, PortionId, Use }
import ./ratio { Ratio }
import ./recipe { Piece, Placed, Recipe, Step }

// `worked_out` is the amount of a share, such as the 100 g that "half the sugar" comes to.
pub data Span { words: Text, mark: Size? = none, worked_out: Text? = none }

pub fn Span.text(self) -> Text {
  if @worked_out is some(amount) { "{@words} ({amount})" } else { @words }
}

pub const no_break_space = "\u{a0}"

// The same as `text`, but each quantity is held to its unit, so that no line ends between them.
pub fn Span.text_to_wrap(self) -> Text {
  if @mark is none { return @words }

  var joined = "", separator = ""
  text = @text()
  for word in text.split(' ') {
    joined.add("{separator}{word}")
    separator = if numbers.starts_number(word.trim_prefix("(")) { no_break_space } else { " " }
  }

  joined
}

// True if the span has all that scaling has to leave as the cook wrote it. That's the prose, a
// time or temperature that was put in brackets, and at the original servings, everything.
pub spec fn keeps_words(span: Span, piece: Piece, recipe: Recipe, is_original: Bool) -> Bool {
  match piece {
    :prose(words) => span.words == words and span.worked_out is none
    :mark(at) => if recipe.marks.get(at) is some(placed) {
      if is_original or placed.mark.meaning is :misread(:time_or_heat) {
        span.words == placed.mark.words
      }
    }
  }
}

pub spec fn keeps_step(spans: [Span], step: Step, recipe: Recipe, is_original: Bool) -> Bool {
  spans.size == step.pieces.size
    and every at, piece in step.pieces { keeps_words(spans[at], piece, recipe, is_original) }
}

// True if `shown` is the written amount times `times`, within the limits for the unit that its
// batch was measured in. The parts of a reserved portion are left to `Amounts.are_right_for`.
spec fn is_scaled(shown: Measure, written: Measure, batch: Batch?, times: Ratio?) -> Bool {
  from = batch else return shown.unit == written.unit
    and stands_for(shown, written.amount.value(), times, written.unit)
  (shown.unit == written.unit or shown.unit == from.total.unit)
    and (from.source is :reserved(_)
      or stands_for(shown, written.amount.value(), times, from.total.unit))
}

// True if `shown` is that share of the batch's written amount, times `times`.
spec fn is_worked_out(shown: Measure, share: Ratio, batch: Batch, times: Ratio?) -> Bool {
  shown.unit == batch.total.unit
    and (batch.source is :reserved(_)
      or stands_for(shown, batch.total.amount.value().times(share), times, batch.total.unit))
}

// True if `shown` is the very amount that was rounded together with the rest of its batch, so that
// the steps add up as the list does. A refused mark has no batch.
spec fn is_rounded(shown: Measure, found: Use?, is_portion: Bool, amounts: Amounts) -> Bool {
  use = found else return true
  batch = use.batch else return false
  if is_portion and use.portion is some(index) {
    shown.amount.value() == amounts.shown_portion(PortionId { batch, index })
  } else {
    shown.amount.value() == amounts.shown_total(batch)
  }
}

// True if the span for the mark at `at` has its quantity scaled, and its share worked out. A share
// of a mixture has no amount.
pub spec fn shows_amounts(span: Span, at: Int, pantry: Pantry, amounts: Amounts) -> Bool {
  opaque
  times = amounts.times()
  Placed { mark, .. } = pantry.marks.get(at) else return false
  use = pantry.uses.get(at) else return false
  batch = pantry.batch_of(use)
  (if times is not none and mark.measure() is some(written) {
    any shown: Measure {
      span.words == mark.with_amount(shown)
        and is_scaled(shown, written, batch, times)
        and is_rounded(shown, use, mark.meaning is :portion(_), amounts)
    }
  } else {
    span.words == mark.words
  })
    and if mark.meaning is not :portion(:measured(_))
        and use is some(found)
        and batch is some(from)
        and from.mixture is none
        and from.share_for(at, found) is some(share) {
          any shown: Measure {
            span.worked_out == shown.write()
              and is_worked_out(shown, share, from, times)
              and is_rounded(shown, use, true, amounts)
          }
        } else {
          span.worked_out is none
        }
}

pub spec fn scales_step(spans: [Span], step: Step, pantry: Pantry, amounts: Amounts) -> Bool {
  spans.size == step.pieces.size and every at, piece in step.pieces {
    if piece is :mark(mark) { shows_amounts(spans[at], mark, pantry, amounts) }
  }
}

pub fn write(recipe: Recipe, pantry: Pantry, amounts: Amounts) -> List<List<Span>> {
  proved require pantry.marks == recipe.marks and amounts.are_right_for(pantry)
  claim result.size == recipe.steps.size
  claim every at, step in recipe.steps {
    keeps_step(result[at], step, recipe, amounts.factor is none)
      and scales_step(result[at], step, pantry, amounts)
  }

  recipe.steps.map(step => write_step(step, recipe, pantry, amounts))
}

fn write_step(step: Step, recipe: Recipe, pantry: Pantry, amounts: Amounts) -> List<Span> {
  proved require pantry.marks == recipe.marks and amounts.are_right_for(pantry)
  claim keeps_step(result, step, recipe, amounts.factor is none)
  claim scales_step(result, step, pantry, amounts)

  step.pieces.map(piece => match piece {
    :prose(words) => Span { words }
    :mark(at) => write_mark(at, recipe.marks[at].mark, pantry, amounts)
  })
}

pub fn write_mark(at: Size, mark: Mark, pantry: Pantry, amounts: Amounts) -> Span {
  claim if amounts.factor is none or mark.meaning is :misread(_) { result.words == mark.words }
  claim if pantry.marks.get(at)?.mark == mark and amounts.are_right_for(pantry) {
    shows_amounts(result, at, pantry, amounts)
  }

  use = pantry.uses[at]
  words = if amounts.factor is not none and mark.measure() is some(written) {
    mark.with_amount(scaled_quantity(at, mark, written, pantry, amounts))
  } else {
    copy mark.words
  }

  is_spelled_out = mark.meaning is :portion(:measured(_))
  worked_out = if not is_spelled_out
      and not pantry.takes_from_mixture(at)
      and portion_of(use) is some(id) {
    shown = amounts.portion(id)
    proof if amounts.are_right_for(pantry) { scaling.portion_is_scaled(amounts, pantry, id, shown) }
    shown.write()
  } else {
    none
  }

  Span { words, mark: at, worked_out }
}

fn portion_of(use: Use?) -> PortionId? {
  found = try use
  PortionId { batch: try found.batch, index: try found.portion }
}

fn scaled_quantity(
  at: Size,
  mark: Mark,
  written: Measure,
  pantry: Pantry,
  amounts: Amounts,
) -> Measure {
  claim at < pantry.uses.size
  claim if pantry.marks[at].mark == mark
      and mark.measure() == written
      and amounts.are_right_for(pantry) {
    is_scaled(result, written, pantry.batch_of(pantry.uses[at]), amounts.times())
  }

  claim is_rounded(result, pantry.uses[at], mark.meaning is :portion(_), amounts)

  use = pantry.uses[at]
  batch = (use else return amounts.scale(written)).batch else panic("a quantity has a batch")
  if mark.meaning is not :portion(_) { return amounts.total(batch) }

  // Spoons that are taken from millilitres stay as spoons, if they come out evenly.
  id = portion_of(use) else return amounts.total(batch)
  shown = amounts.portion(id)
  proof if amounts.are_right_for(pantry) { scaling.portion_is_scaled(amounts, pantry, id, shown) }
  as_written = Measure { ..shown, unit: written.unit }
  if written.unit.family == shown.unit.family or as_written.is_friendly() {
    as_written
  } else {
    shown
  }
}
