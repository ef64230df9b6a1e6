// The method as the cook reads it: without brackets, with its quantities scaled, and with the
// amount of each share worked out.
import ./amounts { Amounts }
import ./marks { Mark }
import ./measure { Measure }
import ./numbers
import ./pantry { Pantry, PortionId, Use }
import ./recipe { Piece, Recipe, Step }

// `worked_out` is the amount of a share, such as the 100 g that "half the sugar" comes to.
pub data Span { words: Text, mark: Size? = none, worked_out: Text? = none }

pub fn Span.text(self) -> Text {
  if @worked_out is some(amount) { "{@words} ({amount})" } else { @words }
}

pub const no_break_space = "\u{a0}"

// The same as `text`, but each quantity is held to its unit, so that no line ends between them.
pub fn Span.text_to_wrap(self) -> Text {
  if @mark is none { return @words }

  var joined = "", separator = ""
  text = @text()
  for word in text.split(' ') {
    joined.add("{separator}{word}")
    separator = if numbers.starts_number(word.trim_prefix("(")) { no_break_space } else { " " }
  }

  joined
}

// True if the span has all that scaling has to leave as the cook wrote it. That's the prose, a
// time or temperature that was put in brackets, and at the original servings, everything.
pub spec fn keeps_words(span: Span, piece: Piece, recipe: Recipe, is_original: Bool) -> Bool {
  match piece {
    :prose(words) => span.words == words and span.worked_out is none
    :mark(at) => if recipe.marks.get(at) is some(placed) {
      if is_original or placed.mark.meaning is :misread(:time_or_heat) {
        span.words == placed.mark.words
      }
    }
  }
}

pub spec fn keeps_step(spans: [Span], step: Step, recipe: Recipe, is_original: Bool) -> Bool {
  spans.size == step.pieces.size
    and every at, piece in step.pieces { keeps_words(spans[at], piece, recipe, is_original) }
}

pub fn write(recipe: Recipe, pantry: Pantry, amounts: Amounts) -> List<List<Span>> {
  claim result.size == recipe.steps.size
  claim every at, step in recipe.steps {
    keeps_step(result[at], step, recipe, amounts.factor is none)
  }

  recipe.steps.map(step => write_step(step, recipe, pantry, amounts))
}

fn write_step(step: Step, recipe: Recipe, pantry: Pantry, amounts: Amounts) -> List<Span> {
  claim keeps_step(result, step, recipe, amounts.factor is none)

  step.pieces.map(piece => match piece {
    :prose(words) => Span { words }
    :mark(at) => write_mark(at, recipe.marks[at].mark, pantry.uses[at], amounts)
  })
}

pub fn write_mark(at: Size, mark: Mark, use: Use?, amounts: Amounts) -> Span {
  claim if amounts.factor is none or mark.meaning is :misread(_) { result.words == mark.words }

  words = if amounts.factor is not none and mark.measure() is some(written) {
    mark.with_amount(scaled_quantity(mark, written, use, amounts))
  } else {
    copy mark.words
  }

  is_spelled_out = mark.meaning is :portion(:measured(_))
  worked_out = if not is_spelled_out and portion_of(use) is some(id) {
    amounts.portion(id).write()
  } else {
    none
  }

  Span { words, mark: at, worked_out }
}

fn portion_of(use: Use?) -> PortionId? {
  found = try use
  PortionId { batch: try found.batch, index: try found.portion }
}

fn scaled_quantity(mark: Mark, written: Measure, use: Use?, amounts: Amounts) -> Measure {
  batch = (use else return amounts.scale(written)).batch else panic("a quantity has a batch")
  if mark.meaning is not :portion(_) { return amounts.total(batch) }

  // Spoons that are taken from millilitres stay as spoons, if they come out evenly.
  shown = amounts.portion(portion_of(use) else return amounts.total(batch))
  as_written = Measure { ..shown, unit: written.unit }
  if written.unit.family == shown.unit.family or as_written.is_friendly() {
    as_written
  } else {
    shown
  }
}
