// A recipe as it's written: a title, a line that gives the servings, and then a step on each line.
import big { Nat }
import unicode
import ./bare_shares
import ./fraction { Fraction }
import ./marks { Mark }
import ./measure
import ./nouns
import ./numbers
import ./range_links
import ./rests
import ./rounding
import ./units
import ./wording { next_word }

pub type Servings = Int where it >= 1

// A line such as "Serves 4" or "Makes 12 to 16 muffins".
pub data Yield { verb: Text, count: Servings, high: HighEnd? = none, rest: Text }

// The second number of a range, and the `link` that comes before it, such as " to ".
pub data HighEnd { link: Text, count: Servings }

// A mark is named by its position in the recipe's `marks`.
pub type Piece = prose(Text) | mark(Size)

// `line` counts all of the text's lines, from 0. `start` and `end` are offsets in the text.
pub data Step {
  line: Size,
  start: Size,
  end: Size,
  pieces: List<Piece> = [],
  has_stray_bracket: Bool,
}

// `step` counts from 0. `start` and `end` are offsets in the text, and take in the brackets. Only
// "the rest" can be a mark without them.
pub data Placed { mark: Mark, step: Size, start: Size, end: Size }

pub data Recipe {
  title: Text? = none,
  yield: Yield? = none,
  steps: List<Step> = [],
  marks: List<Placed> = [],
}

const digits = ascii_set("0123456789")

// These end the thing that a "Makes" line counts, and may come straight after its number.
const remark_starts: List<Text> = [
  ".", "!", ";", ":", " (", " - ", " – ", " — ", " as ", " for ", " per ", " each",
]

// Any text is a recipe, since it's read after every key.
pub fn read(text: Str) -> Recipe {
  var recipe = Recipe {}, offset: Size = 0
  for number, line in text.split('\n').list() {
    recipe.add_line(line, number, offset)
    offset += line.size + 1
  }

  bare_shares.settle(edit recipe.marks)
  recipe.cut_into_pieces(text)
  if rests.add_to_marks(recipe, text) is some(with_rests) {
    recipe.marks = with_rests
    recipe.cut_into_pieces(text)
  }

  recipe
}

fn Recipe.add_line(edit self, line: Str, number: Size, offset: Size) {
  words = line.trim()
  if words.is_empty() { return }

  if @title is none and words.strip_prefix("#") is some(title) {
    @title = title.trim()
  } else if @yield is none and read_yield(words) is some(found) {
    @yield = found
  } else {
    step = without_number(words)
    @add_step(step, number, offset + line.trim_end().size - step.size)
  }
}

// The line can have no other number, or "Serves 4, or 6 as a starter" would be half scaled.
fn read_yield(line: Str) -> Yield? {
  (verb, some(after_verb)) = line.cut(' ') else return none
  if verb.lower_ascii().trim_suffix(":") is not "serves" | "makes" { return none }

  (count, after_count) = try read_servings(after_verb.trim_start())
  var found = Yield { verb, count, rest: after_count }
  if range_links.after_read_link(after_count) is some(number)
      and read_servings(number) is some((high, after_high))
      and count < high {
    found.high = HighEnd { link: after_count[..after_count.size - number.size], count: high }
    found.rest = after_high
  }

  rest = found.rest
  if has_number(rest) or begins_with_length(rest) or rest.has('[') { none } else { found }
}

fn read_servings(text: Str) -> (Servings, Str)? {
  end = text.bytes.skip(0, digits)
  count = try Servings.of(try text[..end].to_int())

  // The figures are only part of the amount in "1½ litres" or "1 litre and a half".
  (whole, _) = try measure.read(text)
  if whole.amount != Fraction.of(u64(count)).times(Fraction.of(whole.unit.size)) { return none }
  (count, text[end..])
}

// Returns the line for this count. What it makes gets its ending if the last number moves to or
// from one.
pub fn Yield.line_for(self, count: Servings) -> Text {
  var figures = "{count}", is_plural = count > 1
  if @high is some(high) {
    scaled = scale_high_end(high.count, @count, count)
    if scaled.to_u64() != u64(count) {
      (figures, is_plural) = ("{count}{high.link}{scaled.decimal()}", true)
    }
  }

  was_plural = @count > 1 or @high is not none
  if is_plural == was_plural or not @verb.lower_ascii().starts_with("makes") {
    return "{@verb} {figures}{@rest}"
  }

  counted = @counted_words()
  "{@verb} {figures}{nouns.inflect(counted, is_plural)}{@rest[counted.size..]}"
}

fn scale_high_end(high: Servings, written: Servings, wanted: Servings) -> Nat {
  // It's the nearest whole number, and a half goes up.
  claim 2 * high * wanted - written < 2 * result.value() * written <= 2 * high * wanted + written

  // The servings never run backwards, and come back as they were written.
  claim if written <= high { wanted <= result.value() }
  claim if wanted == written { result.value() == high }

  rounding.nearest(
    Nat.from_u64(u64(high)).mul(Nat.from_u64(u64(wanted))),
    Nat.from_u64(u64(written)),
  )
}

// Returns the start of `rest` that says what's counted. In "2 litres soup" that's the unit, and
// it's empty for a unit that takes no ending, such as "kg" or "dozen".
fn Yield.counted_words(self) -> Str {
  var words = @rest[..]
  for start in remark_starts { words = words.cut_text(start).0 }

  (unit, after) = measure.read_unit(words) else return words
  written = words[..words.size - after.size]
  if unit.takes_ending(written.trim().lower_ascii()) { written } else { "" }
}

fn has_number(text: Str) -> Bool {
  text.find_in(digits) is not none
    or text.words().any(numbers.starts_number)
    or unicode
      .split_where(text.lower_ascii(), c => not unicode.is_letter(c))
      .any(measure.is_number_word)
}

// The 20 of "Makes 20 cm cake" is a size, and amounts don't grow in step with it.
fn begins_with_length(text: Str) -> Bool {
  text.starts_with("\"") or units.is_length(next_word(text.trim_prefix("-")).0)
}

// Steps are numbered for the cook, so a "3. " that's typed isn't shown twice.
fn without_number(line: Str) -> Str {
  end = line.bytes.skip(0, digits)
  if end > 0 and line[end..].strip_prefix(". ") is some(rest) { rest.trim_start() } else { line }
}

fn Recipe.add_step(edit self, line: Str, number: Size, offset: Size) {
  var opening: Size? = none, has_stray_bracket = false
  for at, byte in line.bytes {
    if byte == '[' {
      if opening is not none { has_stray_bracket = true }
      opening = at
    } else if byte == ']' {
      start = opening.take() else {
        has_stray_bracket = true
        continue
      }

      mark = marks.read(line[start + 1..at])
      @marks.push(Placed { mark, step: @steps.size, start: offset + start, end: offset + at + 1 })
    }
  }

  @steps.push(Step {
    line: number,
    start: offset,
    end: offset + line.size,
    has_stray_bracket: has_stray_bracket or opening is not none,
  })
}

// Cuts each step at its marks.
fn Recipe.cut_into_pieces(edit self, text: Str) {
  var next: Size = 0
  for number, edit step in @steps {
    var pieces = List<Piece>(), done = step.start
    while @marks.get(next) is some(placed) and placed.step == number {
      pieces.push(:prose(text[done..placed.start]))
      pieces.push(:mark(next))
      (done, next) = (placed.end, next + 1)
    }

    pieces.push(:prose(text[done..step.end]))
    step.pieces = pieces
  }
}
