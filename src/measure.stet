// An amount with its unit, such as 100 g or 1 lb 2 oz: how one is read, and how it's written.
import ./descriptions
import ./fraction { Fraction }
import ./numbers
import ./units { Unit }
import ./wording { next_word, word_set }

// `amount` is in the base unit of `unit`'s family, and `unit` is the one that the cook chose.
pub data Measure { amount: Fraction, unit: Unit }

const number_words: List<Text> = [
  "one", "two", "three", "four", "five", "six", "seven", "eight", "nine", "ten", "eleven", "twelve",
]

const large_numbers = word_set(
  "thirteen fourteen fifteen sixteen seventeen eighteen nineteen twenty thirty "
    + "forty fifty sixty seventy eighty ninety hundred"
)

const vague_words: List<Text> = ["little", "few", "bit", "couple", "touch"]

pub table share_size(word: Str) -> u64? {
  "half" or "halves"    => 2
  "third" or "thirds"   => 3
  "quarter" or "quarters" or "fourth" or "fourths" => 4
  "fifth" or "fifths"   => 5
  "sixth" or "sixths"   => 6
  "eighth" or "eighths" => 8
  "tenth" or "tenths"   => 10
  else                  => none
}

// Writes a share as a cook would say it, such as "two thirds", or else in figures, such as 5/12.
pub fn write_share(share: Fraction) -> Text {
  parts = ["half", "third", "quarter", "fifth", "sixth", "eighth", "tenth"]
  for part in parts {
    size = share_size(part) else panic("it's a share")
    for count in 1..size {
      if share != Fraction.of(count, size) { continue }
      if count > 1 { return "{number_words[count - 1]} {part}s" }
      return if size == 2 { part } else { "a {part}" }
    }
  }

  if Fraction.of(1).is_below(share) { return "{numbers.write(share)} lots" }
  if share == Fraction.of(1) { "all" } else { "{share.top.decimal()}/{share.bottom.decimal()}" }
}

// Returns true for a number in words, even one that's too large for `read_count`.
pub fn is_number_word(word: Str) -> Bool { number_words.has(word) or large_numbers.has(word) }

// Reads a number in figures or in words. The "a" of "a lemon" is one, but not that of "a little".
fn read_number(text: Str) -> (Fraction, Str)? {
  if numbers.read(text) is some(found) { return found }

  (word, rest) = next_word(text)
  if not rest.starts_with(" ") { return none }
  if word == "a" or word == "an" {
    return if vague_words.has(next_word(rest).0) { none } else { (Fraction.of(1), rest) }
  }

  (Fraction.of(u64(try number_words.find(word) + 1)), rest)
}

// Reads "and 1/2", "and a half" or "and three-quarters".
fn read_added_fraction(text: Str) -> (Fraction, Str)? {
  (joiner, after_joiner) = next_word(text)
  if joiner != "and" { return none }

  spaced = after_joiner.trim_start().replace_first("-", " ")
  (count, after_count) = try read_number(spaced)
  (word, after_word) = next_word(after_count)
  (part, rest) = if share_size(word) is some(size) {
    (count.over(Fraction.of(size)), after_word)
  } else {
    (count, after_count)
  }

  if part.is_below(Fraction.of(1)) { (part, text.last_bytes(rest.size)) } else { none }
}

// Reads a number, with any fraction that "and" adds to it.
pub fn read_count(text: Str) -> (Fraction, Str)? {
  (count, after_count) = try read_number(text)
  (part, rest) = read_added_fraction(after_count) else return (count, after_count)
  (count.plus(part), rest)
}

// Reads "heaped tbsp" or "firmly packed cups".
pub fn read_filled_unit(text: Str) -> (Unit, Str)? {
  (first, after_first) = next_word(text)
  has_manner = first is "firmly" | "tightly" | "lightly" | "loosely" | "slightly" | "well"
  (last, after_fill) = if has_manner {
    next_word(after_first.trim_prefix("-"))
  } else {
    (first, after_first)
  }

  if not descriptions.is_fill(last) { return none }

  (word, rest) = next_word(after_fill)
  fill = text[..text.size - after_fill.size].trim_start().lower_ascii()
  (try units.filled(fill, word), rest.trim_prefix("."))
}

pub fn read_unit(text: Str) -> (Unit, Str)? {
  if read_filled_unit(text) is some(found) { return found }

  (word, rest) = next_word(text)
  (second, after) = next_word(rest)
  if units.named("{word} {second}") is some(unit) { return (unit, after.trim_prefix(".")) }
  if rest.starts_with("-") { return none }  // It's part of a longer word, as in "pound-cake".
  (try units.named(word), rest.trim_prefix("."))
}

// Reads the end of "a cup and a half". In "a cup and a half teaspoon" or "a cup and a half of a
// lemon", the half isn't of the cup.
fn read_fraction_of_unit(text: Str) -> (Fraction, Str)? {
  (part, rest) = try read_added_fraction(text)
  is_of_other = read_unit(rest) is not none or next_word(rest.trim_prefix(" of ")).0 is "a" | "an"
  if is_of_other { none } else { (part, rest) }
}

// Reads one number, and its unit if it has one.
fn read_term(text: Str) -> (Measure, Str)? {
  (count, after_count) = try read_count(text)
  (unit, after_unit) = read_unit(after_count) else (units.item, after_count)
  (part, rest) = read_fraction_of_unit(after_unit) else (Fraction.of(0), after_unit)
  (Measure { amount: count.plus(part).times(Fraction.of(unit.size)), unit }, rest)
}

// Reads the measure at the start of the text, and returns it with the text that follows it. Terms
// in ever smaller units are added, as in "1 lb 2 oz" or "1 cup plus 2 tbsp".
pub fn read(text: Str) -> (Measure, Str)? {
  (first, after_first) = try read_term(text)
  var total = first, rest = after_first, last_size = first.unit.size
  while read_term(rest.trim_start().trim_prefix("+").trim_prefix("plus ").trim_start())
        is some((term, after))
      and term.unit.family == first.unit.family
      and term.unit.size < last_size {
    total.amount = total.amount.plus(term.amount)
    rest = after
    last_size = term.unit.size
  }

  (total, rest)
}

// Returns how many of this unit the measure is.
pub fn Measure.count_in(self, unit: Unit) -> Fraction { @amount.over(Fraction.of(unit.size)) }

// Returns true if it's a whole number of its own unit, or ends in halves, thirds or quarters.
pub fn Measure.is_friendly(self) -> Bool { numbers.is_friendly(@count_in(@unit)) }

// Writes the measure exactly, in the units that a cook would reach for.
pub fn Measure.write(self) -> Text {
  @terms()
    .map(term => term.write_in_own_unit())
    .join(if @unit.family is :ounces { " " } else { " + " })
}

// Returns the measures that this one is written as, such as 1 lb and 2 oz.
pub fn Measure.terms(self) -> List<Measure> {
  match @unit.family {
    :grams => @in_metric(units.gram, units.kilogram)
    :millilitres => @in_metric(units.millilitre, units.litre)
    :spoons => @in_cups()
    :ounces => @in_pounds()
    :counted | :filled => @in_unit(@unit)
  }
}

// Returns what has to follow the measure if `next` comes after it, so that "2 x 400 g cans" can't
// be read as 2,400 g.
pub fn Measure.separator(self, next: Str) -> Str {
  if @unit == units.item and numbers.starts_number(next.trim_start()) { " x" } else { "" }
}

// Such a count needs "of one" before "of the", since "½ of the potatoes" would be read as a share.
pub fn Measure.is_part_of_one(self) -> Bool {
  @unit == units.item and not @amount.is_zero() and @amount.is_below(Fraction.of(1))
}

pub fn Measure.write_in_own_unit(self) -> Text {
  count = @count_in(@unit)
  name = if Fraction.of(1).is_below(count) { @unit.plural } else { @unit.singular }
  "{numbers.write(count)} {name}".trim_end()
}

fn Measure.in_unit(self, unit: Unit) -> List<Measure> { [Measure { amount: @amount, unit }] }

fn Measure.is_at_least(self, amount: u64) -> Bool { not @amount.is_below(Fraction.of(amount)) }

fn Measure.is_multiple_of(self, step: Fraction) -> Bool { @amount.over(step).is_whole() }

// Puts as many `step`s as fit in the `large` unit, and then the remainder, if there is one.
fn Measure.split(
  self,
  step: u64,
  large: Unit,
  terms_of_rest: fn(Measure) -> List<Measure>,
) -> List<Measure> {
  (steps, part) = @amount.over(Fraction.of(step)).split()
  var terms: List<Measure> = [
    Measure { amount: Fraction.whole(steps).times(Fraction.of(step)), unit: large },
  ]
  if not part.is_zero() {
    terms.append(terms_of_rest(Measure { ..self, amount: part.times(Fraction.of(step)) }))
  }

  terms
}

fn Measure.in_metric(self, small: Unit, large: Unit) -> List<Measure> {
  if @is_at_least(large.size) {
    @in_unit(if @is_multiple_of(Fraction.of(50)) { large } else { small })
  } else {
    @in_unit(if @is_at_least(@unit.size) and @is_friendly() { @unit } else { small })
  }
}

fn Measure.in_pounds(self) -> List<Measure> {
  if not @is_at_least(units.pound.size) { return @in_unit(units.ounce) }
  if @is_multiple_of(Fraction.of(4)) { return @in_unit(units.pound) }
  @split(units.pound.size, units.pound, rest => rest.in_unit(units.ounce))
}

// A cook who wrote in spoons keeps them until they fill a cup.
fn Measure.in_cups(self) -> List<Measure> {
  cup = units.cup
  if @unit != cup and not @is_at_least(cup.size) { return @in_spoons() }
  if numbers.is_friendly(@count_in(cup)) { return @in_unit(cup) }
  if not @is_at_least(cup.size / 2) { return @in_spoons() }
  @split(cup.size / 4, cup, rest => rest.in_spoons())
}

fn Measure.in_spoons(self) -> List<Measure> {
  spoon = units.tablespoon
  if @is_at_least(spoon.size) and @is_multiple_of(Fraction.of(spoon.size, 2)) {
    return @in_unit(spoon)
  }

  if not @is_at_least(2 * spoon.size) { return @in_unit(units.teaspoon) }
  @split(spoon.size, spoon, rest => rest.in_unit(units.teaspoon))
}
