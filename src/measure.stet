// An amount with its unit, such as 100 g or 1 lb 2 oz: how one is read, and how it's written.
import unicode
import ./fraction { Fraction }
import ./numbers
import ./units { Unit }

// `amount` is in the base unit of `unit`'s family, and `unit` is the one that the cook chose.
pub data Measure { amount: Fraction, unit: Unit }

const number_words: List<Text> = [
  "one", "two", "three", "four", "five", "six", "seven", "eight", "nine", "ten", "eleven", "twelve",
]

const vague_words: List<Text> = ["little", "few", "bit", "couple", "touch"]

// Returns the letters at the start of the text, in lower case, and the text that follows them.
pub fn next_word(text: Str) -> (Text, Str) {
  (word, rest) = unicode.split_prefix_where(text.trim_start(), unicode.is_letter)
  (unicode.lower(word), rest)
}

// Reads a number in figures or in words. The "a" of "a lemon" is one, but not that of "a little".
pub fn read_count(text: Str) -> (Fraction, Str)? {
  if numbers.read(text) is some(found) { return found }

  (word, rest) = next_word(text)
  if not rest.starts_with(" ") { return none }
  if word == "a" or word == "an" {
    return if vague_words.has(next_word(rest).0) { none } else { (Fraction.of(1), rest) }
  }

  count = Fraction.of(u64(try number_words.find(word) + 1))
  if rest.strip_prefix(" and a half") is some(after) {
    return (count.plus(Fraction.of(1, 2)), after)
  }

  (count, rest)
}

fn read_unit(text: Str) -> (Unit, Str)? {
  (word, rest) = next_word(text)
  (second, after) = next_word(rest)
  if units.named("{word} {second}") is some(unit) { return (unit, after.trim_prefix(".")) }
  if rest.starts_with("-") { return none }  // It's part of a longer word, as in "pound-cake".
  (try units.named(word), rest.trim_prefix("."))
}

// Reads one number, and its unit if it has one.
fn read_term(text: Str) -> (Measure, Str)? {
  (count, after_count) = try read_count(text)
  (unit, rest) = read_unit(after_count) else (units.item, after_count)
  (Measure { amount: count.times(Fraction.of(unit.size)), unit }, rest)
}

// Reads the measure at the start of the text, and returns it with the text that follows it. Terms
// in ever smaller units are added, as in "1 lb 2 oz" or "1 cup plus 2 tbsp".
pub fn read(text: Str) -> (Measure, Str)? {
  (first, after_first) = try read_term(text)
  var total = first, rest = after_first, last_size = first.unit.size
  while read_term(rest.trim_start().trim_prefix("+").trim_prefix("plus ").trim_start())
        is some((term, after))
      and term.unit.family == first.unit.family
      and term.unit.size < last_size {
    total.amount = total.amount.plus(term.amount)
    rest = after
    last_size = term.unit.size
  }

  (total, rest)
}

// Returns how many of this unit the measure is.
fn Measure.count_in(self, unit: Unit) -> Fraction { @amount.over(Fraction.of(unit.size)) }

// Returns true if it's a whole number of its own unit, or ends in halves, thirds or quarters.
pub fn Measure.is_friendly(self) -> Bool { numbers.is_friendly(@count_in(@unit)) }

// Writes the measure exactly, in the units that a cook would reach for.
pub fn Measure.write(self) -> Text {
  match @unit.family {
    :grams => @write_metric(units.gram, units.kilogram)
    :millilitres => @write_metric(units.millilitre, units.litre)
    :spoons => @write_cups()
    :ounces => @write_pounds()
    :counted => @write_in(@unit)
  }
}

fn Measure.write_in(self, unit: Unit) -> Text {
  count = @count_in(unit)
  name = if Fraction.of(1).is_below(count) { unit.plural } else { unit.singular }
  "{numbers.write(count)} {name}".trim_end()
}

fn Measure.is_at_least(self, amount: u64) -> Bool { not @amount.is_below(Fraction.of(amount)) }

fn Measure.is_multiple_of(self, step: Fraction) -> Bool { @amount.over(step).is_whole() }

// Writes as many `step`s as fit in the `large` unit, and then the remainder, if there is one.
fn Measure.write_split(
  self,
  step: u64,
  large: Unit,
  joiner: Str,
  write_rest: fn(Measure) -> Text,
) -> Text {
  (steps, part) = @amount.over(Fraction.of(step)).split()
  most = Measure { ..self, amount: Fraction.whole(steps).times(Fraction.of(step)) }.write_in(large)
  if part.is_zero() { return most }
  most + joiner + write_rest(Measure { ..self, amount: part.times(Fraction.of(step)) })
}

fn Measure.write_metric(self, small: Unit, large: Unit) -> Text {
  if @is_at_least(large.size) {
    @write_in(if @is_multiple_of(Fraction.of(50)) { large } else { small })
  } else {
    @write_in(if @is_at_least(@unit.size) and @is_friendly() { @unit } else { small })
  }
}

fn Measure.write_pounds(self) -> Text {
  if not @is_at_least(units.pound.size) { return @write_in(units.ounce) }
  if @is_multiple_of(Fraction.of(4)) { return @write_in(units.pound) }
  @write_split(units.pound.size, units.pound, " ", rest => rest.write_in(units.ounce))
}

// A cook who wrote in spoons keeps them until they fill a cup.
fn Measure.write_cups(self) -> Text {
  cup = units.cup
  if @unit != cup and not @is_at_least(cup.size) { return @write_spoons() }
  if numbers.is_friendly(@count_in(cup)) { return @write_in(cup) }
  if not @is_at_least(cup.size / 2) { return @write_spoons() }
  @write_split(cup.size / 4, cup, " + ", rest => rest.write_spoons())
}

fn Measure.write_spoons(self) -> Text {
  spoon = units.tablespoon
  if @is_at_least(spoon.size) and @is_multiple_of(Fraction.of(spoon.size, 2)) {
    return @write_in(spoon)
  }

  if not @is_at_least(2 * spoon.size) { return @write_in(units.teaspoon) }
  @write_split(spoon.size, spoon, " + ", rest => rest.write_in(units.teaspoon))
}
