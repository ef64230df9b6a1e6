// What the words between a pair of square brackets mean.
import ./fraction { Fraction }
import ./measure { Measure }
import ./name_keys
import ./names
import ./nouns
import ./numbers
import ./quantity { Quantity }
import ./range_links
import ./ranges { Range }
import ./references { Reference, is_reference }
import ./shares
import ./stand_ins
import ./twins { Twin }
import ./units
import ./unscaled
import ./wording { after, after_any, next_word }

pub type Meaning =
  | fresh(Quantity)                  // 200 g of sugar
  | fresh_share(Fraction, Quantity)  // half of 200 g of sugar
  | unmeasured                       // salt
  | mention                          // the sugar
  | portion(Portion)
  | rest_after(Size)  // the rest, or the rest of [the sugar], after the portion at that mark
  | misread(Misread)

// A part of an amount that the method has already given.
pub type Portion =
  | of_total(Fraction)     // half the sugar, or the remaining half of the sugar
  | of_rest(Fraction)      // the remaining sugar, or half the remaining sugar
  | of_reserved(Fraction)  // half the reserved sugar
  | measured(Measure)      // 50 g of the sugar

pub type Misread = time_or_heat | unclear_amount | vague_portion | no_name | stand_in

// A change of servings rewrites `words` from `amount_start` to `amount_end`, which are equal if no
// amount is written. `is_reserved` says that the mark names what was set aside, and `is_remainder`
// that it names what's left of an amount. `bare_share` is the half of "half lemon", which is read
// as a count until `bare_shares` settles it. `twin` says where a second measure is written.
pub data Mark {
  words: Text,
  meaning: Meaning,
  name: Text = "",
  amount_start: Size = 0,
  amount_end: Size = 0,
  twin: Twin? = none,
  is_reserved: Bool = false,
  is_remainder: Bool = false,
  bare_share: Fraction? = none,
}

const coolest_oven = 50  // in °C

const fillers: List<Text> = ["about", "roughly"]
const additions: List<Text> = ["another", "a further", "an extra"]

// "Of" always makes one of these a portion, but "a bit of butter" is just some butter.
const vague_parts: List<Text> = ["some", "most", "any", "much", "more", "part", "a little", "a few"]

const vague_amounts: List<Text> = [
  "a bit of", "a couple of", "a touch of", "a lot of", "a portion of", "a small amount of",
  "plenty of",
]

pub fn read(bracketed: Str) -> Mark {
  words = with_plain_spaces(bracketed).words().list().join(" ")
  var mark = Mark { words, meaning: :unmeasured }
  mark.interpret(words) catch problem { return Mark { words, meaning: :misread(problem) } }
  mark
}

// Pasted text may have no-break or thin spaces. One between two figures is kept, so that "1 500 g"
// is flagged, and isn't read as one of something.
fn with_plain_spaces(text: Str) -> Text {
  chars = text.char_list()
  var plain = ""
  for at, c in chars {
    is_in_number = chars.get(at - 1) is some('0'..='9') and chars.get(at + 1) is some('0'..='9')
    plain.push_char(if c.is_space() and not is_in_number { ' ' } else { c })
  }

  plain
}

// In these methods, `text` is the end of the mark's words that hasn't been read yet.
fn Mark.interpret(edit self, words: Str) {
  added = after_any(words, additions)
  text = added else after_any(words, fillers) else words
  if is_vague_portion(text) { fail Misread.vague_portion }
  if stand_ins.is_stand_in(names.without_note(text)) { fail Misread.stand_in }
  if shares.read(text) is some((share, rest)) {
    @read_after_share(text, share, rest)
    if added is not none { @bare_share = none }  // "An extra half onion" is never a portion.
    return
  }

  if is_reference(text) { return @read_reference(text, none) }

  if @read_amount(text) { return }

  // "Another egg" is one more, though no word says one.
  if added is not none and measure.read("a {text}") is some((one, rest)) {
    return @read_after_measure(words.last_bytes(text.size + 1), one, words.last_bytes(rest.size))
  }

  if unscaled.hides_amount(text) { fail Misread.unclear_amount }
  @set_name(after_any(text, ["a little", "a few", "a bit of", "some"]) else text)
}

fn is_vague_portion(text: Str) -> Bool {
  if after_any(text, vague_parts) is some(rest)
      and (after(rest, "of") is not none or is_reference(rest)) {
    return true
  }

  after_any(text, vague_amounts) is some(rest) and is_reference(rest)
}

fn Mark.read_after_share(edit self, text: Str, share: Fraction, after_share: Str) {
  if share.is_zero() { fail Misread.unclear_amount }
  rest = after(after_share, "of") else after_share.trim_start()
  if is_reference(rest) { return @read_reference(rest, share) }

  if shares.read_of_one(text, share, after_share) is some((amount, after_one)) {
    is_before_name = after_one.trim_start() == rest
    if is_before_name and share.is_below(Fraction.of(1)) { @bare_share = share }
    return @read_after_measure(text, amount, after_one)
  }

  if not @read_amount(rest) { return @read_reference(rest, share) }
  :fresh(total) = @meaning else fail Misread.unclear_amount
  @meaning = :fresh_share(share, total)
}

// Returns false if the text doesn't begin with an amount.
fn Mark.read_amount(edit self, text: Str) -> Bool {
  if ranges.read(text) is some((range, rest)) {
    @read_after_range(text, range, rest)
  } else {
    (first, rest) = measure.read(text) else return false
    @read_after_measure(text, first, rest)
  }

  true
}

fn Mark.read_after_measure(edit self, text: Str, first: Measure, after_first: Str) {
  (@amount_start, @amount_end) = (@words.size - text.size, @words.size - after_first.size)
  (amount, rest) = @read_twin(first) else (Quantity.plain(first), copy after_first)
  if measure_problem(first, rest) is some(problem) { fail problem }
  @read_name(text, amount, rest)
}

fn Mark.read_after_range(edit self, text: Str, range: Range, rest: Str) {
  (@amount_start, @amount_end) = (@words.size - text.size, @words.size - rest.size)
  if measure_problem(range.high, rest) is some(problem) { fail problem }

  // "2-400 g cans" and "14-16 oz can" give a container's size.
  unit = range.high.unit
  is_size = unit.is_bulk() and measure.read_unit(rest) is some((next, _)) and next.is_container()
  if is_size or range.low.amount.is_zero() or twins.find(rest, 0, unit) is not none {
    fail Misread.unclear_amount
  }

  @read_name(text, :range(range), rest)
}

fn Mark.read_name(edit self, text: Str, amount: Quantity, rest: Str) {
  named = after(rest, "of") else rest
  source = after(named, "from") else named
  if is_reference(source) or stand_ins.is_stand_in(names.without_note(source)) {
    @set_name(@skip_reference(source).rest)
    @meaning = measured_portion(amount)
  } else if names.is_only_note(named) and amount.first().unit.family is :counted {
    @read_unit_as_name(text, amount)
  } else {
    @set_name(named)
    @meaning = :fresh(amount)
  }
}

// If a second measure follows the first, returns both, and the words that have the name.
fn Mark.read_twin(edit self, first: Measure) -> (Quantity, Text)? {
  (second, twin) = try twins.find(@words, @amount_end, first.unit)
  others = twin.other_words(@words, @amount_end)
  if measure_problem(first, others) is some(problem) { fail problem }
  if twins.find(others, 0, first.unit) is not none { fail Misread.unclear_amount }
  if twin.place is :before_name and measure_problem(second, others) == :time_or_heat {
    fail Misread.unclear_amount
  }

  @twin = twin
  (:twin(first, second), twin.naming_words(@words, @amount_end))
}

// In "4 cloves", what looked like a unit is the ingredient.
fn Mark.read_unit_as_name(edit self, text: Str, amount: Quantity) {
  last_number = if amount is :range(_) {
    ranges.after_low_end(text) else panic("it's a range")
  } else {
    text
  }

  (count, noun) = measure.read_count(last_number) else fail Misread.no_name
  if count != amount.most().amount { fail Misread.no_name }

  @amount_end = @words.size - noun.size
  first = Measure { ..amount.first(), unit: units.item }
  (counted, named) = match amount {
    :plain(_) => (Quantity.plain(first), copy noun)
    :twin(..) => @read_twin(first) else fail Misread.unclear_amount
    :range(_) =>
      (Quantity.range(Range { low: first, high: Measure { ..first, amount: count } }), copy noun)
  }

  @set_name(named)
  @meaning = :fresh(counted)
}

// Says why a measure mustn't be scaled, given the text that follows it.
fn measure_problem(amount: Measure, rest: Str) -> Misread? {
  if amount.unit == units.item and is_time_or_heat(amount.amount, names.without_note(rest)) {
    return :time_or_heat
  }

  // A range such as "2 g to 3 g", or a second amount as in "1 egg or 50 g", would be half scaled.
  is_joined = not rest.is_empty() and not rest.starts_with(" ") and not rest.starts_with(",")
    or rest.starts_with(",") and numbers.starts_number(rest[1..])
  if amount.amount.is_zero()
      or continues_range(rest)
      or is_joined
      or unscaled.has_second_amount(amount.unit, rest) {
    :unclear_amount
  } else {
    none
  }
}

// A number that an oven could be set to never counts food, so "200 oven setting" isn't scaled.
fn is_time_or_heat(count: Fraction, name: Str) -> Bool {
  if not count.is_below(Fraction.of(coolest_oven)) { return units.is_time_or_heat(name) }
  units.is_time_or_heat(units.without_food_words(name))
}

// Returns true for the "to 3" or the "– three" that makes a range of the number before it.
fn continues_range(text: Str) -> Bool {
  other = range_links.after_any_link(text) else return false
  (word, _) = next_word(other)
  measure.read(other.trim_start()) is not none
    or measure.is_number_word(word)
    or measure.share_size(word) is not none
}

fn Mark.skip_reference(edit self, text: Str) -> Reference {
  found = Reference.read(text)
  @is_remainder = @is_remainder or found.is_remainder
  @is_reserved = @is_reserved or found.is_reserved
  found
}

fn Mark.read_reference(edit self, text: Str, share: Fraction?) {
  Reference { rest, is_remainder, is_reserved } = @skip_reference(text)

  // "The other half of the sugar" has a share, but "the third egg" only has a name.
  if shares.read(rest) is some((part, after_part))
      and (is_remainder or is_reserved or after(after_part, "of") is not none) {
    if share is not none { fail Misread.unclear_amount }
    @read_after_share(rest, part, after_part)
    return @take_from_earlier()
  }

  // "The remaining 50 g of sugar" has a quantity, but "the 70% chocolate" only has a name.
  if measure.read(rest) is some((amount, after_amount)) {
    problem = measure_problem(amount, after_amount)
    if problem is none and share is none {
      @read_after_measure(rest, amount, after_amount)
      return @take_from_earlier()
    }

    if not rest.starts_with("00 ") and not after_amount.starts_with("%") {
      fail problem else :unclear_amount
    }
  }

  if unscaled.reference_hides_amount(rest) { fail Misread.unclear_amount }
  @set_name(rest)
  @meaning = if is_remainder {
    :portion(:of_rest(share else Fraction.of(1)))
  } else if share is some(part) {
    :portion(if is_reserved { :of_reserved(part) } else { :of_total(part) })
  } else {
    :mention
  }
}

// An amount that comes after "the" is nothing new to buy.
fn Mark.take_from_earlier(edit self) {
  if @meaning is :fresh_share(..) { fail Misread.unclear_amount }
  if @meaning is :fresh(taken) { @meaning = measured_portion(taken) }
}

fn measured_portion(amount: Quantity) -> Meaning {
  :plain(taken) = amount else fail Misread.unclear_amount
  :portion(:measured(taken))
}

fn Mark.set_name(edit self, text: Str) {
  @name = names.without_note(text)
  if @name.is_empty() { fail Misread.no_name }
}

// Returns the "sugar" of "spoonful of the sugar" or "nearly all the sugar". Only the rest of the
// recipe can tell such a portion from a name such as "hen of the woods".
pub fn Mark.name_of_whole(self) -> Str? {
  var rest = @name[..]
  loop {
    if after_any(rest, ["of", "all", "both"]) is some(whole) and is_reference(whole) {
      return Reference.read(whole).rest
    }

    rest = try rest.cut(' ').1
  }
}

// Returns the amount that the mark spells out, if it has one.
pub fn Mark.amount(self) -> Quantity? {
  match @meaning {
    :fresh(amount) | :fresh_share(_, amount) => amount
    :portion(:measured(amount)) => :plain(amount)
    :unmeasured | :mention | :portion(_) | :rest_after(_) | :misread(_) => none
  }
}

// Returns the name, but with "peppers" for a pepper that's counted, since that's the vegetable.
pub fn Mark.distinct_name(self) -> Text {
  is_counted_pepper = @name.lower_ascii().words().has("pepper")
    and @amount() is some(amount)
    and (amount.first().unit == units.item or amount.at(:second).unit == units.item)
  if is_counted_pepper { nouns.inflect(@name, is_plural: true) } else { @name }
}

// Two marks have one name if their keys are equal.
pub fn Mark.key(self) -> Text { name_keys.key(@distinct_name()) }

pub fn Mark.amount_words(self) -> Str { @words[@amount_start..@amount_end] }
