// An amount such as "2-3 cloves": how one is read, and how it's written.
import ./fraction { Fraction }
import ./measure { Measure }
import ./numbers
import ./range_links
import ./units
import ./wording { next_word }

// The ends may meet once they're rounded, and the low end of what remains may be nothing.
pub data Range { low: Measure, high: Measure }
  where low.unit == high.unit and not high.amount.is_below(low.amount)

// Reads the range at the start of the text, and returns it with the text that follows it.
pub fn read(text: Str) -> (Range, Str)? {
  (low, after_low) = try read_low_end(text)
  after_link = try range_links.after_read_link(after_low)
  (high, after_high) = try measure.read_count(after_link)

  // The numbers of "¼ to a half lemon" or "one or two thirds" aren't its ends.
  is_of_share = next_word(after_link).0 is "a" | "an"
    or next_word(after_high.trim_prefix(" of ")).0 is "a" | "an"
    or measure.share_size(next_word(after_high).0) is not none
  if is_of_share or not low.is_below(high) { return none }

  (unit, rest) = measure.read_unit(after_high) else (units.item, after_high)
  size = Fraction.of(unit.size)
  range = Range {
    low: Measure { amount: low.times(size), unit },
    high: Measure { amount: high.times(size), unit },
  }

  (range, rest)
}

// Returns the text from a range's second number on.
pub fn after_low_end(text: Str) -> Str? { range_links.after_read_link((try read_low_end(text)).1) }

// A number in words needs a space after it, which "two-three" hasn't.
fn read_low_end(text: Str) -> (Fraction, Str)? {
  if measure.read_count(text) is some(found) { return found }

  (word, rest) = next_word(text)
  ((try measure.read_count("{word} ")).0, rest)
}

// Returns how much more the high end is than the low one.
pub fn Range.spread(self) -> Fraction {
  claim result.value() == @high.amount.value().minus(@low.amount.value())

  @high.amount.distance(@low.amount)
}

pub fn Range.write(self) -> Text {
  if @low == @high { return @high.write() }
  if @low.amount.is_zero() { return "up to {@high.write()}" }
  if @low.terms() is [low] and @high.terms() is [high] and low.unit == high.unit {
    Range { low, high }.write_in_own_unit()
  } else {
    "{@low.write()} to {@high.write()}"
  }
}

pub fn Range.write_in_own_unit(self) -> Text {
  "{numbers.write(@low.count_in(@low.unit))}-{@high.write_in_own_unit()}"
}
