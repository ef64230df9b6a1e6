// Reads a share such as "half" or "two thirds of", and an amount such as "half a cup".
import ./fraction { Fraction }
import ./measure { Measure }
import ./numbers
import ./references { is_reference }
import ./units
import ./wording { after, after_any, next_word }

// Reads "half", "a third", "two-thirds", "all of" or "1/3 of", and returns the share and what
// follows. There's none in "half-and-half", "half fat milk" or "2 half inch slices".
pub fn read(text: Str) -> (Fraction, Str)? {
  if after(text, "all") is some(rest) and (after(rest, "of") is not none or is_reference(rest)) {
    return (Fraction.of(1), rest)
  }

  spaced = text.replace_first("-", " ")
  (count, after_count) = measure.read_count(spaced) else (Fraction.of(1), spaced[..])
  (word, rest) = next_word(after_count)
  (next, after_next) = next_word(rest)
  is_name = not text.last_bytes(rest.size).starts_with(" ") or next is "and" | "fat"
  is_size = after_count != spaced and units.is_length(next) and after(after_next, "of") is none
  if measure.share_size(word) is some(size) and not is_name and not is_size {
    return (count.over(Fraction.of(size)), text.last_bytes(rest.size))
  }

  (number, after_number) = try numbers.read(text)
  is_share = number.is_below(Fraction.of(1))
    and after_any(after_number, ["of", "the", "a", "an"]) is not none
  if is_share { (number, after_number) } else { none }
}

// "Half a cup" and "a half cup" are amounts of their own, and not parts of a larger one.
pub fn read_of_one(text: Str, share: Fraction, after_share: Str) -> (Measure, Str)? {
  after_of = after(after_share, "of")
  rest = after_of else after_share.trim_start()
  after_article = after_any(rest, ["a", "an"])
  if after_article is none and (after_of is not none or numbers.starts_number(rest)) { return none }

  counted = "one {after_article else rest}"
  (one, after_one) = measure.read(counted) else panic("it begins with a number")
  (Measure { ..one, amount: one.amount.times(share) }, text.last_bytes(after_one.size))
}

// Reads "half a stick" or "a quarter of a cup".
pub fn read_of_unit(text: Str) -> (Measure, Str)? {
  (share, after_share) = try read(text)
  (amount, rest) = try read_of_one(text, share, after_share)
  if amount.unit == units.item { none } else { (amount, rest) }
}
