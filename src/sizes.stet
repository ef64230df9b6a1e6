// Finds the words of a name that only give its size, such as the "3 cm" of "3 cm piece of ginger".
import unicode
import ./measure
import ./numbers
import ./units
import ./wording { next_word }

// These may follow a number in a size, as in "2 to 3 cm long".
const links: List<Text> = ["x", "by", "to", "or", "fl", "long", "wide", "thick"]

// Returns the positions of the words that are no part of a size.
pub fn other_words(words: [Str]) -> List<Size> {
  var others = List<Size>(), at: Size = 0
  while at < words.size {
    count = count_leading(words[at..])
    if count == 0 { others.push(at) }
    at += max(count, 1)
  }

  others
}

// Returns how many words make up the size that these begin with, which is 0 if there's none.
fn count_leading(words: [Str]) -> Size {
  first = words[0].trim_prefix("(").trim_prefix("~")
  is_figure = numbers.starts_number(first) or first is "x" | "×"
  if not is_figure and not is_number_in_words(next_word(first).0) { return 0 }

  // "3 in" is a length, but in "peach half in syrup" the half is the noun.
  count = words.find_where(word => not fits_in_size(word) and not (is_figure and word == "in"))
    else words.size
  if count == 1 and not is_figure { 0 } else { count }
}

fn is_number_in_words(word: Str) -> Bool {
  measure.is_number_word(word) or measure.share_size(word) is not none
}

// Only its letters matter, so "3cm" and "(1" fit, but "5-spice" doesn't.
fn fits_in_size(word: Str) -> Bool {
  lower = unicode.lower(word)
  unicode.split_where(lower, c => not unicode.is_letter(c)).all(part => {
    part.is_empty()
      or links.has(part)
      or is_number_in_words(part)
      or units.is_length(part)
      or units.is_weight_or_volume(part)
  })
}
