// Finds the second measure of a twin, such as the "8oz" of "225g/8oz butter" or the "1 kg" of
// "8 thighs (about 1 kg)".
import ./measure { Measure }
import ./names
import ./nouns
import ./shares
import ./units { Unit }
import ./unscaled
import ./wording { next_word }

// The offsets are in the mark's words. A change of servings rewrites them from `amount_start` to
// `amount_end`, and `start` and `end` also take in the slash or the parentheses.
pub data Twin {
  start: Size,
  amount_start: Size,
  amount_end: Size,
  end: Size,
  is_about: Bool,
  place: Place,
}

pub type Place =
  | before_name  // 1 cup (120 g) flour
  | within_name  // 1 small bunch (30 g) parsley
  | after_name   // 1 cup flour (120 g)

// A measure that's next to one of these is of one piece or one helping, and not of the whole.
const sharing_words: List<Text> = ["each", "apiece", "per"]

// The mark's first measure is in the unit `first`, and ends at `from`.
pub fn find(words: Str, from: Size, first: Unit) -> (Measure, Twin)? {
  for at in from..words.size {
    is_opening = words[at] == '(' or words[at] == '/' and words[from..at].is_blank()
    if is_opening
        and read_at(words, from, at, first) is some((second, twin))
        and second.unit != first
        and not twin.is_size(words, from, first, second.unit) {
      return (second, twin)
    }
  }

  none
}

// Returns the words that follow the first measure, as they'd be without the second.
pub fn Twin.other_words(self, words: Str, from: Size) -> Text {
  words[from..@start] + words[@end..]
}

// The same, but with no note that follows the second measure.
pub fn Twin.naming_words(self, words: Str, from: Size) -> Text {
  if @place is :after_name { words[from..@start] } else { @other_words(words, from) }
}

// Reads the measure that follows the slash or the parenthesis at `opening`.
fn read_at(words: Str, from: Size, opening: Size, first: Unit) -> (Measure, Twin)? {
  (word, after_word) = next_word(words[opening + 1..])
  is_about = word == "about"
  text = (if is_about { after_word } else { words[opening + 1..] }).trim_start()
  (second, size) = try read_measure(text.cut(')').0)
  rest = text[size..]
  after = if words[opening] == '(' { try rest.trim_start().strip_prefix(")") } else { rest }

  // The 8 of "250 ml/8 fl. oz" counts nothing, and nor does the "A" of "flour (A)".
  if second.unit == units.item and not unscaled.begins_with_count(text) { return none }

  before = words[from..opening].trim_end()
  twin = Twin {
    start: from + before.size,
    amount_start: words.size - text.size,
    amount_end: words.size - rest.size,
    end: words.size - after.size,
    is_about,
    place: try place_between(before, after, first),
  }

  (second, twin)
}

// Returns the measure that the text begins with, and the size of its words.
fn read_measure(text: Str) -> (Measure, Size)? {
  spaced = "{text} "  // A number in words needs a space after it.
  (found, rest) = try (shares.read_of_unit(spaced) else measure.read(spaced))
  if found.amount.is_zero() { none } else { (found, spaced.size - rest.size) }
}

// Returns none if a measure between these words may be of something else, as it is in "milk, or
// cream (200 ml)" and "flour plus extra (30 g)".
fn place_between(before: Str, after: Str, first: Unit) -> Place? {
  if names.is_before_name(before.trim_prefix(" of")) { return :before_name }

  name = names.without_note(before)
  lower = name.lower_ascii()
  if lower.words().any(word => word is "plus" | "+" or sharing_words.has(word))
      or not names.only_describes(before.trim_start()[name.size..]) {
    return none
  }

  if names.begins_note(after) { return :after_name }

  // More of the name may follow, and "2 salmon (150 g) fillets" could be read either way.
  last = (try before.words().last()).lower_ascii()
  if first == units.item {
    is_measure = units.named(last) is not none or next_word(after).0 == "of"
    if is_measure { return :within_name }
    if nouns.looks_plural(last) { :after_name } else { none }
  } else {
    if last is "or" | "and" | "&" { none } else { :after_name }
  }
}

// Returns true for a size, or for what a container holds.
fn Twin.is_size(self, words: Str, from: Size, first: Unit, second: Unit) -> Bool {
  units.is_length(second.singular)
    or sharing_words.has(next_word(words[@end..]).0)
    or @place is :before_name and first.is_bare_count() and second.is_bulk()
    or unscaled.counts_containers(first, @naming_words(words, from))
}
