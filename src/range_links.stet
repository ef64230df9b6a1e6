// What may join the two numbers of a range. Fewer links are read than are noticed, and a mark with
// one that's only noticed is flagged, so that it isn't half scaled. To add a link, put it in the
// first list that fits, since each takes in the one before.
import ./wording { after_any, next_word }

// A range with one of these is read and scaled, in a mark or as the servings.
const words: List<Text> = ["to", "or"]
const dashes: List<Text> = ["-", "–"]
pub const read: List<Text> = dashes + words

// These are noticed between any two numbers of a mark, as in "potatoes (3—4)".
const noticed_dashes: List<Text> = dashes + ["—"]
pub const noticed: List<Text> = noticed_dashes + words

// These are noticed straight after a mark's first amount. A slash anywhere else may be a
// fraction's, or come before a twin's second measure.
const signs_after_amount: List<Text> = noticed_dashes + ["/"]

// Returns what follows the link that the text begins with, if it's one that's read.
pub fn after_read_link(text: Str) -> Str? {
  if after_sign(text.trim_start(), dashes) is some(rest) { return rest.trim_start() }

  (word, rest) = next_word(text)
  if words.has(word) { rest.trim_start() } else { none }
}

// The same, for any link that's noticed after a mark's first amount, even a run such as "--".
pub fn after_any_link(text: Str) -> Str? {
  var rest = after_sign(text.trim_start(), signs_after_amount) else return after_any(text, words)
  while after_sign(rest, signs_after_amount) is some(later) { rest = later }
  rest
}

fn after_sign(text: Str, signs: [Text]) -> Str? {
  sign = try signs.first_where(each_sign => text.starts_with(each_sign))
  text[sign.size..]
}
