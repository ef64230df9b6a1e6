// The words that say how an ingredient is prepared, such as "peeled and finely chopped". They're
// fixed lists, since no ending tells "cardamom seed" from "onion sliced". README.md gives them.
import ./wording { word_set }

const actions = word_set(
  "baked beaten blanched boiled bruised chilled chopped cleaned cooked cooled cored cracked "
    + "crumbled crushed cubed defrosted deseeded deveined diced divided drained dried flaked "
    + "fried grated grilled ground halved hulled juiced julienned mashed melted minced peeled "
    + "pitted poached pureed puréed quartered rinsed roasted scrubbed seeded separated shaved "
    + "shelled shredded sieved sifted skinned sliced smashed snipped soaked softened split "
    + "squeezed steamed stoned thawed toasted torn trimmed warmed washed whipped whisked zested"
)

// These count only beside an action.
const manners = word_set(
  "coarsely diagonally evenly finely freshly gently lightly loosely roughly slightly thickly "
    + "thinly very well fine thin hard soft up crosswise lengthways lengthwise and & or then"
)

// Each part of a word such as "hard-boiled" has to be known.
pub fn is_known(word: Str) -> Bool {
  word.lower_ascii().split('-').all(part => actions.has(part) or manners.has(part))
}

pub fn is_action(word: Str) -> Bool {
  is_known(word) and word.lower_ascii().split('-').any(part => actions.has(part))
}

// Whatever follows "cut into" or "sliced thinly into" is a shape, so those words needn't be known.
// "Cut" is no action by itself, because of "steel cut oats" and "cold cut".
fn begins_shape(words: [Str]) -> Bool {
  is_cut = words[0].equals_no_case_ascii("cut")
  if not is_cut and not is_action(words[0]) { return false }

  next = words[1..].first_where(word => not manners.has(word.lower_ascii()))
    else return is_cut and words.size > 1
  next.equals_no_case_ascii("into") or is_cut and next.equals_no_case_ascii("in")
}

// Returns the words that come before any preparation at their end.
pub fn strip(words: [Str]) -> [Str] {
  var end: Size = 0
  while end < words.size and not begins_shape(words[end..]) { end += 1 }

  start = words[..end].find_last_where(word => not is_known(word)).map(at => at + 1) else 0
  if end < words.size or words[start..].any(is_action) { words[..start] } else { words }
}
