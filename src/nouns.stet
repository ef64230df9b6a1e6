// The thing that's counted in a name: which word it is, and its singular and plural.
import unicode
import ./descriptions
import ./names
import ./preparation
import ./sizes
import ./units

// Each is a singular and its plural.
const irregular: List<(Text, Text)> = [
  ("leaf", "leaves"),
  ("loaf", "loaves"),
  ("meatloaf", "meatloaves"),
  ("half", "halves"),
  ("knife", "knives"),
  ("chilli", "chillies"),
  ("chili", "chilies"),
  ("cookie", "cookies"),
  ("brownie", "brownies"),
  ("pie", "pies"),
  ("tomato", "tomatoes"),
  ("potato", "potatoes"),
  ("mango", "mangoes"),
  ("brioche", "brioches"),
  ("quiche", "quiches"),
  ("ganache", "ganaches"),
  ("mousse", "mousses"),
  ("smoothie", "smoothies"),
  ("veggie", "veggies"),
  ("fish", "fish"),
  ("squid", "squid"),
  ("trout", "trout"),
  ("anise", "anise"),
]

fn takes_es(word: Str) -> Bool {
  ["ch", "sh", "ss", "x"].any(ending => word.ends_with(ending))
}

pub fn singular(word: Str) -> Text {
  claim if not word.has(' ') { not result.has(' ') }

  if irregular.first_where(forms => forms.1 == word) is some(forms) { return forms.0 }
  if word.strip_suffix("ies") is some(stem) { return "{stem}y" }
  if word.strip_suffix("es") is some(stem) and takes_es(stem) { return stem }
  if word.ends_with("ss") or word.ends_with("us") { word } else { word.trim_suffix("s") }
}

pub fn plural(word: Str) -> Text {
  claim if not word.has(' ') { not result.has(' ') }

  if irregular.first_where(forms => forms.0 == word) is some(forms) { return forms.1 }
  if takes_es(word) { return "{word}es" }
  if word.strip_suffix("y") is some(stem)
      and stem.bytes.last() is some(last)
      and not "aeou".has(last) {
    return "{stem}ies"
  }

  if word.ends_with("s") { word } else { "{word}s" }
}

pub fn looks_plural(word: Str) -> Bool { singular(word) != word }

// Returns the position of the thing that's counted among the words of a name, in lower case. That's
// "egg" in "large egg", "clove" in "fat clove garlic" and "anchovy" in "anchovy in oil".
pub fn find(words: [Str]) -> Size? {
  others = sizes.other_words(words)
  end = others.first_where(at => at > 0 and is_preposition(words[at - 1], words[at]))
    else words.size
  before = preparation.strip(words[..end])
  candidates = others.filter(at => at < before.size)
  candidates.first_where(at => units.named(words[at]) is some(unit) and unit.family is :counted)
    else candidates.last()
}

fn is_preposition(previous: Str, word: Str) -> Bool {
  word is "of" | "with" | "without" or word == "in" and previous != "bone"
}

// "Blitzed" and the "on" of "skin on" are surely no nouns, though `preparation` doesn't know them.
fn can_inflect(word: Str) -> Bool {
  is_no_noun = descriptions.is_participle(word)
    or preparation.is_known(word)
    or word is "" | "on" | "in" | "off"
  not is_no_noun and word.chars.all(unicode.is_letter)
}

// True if `after` is `before` with `ending` in place of the bytes from `start` to `end`, and
// neither has a space. So no word is added or dropped, and all but one are the same.
spec fn swaps_within_word(before: [u8], after: [u8], start: Int, end: Int, ending: [u8]) -> Bool {
  0 <= start <= end <= before.size
    and after == before[..start] + ending + before[end..]
    and not before[start..end].has(' ')
    and not ending.has(' ')
}

pub spec fn changes_one_word_at_most(before: [u8], after: [u8]) -> Bool {
  opaque
  after == before or any start in 0..=before.size {
    any end in start..=before.size {
      any ending: Text { swaps_within_word(before, after, start, end, ending) }
    }
  }
}

// A part of a text begins after all the earlier parts and their spaces.
proof fn part_is_at(text: [u8], number: Int) {
  require 0 <= number < text.parts(' ').size
  decreases number
  claim appears_at(
    text,
    text.parts(' ')[number],
    text.parts(' ')[..number].sum(part => part.size + 1),
  )

  if text.cut(' ') is (first, some(rest)) {
    if number > 0 {
      part_is_at(rest, number - 1)
      prove text.parts(' ')[..number] == [first] + rest.parts(' ')[..number - 1]
    }
  }
}

// Makes the thing that's counted singular or plural, and leaves every other word alone.
pub fn inflect(words: Str, is_plural: Bool) -> Text {
  claim changes_one_word_at_most(words, result)

  lower = names.without_note(words).lower_ascii()
  name = lower.split(' ').list()
  head = find(name) else return words
  noun = name[head]
  if not can_inflect(noun) { return words }

  // The stem is kept as it was typed, with any capitals.
  changed = if is_plural { plural(noun) } else { singular(noun) }
  var stem = min(noun.size, changed.size)
  while noun.bytes[..stem] != changed.bytes[..stem] { stem -= 1 }

  start = words.size - words.trim_start().size + name[..head].sum(word => word.size + 1)
  ending = copy changed[stem..]
  inflected = "{words[..start + stem]}{ending}{words[start + noun.size..]}"
  proof {
    part_is_at(lower, head)
    offset = start - (words.size - words.trim_start().size)
    prove appears_at(lower, noun, offset) and not noun.has(' ')
    prove every i in 0..noun.size { words[start + i] != ' ' } by {
      prove lower[offset + i] == noun[i]
    }

    prove swaps_within_word(words, inflected, start + stem, start + noun.size, ending)
  }

  inflected
}
