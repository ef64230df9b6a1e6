// The English in ingredients' names: plurals, and when two names mean the same thing.
import unicode
import ./descriptions
import ./measure
import ./numbers
import ./preparation
import ./sizes
import ./units
import ./wording { next_word }

// Each is a singular and its plural.
const irregular: List<(Text, Text)> = [
  ("leaf", "leaves"),
  ("loaf", "loaves"),
  ("meatloaf", "meatloaves"),
  ("half", "halves"),
  ("knife", "knives"),
  ("chilli", "chillies"),
  ("chili", "chilies"),
  ("cookie", "cookies"),
  ("brownie", "brownies"),
  ("pie", "pies"),
  ("tomato", "tomatoes"),
  ("potato", "potatoes"),
  ("mango", "mangoes"),
  ("brioche", "brioches"),
  ("quiche", "quiches"),
  ("ganache", "ganaches"),
  ("mousse", "mousses"),
  ("smoothie", "smoothies"),
  ("veggie", "veggies"),
  ("fish", "fish"),
  ("squid", "squid"),
  ("trout", "trout"),
  ("anise", "anise"),
]

// These words begin a note, as in "water at 40 °C" or "oil for frying".
const note_starts: List<Text> = [",", " (", " at ", " for ", " to ", " from "]

// These speak of some part of an ingredient, and don't say of which.
const stand_ins: List<Text> = [
  "that", "this", "those", "these", "all", "it", "them", "rest", "remainder", "remaining", "other",
  "others", "last", "lot", "reserved", "aside", "left", "remains",
]

// These may come before one of those, but don't stand in for a name by themselves.
const stand_in_links: List<Text> = [
  "the", "a", "an", "of", "first", "second", "set", "what", "what's", "what’s", "is",
]

fn takes_es(word: Str) -> Bool {
  ["ch", "sh", "ss", "x"].any(ending => word.ends_with(ending))
}

fn singular(word: Str) -> Text {
  claim if not word.has(' ') { not result.has(' ') }

  if irregular.first_where(forms => forms.1 == word) is some(forms) { return forms.0 }
  if word.strip_suffix("ies") is some(stem) { return "{stem}y" }
  if word.strip_suffix("es") is some(stem) and takes_es(stem) { return stem }
  if word.ends_with("ss") or word.ends_with("us") { word } else { word.trim_suffix("s") }
}

fn plural(word: Str) -> Text {
  claim if not word.has(' ') { not result.has(' ') }

  if irregular.first_where(forms => forms.0 == word) is some(forms) { return forms.1 }
  if takes_es(word) { return "{word}es" }
  if word.strip_suffix("y") is some(stem)
      and stem.bytes.last() is some(last)
      and not "aeou".has(last) {
    return "{stem}ies"
  }

  if word.ends_with("s") { word } else { "{word}s" }
}

pub fn looks_plural(word: Str) -> Bool { singular(word) != word }

fn describes(word: Str) -> Bool {
  descriptions.is_adjective(word) or preparation.is_known(word)
}

// Returns the position of the first word that doesn't just describe what follows. A description
// takes in a "to" and the word after it, as in "medium to large" or "ready to roll".
fn description_end(words: [Str]) -> Size? {
  var after_link: Size? = none
  for at in sizes.other_words(words) {
    word = words[at].trim_suffix(",").lower_ascii()
    if word == "to" and at > 0 and not words[at - 1].ends_with(",") {
      after_link = at + 1
    } else if at != after_link
        and not (describes(word) or descriptions.is_quality(word) or descriptions.is_fill(word)) {
      return at
    }
  }

  none
}

// Returns true if the food is still to come after these words.
pub fn is_before_name(text: Str) -> Bool {
  spaced = text.replace(",", " ")
  description_end(spaced.words().list()) is none
}

// Returns the size of the words at the start of the text that only describe what follows. In "large
// (6 oz) steaks" or "2 to 3 cm piece" the noun is still to come, so no note begins among them.
fn description_size(text: Str) -> Size {
  words = text.split(' ').list()
  end = description_end(words) else return 0
  if end == 0 or note_starts.has(" {words[end]} ") { return 0 }

  // No noun is to come in "dried (optional)".
  size = words[..end].sum(word => word.size + 1)
  if text[size..].starts_with("(") and text[size..].cut(')').1 == "" { 0 } else { size }
}

// Returns the name without any note that follows it: "butter, softened" and "butter softened" give
// "butter". Preparation is the name if there's no other, as in "or 1 tsp dried".
pub fn without_note(words: Str) -> Str {
  claim words.trim_start().starts_with(result)

  text = words.trim_start()
  kept = description_size(text)
  var name = text[kept..]
  for start in note_starts { name = name.cut_text(start).0 }
  name = text[..kept + name.size].trim_end()

  unprepared = preparation.strip(name.split(' ').list()).join(" ").trim_suffix(",").size
  if unprepared == 0 { name } else { name[..unprepared] }
}

// Returns true if the words have no noun, like those that follow "4 cloves" in "4 cloves crushed"
// or "4 cloves crushed to a paste".
pub fn is_only_note(words: Str) -> Bool {
  preparation.strip(without_note(words.cut_text(" to ").0).words().list()).is_empty()
}

// Returns true if the words only describe something, as "large" and ", lightly packed" do.
pub fn only_describes(text: Str) -> Bool {
  spaced = text.lower_ascii().replace(",", " ")
  words = spaced.words().list()
  sizes.other_words(words).all(at => describes(words[at]) or descriptions.is_fill(words[at]))
}

// Returns true if the text, which follows a name, is surely no more of that name.
pub fn begins_note(text: Str) -> Bool {
  if numbers.starts_number(text.trim_start()) { return false }

  word = next_word(text).0
  word is "" | "with" | "without" | "in" | "or" | "and" | "plus" | "if"
    or note_starts.has(" {word} ")
    or is_only_note(text)
    or only_describes(without_note(text))
}

// Returns the position of the thing that's counted among the words of a name, in lower case. That's
// "egg" in "large egg", "clove" in "fat clove garlic" and "anchovy" in "anchovy in oil".
fn find_noun(words: [Str]) -> Size? {
  others = sizes.other_words(words)
  end = others.first_where(at => at > 0 and is_preposition(words[at - 1], words[at]))
    else words.size
  before = preparation.strip(words[..end])
  candidates = others.filter(at => at < before.size)
  candidates.first_where(at => units.named(words[at]) is some(unit) and unit.family is :counted)
    else candidates.last()
}

fn is_preposition(previous: Str, word: Str) -> Bool {
  word is "of" | "with" | "without" or word == "in" and previous != "bone"
}

// Returns true if the thing that's counted is an egg, a yolk or an egg white.
pub fn counts_eggs(name: Str) -> Bool {
  lower = name.lower_ascii()
  if not lower.contains("egg") and not lower.contains("yolk") { return false }

  words = lower.split(' ').list()
  noun = find_noun(words) else return false
  for at in 0..=noun {
    // What follows the eggs may have been taken for the noun, as in "eggs room temperature".
    is_counted = words[at + 1..=noun].all(
      word => descriptions.is_adjective(word) or descriptions.is_participle(word)
    ) or looks_plural(words[at]) and not looks_plural(words[noun])
    if is_counted and is_egg(words, at) { return true }
  }

  false
}

// A white may be a leek's, so it needs its "egg", as in "egg white" or "white of egg".
fn is_egg(words: [Str], at: Size) -> Bool {
  match last_parts(words[..=at]) {
    [.., "egg" | "yolk" | "eggwhite" | "eggyolk"] | [.., "egg", "white"] => true
    [.., "white"] => words.get(at + 1) == "of" and is_of_eggs(words[at + 2..])
    else => false
  }
}

fn is_of_eggs(words: [Str]) -> Bool {
  find_noun(words) is some(at) and singular(words[at]) == "egg"
}

// Returns the singulars of the last two words, which are split at any hyphen.
fn last_parts(words: [Str]) -> List<Text> { words.last_items(2).join("-").split('-').map(singular) }

// "Blitzed" and the "on" of "skin on" are surely no nouns, though `preparation` doesn't know them.
fn can_inflect(word: Str) -> Bool {
  is_no_noun = descriptions.is_participle(word)
    or preparation.is_known(word)
    or word is "" | "on" | "in" | "off"
  not is_no_noun and word.chars.all(unicode.is_letter)
}

// True if `after` is `before` with `ending` in place of the bytes from `start` to `end`, and
// neither has a space. So no word is added or dropped, and all but one are the same.
spec fn swaps_within_word(before: [u8], after: [u8], start: Int, end: Int, ending: [u8]) -> Bool {
  0 <= start <= end <= before.size
    and after == before[..start] + ending + before[end..]
    and not before[start..end].has(' ')
    and not ending.has(' ')
}

pub spec fn changes_one_word_at_most(before: [u8], after: [u8]) -> Bool {
  opaque
  after == before or any start in 0..=before.size {
    any end in start..=before.size {
      any ending: Text { swaps_within_word(before, after, start, end, ending) }
    }
  }
}

// A part of a text begins after all the earlier parts and their spaces.
proof fn part_is_at(text: [u8], number: Int) {
  require 0 <= number < text.parts(' ').size
  decreases number
  claim appears_at(
    text,
    text.parts(' ')[number],
    text.parts(' ')[..number].sum(part => part.size + 1),
  )

  if text.cut(' ') is (first, some(rest)) {
    if number > 0 {
      part_is_at(rest, number - 1)
      prove text.parts(' ')[..number] == [first] + rest.parts(' ')[..number - 1]
    }
  }
}

// Makes the thing that's counted singular or plural, and leaves every other word alone.
pub fn inflect(words: Str, is_plural: Bool) -> Text {
  claim changes_one_word_at_most(words, result)

  lower = without_note(words).lower_ascii()
  name = lower.split(' ').list()
  head = find_noun(name) else return words
  noun = name[head]
  if not can_inflect(noun) { return words }

  // The stem is kept as it was typed, with any capitals.
  changed = if is_plural { plural(noun) } else { singular(noun) }
  var stem = min(noun.size, changed.size)
  while noun.bytes[..stem] != changed.bytes[..stem] { stem -= 1 }

  start = words.size - words.trim_start().size + name[..head].sum(word => word.size + 1)
  ending = copy changed[stem..]
  inflected = "{words[..start + stem]}{ending}{words[start + noun.size..]}"
  proof {
    part_is_at(lower, head)
    offset = start - (words.size - words.trim_start().size)
    prove appears_at(lower, noun, offset) and not noun.has(' ')
    prove every i in 0..noun.size { words[start + i] != ' ' } by {
      prove lower[offset + i] == noun[i]
    }

    prove swaps_within_word(words, inflected, start + stem, start + noun.size, ending)
  }

  inflected
}

// Returns true for words that stand in for a name, such as "the rest" or "the other two thirds".
// It's false for "two of them", whose count can still be scaled.
pub fn is_stand_in(name: Str) -> Bool {
  spaced = name.lower_ascii().replace("-", " ")
  words = spaced.words().list()
  not words.is_empty() and every at, word in words {
    stand_ins.has(word)
      or is_share(words, at)
      or if at + 1 < words.size {
        stand_in_links.has(word)
          or preparation.is_action(word)
          or is_number(word) and is_share(words, at + 1)
      } else {
        measure.is_number_word(word)
      }
  }
}

fn is_number(word: Str) -> Bool { numbers.starts_number(word) or measure.is_number_word(word) }

// "Halves" and "quarters" may be short for "peach halves" and "chicken quarters".
fn is_share(words: [Str], at: Size) -> Bool {
  match words[at] {
    "halves" => false
    "quarters" => at > 0 and words[at - 1] == "three"
    else => measure.share_size(words[at]) is not none
  }
}

// Two names are one ingredient if their keys are equal, as those of "Eggs" and "egg" are. Going by
// way of the plural makes "hoagie" and "hoagies" equal, though the rules would give "hoagy".
// "Peppers" keeps its ending, which tells the vegetable from the spice.
pub fn key(name: Str) -> Text {
  lower = unicode.name_key(name).replace(",", "")
  lower.words()
    .map(word => if word == "peppers" { copy word } else { singular(plural(word)) })
    .join(" ")
}

// Returns the key of the vegetable that a key such as "red pepper" may also mean.
pub fn as_vegetable(name_key: Str) -> Text? {
  claim (result is not none) == is_run_of("pepper", name_key)

  if not is_short_for("pepper", name_key) { return none }
  " {name_key} ".replace(" pepper ", " peppers ").trim()
}

pub fn is_spice(name_key: Str) -> Bool { name_key.words().last() == "pepper" }

// Returns true if `short` is a run of whole words from `full`, as "chicken" is from "boneless
// chicken thigh". Both are keys.
pub fn is_short_for(short: Str, full: Str) -> Bool {
  claim result == is_run_of(short, full)

  " {full} ".contains(" {short} ")
}

// True if `short` is somewhere in `full`, with a space or an end of `full` on each side.
pub spec fn is_run_of(short: [u8], full: [u8]) -> Bool {
  opaque
  padded = [' '] + full + [' ']
  any at in 0..padded.size { appears_at(padded, [' '] + short + [' '], at) }
}

// So it's enough to look among the names that have its first word.
pub proof fn run_has_first_word(short: Text, full: Text) {
  require is_run_of(short, full)
  claim full.parts(' ').has(short.cut(' ').0)

  padded = [' '] + full + [' ']
  first = short.cut(' ').0
  prove every at in 0..padded.size {
    if appears_at(padded, [' '] + short + [' '], at) { full.parts(' ').has(first) }
  } by {
    (before, after) = (padded[..at], padded[at + first.size + 2..])
    parts_join(before, ' ', first + [' '] + after)
    prove padded.parts(' ')[before.parts(' ').size] == first
  }
}

// Drops a word of a key that only says what was done to the ingredient, as in "melted butter" or
// "flour mixture".
pub fn without_treatment(name_key: Str) -> Str? {
  if name_key.strip_suffix(" mixture") is some(name) { return name }

  (first, rest) = name_key.cut(' ')
  if descriptions.is_treatment(first) { rest } else { none }
}

// Returns true for keys such as "salted butter" and "unsalted butter".
pub fn are_opposed(first: Str, second: Str) -> Bool {
  first.words().any(word => second.words().any(other => word == "un{other}" or other == "un{word}"))
}

pub fn is_mixture(name_key: Str) -> Bool { name_key.ends_with(" mixture") }

// Returns true if the words, which are in lower case, tell the cook to do what the key says was
// done. So "melt" gives "melted butter", and "mix" gives "flour mixture".
pub fn is_result_of(name_key: Str, words: [Text]) -> Bool {
  name = without_treatment(name_key) else return false
  verb = if is_mixture(name_key) { "mix" } else { stem(name_key.cut(' ').0) }
  words.any(word => word.replace("y", "i").starts_with(verb)) or is_result_of(name, words)
}

// Returns what each form of a verb begins with, once "y" is spelled "i": "chop", "slic" or "fri".
fn stem(participle: Str) -> Text {
  start = (participle.strip_suffix("ed") else participle.trim_suffix("en")).replace("y", "i")
  last = start.last_bytes(1)
  if start.ends_with(last.repeat(2)) { start.trim_suffix(last) } else { start }
}
