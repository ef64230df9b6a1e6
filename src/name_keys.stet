// When two names mean the same ingredient. Names are compared by their keys.
import unicode
import ./descriptions
import ./nouns { plural, singular }

// Two names are one ingredient if their keys are equal, as those of "Eggs" and "egg" are. Going by
// way of the plural makes "hoagie" and "hoagies" equal, though the rules would give "hoagy".
// "Peppers" keeps its ending, which tells the vegetable from the spice.
pub fn key(name: Str) -> Text {
  lower = unicode.name_key(name).replace(",", "")
  lower.words()
    .map(word => if word == "peppers" { copy word } else { singular(plural(word)) })
    .join(" ")
}

// Returns true if `short` is a run of whole words from `full`, as "chicken" is from "boneless
// chicken thigh". Both are keys.
pub fn is_short_for(short: Str, full: Str) -> Bool {
  claim result == is_run_of(short, full)

  " {full} ".contains(" {short} ")
}

// True if `short` is somewhere in `full`, with a space or an end of `full` on each side.
pub spec fn is_run_of(short: [u8], full: [u8]) -> Bool {
  opaque
  padded = [' '] + full + [' ']
  any at in 0..padded.size { appears_at(padded, [' '] + short + [' '], at) }
}

// So it's enough to look among the names that have its first word.
pub proof fn run_has_first_word(short: Text, full: Text) {
  require is_run_of(short, full)
  claim full.parts(' ').has(short.cut(' ').0)

  padded = [' '] + full + [' ']
  first = short.cut(' ').0
  prove every at in 0..padded.size {
    if appears_at(padded, [' '] + short + [' '], at) { full.parts(' ').has(first) }
  } by {
    (before, after) = (padded[..at], padded[at + first.size + 2..])
    parts_join(before, ' ', first + [' '] + after)
    prove padded.parts(' ')[before.parts(' ').size] == first
  }
}

// Drops a word of a key that only says what was done to the ingredient, as in "melted butter" or
// "flour mixture".
pub fn without_treatment(name_key: Str) -> Str? {
  if name_key.strip_suffix(" mixture") is some(name) { return name }

  (first, rest) = name_key.cut(' ')
  if descriptions.is_treatment(first) { rest } else { none }
}

// Returns true for keys such as "salted butter" and "unsalted butter".
pub fn are_opposed(first: Str, second: Str) -> Bool {
  first.words().any(word => second.words().any(other => word == "un{other}" or other == "un{word}"))
}

pub fn is_mixture(name_key: Str) -> Bool { name_key.ends_with(" mixture") }

// Returns true if the words, which are in lower case, tell the cook to do what the key says was
// done. So "melt" gives "melted butter", and "mix" gives "flour mixture".
pub fn is_result_of(name_key: Str, words: [Text]) -> Bool {
  name = without_treatment(name_key) else return false
  verb = if is_mixture(name_key) { "mix" } else { stem(name_key.cut(' ').0) }
  words.any(word => word.replace("y", "i").starts_with(verb)) or is_result_of(name, words)
}

// Returns what each form of a verb begins with, once "y" is spelled "i": "chop", "slic" or "fri".
fn stem(participle: Str) -> Text {
  start = (participle.strip_suffix("ed") else participle.trim_suffix("en")).replace("y", "i")
  last = start.last_bytes(1)
  if start.ends_with(last.repeat(2)) { start.trim_suffix(last) } else { start }
}
