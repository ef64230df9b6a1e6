// Small tools for reading English, a word or a phrase at a time.
import unicode

pub fn word_set(words: Str) -> Set<Text> { Set.of(words.words().map(word => copy word)) }

// Returns the letters at the start of the text, in lower case, and the text that follows them.
pub fn next_word(text: Str) -> (Text, Str) {
  (word, rest) = unicode.split_prefix_where(text.trim_start(), unicode.is_letter)
  (unicode.lower(word), rest)
}

// Returns what follows the phrase, if the text begins with it in any case.
pub fn after(text: Str, phrase: Str) -> Str? {
  start = text.trim_start()
  if not start.first_bytes(phrase.size + 1).equals_no_case_ascii("{phrase} ") { return none }
  start[phrase.size + 1..]
}

pub fn after_any(text: Str, phrases: [Text]) -> Str? {
  for phrase in phrases {
    if after(text, phrase) is some(rest) { return rest }
  }

  none
}
