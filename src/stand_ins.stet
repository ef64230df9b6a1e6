// Words such as "the rest" or "the other half", which speak of a part and don't name its
// ingredient.
import ./measure
import ./numbers
import ./preparation

// These speak of some part of an ingredient, and don't say of which.
const part_words: List<Text> = [
  "that", "this", "those", "these", "all", "it", "them", "rest", "remainder", "remaining", "other",
  "others", "last", "lot", "reserved", "aside", "left", "remains",
]

// These may come before one of those, but don't stand in for a name by themselves.
const links: List<Text> = [
  "the", "a", "an", "of", "first", "second", "set", "what", "what's", "what’s", "is",
]

// Returns true for words that stand in for a name, such as "the rest" or "the other two thirds".
// It's false for "two of them", whose count can still be scaled.
pub fn is_stand_in(name: Str) -> Bool {
  spaced = name.lower_ascii().replace("-", " ")
  words = spaced.words().list()
  not words.is_empty() and every at, word in words {
    part_words.has(word)
      or is_share(words, at)
      or if at + 1 < words.size {
        links.has(word)
          or preparation.is_action(word)
          or is_number(word) and is_share(words, at + 1)
      } else {
        measure.is_number_word(word)
      }
  }
}

fn is_number(word: Str) -> Bool { numbers.starts_number(word) or measure.is_number_word(word) }

// "Halves" and "quarters" may be short for "peach halves" and "chicken quarters".
fn is_share(words: [Str], at: Size) -> Bool {
  match words[at] {
    "halves" => false
    "quarters" => at > 0 and words[at - 1] == "three"
    else => measure.share_size(words[at]) is not none
  }
}
