// Where an ingredient's name ends, and a note such as "softened" or "for frying" begins.
import ./descriptions
import ./numbers
import ./preparation
import ./sizes
import ./wording { next_word }

// These words begin a note, as in "water at 40 °C" or "oil for frying".
const note_starts: List<Text> = [",", " (", " at ", " for ", " to ", " from "]

fn describes(word: Str) -> Bool {
  descriptions.is_adjective(word) or preparation.is_known(word)
}

// Returns the position of the first word that doesn't just describe what follows. A description
// takes in a "to" and the word after it, as in "medium to large" or "ready to roll".
fn description_end(words: [Str]) -> Size? {
  var after_link: Size? = none
  for at in sizes.other_words(words) {
    word = words[at].trim_suffix(",").lower_ascii()
    if word == "to" and at > 0 and not words[at - 1].ends_with(",") {
      after_link = at + 1
    } else if at != after_link
        and not (describes(word) or descriptions.is_quality(word) or descriptions.is_fill(word)) {
      return at
    }
  }

  none
}

// Returns true if the food is still to come after these words.
pub fn is_before_name(text: Str) -> Bool {
  spaced = text.replace(",", " ")
  description_end(spaced.words().list()) is none
}

// Returns the size of the words at the start of the text that only describe what follows. In "large
// (6 oz) steaks" or "2 to 3 cm piece" the noun is still to come, so no note begins among them.
fn description_size(text: Str) -> Size {
  words = text.split(' ').list()
  end = description_end(words) else return 0
  if end == 0 or note_starts.has(" {words[end]} ") { return 0 }

  // No noun is to come in "dried (optional)".
  size = words[..end].sum(word => word.size + 1)
  if text[size..].starts_with("(") and text[size..].cut(')').1 == "" { 0 } else { size }
}

// Returns the name without any note that follows it: "butter, softened" and "butter softened" give
// "butter". Preparation is the name if there's no other, as in "or 1 tsp dried".
pub fn without_note(words: Str) -> Str {
  claim words.trim_start().starts_with(result)

  text = words.trim_start()
  kept = description_size(text)
  var name = text[kept..]
  for start in note_starts { name = name.cut_text(start).0 }
  name = text[..kept + name.size].trim_end()

  unprepared = preparation.strip(name.split(' ').list()).join(" ").trim_suffix(",").size
  if unprepared == 0 { name } else { name[..unprepared] }
}

// Returns true if the words have no noun, like those that follow "4 cloves" in "4 cloves crushed"
// or "4 cloves crushed to a paste".
pub fn is_only_note(words: Str) -> Bool {
  preparation.strip(without_note(words.cut_text(" to ").0).words().list()).is_empty()
}

// Returns true if the words only describe something, as "large" and ", lightly packed" do.
pub fn only_describes(text: Str) -> Bool {
  spaced = text.lower_ascii().replace(",", " ")
  words = spaced.words().list()
  sizes.other_words(words).all(at => describes(words[at]) or descriptions.is_fill(words[at]))
}

// Returns true if the text, which follows a name, is surely no more of that name.
pub fn begins_note(text: Str) -> Bool {
  if numbers.starts_number(text.trim_start()) { return false }

  word = next_word(text).0
  word is "" | "with" | "without" | "in" | "or" | "and" | "plus" | "if"
    or note_starts.has(" {word} ")
    or is_only_note(text)
    or only_describes(without_note(text))
}
