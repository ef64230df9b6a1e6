// The words that set something aside, and the things that they name. README.md lists them.
import ./sentences { Thing, Token, begins_with, ends_with, words_of }

type Cue = reserve | aside | for_later | to_one_side | back

// A cue is known by its last word, since every word of every step is tried.
table cue_ending_in(word: Str) -> Cue? {
  "reserve" or "reserving" => :reserve
  "aside"                  => :aside
  "later"                  => :for_later
  "side"                   => :to_one_side
  "back"                   => :back
  else                     => none
}

// "Back" is a cue only after one of these.
const holding_verbs: List<Text> = ["keep", "keeping", "hold", "holding"]

// The things between one of these and its cue are what's set aside.
pub const verbs: List<Text> =
  holding_verbs + ["set", "setting", "put", "putting", "leave", "leaving", "save", "saving"]

// These end the list of things that follows "set aside".
const clause_words: List<Text> = [
  "and", ",", "then", "while", "until", "to", "for", "with", "in", "on", "as", "before",
]

// These may come before a later thing in that list.
const list_words: List<Text> = [
  "the", "about", "roughly", "a", "little", "some", "all", "rest", "remainder", "of",
]

// Returns true for a cue's verb or its last word, which what's set aside may follow.
pub fn leads_to_object(word: Str) -> Bool { verbs.has(word) or cue_ending_in(word) is not none }

// Returns true if the tokens begin with a cue that needs no verb of its own. Two words are enough,
// so "to one bowl" counts as "to one side" does.
pub fn begins_with_place(tokens: [Token]) -> Bool {
  tokens is [:word("aside"), ..]
    | [:word("for"), :word("later"), ..]
    | [:word("to"), :word("one"), ..]
}

// If these tokens end with words that set something aside, returns the things inside those words,
// as in "put [A] aside" or "keep [A] for later".
pub fn objects_before(tokens: [Token], after: [Token]) -> List<Thing>? {
  :word(last) = tokens[tokens.size - 1] else return none
  before = tokens[..tokens.size - 1]
  is_cue = match try cue_ending_in(last) {
    :reserve => return []
    :aside => true
    :for_later => ends_with(before, ["for"])
    :to_one_side =>
      before.last_items(2) == [:word("to"), :word("one")] and not begins_with(after, ["of"])
    :back => ends_with_holding(before)
  }

  if not is_cue { return none }

  verb = tokens.find_last_where(token => token is :word(word) and verbs.has(word)) else return []
  tokens[verb..].filter_map(token => if token is :thing(thing) { thing } else { none })
}

// Returns true if the tokens end with "keep" or "hold", and then no more than what's kept. So
// "back" sets nothing aside in "keep warm, then pour [A] back" or "keep pouring [A] back".
fn ends_with_holding(tokens: [Token]) -> Bool {
  verb = tokens.find_last_where(token => token is :word(word) and holding_verbs.has(word))
    else return false
  kept = tokens[verb + 1..]
  if kept.first() is some(:word(word)) and word.ends_with("ing") { return false }
  if ends_with(kept, ["the"]) { return false }

  for at, token in kept {
    :word(word) = token else continue
    if not clause_words.has(word) { continue }
    is_in_list = word is "and" | ","
      and kept[..at].last_where(earlier => earlier != :word(",")) is some(:thing(_))
      and kept[at..].any(later => later is :thing(_))
    if not is_in_list { return false }
  }

  true
}

// Returns the things in "[A], [B] for the top and about [C]", if the tokens begin with such a list.
pub fn objects_after(tokens: [Token]) -> List<Thing> {
  var objects = List<Thing>(), is_in_purpose = false
  for token in tokens {
    match token {
      :thing(_) if is_in_purpose => break
      :thing(thing) => objects.push(thing)
      :word(word) if objects.is_empty() => if clause_words.has(word) { break }
      :word("and" | ",") => is_in_purpose = false
      :word("for" | "to") => is_in_purpose = true
      :word(word) if is_in_purpose => if clause_words.has(word) { break }
      :word(word) => if not list_words.has(word) { break }
    }
  }

  objects
}

// Returns the "cool" of "set aside to cool" or "set aside [A] to cool".
pub fn purpose_after(tokens: [Token]) -> List<Token> {
  if words_of(tokens) is ["to", verb, ..] { [:word(verb)] } else { [] }
}
