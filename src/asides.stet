// Finds what the method's own words set aside.
import unicode
import ./recipe { Placed, Recipe, Step }

pub type Token = word(Text) | mark(Size)

// One thing that's set aside. `story` says what was done to it, as in "melt [A] and set aside" or
// "set [A] aside to cool".
pub type Group { pub readonly marks: List<Size> = [], story: List<Token> = [] }

// Returns the story's words, in lower case. With a mark, it's just those that come after it.
pub fn Group.words(self, after: Size?) -> List<Text> {
  mark = after else return words_of(@story)
  start = @story.find(:mark(mark)) else panic("a story of several marks has them all")
  words_of(@story[start..])
}

const verbs: List<Text> = [
  "set", "setting", "put", "putting", "keep", "keeping", "leave", "leaving", "save", "saving",
  "hold", "holding",
]

const keeping_verbs: List<Text> = ["keep", "keeping", "hold", "holding"]
const tin_words: List<Text> = ["grease", "line"]
const sentence_ends = ascii_set(".;!?")

// These end the list of things that follows "set aside".
const clause_words: List<Text> = [
  "and", ",", "then", "while", "until", "to", "for", "with", "in", "on", "as", "before",
]

// These may come before a later thing in that list.
const list_words: List<Text> = [
  "the", "about", "roughly", "a", "little", "some", "all", "rest", "remainder", "of",
]

pub spec fn last_of(group: Group) -> Int { group.marks.last() else 0 }

// Returns a group of marks for each thing that's set aside, in the order of their last marks. In
// "set aside [A] and [B]" there are two things. In "mix [A] and [B], and set aside" there's one.
pub fn find(recipe: Recipe) -> List<Group> {
  claim every group in result { not group.marks.is_empty() }
  claim every later, group in result {
    every at in 0..later { last_of(result[at]) <= last_of(group) }
  }

  // `latest` has the marks of the last sentence that had any, unless they've been set aside.
  var groups = List<Group>(), latest = Group {}
  for step in recipe.steps {
    for number, sentence in sentences(step, sentence_ends) {
      // A new step is about something new, unless it opens with words such as "Set it aside".
      if number == 0 and not begins_with(sentence, verbs) { latest = Group {} }
      read_sentence(sentence, recipe.marks, edit latest, edit groups)
    }
  }

  groups.sorted_by(group => group.marks[group.marks.size - 1])
}

fn read_sentence(sentence: [Token], marks: [Placed], edit latest: Group, edit groups: List<Group>) {
  // Unless a mark is named, what's set aside after "grease a tin with [butter]" is the tin.
  is_about_tin = begins_with(sentence, tin_words)
  if is_about_tin { latest = Group {} }

  // "Keep [A] back for later" says twice that A is set aside, and `done` makes that count once.
  var has_marks = false, done = List<Size>(), after_cue: Size = 0
  for at, token in sentence {
    if token is :mark(mark) and not done.has(mark) and not is_about_tin {
      if not has_marks { latest = Group {} }

      // In "melt [A], then wrap the rest and set aside", neither A nor its melting is meant.
      if marks[mark].mark.meaning is :rest_after(_)
          and sentence[..at].find_last_where(other => other is :mark(_)) is some(earlier) {
        (latest, after_cue) = (Group {}, max(after_cue, earlier + 1))
      }

      has_marks = true
      latest.marks.push(mark)
    }

    rest = sentence[at + 1..]
    between = objects_before_cue(sentence[..=at], rest) else continue
    named = if between.is_empty() { objects_after_cue(rest) } else { between }
    purpose = purpose_after_cue(rest)
    for mark in named {
      if not done.has(mark) { groups.push(Group { marks: [mark], story: purpose }) }
    }

    if named.is_empty() and not latest.marks.is_empty() {
      story = latest.story + sentence[after_cue..at] + purpose
      groups.push(Group { marks: latest.marks, story })
    }

    done.extend(if named.is_empty() { latest.marks } else { named })
    (latest, after_cue) = (Group {}, at + 1)
  }

  latest.story.extend(sentence[after_cue..])
}

pub fn words_of(tokens: [Token]) -> List<Text> {
  tokens.filter_map(token => if token is :word(word) { copy word } else { none })
}

// Returns the "cool" of "set aside to cool" or "set aside [A] to cool".
fn purpose_after_cue(tokens: [Token]) -> List<Token> {
  if words_of(tokens) is ["to", verb, ..] { [:word(verb)] } else { [] }
}

// Splits the step at each of `ends`, but not at the point of "1.5".
pub fn sentences(step: Step, ends: AsciiSet) -> List<List<Token>> {
  var all = List<List<Token>>(), tokens = List<Token>()
  for piece in step.pieces {
    match piece {
      :mark(mark) => tokens.push(:mark(mark))
      :prose(text) => {
        var follows_figure = false
        for at, clause in text.split_in(ends) {
          is_in_number = follows_figure and clause.get(0) is some('0'..='9')
          follows_figure = clause.bytes.last() is some('0'..='9')
          if at > 0 and not is_in_number { all.push(replace(edit tokens, [])) }

          spaced = unicode.lower(clause).replace(",", " , ")
          for word in unicode.split_where(spaced, c => not unicode.is_letter(c) and c != ',') {
            if not word.is_empty() { tokens.push(:word(word)) }
          }
        }
      }
    }
  }

  all + [tokens]
}

fn begins_with(tokens: [Token], words: [Text]) -> Bool {
  tokens.first() is some(:word(word)) and words.has(word)
}

// If these tokens end with words that set something aside, returns the marks inside those words,
// as in "put [A] aside" or "keep [A] for later".
fn objects_before_cue(tokens: [Token], after: [Token]) -> List<Size>? {
  :word(last) = tokens[tokens.size - 1] else return none
  if last is "reserve" | "reserving" { return [] }

  before = tokens[..tokens.size - 1]
  is_cue = last == "aside"
    or last == "later" and ends_with_word(before, ["for"])
    or last == "back" and ends_with_keeping(before)
    or last == "side"
      and before.last_items(2) == [:word("to"), :word("one")]
      and not begins_with(after, ["of"])
  if not is_cue { return none }

  verb = tokens.find_last_where(token => token is :word(word) and verbs.has(word)) else return []
  tokens[verb..].filter_map(token => if token is :mark(mark) { mark } else { none })
}

// Returns true if the tokens end with "keep" or "hold", and then no more than what's kept. So
// "back" sets nothing aside in "keep warm, then pour [A] back" or "keep pouring [A] back".
fn ends_with_keeping(tokens: [Token]) -> Bool {
  verb = tokens.find_last_where(token => token is :word(word) and keeping_verbs.has(word))
    else return false
  kept = tokens[verb + 1..]
  if kept.first() is some(:word(word)) and word.ends_with("ing") { return false }
  if ends_with_word(kept, ["the"]) { return false }

  for at, token in kept {
    :word(word) = token else continue
    if not clause_words.has(word) { continue }
    is_in_list = word is "and" | ","
      and kept[..at].last_where(earlier => earlier != :word(",")) is some(:mark(_))
      and kept[at..].any(later => later is :mark(_))
    if not is_in_list { return false }
  }

  true
}

fn ends_with_word(tokens: [Token], words: [Text]) -> Bool {
  tokens.last() is some(:word(word)) and words.has(word)
}

// Returns the marks in "[A], [B] for the top and about [C]", if the tokens begin with such a list.
fn objects_after_cue(tokens: [Token]) -> List<Size> {
  var objects = List<Size>(), is_in_purpose = false
  for token in tokens {
    match token {
      :mark(_) if is_in_purpose => break
      :mark(mark) => objects.push(mark)
      :word(word) if objects.is_empty() => if clause_words.has(word) { break }
      :word("and" | ",") => is_in_purpose = false
      :word("for" | "to") => is_in_purpose = true
      :word(word) if is_in_purpose => if clause_words.has(word) { break }
      :word(word) => if not list_words.has(word) { break }
    }
  }

  objects
}
