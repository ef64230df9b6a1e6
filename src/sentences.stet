// Splits a step into sentences of words and things, for finding what it sets aside.
import unicode
import ./recipe { Placed, Step }
import ./wording { next_word }

// What a sentence can set aside: a mark, or a "the rest" in the prose, between these offsets in the
// recipe's text.
pub type Thing = mark(Size) | rest(start: Size, end: Size)

pub type Token = word(Text) | thing(Thing)

// Splits the step at each of `ends`. Unless it `sees_rests`, a "the rest" is just two more words.
pub fn split(step: Step, marks: [Placed], ends: AsciiSet, sees_rests: Bool) -> List<List<Token>> {
  var splitter = Splitter { ends }, offset = step.start
  for piece in step.pieces {
    match piece {
      :mark(mark) => {
        splitter.tokens.push(:thing(:mark(mark)))
        offset = marks[mark].end
      }
      :prose(text) if sees_rests => splitter.add_words_and_rests(text, offset)
      :prose(text) => splitter.add_words(text)
    }
  }

  splitter.end_sentence()
  splitter.finished
}

// `tokens` has the sentence that isn't finished yet.
type Splitter { ends: AsciiSet, finished: List<List<Token>> = [], tokens: List<Token> = [] }

fn Splitter.end_sentence(edit self) { @finished.push(replace(edit @tokens, [])) }

// The point of "1.5" doesn't end a sentence.
fn Splitter.add_words(edit self, prose: Str) {
  var follows_figure = false
  for at, clause in prose.split_in(@ends) {
    is_in_number = follows_figure and clause.get(0) is some('0'..='9')
    follows_figure = clause.bytes.last() is some('0'..='9')
    if at > 0 and not is_in_number { @end_sentence() }

    spaced = unicode.lower(clause).replace(",", " , ")
    for word in unicode.split_where(spaced, c => not unicode.is_letter(c) and c != ',') {
      if not word.is_empty() { @tokens.push(:word(word)) }
    }
  }
}

fn Splitter.add_words_and_rests(edit self, prose: Str, offset: Size) {
  var done: Size = 0
  for (start, end) in find_rests(prose) {
    @add_words(prose[done..start])
    @tokens.push(:thing(:rest(offset + start, offset + end)))
    done = end
  }

  @add_words(prose[done..])
}

pub fn mentions_rest(step: Step) -> Bool {
  step.pieces.any(piece => piece is :prose(text) and not find_rests(text).is_empty())
}

// Returns the start and the end of each "the rest" or "the remainder".
fn find_rests(prose: Str) -> List<(Size, Size)> {
  lower = prose.lower_ascii()
  var found = List<(Size, Size)>(), at: Size = 0
  while lower[at..].find_bytes("the ") is some(offset) {
    start = at + offset
    at = start + "the ".size
    (word, after) = next_word(lower[at..])
    if word is "rest" | "remainder" and lower.get(start - 1) is not some('a'..='z') {
      found.push((start, lower.size - after.size))
    }
  }

  found
}

pub fn words_of(tokens: [Token]) -> List<Text> {
  tokens.filter_map(token => if token is :word(word) { copy word } else { none })
}

pub fn begins_with(tokens: [Token], words: [Text]) -> Bool {
  tokens.first() is some(:word(word)) and words.has(word)
}

pub fn ends_with(tokens: [Token], words: [Text]) -> Bool {
  tokens.last() is some(:word(word)) and words.has(word)
}
