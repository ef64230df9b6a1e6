// Splits a step into sentences of words and marks, for finding what it sets aside.
import unicode
import ./recipe { Step }

pub type Token = word(Text) | mark(Size)

// Splits the step at each of `ends`, but not at the point of "1.5".
pub fn split(step: Step, ends: AsciiSet) -> List<List<Token>> {
  var all = List<List<Token>>(), tokens = List<Token>()
  for piece in step.pieces {
    match piece {
      :mark(mark) => tokens.push(:mark(mark))
      :prose(text) => {
        var follows_figure = false
        for at, clause in text.split_in(ends) {
          is_in_number = follows_figure and clause.get(0) is some('0'..='9')
          follows_figure = clause.bytes.last() is some('0'..='9')
          if at > 0 and not is_in_number { all.push(replace(edit tokens, [])) }

          spaced = unicode.lower(clause).replace(",", " , ")
          for word in unicode.split_where(spaced, c => not unicode.is_letter(c) and c != ',') {
            if not word.is_empty() { tokens.push(:word(word)) }
          }
        }
      }
    }
  }

  all + [tokens]
}

pub fn words_of(tokens: [Token]) -> List<Text> {
  tokens.filter_map(token => if token is :word(word) { copy word } else { none })
}

pub fn begins_with(tokens: [Token], words: [Text]) -> Bool {
  tokens.first() is some(:word(word)) and words.has(word)
}

pub fn ends_with(tokens: [Token], words: [Text]) -> Bool {
  tokens.last() is some(:word(word)) and words.has(word)
}
