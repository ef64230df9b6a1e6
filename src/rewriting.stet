// Rewrites a mark's words for another amount, and leaves the cook's other words alone.
import ./fraction { Fraction }
import ./marks { Mark }
import ./measure { Measure }
import ./nouns
import ./quantity { Quantity, Side }
import ./references { is_reference }
import ./twins { Twin }
import ./units
import ./wording { after }

// True if the words are the same, but for one at most if the amount is a bare count.
spec fn keeps_words(before: [u8], after: [u8], amount: Measure) -> Bool {
  after == before or amount.unit == units.item and nouns.changes_one_word_at_most(before, after)
}

// Makes the thing that's counted in `words` agree with an amount that replaces the written one.
fn agree(words: Str, written: Measure, amount: Measure) -> Text {
  claim keeps_words(words, result, amount)

  is_plural = Fraction.of(1).is_below(amount.amount)
  is_changed = is_plural != Fraction.of(1).is_below(written.amount)
  is_counted = amount.unit == units.item and after(words, "of") is none
  if is_counted and is_changed { nouns.inflect(words, is_plural) } else { words }
}

pub fn name_for(mark: Mark, amount: Measure) -> Text {
  claim keeps_words(mark.name, result, amount)

  written = mark.amount() else return mark.name
  agree(mark.name, written.most(), amount)
}

spec fn is_trimmed_from(trimmed: [u8], text: [u8]) -> Bool {
  text.ends_with(trimmed) and every byte in text[..text.size - trimmed.size] { byte.is_space() }
}

// Returns the mark's words with another amount in place of the written one.
pub fn with_amount(mark: Mark, amount: Quantity) -> Text {
  require mark.amount() is not none

  // All that's new is each measure, any "x" or "of one" after it, and the noun's ending.
  claim mark.amount_start <= mark.words.size and mark.amount_end <= mark.words.size
  claim any following: Text {
    keeps_following(mark, following, amount) and any link in ["", " x", " of one"] {
      (link != " of one" or amount.most().is_part_of_one())
        and is_trimmed_from(
          result,
          mark.words[..mark.amount_start].trim_end()
            + " "
            + amount.write_start()
            + link
            + following,
        )
    }
  }

  before = mark.words[..mark.amount_start].trim_end()
  rest = following_for(mark, amount)
  is_of_one =
    amount.most().is_part_of_one() and after(rest, "of") is some(whole) and is_reference(whole)
  link = if is_of_one { " of one" } else { amount.first().separator(rest) }
  "{before} {amount.write_start()}{link}{rest}".trim_start()
}

// True if these are the words that follow the first measure, with this amount's second in them.
spec fn keeps_following(mark: Mark, following: [u8], amount: Quantity) -> Bool {
  opaque
  words = mark.words.bytes
  twin = mark.twin else return mark.amount_end <= words.size
    and keeps_words(words[mark.amount_end..], following, amount.most())
  twin.start <= twin.amount_start <= words.size
    and twin.amount_end <= twin.end <= words.size
    and any around: (Text, Text) {
      keeps_around(mark, twin, around, amount) and any link in ["", " x"] {
        following
          == around.0
            + words[twin.start..twin.amount_start]
            + amount.at(:second).write()
            + link
            + words[twin.amount_end..twin.end]
            + around.1
      }
    }
}

fn following_for(mark: Mark, amount: Quantity) -> Text {
  claim mark.amount_end <= mark.words.size and keeps_following(mark, result, amount)

  written = mark.amount() else panic("only an amount is rewritten")
  twin = mark.twin else return agree(mark.words[mark.amount_end..], written.most(), amount.most())
  second = amount.at(:second)
  (head, tail) = words_around(mark, twin, written, amount)
  (opening, closing) =
    (mark.words[twin.start..twin.amount_start], mark.words[twin.amount_end..twin.end])
  "{head}{opening}{second.write()}{second.separator(mark.words[twin.amount_end..])}{closing}{tail}"
}

// True if these are the words before and after a second measure, but for one at most.
spec fn keeps_around(mark: Mark, twin: Twin, around: (Text, Text), amount: Quantity) -> Bool {
  opaque
  head = mark.words.bytes.slice(mark.amount_end, twin.start) else return false
  tail = mark.words.bytes.slice(twin.end, mark.words.size) else return false
  if around.1 == tail { return keeps_words(head, around.0, amount.first()) }
  around.0 == head
    and (keeps_words(tail, around.1, amount.first())
      or keeps_words(tail, around.1, amount.at(:second)))
}

// Returns the words before and after a second measure. A count only agrees with a later noun.
fn words_around(mark: Mark, twin: Twin, written: Quantity, amount: Quantity) -> (Text, Text) {
  claim mark.amount_end <= mark.words.size and keeps_around(mark, twin, result, amount)

  (head, tail) = (mark.words[mark.amount_end..twin.start], mark.words[twin.end..])
  if twin.place is not :before_name { return (agree(head, written.first(), amount.first()), tail) }

  side = if amount.at(:second).unit == units.item { Side.second } else { Side.first }
  (head, agree(tail, written.at(side), amount.at(side)))
}
