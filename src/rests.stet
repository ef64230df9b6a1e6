// Makes a mark of "the rest" or "the remainder" where the method sets it aside, so that it's
// followed as if it had brackets. Each one is read as a mark first, and most turn back into prose.
import ./asides
import ./cues
import ./marks { Mark }
import ./measure { next_word, word_set }
import ./names
import ./recipe { Placed, Recipe }
import ./sentences { Token }

// `name` is the key of the name in "the rest of the cheese", and `after` is what follows that. If
// the name is in brackets then `mark` is its mark, so that the cheese isn't set aside twice.
data Rest { mark: Size, name: Text? = none, after: [Token] }

// After one of these, a later "set aside" is about the rest.
const handling_verbs =
  word_set("put chill chop cover grate place refrigerate slice store tip transfer wrap")

// These end the name in "the rest of the cheese".
const name_ends = word_set("aside back and , for to in into on with is can may should will")

const full_stops = ascii_set(".!?")

// Returns the start and the end of each "the rest" or "the remainder".
pub fn find(prose: Str) -> List<(Size, Size)> {
  lower = prose.lower_ascii()
  var found = List<(Size, Size)>(), at: Size = 0
  while lower[at..].find_bytes("the ") is some(offset) {
    start = at + offset
    at = start + "the ".size
    (word, after) = next_word(lower[at..])
    if word is "rest" | "remainder" and lower.get(start - 1) is not some('a'..='z') {
      found.push((start, lower.size - after.size))
    }
  }

  found
}

// Gives its meaning to each rest that's set aside after a portion, and drops the others.
pub fn settle(edit recipe: Recipe) {
  if recipe.marks.all(placed => placed.has_brackets) { return }

  portions = find_portions(recipe)
  var kept = List<Placed>(), positions = Map<Size, Size>()
  for edit step in recipe.steps {
    for edit piece in step.pieces {
      :mark(at) = piece else continue
      Placed { mark, has_brackets, .. } = recipe.marks[at]
      if not has_brackets and not portions.has(at) {
        piece = :prose(mark.words)
        continue
      }

      positions[at] = kept.size
      piece = :mark(kept.size)
      kept.push(recipe.marks[at])
      if portions.get(at) is some(portion) {
        position = positions.get(portion) else panic("a portion comes before its rest")
        name = kept[position].mark.distinct_name()
        kept[kept.size - 1].mark = Mark { words: mark.words, meaning: :rest_after(position), name }
      }
    }
  }

  recipe.marks = kept
}

// Returns the portion that each rest is left from, for the rests that are set aside.
fn find_portions(recipe: Recipe) -> Map<Size, Size> {
  // For the last mark of each thing that's set aside, this says whether it's the only one.
  set_aside =
    Map.of(asides.find(recipe), group => (group.marks[group.marks.size - 1], group.marks.size == 1))

  // `portions` has those of the sentence before, and then this one's so far.
  var found = Map<Size, Size>(), portions = List<Size>()
  for sentence in recipe.steps.flat_map(step => sentences.split(step, full_stops)) {
    if sentence.is_empty() { continue }

    earlier = portions.size
    for at, token in sentence {
      :mark(mark) = token else continue
      if is_portion(recipe.marks[mark].mark) { portions.push(mark) }
      if recipe.marks[mark].has_brackets { continue }

      rest = Rest.read(mark, sentence[at + 1..], recipe) else continue
      is_alone = set_aside.get(rest.mark) else continue
      if not rest.is_kept(sentence[..at], is_alone) { continue }
      found[rest.mark] = portions.last_where(
        taken => rest.name is not some(key) or fits(key, recipe.marks[taken].mark.key())
      ) else continue
    }

    portions.remove_range(0, earlier)
  }

  found
}

// A vague portion counts, so that its rest isn't taken for that of an earlier one.
fn is_portion(mark: Mark) -> Bool {
  mark.meaning is :portion(_) | :fresh_share(..) | :misread(:vague_portion) or mark.is_reserved
}

fn Rest.read(mark: Size, after: [Token], recipe: Recipe) -> Rest? {
  match after {
    [:word("of"), :word("it" | "them"), ..] => Rest { mark, after: after[2..] }
    [:word("of"), :mark(named), ..] => {
      written = recipe.marks[named].mark
      if written.meaning is not :mention or written.is_reserved { return none }
      Rest { mark: named, name: written.key(), after: after[2..] }
    }
    [:word("of"), ..] => {
      end = after.find_where(token => token is not :word(word) or name_ends.has(word))
        else after.size
      name = sentences.words_of(after[1..end]).join(" ")
      Rest { mark, name: names.key(name.trim_prefix("the ")), after: after[end..] }
    }
    else => Rest { mark, after }
  }
}

// Returns true if the words on either side say that the rest is being kept. In "mix with the rest
// and set aside", it's only going into something that is.
fn Rest.is_kept(self, before: [Token], is_alone: Bool) -> Bool {
  // After a cue's own word, a "set aside" that covers more isn't about the rest, as in "brown [A]
  // in
  // [B], saving the rest, and set aside".
  lead = before.last_where(token => token is not :word("all" | "of"))
  if lead is some(:word(word))
      and (handling_verbs.has(word) or is_alone and cues.leads_to_object(word)) {
    return true
  }

  if cues.begins_with_place(@after) { return true }

  match @after {
    [:word("is"), ..] | [_, :word("be"), ..] => true
    [] | [:word("for"), ..] => lead is some(:word("and" | ","))
    else => false
  }
}

// "The rest of the milk" is never what's left of the cheese.
fn fits(name_key: Str, portion_key: Str) -> Bool {
  names.is_short_for(name_key, portion_key)
    or names.is_short_for(portion_key, name_key)
    or names.without_treatment(name_key) is some(plain) and fits(plain, portion_key)
}
