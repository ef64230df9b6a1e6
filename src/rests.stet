// Makes a mark of "the rest" or "the remainder" where the method sets it aside, so that it's
// followed as if it had brackets. Any other stays prose.
import ./asides
import ./cues
import ./marks { Mark, Meaning }
import ./name_keys
import ./recipe { Placed, Recipe }
import ./sentences { Thing, Token }
import ./wording { word_set }

// `thing` is the words "the rest" themselves. But in "the rest of [the cheese]" it's the mark, so
// that the cheese isn't set aside twice. `name` is the key of the name that follows "of", and
// `after` is what follows that.
data Rest { thing: Thing, name: Text? = none, after: [Token] }

// A rest that's set aside, in step `step`. It's what's left after the mark at `portion`.
data Kept { thing: Thing, step: Size, portion: Size }

// After one of these, a later "set aside" is about the rest.
const handling_verbs =
  word_set("put chill chop cover grate place refrigerate slice store tip transfer wrap")

// These end the name in "the rest of the cheese".
const name_ends = word_set("aside back and , for to in into on with is can may should will")

const full_stops = ascii_set(".!?")

// Returns the recipe's marks with the rests among them, or none if no rest is set aside after a
// portion. `text` is what the recipe was read from.
pub fn add_to_marks(recipe: Recipe, text: Str) -> List<Placed>? {
  if not recipe.steps.any(sentences.mentions_rest) { return none }

  rests = find_kept(recipe)
  if rests.is_empty() { return none }

  var all = List<Placed>(), next: Size = 0
  for Kept { thing, step, portion } in rests {
    (words, start, end) = match thing {
      :mark(at) => (recipe.marks[at].mark.words[..], recipe.marks[at].start, recipe.marks[at].end)
      :rest(start, end) => (text[start..end], start, end)
    }

    while recipe.marks.get(next) is some(placed) and placed.start < end {
      if thing != :mark(next) { all.push(placed) }
      next += 1
    }

    taken = recipe.marks[portion]
    meaning = Meaning.rest_after(all.partition_point(placed => placed.start < taken.start))
    all.push(Placed {
      mark: Mark { words, meaning, name: taken.mark.distinct_name() },
      step,
      start,
      end,
    })
  }

  all.extend(recipe.marks[next..])
  all
}

// Returns the rests in the order that they're written.
fn find_kept(recipe: Recipe) -> List<Kept> {
  // For the last thing of each phrase, this says whether it's the only one.
  set_aside = Map.of(
    asides.find_phrases(recipe, sees_rests: true),
    phrase => (phrase.things[phrase.things.size - 1], phrase.things.size == 1),
  )

  // `portions` has those of the sentence before, and then this one's so far.
  var found = List<Kept>(), portions = List<Size>()
  for step, written in recipe.steps {
    for sentence in sentences.split(written, recipe.marks, full_stops, sees_rests: true) {
      if sentence.is_empty() { continue }

      earlier = portions.size
      for at, token in sentence {
        :thing(thing) = token else continue
        if thing is :mark(mark) {
          if is_portion(recipe.marks[mark].mark) { portions.push(mark) }
          continue
        }

        rest = Rest.read(thing, sentence[at + 1..], recipe) else continue
        is_alone = set_aside.get(rest.thing) else continue
        if not rest.is_kept(sentence[..at], is_alone) { continue }
        portion = portions.last_where(
          taken => rest.name is not some(key) or fits(key, recipe.marks[taken].mark.key())
        ) else continue
        found.push(Kept { thing: rest.thing, step, portion })
      }

      portions.remove_range(0, earlier)
    }
  }

  found
}

// A vague portion counts, so that its rest isn't taken for that of an earlier one.
fn is_portion(mark: Mark) -> Bool {
  mark.meaning is :portion(_) | :fresh_share(..) | :misread(:vague_portion) or mark.is_reserved
}

fn Rest.read(thing: Thing, after: [Token], recipe: Recipe) -> Rest? {
  match after {
    [:word("of"), :word("it" | "them"), ..] => Rest { thing, after: after[2..] }
    [:word("of"), :thing(:rest(..)), ..] => none
    [:word("of"), :thing(:mark(named)), ..] => {
      written = recipe.marks[named].mark
      if written.meaning is not :mention or written.is_reserved { return none }
      Rest { thing: :mark(named), name: written.key(), after: after[2..] }
    }
    [:word("of"), ..] => {
      end = after.find_where(token => token is not :word(word) or name_ends.has(word))
        else after.size
      name = sentences.words_of(after[1..end]).join(" ")
      Rest { thing, name: name_keys.key(name.trim_prefix("the ")), after: after[end..] }
    }
    else => Rest { thing, after }
  }
}

// Returns true if the words on either side say that the rest is being kept. In "mix with the rest
// and set aside", it's only going into something that is.
fn Rest.is_kept(self, before: [Token], is_alone: Bool) -> Bool {
  // After a cue's own word, a "set aside" that covers more isn't about the rest, as in "brown [A]
  // in [B], saving the rest, and set aside".
  lead = before.last_where(token => token is not :word("all" | "of"))
  if lead is some(:word(word))
      and (handling_verbs.has(word) or is_alone and cues.leads_to_object(word)) {
    return true
  }

  if cues.begins_with_place(@after) { return true }

  match @after {
    [:word("is"), ..] | [_, :word("be"), ..] => true
    [] | [:word("for"), ..] => lead is some(:word("and" | ","))
    else => false
  }
}

// "The rest of the milk" is never what's left of the cheese.
fn fits(name_key: Str, portion_key: Str) -> Bool {
  name_keys.is_short_for(name_key, portion_key)
    or name_keys.is_short_for(portion_key, name_key)
    or name_keys.without_treatment(name_key) is some(plain) and fits(plain, portion_key)
}
