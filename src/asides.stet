// Finds what the method's own words set aside.
import ./cues
import ./recipe { Placed, Recipe }
import ./sentences { Thing, Token, begins_with, words_of }

// One thing that's set aside. `story` says what was done to it, as in "melt [A] and set aside" or
// "set [A] aside to cool".
pub type Group { pub readonly marks: List<Size> = [], story: List<Token> = [] }

// The same, before it's known which rests are marks.
pub data Phrase { things: List<Thing> = [], story: List<Token> = [] }

// Returns the story's words, in lower case. With a mark, it's just those that come after it.
pub fn Group.words(self, after: Size?) -> List<Text> {
  mark = after else return words_of(@story)
  start = @story.find(:thing(:mark(mark))) else panic("a story of several marks has them all")
  words_of(@story[start..])
}

const tin_words: List<Text> = ["grease", "line"]
const sentence_ends = ascii_set(".;!?")

pub spec fn last_of(group: Group) -> Int { group.marks.last() else 0 }

// Returns a group of marks for each thing that's set aside, in the order of their last marks. In
// "set aside [A] and [B]" there are two things. In "mix [A] and [B], and set aside" there's one.
pub fn find(recipe: Recipe) -> List<Group> {
  claim every group in result { not group.marks.is_empty() }
  claim every later, group in result {
    every at in 0..later { last_of(result[at]) <= last_of(group) }
  }

  find_phrases(recipe, sees_rests: false)
    .map(phrase => Group { marks: phrase.things.map(as_mark), story: phrase.story })
    .sorted_by(group => group.marks[group.marks.size - 1])
}

fn as_mark(thing: Thing) -> Size {
  :mark(mark) = thing else panic("any rest that's set aside is a mark by now")
  mark
}

// Returns what's set aside, in the order of the words that do so.
pub fn find_phrases(recipe: Recipe, sees_rests: Bool) -> List<Phrase> {
  claim every phrase in result { not phrase.things.is_empty() }

  // `latest` has the things of the last sentence that had any, unless they've been set aside.
  var phrases = List<Phrase>(), latest = Phrase {}
  for step in recipe.steps {
    for number, sentence in sentences.split(step, recipe.marks, sentence_ends, sees_rests) {
      // A new step is about something new, unless it opens with words such as "Set it aside".
      if number == 0 and not begins_with(sentence, cues.verbs) { latest = Phrase {} }
      read_sentence(sentence, recipe.marks, edit latest, edit phrases)
    }
  }

  phrases
}

fn read_sentence(
  sentence: [Token],
  marks: [Placed],
  edit latest: Phrase,
  edit phrases: List<Phrase>,
) {
  // Unless a thing is named, what's set aside after "grease a tin with [butter]" is the tin.
  is_about_tin = begins_with(sentence, tin_words)
  if is_about_tin { latest = Phrase {} }

  // "Keep [A] back for later" says twice that A is set aside, and `done` makes that count once.
  var has_things = false, done = List<Thing>(), after_cue: Size = 0
  for at, token in sentence {
    if token is :thing(thing) and not done.has(thing) and not is_about_tin {
      if not has_things { latest = Phrase {} }

      // In "melt [A], then wrap the rest and set aside", neither A nor its melting is meant.
      if thing is :mark(mark)
          and marks[mark].mark.meaning is :rest_after(_)
          and sentence[..at].find_last_where(other => other is :thing(_)) is some(earlier) {
        (latest, after_cue) = (Phrase {}, max(after_cue, earlier + 1))
      }

      has_things = true
      latest.things.push(thing)
    }

    rest = sentence[at + 1..]
    between = cues.objects_before(sentence[..=at], rest) else continue
    named = if between.is_empty() { cues.objects_after(rest) } else { between }
    purpose = cues.purpose_after(rest)
    for thing in named {
      if not done.has(thing) { phrases.push(Phrase { things: [thing], story: purpose }) }
    }

    if named.is_empty() and not latest.things.is_empty() {
      story = latest.story + sentence[after_cue..at] + purpose
      phrases.push(Phrase { things: latest.things, story })
    }

    done.extend(if named.is_empty() { latest.things } else { named })
    (latest, after_cue) = (Phrase {}, at + 1)
  }

  if not latest.things.is_empty() { latest.story.extend(sentence[after_cue..]) }
}
