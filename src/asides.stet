// Finds what the method's own words set aside.
import ./cues
import ./recipe { Placed, Recipe }
import ./sentences { Token, begins_with, words_of }

// One thing that's set aside. `story` says what was done to it, as in "melt [A] and set aside" or
// "set [A] aside to cool".
pub type Group { pub readonly marks: List<Size> = [], story: List<Token> = [] }

// Returns the story's words, in lower case. With a mark, it's just those that come after it.
pub fn Group.words(self, after: Size?) -> List<Text> {
  mark = after else return words_of(@story)
  start = @story.find(:mark(mark)) else panic("a story of several marks has them all")
  words_of(@story[start..])
}

const tin_words: List<Text> = ["grease", "line"]
const sentence_ends = ascii_set(".;!?")

pub spec fn last_of(group: Group) -> Int { group.marks.last() else 0 }

// Returns a group of marks for each thing that's set aside, in the order of their last marks. In
// "set aside [A] and [B]" there are two things. In "mix [A] and [B], and set aside" there's one.
pub fn find(recipe: Recipe) -> List<Group> {
  claim every group in result { not group.marks.is_empty() }
  claim every later, group in result {
    every at in 0..later { last_of(result[at]) <= last_of(group) }
  }

  // `latest` has the marks of the last sentence that had any, unless they've been set aside.
  var groups = List<Group>(), latest = Group {}
  for step in recipe.steps {
    for number, sentence in sentences.split(step, sentence_ends) {
      // A new step is about something new, unless it opens with words such as "Set it aside".
      if number == 0 and not begins_with(sentence, cues.verbs) { latest = Group {} }
      read_sentence(sentence, recipe.marks, edit latest, edit groups)
    }
  }

  groups.sorted_by(group => group.marks[group.marks.size - 1])
}

fn read_sentence(sentence: [Token], marks: [Placed], edit latest: Group, edit groups: List<Group>) {
  // Unless a mark is named, what's set aside after "grease a tin with [butter]" is the tin.
  is_about_tin = begins_with(sentence, tin_words)
  if is_about_tin { latest = Group {} }

  // "Keep [A] back for later" says twice that A is set aside, and `done` makes that count once.
  var has_marks = false, done = List<Size>(), after_cue: Size = 0
  for at, token in sentence {
    if token is :mark(mark) and not done.has(mark) and not is_about_tin {
      if not has_marks { latest = Group {} }

      // In "melt [A], then wrap the rest and set aside", neither A nor its melting is meant.
      if marks[mark].mark.meaning is :rest_after(_)
          and sentence[..at].find_last_where(other => other is :mark(_)) is some(earlier) {
        (latest, after_cue) = (Group {}, max(after_cue, earlier + 1))
      }

      has_marks = true
      latest.marks.push(mark)
    }

    rest = sentence[at + 1..]
    between = cues.objects_before(sentence[..=at], rest) else continue
    named = if between.is_empty() { cues.objects_after(rest) } else { between }
    purpose = cues.purpose_after(rest)
    for mark in named {
      if not done.has(mark) { groups.push(Group { marks: [mark], story: purpose }) }
    }

    if named.is_empty() and not latest.marks.is_empty() {
      story = latest.story + sentence[after_cue..at] + purpose
      groups.push(Group { marks: latest.marks, story })
    }

    done.extend(if named.is_empty() { latest.marks } else { named })
    (latest, after_cue) = (Group {}, at + 1)
  }

  latest.story.extend(sentence[after_cue..])
}
