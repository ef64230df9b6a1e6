// What the tests share: types to draw numbers from, and ways to make a sheet and read it back,
// and the checks and wordings that several subjects use.
import ./card
import ./fraction { Fraction }
import ./marks
import ./measure { Measure }
import ./pantry { Pantry }
import ./problems { Problem }
import ./recipe { Servings }
import ./rewriting
import ./sheet { Sheet }

pub type UpToEleven = u8 where 1 <= it <= 11
pub type UpToTwelve = u8 where 1 <= it <= 12
pub type UpTo255 = u8 where it > 0

pub fn measure_in(text: Str) -> Measure { (measure.read(text) else panic("it's a measure")).0 }

pub fn amount_in(text: Str) -> Fraction { measure_in(text).amount }

// Returns the sheet of a method that's written for 4.
pub fn for_servings(method: Str, servings: Servings) -> Sheet {
  Sheet.new(recipe.read("Serves 4\n{method}"), servings)
}

pub fn doubled(method: Str) -> Sheet { for_servings(method, 8) }

pub fn step_text(sheet: Sheet, at: Size = 0) -> Text {
  sheet.steps[at].map(span => span.text()).join("")
}

pub fn to_buy(sheet: Sheet) -> Text {
  sheet.items.filter(item => item.is_bought).map(item => item.text()).join("; ")
}

// Returns the lines of the card's list, which say what's divided.
pub fn listed(sheet: Sheet) -> List<Text> {
  card.write(sheet).lines().filter_map(line => line.strip_prefix("- ").map(entry => copy entry))
}

// Returns the amounts that the side panel gives below the first item.
pub fn parts_shown(sheet: Sheet) -> List<Text> {
  sheet.items[0].parts.map(part => copy part.amount)
}

// Returns the notices. With their steps, they begin as in "Step 2: ".
pub fn said(sheet: Sheet, with_steps: Bool = false) -> List<Text> {
  sheet.notices.map(notice => if with_steps { notice.text() } else { copy notice.message })
}

// True if the mark is neither listed nor scaled, and the cook is told so.
pub fn is_refused(words: Str) -> Bool {
  sheet = doubled("[{words}]")
  sheet.items.is_empty()
    and step_text(sheet) == words
    and said(sheet) == ["“{words}” isn't listed or scaled. Begin it with one plain amount."]
}

// True if both measures are scaled as plain ones are. The second goes in place of the "_".
pub fn is_twin(words: Str, second: Str) -> Bool {
  sheet = doubled("[{words.replace("_", second)}]")
  scaled = step_text(doubled("[{second} fish]"))
  step_text(sheet) == step_text(doubled("[{words}]")).replace("_", scaled.trim_suffix(" fish"))
    and sheet.items.size == 1
    and said(sheet).is_empty()
}

pub type Letters = List<u8> where 1 <= it.size <= 8

pub const forgotten_cheese =
  "set aside and never used again: the cheese. Use it as [the reserved cheese]."

// Checks the step and the list, as one of a thing is doubled and as two are halved. Only the noun's
// ending may change, and the note isn't listed.
pub fn expect_counted(before: Str, one: Str, several: Str, after: Str = "", note: Str = "") {
  for (written, servings, shown) in [
    ("1 {before}{one}{after}", 8, "2 {before}{several}{after}"),
    ("2 {before}{several}{after}", 2, "1 {before}{one}{after}"),
  ] {
    sheet = for_servings("[{written}{note}]", Servings(servings))
    expect step_text(sheet) == "{shown}{note}"
    expect to_buy(sheet) == shown and said(sheet).is_empty()
  }
}

pub fn without_brackets(step: Str) -> Text { step.replace("[", "").replace("]", "") }

// Returns the list and the step of a method that has no notice.
pub fn shown_for(step: Str, servings: Servings) -> (Text, Text) {
  sheet = for_servings(step, servings)
  expect said(sheet).is_empty()
  (listed(sheet).join("; "), step_text(sheet))
}

pub fn followed(method: Str) -> Pantry { pantry.follow(recipe.read(method)) }

pub fn problems_in(method: Str) -> List<Problem> {
  followed(method).flags.map(flag => flag.problem)
}

// Returns the exact size of each portion of a batch, in its base unit.
pub fn exact_portions(method: Str, batch: Size = 0) -> List<Fraction> {
  found = followed(method).batches[batch]
  List.filled_by(
    found.takers.size,
    at => found.division.share_of(at).times(found.total.first().amount),
  )
}

pub fn scaled_mark(words: Str, top: u64, bottom: u64 = 1) -> Text {
  mark = marks.read(words)
  written = mark.amount() else panic("it has no quantity")
  rewriting.with_amount(mark, written.times(Fraction.of(top, bottom)))
}
