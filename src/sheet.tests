// Everyday wording, from what the cook types to what the card says.
import ./card
import ./fraction { Fraction }
import ./helpers {
  Letters, UpToTwelve, doubled, for_servings, is_refused, listed, said, shown_for, step_text,
  to_buy,
}
import ./marks
import ./measure

test "the other eggs come from the eggs that I have" {
  sheet = doubled("Take [3 eggs]. Beat [1 of the eggs]. Boil [the other two eggs].")
  expect to_buy(sheet) == "6 eggs"
  expect step_text(sheet).ends_with("Boil the other 4 eggs.") and said(sheet).is_empty()

  overdrawn = doubled("Take [3 eggs]. Beat [1 of the eggs]. Boil [the other three eggs].")
  expect to_buy(overdrawn) == "6 eggs"
  expect said(overdrawn).has("“the other 6 eggs” takes 2 more than remains.")
}

test "the remaining two thirds are two thirds of the total" {
  sheet = doubled(
    "Weigh [300 g sugar]. Add [a third of the sugar], then [the remaining two thirds of the sugar]."
  )
  expect to_buy(sheet) == "600 g sugar"
  expect step_text(sheet)
    .ends_with("a third of the sugar (200 g), then the remaining two thirds of the sugar (400 g).")
  expect said(sheet).is_empty()
}

test "half the remaining sugar is half of what's left" {
  sheet = doubled("[300 g sugar] [a third of the sugar] [half the remaining sugar]")
  expect step_text(sheet).ends_with("half the remaining sugar (200 g)")
}

// Each method buys 12 eggs and leaves 3 of them, which are a quarter.
const three_eggs_left: List<Text> = [
  "Take [12 eggs]. Beat [9 of the eggs].",
  "Take [12 eggs]. Beat [three quarters of the eggs]. Glaze with [2 eggs].",
  "Take [12 eggs]. Set aside [a quarter of the eggs]. Beat [the remaining eggs].",
]

test "what remains is taken exactly, and nothing more is bought, however it's worded" {
  start = each(three_eggs_left)
  which = each("the remaining", "the other", "The Other", "the last", "remaining")
  (written, shown) = each(
    ("eggs", "eggs (6)"),
    ("3 eggs", "6 eggs"),
    ("three of the eggs", "6 of the eggs"),
    ("quarter of the eggs", "quarter of the eggs (6)"),
    ("1/4 of the eggs", "1/4 of the eggs (6)"),
    ("two eighths of the eggs", "two eighths of the eggs (6)"),
  )
  sheet = doubled("{start} Boil [{which} {written}]")
  expect to_buy(sheet) == to_buy(doubled(start))
  expect step_text(sheet).ends_with("Boil {which} {shown}") and said(sheet).is_empty()
}

test "no way to speak of an earlier amount adds to the list" {
  start = "Take [400 g sugar]. Reserve [half the sugar]."
  which =
    each("the", "the other", "the last", "that", "remaining", "remainder of the", "last of the")
  for amount in ["", "50 g of ", "50 g from ", "half ", "half of ", "all ", "half a cup of "] {
    for part in [
      "", "100 g ", "half of the ", "two thirds of the ", "half of 200 g ", "half cup of ",
    ] {
      expect to_buy(doubled("{start} Add [{amount}{which} {part}sugar]")) == "800 g sugar"
    }
  }
}

test "another adds to the list" {
  expect to_buy(doubled("Take [3 eggs]. Add [another 2 eggs].")) == "10 eggs"

  sheet = doubled("Take [3 eggs]. Add [another egg].")
  expect to_buy(sheet) == "8 eggs" and step_text(sheet).ends_with("Add another 2 eggs.")
}

test "one more of anything is the same with or without its number" {
  more = each("another", "Another", "a further", "an extra")
  what = each("egg", "large egg, beaten", "cup of milk", "pinch of salt", "of the eggs")
  sheet = doubled("[3 eggs] [{more} {what}]")
  plain = doubled("[3 eggs] [{more} 1 {what}]")
  expect (to_buy(sheet), step_text(sheet), said(sheet))
    == (to_buy(plain), step_text(plain), said(plain))
}

test "a vague portion is flagged, and takes nothing" {
  vague = each("some of the sugar", "a little of the sugar", "most of the sugar")
  sheet = doubled("Weigh [200 g sugar]. Add [{vague}], then [the remaining sugar].")
  expect to_buy(sheet) == "400 g sugar"
  expect said(sheet) == ["“{vague}” needs an amount. Give a share, a weight or a measure."]
  expect step_text(sheet).ends_with("Add {vague}, then the remaining sugar (400 g).")
}

fn takes_nothing_and_says_so(portion: Str) -> Bool {
  sheet = doubled("Weigh [200 g caster sugar]. Add [{portion}], then [the remaining sugar].")
  to_buy(sheet) == "400 g caster sugar"
    and step_text(sheet).ends_with("the remaining sugar (400 g).")
    and said(sheet) is [message]
    and message.contains("needs an amount")
}

test "a part that can't be measured is flagged, and is never bought" {
  part = each(
    "Some of",
    "a little more of",
    "a bit of",
    "a few spoons of",
    "a lot of",
    "a spoonful of",
    "2 heaped ladles of",
    "nearly all",
    "what's left of",
  )
  whole = each("the sugar", "the caster sugar, sifted", "the remaining sugar", "reserved sugar")
  expect takes_nothing_and_says_so("{part} {whole}")
}

test "no word for a part of an earlier amount puts it on the list" (letters: Letters) {
  word = letters.map(letter => "{Char('a' + letter % 26)}").join("")
  count = each("", "a ", "2 ", "1 cup ", "some ")
  expect to_buy(doubled("[200 g sugar] [{count}{word} of the sugar]")) == "400 g sugar"
}

test "a name with of in it is still listed" {
  sheet = doubled("[100 g hen of the woods] [fruits of the forest] [a bit of butter] [some salt]")
  expect to_buy(sheet) == "200 g hen of the woods; fruits of the forest; butter; salt"
  expect said(sheet).is_empty()
}

const vocabulary: List<Text> = [
  "the ", "other ", "last ", "remaining ", "reserved ", "another ", "some ", "of ", "from ", "a ",
  "half ", "two ", "thirds ", "and ", "plus ", "1/2 ", "0 ", "2", "g ", "cup ", "can ", "each ",
  "large ", "eggs ", "É", "İ", "(", ") ", ", ", "-",
]

test "any mix of these words gives a sheet, and the other ones are never bought" (
  choices: List<u8>,
) {
  words = choices.first_items(8).map(choice => vocabulary[choice % vocabulary.size]).join("")
  start = "Take [6 eggs]. Keep [half the eggs] back."
  expect to_buy(doubled("{start} Add [{words}].")).contains("eggs")
  expect to_buy(doubled("{start} Add [the other {words}].")) == "12 eggs"
}

test "an x keeps a count apart from the size that follows it" {
  step = "Add [a 400 g can of tomatoes]."
  expect step_text(doubled(step)) == "Add 2 x 400 g cans of tomatoes."
  expect listed(doubled(step)) == ["2 x 400 g cans of tomatoes"]
  expect step_text(for_servings(step, 4)) == "Add a 400 g can of tomatoes."
  expect listed(for_servings(step, 4)) == ["1 x 400 g can of tomatoes"]
}

test "a count never runs into a figure, on the list or in a scaled step" (servings: UpToTwelve) {
  count = each("4", "four")
  size = each("400 g", "400g", "1.5 kg", "6-oz", "9 inch", ".5 lb", "70%")
  sheet = for_servings("[{count} {size} trout]", servings)
  expect to_buy(sheet) == "{servings} x {size} trout"
  expect step_text(sheet) == if servings == 4 { "{count} {size} trout" } else { to_buy(sheet) }
}

test "nor does a count that's a sum, a share or a portion" {
  expect listed(doubled("[a 1/2 lb trout] [a 1/2 lb trout]"))[0] == "4 x 1/2 lb trout, divided"
  expect step_text(doubled("[half a 400 g can]")) == "1 x 400 g can"
  expect step_text(doubled("[half of two 400 g cans]")) == "half of 4 x 400 g cans (2)"
  expect step_text(doubled("[two 400 g cans] [the other two 400 g cans]"))
    .ends_with("the other 4 x 400 g cans")
}

test "no x is added where something already parts the two figures" {
  rest = each("g 70% chocolate", "g 00 flour", "x 400 g cans", "(6 oz) steaks", "large 6 oz steaks")
  sheet = doubled("[2 {rest}]")
  expect to_buy(sheet) == "4 {rest}" and step_text(sheet) == "4 {rest}"
}

const name_vocabulary: List<Text> = [
  "large ", "large, ", "3 ", "cm ", "x ", "to ", "in ", "of ", "half ", "(", ") ", "finely ",
  "chopped ", "and ", "cut ", "into ", "Leaf ", "slices ", "heaped ", "é ", "İ ", ", ", "-",
]

test "whatever follows a count, scaling changes the end of one word at most" (choices: List<u8>) {
  rest =
    choices.first_items(8).map(choice => name_vocabulary[choice % name_vocabulary.size]).join("")
  for (count, servings) in [(1, 8), (2, 2)] {
    written = "fat {rest} egg".words().map(word => copy word)
    shown = step_text(for_servings("[{count} fat {rest} egg]", Servings(servings)))
      .words()
      .map(word => copy word)
    expect shown.size == written.size + 1

    changed = List
      .filled_by(written.size, at => (written[at], shown[at + 1]))
      .filter(pair => pair.0 != pair.1)
    expect changed.size <= 1
    expect changed.all(pair => pair.0.lower_ascii() is not "finely" | "chopped")
      and changed.all(pair => pair.1.starts_with(pair.0.first_chars(3)))
  }
}

test "a no-break space from a pasted recipe doesn't hide an amount" {
  expect to_buy(doubled("[1 cup flour (120\u{a0}g)]")) == "2 cups flour (240 g)"
  expect to_buy(doubled("[200 g sugar] [half\u{a0}the sugar] [an\u{a0}egg]"))
    == "400 g sugar; 2 eggs"
}

test "any kind of space in a mark means what a plain one does" (choices: List<u8>) {
  words = choices.first_items(8).map(choice => vocabulary[choice % vocabulary.size]).join("")
  space = each("\u{a0}", "\u{2009}", "\u{202f}", "\u{3000}")
  for mark in ["half the eggs", "{words.replace("/2 ", "/2 x ").replace("0 ", "0 x ")} eggs"] {
    expect doubled("[6 eggs] [{mark.replace(" ", space)}]") == doubled("[6 eggs] [{mark}]")
  }
}

test "but between two figures it may be part of one number, so the mark is flagged" {
  expect is_refused("1{each("\u{a0}", "\u{2009}", "\u{202f}")}500 g flour")
}

test "bare names add one extra to a measured item, wherever they come" {
  (before, after) = (each(0..3), each(0..3))
  sheet = doubled("{"[salt] ".repeat(before)}[1 tsp salt]{" [salt]".repeat(after)} [the salt]")
  expect listed(sheet) == [if before + after == 0 { "2 tsp salt" } else { "2 tsp + extra salt" }]
}

test "the card names what it took as made along the way" {
  sheet = doubled(
    "Chop [the parsley] and set aside. Boil [200 g pasta]. Reserve [100 ml of the pasta water]. Add [the reserved pasta water] and [the parsley]."
  )
  expect card.write(sheet)
    .contains("- 400 g pasta\n\nMade as you go: parsley, pasta water\n\nMethod\n")
  expect listed(sheet) == ["400 g pasta"] and said(sheet).is_empty()
  expect not card.write(doubled("Boil [200 g pasta].")).contains("Made as you go")
}

fn yield_for(line: Str, servings: Servings) -> Text? {
  Sheet.new(recipe.read(line), servings).yield_line
}

test "one loaf and one knife have their endings" {
  expect yield_for("Makes 1 loaf", 2) == "Makes 2 loaves"

  sheet = Sheet.new(recipe.read("Makes 2 loaves\nUse [2 knives]."), 1)
  expect sheet.yield_line == "Makes 1 loaf"
  expect listed(sheet) == ["1 knife"] and step_text(sheet) == "Use 1 knife."
}

test "what a recipe makes agrees with its count, and no other word changes" {
  (one, several) = each(
    ("large Loaf", "large Loaves"),
    ("meatloaf", "meatloaves"),
    ("marzipan knife", "marzipan knives"),
    ("pasty", "pasties"),
    ("jar of jam", "jars of jam"),
    ("litre soup", "litres soup"),
    ("pound of fudge", "pounds of fudge"),
    ("kg jam", "kg jam"),
    ("L", "L"),
    ("dozen buns", "dozen buns"),
    ("", ""),
  )
  after = each(
    "",
    ".",
    ", sliced",
    " (small)",
    " for the table",
    " as a starter",
    " per person",
    " - freezes well",
  )
  verb = each("Makes", "makes:")
  (single, pair) = ("{verb} 1 {one}".trim_end() + after, "{verb} 2 {several}".trim_end() + after)
  expect yield_for(single, 2) == pair and yield_for(pair, 1) == single
  expect yield_for(single, 1) == single and yield_for(pair, 3) == pair.replace("2", "3")
}

expect yield_for("Makes 2 loaf", 3) == "Makes 3 loaf"
expect yield_for("Serves 1 generously", 2) == "Serves 2 generously"

test "a range of servings is scaled by its first number" {
  (line, servings, shown, rice) = each(
    ("Serves 4-6", 5, "Serves 5-8", "125 g rice"),
    ("Makes 12 to 16 buns", 9, "Makes 9 to 12 buns", "75 g rice"),
    ("Serves 4 or 5", 1, "Serves 1", "25 g rice"),
  )
  sheet = Sheet.new(recipe.read("{line}\nBoil [100 g rice]."), Servings(servings))
  expect sheet.yield_line == shown and listed(sheet) == [rice] and said(sheet).is_empty()
}

test "half a potato isn't half of the potatoes" {
  step = "Peel [8 potatoes]. Grate [1 of the potatoes]. Mash [3 of the potatoes]. Boil [the remaining potatoes]."
  expect shown_for(step, 2).1
    == "Peel 4 potatoes. Grate ½ of one of the potatoes. Mash 1½ of the potatoes. Boil the remaining potatoes (2)."
  expect shown_for(step, 4).1.contains("Grate 1 of the potatoes.")
}

// "½ of the potatoes" is a share, to a cook and to the editor alike.
fn reads_as_share(words: Str) -> Bool { marks.read(words).meaning is :portion(:of_total(_)) }

test "a scaled count never reads as a share, in a step or in a notice" (
  total: UpToTwelve,
  taken: UpToTwelve,
  servings: UpToTwelve,
) {
  name = each("plums", "eggs")
  whole = each("of the", "Of The", "of those", "of the remaining") + " {name}"
  sheet = for_servings("[{total + 1} {name}] [{taken} {whole}]", servings)
  shown = sheet.steps[0][3].words
  count = (measure.read(shown) else panic("it begins with a count")).0.amount
  expect not reads_as_share(shown)
  expect shown.ends_with(" of one {whole}") == count.is_below(Fraction.of(1))

  for message in said(sheet) {
    if message.cut_text(" is left over") is (left, some(_)) {
      expect not reads_as_share(left)
    } else {
      expect message.starts_with("“{shown}”")
    }
  }
}

test "a share that I wrote, or an amount that has its unit, gets no more words" {
  (total, words, shown) = each(
    ("8", "1/4 of the plums", "1/4 of the plums (1)"),
    ("2", "half of the plums", "half of the plums (½)"),
    ("2 cups", "1 cup of the plums", "½ cup of the plums"),
    ("2 dozen", "1 dozen of the plums", "½ dozen of the plums"),
    ("2", "the other 1 plum", "the other ½ plum"),
  )
  expect for_servings("[{total} plums] [{words}]", 2).steps[0][3].text() == shown
}

test "a notice gives part of one as a share only if there's just the one" {
  (servings, left) = each(
    (4, "¼ of the lemon"),
    (8, "½ of one of the lemons"),
    (2, "⅛ of one of the lemons"),
    (16, "1 of the lemon"),
  )
  expect said(for_servings("[1 lemon] [three quarters of the lemon]", Servings(servings)))
    == ["{left} is left over, and never used."]
}
