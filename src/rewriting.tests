import ./helpers {
  UpToTwelve, doubled, for_servings, listed, said, scaled_mark, shown_for, step_text, to_buy,
}
import ./recipe { Servings }

test "only the quantity is rewritten, and the noun agrees with it" {
  expect scaled_mark("about 100g of butter, in 1 cm cubes", 2)
    == "about 200 g of butter, in 1 cm cubes"
  expect scaled_mark("250 ml water at 40 °C for 10 minutes", 2)
    == "500 ml water at 40 °C for 10 minutes"
  expect scaled_mark("an egg, beaten", 3) == "3 eggs, beaten"
  expect scaled_mark("2 bay leaves", 1, 2) == "1 bay leaf"
  expect scaled_mark("half a lemon", 3) == "1½ lemons"
  expect scaled_mark("a quarter of a cup of milk", 2) == "½ cup of milk"
  expect scaled_mark("2 of the eggs", 1, 2) == "1 of the eggs"
  expect scaled_mark("2 (400 g) tins of tomatoes", 1, 2) == "1 (400 g) tin of tomatoes"
  expect scaled_mark("half of 200 g sugar", 2) == "half of 400 g sugar"
}

test "an x keeps a count apart from the size that follows it" {
  step = "Add [a 400 g can of tomatoes]."
  expect step_text(doubled(step)) == "Add 2 x 400 g cans of tomatoes."
  expect listed(doubled(step)) == ["2 x 400 g cans of tomatoes"]
  expect step_text(for_servings(step, 4)) == "Add a 400 g can of tomatoes."
  expect listed(for_servings(step, 4)) == ["1 x 400 g can of tomatoes"]
}

test "a count never runs into a figure, on the list or in a scaled step" (servings: UpToTwelve) {
  count = each("4", "four")
  size = each("400 g", "400g", "1.5 kg", "6-oz", "9 inch", ".5 lb", "70%")
  sheet = for_servings("[{count} {size} trout]", servings)
  expect to_buy(sheet) == "{servings} x {size} trout"
  expect step_text(sheet) == if servings == 4 { "{count} {size} trout" } else { to_buy(sheet) }
}

test "nor does a count that's a sum, a share or a portion" {
  expect listed(doubled("[a 1/2 lb trout] [a 1/2 lb trout]"))[0] == "4 x 1/2 lb trout, divided"
  expect step_text(doubled("[half a 400 g can]")) == "1 x 400 g can"
  expect step_text(doubled("[half of two 400 g cans]")) == "half of 4 x 400 g cans (2)"
  expect step_text(doubled("[two 400 g cans] [the other two 400 g cans]"))
    .ends_with("the other 4 x 400 g cans")
}

test "no x is added where something already parts the two figures" {
  rest = each("g 70% chocolate", "g 00 flour", "x 400 g cans", "(6 oz) steaks", "large 6 oz steaks")
  sheet = doubled("[2 {rest}]")
  expect to_buy(sheet) == "4 {rest}" and step_text(sheet) == "4 {rest}"
}

const name_vocabulary: List<Text> = [
  "large ", "large, ", "3 ", "cm ", "x ", "to ", "in ", "of ", "half ", "(", ") ", "finely ",
  "chopped ", "and ", "cut ", "into ", "Leaf ", "slices ", "heaped ", "é ", "İ ", ", ", "-",
]

test "whatever follows a count, scaling changes the end of one word at most" (choices: List<u8>) {
  rest =
    choices.first_items(8).map(choice => name_vocabulary[choice % name_vocabulary.size]).join("")
  for (count, servings) in [(1, 8), (2, 2)] {
    written = "fat {rest} egg".words().map(word => copy word)
    shown = step_text(for_servings("[{count} fat {rest} egg]", Servings(servings)))
      .words()
      .map(word => copy word)
    expect shown.size == written.size + 1

    changed = List
      .filled_by(written.size, at => (written[at], shown[at + 1]))
      .filter(pair => pair.0 != pair.1)
    expect changed.size <= 1
    expect changed.all(pair => pair.0.lower_ascii() is not "finely" | "chopped")
      and changed.all(pair => pair.1.starts_with(pair.0.first_chars(3)))
  }
}

test "half a potato isn't half of the potatoes" {
  step = "Peel [8 potatoes]. Grate [1 of the potatoes]. Mash [3 of the potatoes]. Boil [the remaining potatoes]."
  expect shown_for(step, 2).1
    == "Peel 4 potatoes. Grate ½ of one of the potatoes. Mash 1½ of the potatoes. Boil the remaining potatoes (2)."
  expect shown_for(step, 4).1.contains("Grate 1 of the potatoes.")
}

// "½ of the potatoes" is a share, to a cook and to the editor alike.
fn reads_as_share(words: Str) -> Bool { marks.read(words).meaning is :portion(:of_total(_)) }

test "a scaled count never reads as a share, in a step or in a notice" (
  total: UpToTwelve,
  taken: UpToTwelve,
  servings: UpToTwelve,
) {
  name = each("plums", "eggs")
  whole = each("of the", "Of The", "of those", "of the remaining") + " {name}"
  sheet = for_servings("[{total + 1} {name}] [{taken} {whole}]", servings)
  shown = sheet.steps[0][3].words
  count = (measure.read(shown) else panic("it begins with a count")).0.amount
  expect not reads_as_share(shown)
  expect shown.ends_with(" of one {whole}") == count.is_below(Fraction.of(1))

  for message in said(sheet) {
    if message.cut_text(" is left over") is (left, some(_)) {
      expect not reads_as_share(left)
    } else {
      expect message.starts_with("“{shown}”")
    }
  }
}

test "a share that I wrote, or an amount that has its unit, gets no more words" {
  (total, words, shown) = each(
    ("8", "1/4 of the plums", "1/4 of the plums (1)"),
    ("2", "half of the plums", "half of the plums (½)"),
    ("2 cups", "1 cup of the plums", "½ cup of the plums"),
    ("2 dozen", "1 dozen of the plums", "½ dozen of the plums"),
    ("2", "the other 1 plum", "the other ½ plum"),
  )
  expect for_servings("[{total} plums] [{words}]", 2).steps[0][3].text() == shown
}

test "a notice gives part of one as a share only if there's just the one" {
  (servings, left) = each(
    (4, "¼ of the lemon"),
    (8, "½ of one of the lemons"),
    (2, "⅛ of one of the lemons"),
    (16, "1 of the lemon"),
  )
  expect said(for_servings("[1 lemon] [three quarters of the lemon]", Servings(servings)))
    == ["{left} is left over, and never used."]
}
