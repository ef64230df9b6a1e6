import ./helpers { Letters, doubled, is_refused, said, scaled_mark, step_text, to_buy }
import ./rewriting

fn grams(amount: u64) -> Measure { Measure { amount: Fraction.of(amount), unit: units.gram } }

fn items(top: u64, bottom: u64 = 1) -> Measure {
  Measure { amount: Fraction.of(top, bottom), unit: units.item }
}

fn means(words: Str, name: Str, meaning: Meaning) -> Bool {
  mark = read(words)
  mark.name == name and mark.meaning == meaning
}

test "an amount brings in an ingredient" {
  expect means("100 g of butter", "butter", :fresh(:plain(grams(100))))
  expect means(" about 100g  butter, softened", "butter", :fresh(:plain(grams(100))))
  expect means("100 g 70% chocolate", "70% chocolate", :fresh(:plain(grams(100))))
  expect means("100 g water at 40 °C", "water", :fresh(:plain(grams(100))))
  expect means("Two eggs", "eggs", :fresh(:plain(items(2))))
  expect means("2 hen’s eggs", "hen’s eggs", :fresh(:plain(items(2))))
  expect means("half a lemon", "lemon", :fresh(:plain(items(1, 2))))
  expect means("4 cloves", "cloves", :fresh(:plain(items(4))))
  expect means("half of 200 g sugar", "sugar", :fresh_share(Fraction.of(1, 2), :plain(grams(200))))
}

test "a name alone has no amount" {
  expect means("salt to taste", "salt", :unmeasured)
  expect means("a little oil", "oil", :unmeasured)
  expect means("all purpose flour", "all purpose flour", :unmeasured)
  expect means("half-and-half", "half-and-half", :unmeasured)
  expect means("the melted butter", "melted butter", :mention)
  expect means("the 70% chocolate", "70% chocolate", :mention)
  expect means("the reserved sugar", "sugar", :mention) and read("the reserved sugar").is_reserved
}

test "a portion is a share, a weight or what remains" {
  half = each("half the", "Half of the", "1/2 of the", "the other half of the", "one half of")
  expect means("{half} sugar", "sugar", :portion(:of_total(Fraction.of(1, 2))))
  expect means("two-thirds of the milk", "milk", :portion(:of_total(Fraction.of(2, 3))))
  expect means("all the milk", "milk", :portion(:of_total(Fraction.of(1))))
  expect means("the remaining flour", "flour", :portion(:of_rest(Fraction.of(1))))
  expect means("a third of the rest of the flour", "flour", :portion(:of_rest(Fraction.of(1, 3))))
  expect means("50 g of the sugar", "sugar", :portion(:measured(grams(50))))
  expect means("the remaining 50 g of sugar", "sugar", :portion(:measured(grams(50))))
  expect means("1 of the eggs", "eggs", :portion(:measured(items(1))))
}

test "a time or a temperature is never a quantity, even in brackets" {
  words = each(
    "180 °C",
    "180C",
    "350 F oven",
    "200 fan",
    "20 minutes",
    "20-25 mins",
    "half an hour",
    "1h30",
    "10 more minutes",
    "a minute",
    "the remaining 5 minutes",
  )
  expect read(words).meaning == :misread(:time_or_heat)
}

test "an amount that could be scaled wrongly is refused" {
  words = each(
    "3-2 eggs",
    "2 g to 3 g salt",
    "1,5 kg flour",
    "1/0 cup milk",
    "0 g salt",
    "9-inch tin",
    "100 g (110 g) butter",
    "100g/4oz/8 tbsp butter",
    "juice of 2 lemons",
    "twenty-four almonds",
    "half the 200 g of sugar",
  )
  expect read(words).meaning == :misread(:unclear_amount)
}

test "a mark has to name something" {
  expect read(each("", "100 g", "2")).meaning == :misread(:no_name)
}

const vocabulary: List<Text> = [
  "the ", "of ", "half ", "a ", "third", "remaining ", "reserved ", "rest of ", "all ", "2", "1/2",
  "½", "0", " ", "g ", "cup", "clove", "eggs", "é", ",", "(", "-", ".", "minutes", "about ", "+",
]

test "any mix of a cook's words can be read and rewritten" (choices: List<u8>) {
  mark = read(choices.first_items(8).map(choice => vocabulary[choice % vocabulary.size]).join(""))
  expect (mark.amount() is none) == mark.amount_words().is_empty()
  expect mark.meaning is :misread(_) or not mark.name.is_empty()
  expect mark.amount() is none or rewriting.with_amount(mark, :plain(items(7))).contains("7")
}

test "other numbers in a note are no second amount" {
  words = each(
    "1 lemon, half sliced and half juiced",
    "2 eggs, boiled for between 6 and 8 minutes",
    "2 carrots, peeled and 1 cm thick",
    "1 cup milk and half and half",
    "100 g butter, plus a little for greasing",
    "2 cinnamon sticks",
    "4 steaks, between 6 and 8 oz each",
    "4 steaks, 150 g (5 oz) each",
  )
  expect read(words).meaning is :fresh(_)
}

test "a weight that's near a size isn't taken for one" {
  words = each(
    "2 steaks, 300 g (150 g each)",
    "2 peaches from a can (400 g)",
    "1 pack butter (4 sticks)",
    "2 (100 g)",
  )
  expect read(words).meaning == :misread(:unclear_amount)
}

expect scaled_mark("400 g can tomatoes (14 oz)", 2) == "800 g can tomatoes (1¾ lb)"
expect read("1 leek and 1 fat clove garlic").meaning == :misread(:unclear_amount)
expect read("1 leek and a spice bag").meaning == :misread(:unclear_amount)

test "each kind of container has a size" {
  container = each("can", "tin", "jar", "bottle", "bag", "pack", "packet", "sachet", "block")
  expect scaled_mark("1 {container} jelly (400 g)", 2) == "2 {container}s jelly (400 g)"
  expect scaled_mark("1 small (4 oz) {container} jelly", 2) == "2 small (4 oz) {container}s jelly"
}

test "a share after the other may be an amount, or part of a name" {
  expect means("the other half lemon", "lemon", :portion(:measured(items(1, 2))))
  expect scaled_mark("the remaining half a cup of milk", 2) == "the remaining 1 cup of milk"
  name = each("half and half", "half-and-half", "half fat milk")
  expect means("the remaining {name}", name, :portion(:of_rest(Fraction.of(1))))
}

test "a size may follow a word that describes the thing" {
  word = each("Large", "mini", "skin-on", "thick boneless")
  expect scaled_mark("1 {word} 150 g fillet", 2) == "2 {word} 150 g fillets"
  expect scaled_mark("1 {word} (6 oz) fillet", 2) == "2 {word} (6 oz) fillets"
  expect scaled_mark("1 dozen (2 oz) rolls", 2) == "2 dozen (2 oz) rolls"
}

test "no length of time is a quantity" {
  unit = each("second", "minute", "hour", "day", "night", "week", "fortnight", "month", "year")
  words = each("a {unit}", "3 {unit}s", "half a {unit}", "another {unit}", "2 more {unit}s")
  expect read(words).meaning == :misread(:time_or_heat)
}

test "another adds to the list" {
  expect to_buy(doubled("Take [3 eggs]. Add [another 2 eggs].")) == "10 eggs"

  sheet = doubled("Take [3 eggs]. Add [another egg].")
  expect to_buy(sheet) == "8 eggs" and step_text(sheet).ends_with("Add another 2 eggs.")
}

test "one more of anything is the same with or without its number" {
  more = each("another", "Another", "a further", "an extra")
  what = each("egg", "large egg, beaten", "cup of milk", "pinch of salt", "of the eggs")
  sheet = doubled("[3 eggs] [{more} {what}]")
  plain = doubled("[3 eggs] [{more} 1 {what}]")
  expect (to_buy(sheet), step_text(sheet), said(sheet))
    == (to_buy(plain), step_text(plain), said(plain))
}

test "a vague portion is flagged, and takes nothing" {
  vague = each("some of the sugar", "a little of the sugar", "most of the sugar")
  sheet = doubled("Weigh [200 g sugar]. Add [{vague}], then [the remaining sugar].")
  expect to_buy(sheet) == "400 g sugar"
  expect said(sheet) == ["“{vague}” needs an amount. Give a share, a weight or a measure."]
  expect step_text(sheet).ends_with("Add {vague}, then the remaining sugar (400 g).")
}

fn takes_nothing_and_says_so(portion: Str) -> Bool {
  sheet = doubled("Weigh [200 g caster sugar]. Add [{portion}], then [the remaining sugar].")
  to_buy(sheet) == "400 g caster sugar"
    and step_text(sheet).ends_with("the remaining sugar (400 g).")
    and said(sheet) is [message]
    and message.contains("needs an amount")
}

test "a part that can't be measured is flagged, and is never bought" {
  part = each(
    "Some of",
    "a little more of",
    "a bit of",
    "a few spoons of",
    "a lot of",
    "a spoonful of",
    "2 heaped ladles of",
    "nearly all",
    "what's left of",
  )
  whole = each("the sugar", "the caster sugar, sifted", "the remaining sugar", "reserved sugar")
  expect takes_nothing_and_says_so("{part} {whole}")
}

test "no word for a part of an earlier amount puts it on the list" (letters: Letters) {
  word = letters.map(letter => "{Char('a' + letter % 26)}").join("")
  count = each("", "a ", "2 ", "1 cup ", "some ")
  expect to_buy(doubled("[200 g sugar] [{count}{word} of the sugar]")) == "400 g sugar"
}

test "a name with of in it is still listed" {
  sheet = doubled("[100 g hen of the woods] [fruits of the forest] [a bit of butter] [some salt]")
  expect to_buy(sheet) == "200 g hen of the woods; fruits of the forest; butter; salt"
  expect said(sheet).is_empty()
}

const portion_vocabulary: List<Text> = [
  "the ", "other ", "last ", "remaining ", "reserved ", "another ", "some ", "of ", "from ", "a ",
  "half ", "two ", "thirds ", "and ", "plus ", "1/2 ", "0 ", "2", "g ", "cup ", "can ", "each ",
  "large ", "eggs ", "É", "İ", "(", ") ", ", ", "-",
]

test "any mix of these words gives a sheet, and the other ones are never bought" (
  choices: List<u8>,
) {
  words = choices.first_items(8)
    .map(choice => portion_vocabulary[choice % portion_vocabulary.size])
    .join("")
  start = "Take [6 eggs]. Keep [half the eggs] back."
  expect to_buy(doubled("{start} Add [{words}].")).contains("eggs")
  expect to_buy(doubled("{start} Add [the other {words}].")) == "12 eggs"
}

test "a no-break space from a pasted recipe doesn't hide an amount" {
  expect to_buy(doubled("[1 cup flour (120\u{a0}g)]")) == "2 cups flour (240 g)"
  expect to_buy(doubled("[200 g sugar] [half\u{a0}the sugar] [an\u{a0}egg]"))
    == "400 g sugar; 2 eggs"
}

test "any kind of space in a mark means what a plain one does" (choices: List<u8>) {
  words = choices.first_items(8)
    .map(choice => portion_vocabulary[choice % portion_vocabulary.size])
    .join("")
  space = each("\u{a0}", "\u{2009}", "\u{202f}", "\u{3000}")
  for mark in ["half the eggs", "{words.replace("/2 ", "/2 x ").replace("0 ", "0 x ")} eggs"] {
    expect doubled("[6 eggs] [{mark.replace(" ", space)}]") == doubled("[6 eggs] [{mark}]")
  }
}

test "but between two figures it may be part of one number, so the mark is flagged" {
  expect is_refused("1{each("\u{a0}", "\u{2009}", "\u{202f}")}500 g flour")
}
