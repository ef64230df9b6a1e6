import ./rewriting

fn grams(amount: u64) -> Measure { Measure { amount: Fraction.of(amount), unit: units.gram } }

fn items(top: u64, bottom: u64 = 1) -> Measure {
  Measure { amount: Fraction.of(top, bottom), unit: units.item }
}

fn means(words: Str, name: Str, meaning: Meaning) -> Bool {
  mark = read(words)
  mark.name == name and mark.meaning == meaning
}

fn scaled(words: Str, top: u64, bottom: u64 = 1) -> Text {
  mark = read(words)
  written = mark.amount() else panic("it has no quantity")
  rewriting.with_amount(mark, written.times(Fraction.of(top, bottom)))
}

test "an amount brings in an ingredient" {
  expect means("100 g of butter", "butter", :fresh(:plain(grams(100))))
  expect means(" about 100g  butter, softened", "butter", :fresh(:plain(grams(100))))
  expect means("100 g 70% chocolate", "70% chocolate", :fresh(:plain(grams(100))))
  expect means("100 g water at 40 °C", "water", :fresh(:plain(grams(100))))
  expect means("Two eggs", "eggs", :fresh(:plain(items(2))))
  expect means("2 hen’s eggs", "hen’s eggs", :fresh(:plain(items(2))))
  expect means("half a lemon", "lemon", :fresh(:plain(items(1, 2))))
  expect means("4 cloves", "cloves", :fresh(:plain(items(4))))
  expect means("half of 200 g sugar", "sugar", :fresh_share(Fraction.of(1, 2), :plain(grams(200))))
}

test "a name alone has no amount" {
  expect means("salt to taste", "salt", :unmeasured)
  expect means("a little oil", "oil", :unmeasured)
  expect means("all purpose flour", "all purpose flour", :unmeasured)
  expect means("half-and-half", "half-and-half", :unmeasured)
  expect means("the melted butter", "melted butter", :mention)
  expect means("the 70% chocolate", "70% chocolate", :mention)
  expect means("the reserved sugar", "sugar", :mention) and read("the reserved sugar").is_reserved
}

test "a portion is a share, a weight or what remains" {
  half = each("half the", "Half of the", "1/2 of the", "the other half of the", "one half of")
  expect means("{half} sugar", "sugar", :portion(:of_total(Fraction.of(1, 2))))
  expect means("two-thirds of the milk", "milk", :portion(:of_total(Fraction.of(2, 3))))
  expect means("all the milk", "milk", :portion(:of_total(Fraction.of(1))))
  expect means("the remaining flour", "flour", :portion(:of_rest(Fraction.of(1))))
  expect means("a third of the rest of the flour", "flour", :portion(:of_rest(Fraction.of(1, 3))))
  expect means("50 g of the sugar", "sugar", :portion(:measured(grams(50))))
  expect means("the remaining 50 g of sugar", "sugar", :portion(:measured(grams(50))))
  expect means("1 of the eggs", "eggs", :portion(:measured(items(1))))
}

test "a time or a temperature is never a quantity, even in brackets" {
  words = each(
    "180 °C",
    "180C",
    "350 F oven",
    "200 fan",
    "20 minutes",
    "20-25 mins",
    "half an hour",
    "1h30",
    "10 more minutes",
    "a minute",
    "the remaining 5 minutes",
  )
  expect read(words).meaning == :misread(:time_or_heat)
}

test "an amount that could be scaled wrongly is refused" {
  words = each(
    "3-2 eggs",
    "2 g to 3 g salt",
    "1,5 kg flour",
    "1/0 cup milk",
    "0 g salt",
    "9-inch tin",
    "100 g (110 g) butter",
    "100g/4oz/8 tbsp butter",
    "juice of 2 lemons",
    "twenty-four almonds",
    "half the 200 g of sugar",
  )
  expect read(words).meaning == :misread(:unclear_amount)
}

test "a mark has to name something" {
  expect read(each("", "100 g", "2")).meaning == :misread(:no_name)
}

test "only the quantity is rewritten, and the noun agrees with it" {
  expect scaled("about 100g of butter, in 1 cm cubes", 2) == "about 200 g of butter, in 1 cm cubes"
  expect scaled("250 ml water at 40 °C for 10 minutes", 2) == "500 ml water at 40 °C for 10 minutes"
  expect scaled("an egg, beaten", 3) == "3 eggs, beaten"
  expect scaled("2 bay leaves", 1, 2) == "1 bay leaf"
  expect scaled("half a lemon", 3) == "1½ lemons"
  expect scaled("a quarter of a cup of milk", 2) == "½ cup of milk"
  expect scaled("2 of the eggs", 1, 2) == "1 of the eggs"
  expect scaled("2 (400 g) tins of tomatoes", 1, 2) == "1 (400 g) tin of tomatoes"
  expect scaled("half of 200 g sugar", 2) == "half of 400 g sugar"
}

const vocabulary: List<Text> = [
  "the ", "of ", "half ", "a ", "third", "remaining ", "reserved ", "rest of ", "all ", "2", "1/2",
  "½", "0", " ", "g ", "cup", "clove", "eggs", "é", ",", "(", "-", ".", "minutes", "about ", "+",
]

test "any mix of a cook's words can be read and rewritten" (choices: List<u8>) {
  mark = read(choices.first_items(8).map(choice => vocabulary[choice % vocabulary.size]).join(""))
  expect (mark.amount() is none) == mark.amount_words().is_empty()
  expect mark.meaning is :misread(_) or not mark.name.is_empty()
  expect mark.amount() is none or rewriting.with_amount(mark, :plain(items(7))).contains("7")
}

test "other numbers in a note are no second amount" {
  words = each(
    "1 lemon, half sliced and half juiced",
    "2 eggs, boiled for between 6 and 8 minutes",
    "2 carrots, peeled and 1 cm thick",
    "1 cup milk and half and half",
    "100 g butter, plus a little for greasing",
    "2 cinnamon sticks",
    "4 steaks, between 6 and 8 oz each",
    "4 steaks, 150 g (5 oz) each",
  )
  expect read(words).meaning is :fresh(_)
}

test "a weight that's near a size isn't taken for one" {
  words = each(
    "2 steaks, 300 g (150 g each)",
    "2 peaches from a can (400 g)",
    "1 pack butter (4 sticks)",
    "2 (100 g)",
  )
  expect read(words).meaning == :misread(:unclear_amount)
}

expect scaled("400 g can tomatoes (14 oz)", 2) == "800 g can tomatoes (1¾ lb)"
expect read("1 leek and 1 fat clove garlic").meaning == :misread(:unclear_amount)
expect read("1 leek and a spice bag").meaning == :misread(:unclear_amount)

test "each kind of container has a size" {
  container = each("can", "tin", "jar", "bottle", "bag", "pack", "packet", "sachet", "block")
  expect scaled("1 {container} jelly (400 g)", 2) == "2 {container}s jelly (400 g)"
  expect scaled("1 small (4 oz) {container} jelly", 2) == "2 small (4 oz) {container}s jelly"
}

test "a share after the other may be an amount, or part of a name" {
  expect means("the other half lemon", "lemon", :portion(:measured(items(1, 2))))
  expect scaled("the remaining half a cup of milk", 2) == "the remaining 1 cup of milk"
  name = each("half and half", "half-and-half", "half fat milk")
  expect means("the remaining {name}", name, :portion(:of_rest(Fraction.of(1))))
}

test "a size may follow a word that describes the thing" {
  word = each("Large", "mini", "skin-on", "thick boneless")
  expect scaled("1 {word} 150 g fillet", 2) == "2 {word} 150 g fillets"
  expect scaled("1 {word} (6 oz) fillet", 2) == "2 {word} (6 oz) fillets"
  expect scaled("1 dozen (2 oz) rolls", 2) == "2 dozen (2 oz) rolls"
}

test "no length of time is a quantity" {
  unit = each("second", "minute", "hour", "day", "night", "week", "fortnight", "month", "year")
  words = each("a {unit}", "3 {unit}s", "half a {unit}", "another {unit}", "2 more {unit}s")
  expect read(words).meaning == :misread(:time_or_heat)
}
