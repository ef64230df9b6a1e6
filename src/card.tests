import ./helpers { UpTo255, doubled, listed, said }
import ./recipe

const crumble = """
  # Plum crumble
  Serves 4

  Heat the oven to 190 °C. Weigh out [150 g of caster sugar], and set aside [1/5 of the sugar].
  Toss [8 plums, stoned] with [half the remaining sugar] and [½ tsp cinnamon].
  Rub [100 g of butter] into [1½ cups flour] and [the remaining sugar].
  Sprinkle with [the reserved sugar], and bake for 35 minutes.
  """

test "a card has no brackets, and is scaled to the servings" {
  expect write(Sheet.new(recipe.read(crumble), 6)) == """
    Plum crumble
    ============
    Serves 6

    Ingredients
    -----------
    - 225 g caster sugar, divided
    - 12 plums
    - ¾ tsp cinnamon
    - 150 g butter
    - 2¼ cups flour

    Method
    ------
    1. Heat the oven to 190 °C. Weigh out 225 g of caster sugar, and set
       aside 1/5 of the sugar (45 g).

    2. Toss 12 plums, stoned with half the remaining sugar (90 g) and ¾ tsp
       cinnamon.

    3. Rub 150 g of butter into 2¼ cups flour and the remaining sugar
       (90 g).

    4. Sprinkle with the reserved sugar (45 g), and bake for 35 minutes.

    """
}

test "a card says what still needs checking" {
  card = write(Sheet.new(recipe.read("Add [1 cup milk], then [2 cups of the milk]."), none))
  expect card.ends_with(
    "To check\n--------\n! Step 1: “2 cups of the milk” takes 1 cup more than remains.\n"
  )
}

const phrases: List<Text> = [
  "[100 g sugar]",
  "[1 cup caster sugar]",
  "[2 eggs]",
  "[sugar]",
  "[the sugar]",
  "[half the sugar]",
  "[a third of the remaining sugar]",
  "[the remaining sugar]",
  "[20 g of the sugar]",
  "[1 tsp of the sugar]",
  "[the reserved sugar]",
  "[half the reserved sugar]",
  "[the melted sugar]",
  "[half sugar]",
  "[the sugar mixture]",
  "[half the sugar mixture]",
  "[the other half of the sugar mixture]",
  "[the remaining sugar mixture]",
  "[the reserved sugar mixture]",
  "[20 g of the sugar mixture]",
  "[1 of the eggs]",
  "[half of 1/3 oz sugar]",
  "[1 ml of the juice]",
  "[half the juice]",
  "[9 minutes]",
  " set aside ",
  " reserve ",
  "the rest",
  " of ",
  " and ",
  ". ",
  "\n",
  "[",
  "]",
]

const printed_amounts: List<Text> = [
  "20-30 g", "100 to 101 g", "1-2 tsp", "1 cup (200 g)", "40 g/2 tsp",
]

test "any method makes a card, and is flagged alike at any servings" (
  choices: List<u8>,
  servings: UpTo255,
) {
  expect_card("", choices, servings)
}

test "so does any that begins with a twin or a range" (choices: List<u8>, servings: UpTo255) {
  start = "[{each(printed_amounts)} sugar]" + each("", "[20 g of the sugar]")
  expect_card(start, choices.first_items(12), servings)
}

fn expect_card(start: Str, choices: [u8], servings: UpTo255) {
  written =
    recipe.read("Serves 4\n{start}{choices.map(choice => phrases[choice % phrases.size]).join("")}")
  scaled = Sheet.new(written, servings)
  expect write(scaled).starts_with("Serves {servings}\n")
  expect scaled.notices.map(notice => copy notice.marks)
    == Sheet.new(written, none).notices.map(notice => copy notice.marks)
}

const foods: List<Text> = ["parsley", "stock", "trout"]

const wordings: List<Text> = [
  "", "9 g ", "the ", "half ", "half the ", "9 g of the ", "the reserved ", "2-3 ", "3-2 ",
  "9 g/1 oz ",
]

const sentences: List<Text> = ["Add _.", "Chop _ and set aside.", "Reserve _."]

type Choices = List<(u8, u8, u8)> where it.size <= 8

test "whatever is marked is named above the method, or has a notice of a mistake" (
  choices: Choices,
) {
  lines = choices.map(((food, wording, sentence)) => {
    mark = "[{wordings[wording % wordings.size]}{foods[food % foods.size]}]"
    sentences[sentence % sentences.size].replace("_", mark)
  })

  sheet = Sheet.new(recipe.read("Serves 4\n{lines.join("\n")}"), 8)
  card = write(sheet)
  for at, (food, _, _) in choices {
    is_flagged = sheet.notices.any(notice => notice.is_mistake and notice.step == at)
    if not is_flagged {
      expect card.cut_text("Method\n").0.contains(foods[food % foods.size])
    }
  }
}

test "the card names what it took as made along the way" {
  sheet = doubled(
    "Chop [the parsley] and set aside. Boil [200 g pasta]. Reserve [100 ml of the pasta water]. Add [the reserved pasta water] and [the parsley]."
  )
  expect write(sheet).contains("- 400 g pasta\n\nMade as you go: parsley, pasta water\n\nMethod\n")
  expect listed(sheet) == ["400 g pasta"] and said(sheet).is_empty()
  expect not write(doubled("Boil [200 g pasta].")).contains("Made as you go")
}
