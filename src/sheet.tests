// Everyday wording, from what the cook types to what the card says.

// Returns the sheet for 8 of a step that's written for 4.
fn doubled(step: Str) -> Sheet { Sheet.new(recipe.read("Serves 4\n{step}"), 8) }

fn Sheet.to_buy(self) -> Text {
  @items.filter(item => item.is_bought).map(item => item.text()).join("; ")
}

fn Sheet.step(self) -> Text { @steps[0].map(span => span.text()).join("") }

fn Sheet.said(self) -> List<Text> { @notices.map(notice => copy notice.message) }

test "a number and a half is one amount" {
  sheet = doubled("Add [1 and 1/2 cups milk] and [a cup and a half of cream].")
  expect sheet.to_buy() == "3 cups milk; 3 cups cream"
  expect sheet.step() == "Add 3 cups milk and 3 cups of cream."
  expect sheet.said().is_empty()
}

type Few = u8 where 1 <= it <= 12

test "a whole number and a fraction come to their sum, however they're worded" (whole: Few) {
  (part, figures) = each(
    ("1/2", "1/2"),
    ("¾", "3/4"),
    ("a half", "1/2"),
    ("a quarter", "1/4"),
    ("two thirds", "2/3"),
    ("three-quarters", "3/4"),
  )
  unit = each("cups", "lb", "pints")
  words = each("{whole} and {part} {unit}", "{whole} {unit} and {part}")
  sheet = doubled("[{words} of milk]")
  plain = doubled("[{whole} {figures} {unit} of milk]")
  expect (sheet.to_buy(), sheet.step()) == (plain.to_buy(), plain.step())
  expect sheet.said().is_empty()
}

// True if the mark is neither listed nor scaled, and the cook is told so.
fn is_refused(words: Str) -> Bool {
  sheet = doubled("[{words}]")
  sheet.items.is_empty()
    and sheet.step() == words
    and sheet.said() == ["“{words}” isn't listed or scaled. Begin it with one plain amount."]
}

test "a mark with a second amount is flagged" {
  sheet = doubled("Add [1 cup flour (120 g)], [1 cup (2 sticks) butter] and [2 eggs plus 1 yolk].")
  expect sheet.items.is_empty()
  expect sheet.step() == "Add 1 cup flour (120 g), 1 cup (2 sticks) butter and 2 eggs plus 1 yolk."
  expect sheet.said().size == 3
  expect is_refused("1 stick (113 g) butter") and is_refused("100 g (about 4 oz) butter")
}

test "a size is no second amount" {
  sheet = doubled(
    "Add [1 can tomatoes (400 g)], [2 salmon fillets (150 g each)], [4 (6 oz) steaks] and [1 lemon, cut into 8 wedges]."
  )
  expect sheet.step()
    == "Add 2 cans tomatoes (400 g), 4 salmon fillets (150 g each), 8 (6 oz) steaks and 2 lemons, cut into 8 wedges."
  expect sheet.said().is_empty()
}

test "an amount in two units is still one amount" {
  sheet = doubled("[1 lb 2 oz beef] [1 cup plus 2 tbsp milk]")
  expect sheet.to_buy() == "2¼ lb beef; 2¼ cups milk" and sheet.said().is_empty()
}
