// Everyday wording, from what the cook types to what the card says.

// Returns the sheet for 8 of a step that's written for 4.
fn doubled(step: Str) -> Sheet { Sheet.new(recipe.read("Serves 4\n{step}"), 8) }

fn Sheet.to_buy(self) -> Text {
  @items.filter(item => item.is_bought).map(item => item.text()).join("; ")
}

fn Sheet.step(self) -> Text { @steps[0].map(span => span.text()).join("") }

fn Sheet.said(self) -> List<Text> { @notices.map(notice => copy notice.message) }

test "a number and a half is one amount" {
  sheet = doubled("Add [1 and 1/2 cups milk] and [a cup and a half of cream].")
  expect sheet.to_buy() == "3 cups milk; 3 cups cream"
  expect sheet.step() == "Add 3 cups milk and 3 cups of cream."
  expect sheet.said().is_empty()
}

type Few = u8 where 1 <= it <= 12

test "a whole number and a fraction come to their sum, however they're worded" (whole: Few) {
  (part, figures) = each(
    ("1/2", "1/2"),
    ("¾", "3/4"),
    ("a half", "1/2"),
    ("a quarter", "1/4"),
    ("two thirds", "2/3"),
    ("three-quarters", "3/4"),
  )
  unit = each("cups", "lb", "pints")
  words = each("{whole} and {part} {unit}", "{whole} {unit} and {part}")
  sheet = doubled("[{words} of milk]")
  plain = doubled("[{whole} {figures} {unit} of milk]")
  expect (sheet.to_buy(), sheet.step()) == (plain.to_buy(), plain.step())
  expect sheet.said().is_empty()
}
