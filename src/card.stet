// The recipe card, as plain text that's ready to print.
import unicode
import unicode/wrapping
import ./method
import ./sheet { Sheet }

const columns = 72

pub fn write(sheet: Sheet) -> Text {
  var heading = List<Text>()
  if sheet.title is some(title) and not title.is_empty() { heading.push(underlined(title, "=")) }
  if sheet.yield_line is some(line) { heading.push(line) }

  sections = [
    heading.join("\n"),
    section("Ingredients", ingredients(sheet), "\n"),
    made_as_you_go(sheet),
    section("Method", steps(sheet), "\n\n"),
    // A card whose amounts don't add up mustn't look as if they did.
    section("To check", sheet.notices.map(notice => hanging("! ", notice.text())), "\n"),
  ]
  sections.filter(text => not text.is_empty()).join("\n\n") + "\n"
}

fn ingredients(sheet: Sheet) -> List<Text> {
  sheet.items.filter(item => item.is_bought).map(item => {
    hanging("- ", if item.parts.is_empty() { item.text() } else { "{item.text()}, divided" })
  })
}

fn made_as_you_go(sheet: Sheet) -> Text {
  names = sheet.items.filter(item => not item.is_bought).map(item => copy item.name)
  if names.is_empty() { "" } else { hanging("Made as you go: ", names.join(", ")) }
}

fn steps(sheet: Sheet) -> List<Text> {
  width = "{sheet.steps.size}. ".size
  List.filled_by(sheet.steps.size, at => {
    hanging(
      "{at + 1}. ".pad_start(width),
      sheet.steps[at].map(span => span.text_to_wrap()).join(""),
    )
  })
}

fn section(title: Str, entries: [Text], separator: Str) -> Text {
  if entries.is_empty() { "" } else { "{underlined(title, "-")}\n{entries.join(separator)}" }
}

fn underlined(title: Str, rule: Str) -> Text {
  "{title}\n{rule.repeat(unicode.display_width(title))}"
}

// Wraps the text, with each later line indented to clear the label.
fn hanging(label: Str, text: Str) -> Text {
  lines =
    wrapping.at_spaces(text, F64(columns - label.size), part => F64(unicode.display_width(part)))
  "{label}{lines.join("\n{" ".repeat(label.size)}")}".replace(method.no_break_space, " ")
}
