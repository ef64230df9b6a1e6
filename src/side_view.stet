// The side panel: the shopping list, and below it, whatever needs checking.
import extra/term_ui as ui
import extra/tui { Run }
import ./app { App }
import ./notices { Notice }
import ./shopping { Item }
import ./styles

pub const shopping_list = "shopping"

// Each is an example, and what it does.
const guide: List<(Text, Text)> = [
  ("[100 g of butter]", "goes on this list"),
  ("[half the butter]", "takes a share of it"),
  ("[20 g of the butter]", "takes that much"),
  ("[the remaining butter]", "takes what's left"),
  ("[the reserved butter]", "uses what you set aside"),
]

pub fn show(app: App) {
  ui.with_size(width: :percent(38), (_, height) => {
    title = if app.draft.servings() is some(servings) {
      "Shopping for {servings}"
    } else {
      "Shopping"
    }

    ui.panel(title, height: :fill, padding: (1, 0), () => show_items(app.draft.sheet.items))

    found = app.notices()
    if not found.is_empty() { show_notices(found, height / 2) }
  })
}

fn show_items(items: [Item]) {
  if items.is_empty() { return show_guide() }

  ui.scroll_list(shopping_list, items.size, takes_focus: false, at => show_item(items[at]))
}

fn show_guide() {
  ui.text("Write a step on each line, and put ingredients in square brackets:")
  for (example, effect) in guide {
    ui.label("")
    ui.label(example, style: styles.ingredient)
    ui.label("  {effect}", style: styles.muted)
  }
}

fn show_item(item: Item) {
  if not item.is_bought {
    return ui.text("({item.name}: made as you go)", style: styles.muted)
  }

  amount = if item.amount.is_empty() { "" } else { "{item.amount} " }
  ui.styled_text([
    Run { text: amount, style: styles.ingredient },
    Run { text: item.after_amount() },
  ])
  for part in item.parts {
    style = if part.step is none { tui.Style { color: :yellow } } else { styles.muted }
    ui.row(() => {
      ui.label("", width: :fixed(2))
      ui.text("{part.amount} {part.place()}", style: style, width: :fill)
    })
  }
}

fn show_notices(found: [Notice], max_height: Size) {
  ui.panel("To check ({found.size})", height: :at_most(max_height), padding: (1, 0), () => {
    for notice in found.first_items(max_height) {
      ui.text(notice.text(), style: styles.of_notice(notice))
    }
  })
}
