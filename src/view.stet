// The whole screen, and the keys that work all over it.
import extra/term_ui as ui
import extra/tui { Run, Style }
import ./app { App }
import ./card_view
import ./side_view
import ./styles
import ./writing_view

const rows_per_page = 8

// Each is a key, and what it does.
const method_keys: List<(Text, Text)> = [
  ("Tab", "card & servings"),
  ("^S", "save"),
  ("^Z", "undo"),
  ("PgUp/Dn", "list"),
  ("^Q", "quit"),
]

const card_keys: List<(Text, Text)> = [
  ("+/-", "servings"),
  ("0", "original"),
  ("s", "save"),
  ("Tab", "write"),
  ("PgUp/Dn", "list"),
  ("q", "quit"),
]

const quit_keys: List<(Text, Text)> = [("s", "save and quit"), ("d", "discard"), ("Esc", "go back")]

// This runs again after every key.
pub fn show(edit app: App) {
  claim never uses ui.quit except [ask_to_quit, answer_quit]

  ui.intercept_keys(event => {
    app.message = none
    if app.is_confirming_quit { return answer_quit(edit app, event) }
    handle_anywhere(edit app, event) or app.page is :card and handle_on_card(edit app, event)
  })

  ui.row(height: :fill, () => {
    match app.page {
      :method => writing_view.show(edit app)
      :card => card_view.show(app.draft.sheet.value)
    }

    side_view.show(app)
  })

  show_status(app)
  show_keys(if app.page is :method { method_keys } else { card_keys })
  if app.is_confirming_quit {
    ui.dialog("quit", "Save your changes?", () => show_keys(quit_keys))
  }
}

fn handle_anywhere(edit app: App, event: tui.Event) -> Bool {
  match event {
    :key(:tab, _) => app.turn_page()
    :key(:page_up, :plain) => ui.scroll_by(side_view.shopping_list, -rows_per_page)
    :key(:page_down, :plain) => ui.scroll_by(side_view.shopping_list, rows_per_page)
    :key(:char('s'), :ctrl) => _ = app.save()
    :key(:char('q' | 'c'), :ctrl) => ask_to_quit(edit app)
    else => return false
  }

  true
}

fn handle_on_card(edit app: App, event: tui.Event) -> Bool {
  match event {
    :key(:char('+' | '=') | :right, :plain) => app.add_servings(1)
    :key(:char('-') | :left, :plain) => app.add_servings(-1)
    :key(:char('0'), :plain) => app.restore_servings()
    :key(:escape, :plain) => app.turn_page()
    :key(:char('s'), :plain) => _ = app.save()
    :key(:char('q'), :plain) => ask_to_quit(edit app)
    else => return false
  }

  true
}

fn ask_to_quit(edit app: App) {
  claim before ui.quit() { (old app).draft.text == (old app).files.saved_text }

  if app.has_changes() { app.is_confirming_quit = true } else { ui.quit() }
}

// Takes every key, so that none is typed behind the question.
fn answer_quit(edit app: App, event: tui.Event) -> Bool {
  // Changes are only left behind if they've been saved, or the cook chose to discard them.
  claim before ui.quit() {
    event is :key(:char('d'), :plain) or last App.save returned true
  }

  match event {
    :key(:char('s'), _) => if app.save() { ui.quit() }
    :key(:char('d'), :plain) => ui.quit()
    :key(:escape, :plain) => {}
    else => return true
  }

  app.is_confirming_quit = false
  true
}

fn show_status(app: App) {
  if app.message is some(message) {
    return ui.column(padding: (1, 0), () => ui.text(message.text, style: Style {
      color: if message.is_error { :red } else { :green },
    }))
  }

  if app.draft.chosen is some(chosen) and app.draft.written_servings() is some(written) {
    status = match app.page {
      :method =>
        "The method is as you wrote it, for {written}. The list and the card are for {chosen}."
      :card => "Scaled from {written} to {chosen}. Times and temperatures are as you wrote them."
    }

    ui.label(" {status}", style: Style { color: :cyan })
  } else {
    ui.label("")
  }
}

fn show_keys(keys: [(Text, Text)]) {
  var runs = List<Run>()
  for (key, effect) in keys {
    runs.push(Run { text: " {key} ", style: styles.heading })
    runs.push(Run { text: "{effect}  ", style: styles.muted })
  }

  ui.styled_text(runs, wraps: false)
}
