// A Session runs the view with no terminal.
import extra/tui { Frame }

type Kitchen { app: App, session: ui.Session }

fn Kitchen.new(text: Str = app.new_recipe, size: (Int, Int) = (80, 24)) -> Kitchen {
  Kitchen { app: App.new(text), session: ui.Session.new(size) }
}

fn Kitchen.frame_after(edit self, keys: Str) -> Frame {
  @session.send_keys(keys)
  @session.render((edit provider) => with ui.View = edit provider { show(edit @app) })
}

// Returns the text on the screen after these keys are typed.
fn Kitchen.press(edit self, keys: Str) -> Text { @frame_after(keys).text() }

const up = "\x1b[A"
const page_down = "\x1b[6~"

test "a new recipe shows how to mark ingredients" {
  var kitchen = Kitchen.new()
  expect kitchen.press("").contains("[half the butter]")
}

test "the list grows as the method is typed" {
  var kitchen = Kitchen.new()
  screen = kitchen.press("Weigh [200 g sugar].\rAdd [half the sugar]")
  expect screen.contains(" 1 Weigh [200 g sugar].") and screen.contains(" 2 Add [half the sugar]")
  expect screen.contains("│ 200 g sugar") and screen.contains("100 g in step 2")
  expect screen.contains("100 g left over") and screen.contains("To check (1)")
  expect not kitchen.press(" and [the remaining sugar].").contains("To check")
}

test "a bracket isn't flagged while its mark is being typed" {
  var kitchen = Kitchen.new()
  expect not kitchen.press("Add [2 eg").contains("To check")
  expect kitchen.press("\r").contains("To check")
}

test "a mark that's flagged is underlined" {
  var kitchen = Kitchen.new("Crème [1 egg]\n\nBrûlée [2 of the eggs] now")
  runs = kitchen.frame_after("").runs().flat_map(row => copy row)
  expect runs.filter(run => run.style.underline).map(run => copy run.text) == ["[2 of the eggs]"]
}

test "undo and redo change the list too" {
  var kitchen = Kitchen.new("Add [2 eggs]")
  expect not kitchen.press("\x15").contains("2 eggs")
  expect kitchen.press("\x1a").contains("│ 2 eggs")
  expect not kitchen.press("\x12").contains("2 eggs")
}

test "the editor and the list both scroll" {
  var kitchen = Kitchen.new(List.filled_by(40, at => "Add [1 g spice{at}].").join("\n"))
  expect kitchen.press("").contains("40 Add [1 g spice39]")
  expect kitchen.press(up.repeat(5)).contains("40 Add [1 g spice39]")
  screen = kitchen.press(up.repeat(34))
  expect screen.contains(" 1 Add [1 g spice0]") and not screen.contains("spice39")
  expect kitchen.press(page_down.repeat(3)).contains("│ 1 g spice39")
}
