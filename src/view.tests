// A Session runs the view with no terminal.
import file_details
import system { FakeDisk, FakeLog }
import extra/tui { Frame }
import ./method
import ./storage { Files }

with Fs, Disk, FileInfo, FileControl = FakeDisk.new(), Log = FakeLog.new()

type Kitchen { app: App, session: ui.Session }

fn Kitchen.new(text: Str? = none, size: (Int, Int) = (80, 24)) -> Kitchen {
  if text is some(written) { Fs.files["dish.txt"] = copy written.bytes }
  Kitchen { app: App.new(Files.open("dish.txt", "dish.card.txt")), session: ui.Session.new(size) }
}

fn Kitchen.frame_after(edit self, keys: Str) -> Frame {
  @session.send_keys(keys)
  @session.render((edit provider) => with ui.View = edit provider { show(edit @app) })
}

// Returns the text on the screen after these keys are typed.
fn Kitchen.press(edit self, keys: Str) -> Text {
  @frame_after(keys).text().replace(method.no_break_space, " ")
}

const up = "\x1b[A"
const right = "\x1b[C"
const left = "\x1b[D"
const escape = "\x1b"
const page_down = "\x1b[6~"

test "a new recipe shows how to mark ingredients" {
  var kitchen = Kitchen.new()
  expect kitchen.press("").contains("[half the butter]")
}

test "the list grows as the method is typed" {
  var kitchen = Kitchen.new()
  screen = kitchen.press("Weigh [200 g sugar].\rAdd [half the sugar]")
  expect screen.contains(" 1 Weigh [200 g sugar].") and screen.contains(" 2 Add [half the sugar]")
  expect screen.contains("│ 200 g sugar") and screen.contains("100 g in step 2")
  expect screen.contains("100 g left over") and screen.contains("To check (1)")
  expect not kitchen.press(" and [the remaining sugar].").contains("To check")
}

test "a bracket isn't flagged while its mark is being typed" {
  var kitchen = Kitchen.new()
  expect not kitchen.press("Add [2 eg").contains("To check")
  expect kitchen.press("\r").contains("To check")
}

test "a mark that's flagged is underlined" {
  var kitchen = Kitchen.new("Crème [1 egg]\n\nBrûlée [2 of the eggs] now")
  runs = kitchen.frame_after("").runs().flat_map(row => copy row)
  expect runs.filter(run => run.style.underline).map(run => copy run.text) == ["[2 of the eggs]"]
}

test "so is an unmarked rest that's set aside and forgotten" {
  var kitchen = Kitchen.new("Eat the rest. Râpé [half of 2 eggs]\n2. Brûlée, keep the rest back")
  runs = kitchen.frame_after("").runs().flat_map(row => copy row)
  expect runs.filter(run => run.style.underline).map(run => copy run.text) == ["the rest"]
}

test "undo and redo change the list too" {
  var kitchen = Kitchen.new("Add [2 eggs]")
  expect not kitchen.press("\x15").contains("2 eggs")
  expect kitchen.press("\x1a").contains("│ 2 eggs")
  expect not kitchen.press("\x12").contains("2 eggs")
}

test "the editor and the list both scroll" {
  var kitchen = Kitchen.new(List.filled_by(40, at => "Add [1 g spice{at}].").join("\n"))
  expect kitchen.press("").contains("40 Add [1 g spice39]")
  expect kitchen.press(up.repeat(5)).contains("40 Add [1 g spice39]")
  screen = kitchen.press(up.repeat(34))
  expect screen.contains(" 1 Add [1 g spice0]") and not screen.contains("spice39")
  expect kitchen.press(page_down.repeat(3)).contains("│ 1 g spice39")
}

const toffee = "Serves 4\nMelt [1 cup sugar] at 150 °C for 10 minutes.\nAdd [100 g butter]."

test "single keys change the servings, and bring back the original ones" {
  var kitchen = Kitchen.new(toffee)
  original = kitchen.press("\t")
  expect original.contains("Melt 1 cup sugar at 150 °C for 10 minutes.")

  scaled = kitchen.press("++")
  expect scaled.contains("Melt 1½ cups sugar at 150 °C for 10")
  expect scaled.contains("Serves 6") and scaled.contains("│ 150 g butter")
  expect kitchen.press("--") == original
  expect kitchen.press("---------").contains("Serves 1")
  expect kitchen.press("0") == original and kitchen.app.draft.text == toffee
}

test "the editor keeps the written amounts while the list is scaled" {
  var kitchen = Kitchen.new(toffee)
  screen = kitchen.press("\t++++\t Add [1 egg]+")
  expect screen.contains("Add [100 g butter]. Add [1 egg]+") and screen.contains("│ 2 eggs")
  expect screen.contains("The list and the card are for 8.")
}

test "= and the arrows change the servings too, and Esc goes back to the editor" {
  var kitchen = Kitchen.new("Serves 4\nAdd [100 g rice].")
  card = kitchen.press("\t={right}{right}{left}")
  expect card.contains("Serves 6") and card.contains("Add 150 g rice.")

  editor = kitchen.press(escape)
  expect editor.contains("Add [100 g rice].") and editor.contains("│ 150 g rice")
}

test "a recipe with no servings says how to give it some" {
  var kitchen = Kitchen.new("Add [1 egg].")
  expect kitchen.press("\t+").contains("give it a line such as “Serves 4”")
  expect not kitchen.press("\t").contains("give it a line")
}

test "a long card scrolls" {
  var kitchen = Kitchen.new(List.filled_by(40, at => "Stir {at} times.").join("\n"))
  expect not kitchen.press("\t").contains("Stir 39 times")
  expect kitchen.press("\x1b[F").contains("Stir 39 times")
}

test "the list and the card always follow the text, on a screen of any size" (
  choices: List<u8>,
  columns: u8,
  rows: u8,
) {
  keys = [
    "[",
    "]",
    "2 g",
    " é",
    "half the",
    "\r",
    "\x7f",
    "\t",
    "+",
    "-",
    "0",
    up,
    left,
    "\x1a",
    "\x12",
    page_down,
  ]
  var kitchen = Kitchen.new(toffee, (columns % 100, rows % 30))
  for choice in choices.first_items(20) {
    _ = kitchen.frame_after(keys[choice % keys.size])
    expect kitchen.app.draft.text == kitchen.app.editor.text()
  }
}

fn saved(name: Str) -> Text? { (try Fs.files.get(name)).utf8_lossy() }

test "the recipe is saved as it's written, and the card as it's scaled" {
  var kitchen = Kitchen.new(toffee)
  expect kitchen.press("!").contains("(not saved)")
  screen = kitchen.press("\t++++s")
  expect screen.contains("Saved dish.txt, and the card for 8 as dish.card.txt.")
  expect saved("dish.txt") == "{toffee}!"
  expect saved("dish.card.txt") is some(card) and card.contains("- 2 cups sugar\n- 200 g butter\n")
  expect not kitchen.press("\t").contains("(not saved)")
}

test "quitting asks about changes, and only then" {
  var kitchen = Kitchen.new(toffee)
  quit = each("\x11", "\x03", "\tq")
  expect kitchen.press("!{quit}x\x03").contains("Save your changes?")
  expect not kitchen.session.has_quit() and kitchen.app.draft.text == "{toffee}!"

  (answer, kept) = each(("s", "!"), ("d", ""))
  _ = kitchen.press(answer)
  expect kitchen.session.has_quit() and saved("dish.txt") == "{toffee}{kept}"

  var unchanged = Kitchen.new(toffee)
  _ = unchanged.press(quit)
  expect unchanged.session.has_quit()
}

test "a save that fails says so, and doesn't quit" {
  var kitchen = Kitchen.new(toffee)
  Fs.free_bytes = 0
  expect kitchen.press("!\x11s").contains("Not saved")
  expect not kitchen.session.has_quit() and kitchen.app.has_changes()
  expect saved("dish.txt") == toffee
}

test "of two copies that edit one recipe, the second is warned before it replaces the first" {
  var first = Kitchen.new(toffee), second = Kitchen.new(toffee)
  _ = first.press("1\x13")
  expect second.press("2\x13").contains("dish.txt was changed elsewhere")
  expect saved("dish.txt") == "{toffee}1"
  expect second.press("\x13").contains("Saved") and saved("dish.txt") == "{toffee}2"
}

test "any text can be opened and shown, and moving in it changes nothing" (text: Text) {
  var kitchen = Kitchen.new("Add\t[1 égg].\r\n\x07[{text}]\r\n{text}")
  _ = kitchen.press(up)
  _ = kitchen.press("\t")
  expect not kitchen.app.has_changes()
}

test "a card that's a link to the recipe doesn't replace it" {
  var kitchen = Kitchen.new(toffee)
  file_details.make_symlink("dish.txt", "dish.card.txt")
  screen = kitchen.press("!\x11s")
  expect saved("dish.txt") == "{toffee}!"
  expect screen.contains("Saved dish.txt, but not its card") and not kitchen.session.has_quit()
}

test "the side panel has both measures of a twin" {
  var kitchen = Kitchen.new()
  screen = kitchen.press("Sift [1 cup (120 g) flour].\rAdd [half the flour]\t++++")
  expect screen.contains("│ 2 cups flour (240 g)") and screen.contains("1 cup / 120 g in step 2")
}

test "the example in README.md runs as it's shown" {
  pancakes = """
    # Pancakes
    Serves 4

    Whisk [200 g flour], [2 eggs] and [400 ml milk] into a batter.
    Melt [40 g butter], and stir [half the butter] into the batter.
    Fry in [the remaining butter] for 2 minutes on each side.
    """
  var kitchen = Kitchen.new(pancakes)
  _ = kitchen.press("\t++sq")
  expect kitchen.session.has_quit() and saved("dish.txt") == pancakes
  expect saved("dish.card.txt") == """
    Pancakes
    ========
    Serves 6

    Ingredients
    -----------
    - 300 g flour
    - 3 eggs
    - 600 ml milk
    - 60 g butter, divided

    Method
    ------
    1. Whisk 300 g flour, 3 eggs and 600 ml milk into a batter.

    2. Melt 60 g butter, and stir half the butter (30 g) into the batter.

    3. Fry in the remaining butter (30 g) for 2 minutes on each side.

    """
}
