// recipe [FILE]
//
// Edits a recipe on the terminal, and saves it with its card.
import cli
import io
import screen_io { ScreenIo }
import system { Setting }
import terminal
import extra/term_ui as ui
import ./app { App }
import ./storage { Files }
import ./view

// Edits the recipe in FILE, or in recipe.txt. Its card is saved beside it, as NAME.card.txt.
data Options { file: cli.File? }

Options is cli.Cli { file as "FILE" }

// How long the program has to finish after a signal such as SIGTERM.
const time_to_stop = 5s

// Takes over the terminal, runs the view until it ends, and then puts the terminal back.
fn run_on_screen(edit state: App) -> ui.Ending {
  // With the mouse left to the terminal, the list can be selected and copied.
  options = ui.Options { uses_mouse: false }
  (ending, received) = terminal.full_screen(time_to_stop, screen => with ScreenIo = screen.io() {
    ui.run(edit state, options, (edit draft, edit provider) => with ui.View = edit provider {
      view.show(edit draft)
    })
  })

  // If a signal stopped the program, it exits by that signal once main has returned.
  if received is some(signal) { Signals.exit_with_signal(signal) }
  ending
}

// The cook had no chance to choose, so the recipe's own file is left as it was.
fn rescue_changes(state: App) {
  claim if state.draft.text != state.files.saved_text {
    Files.rescue(text: state.draft.text) returned _ or Console.print called
  }

  if not state.has_changes() { return }

  path = state.files.rescue(state.draft.text) catch e {
    Console.print(state.draft.text)
    return io.print_error("recipe: can't keep your changes, so they're printed above: {e}")
  }

  io.print_error("recipe: your unsaved changes are in {path.display()}")
}

// Only ".txt" is dropped, since any other ending may be all that tells two recipes apart.
fn card_name(recipe: Setting) -> Setting? {
  replaced = try recipe.with_extension("card.txt")
  if recipe.lower_ascii().ends_with(".txt") { replaced } else { "{recipe}.card.txt" }
}

fn main() -> u8 {
  // However the screen is left, other than by quitting, the changes are rescued.
  claim after run_on_screen(_) returned :interrupted { rescue_changes called }
  claim after run_on_screen(_) failed _ { rescue_changes called }

  options = cli.read<Options>("recipe") catch e { return cli.report(e) }
  name: Setting = if options.file is some(file) { file.setting() } else { "recipe.txt" }
  card = card_name(name) else return io.report(2, "recipe: FILE has to name a file")
  files = Files.open("{name}", "{card}") catch e {
    return io.report(1, "recipe: can't open the recipe: {e}")
  }

  var state = App.new(files)
  ending = run_on_screen(edit state) catch e {
    rescue_changes(state)
    return io.report(1, "recipe: can't use the terminal: {e}")
  }

  if ending is :quit { return 0 }
  rescue_changes(state)
  130
}
