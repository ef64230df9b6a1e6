// The state of the interface, and what the cook can do to it.
import io
import extra/tui
import ./card
import ./draft { Draft }
import ./notices { Notice }
import ./recipe { Servings }
import ./storage { Files }

pub type Page = method | card

pub data Message { text: Text, is_error: Bool = false }

// `top_row` is the first of the editor's wrapped rows that's on the screen. `message` is shown
// until the next key.
pub type App {
  pub readonly editor: tui.Editor,
  pub readonly draft: Draft,
  pub readonly files: Files,
  pub readonly top_row: Size = 0,
  pub readonly page: Page = :method,
  pub message: Message? = none,
  pub is_confirming_quit: Bool = false,
}

pub fn App.new(take files: Files) -> App {
  App {
    editor: tui.Editor.with_text(files.saved_text, []),
    draft: Draft.new(files.saved_text),
    files,
  }
}

pub fn App.has_changes(self) -> Bool { @draft.text != @files.saved_text }

// Saves the recipe as it's written, and the card for the chosen servings. Returns true if both were
// saved, and either way, says what happened.
pub fn App.save(edit self) -> Bool {
  claim if result { not @has_changes() }
  claim if result {
    any Files.save_recipe(_, text) returned _ { text == @draft.text }
  }

  recipe_name = @files.recipe.display()
  @files.save_recipe(@draft.text) catch e {
    text = match e {
      storage.ChangedElsewhere(_) =>
        "Not saved: {recipe_name} was changed elsewhere. Save again to replace it."
      io.Error(reason) => "Not saved: {reason}"
    }

    @message = Message { text, is_error: true }
    return false
  }

  @files.save_card(card.write(@draft.sheet.value)) catch e {
    @message = Message { text: "Saved {recipe_name}, but not its card: {e}", is_error: true }
    return false
  }

  servings = if @draft.servings() is some(count) { " for {count}" } else { "" }
  @message = Message {
    text: "Saved {recipe_name}, and the card{servings} as {@files.card.display()}.",
  }

  true
}

// Returns false if the event isn't one that edits the text or moves in it.
pub fn App.type_event(edit self, event: tui.Event, columns: Size) -> Bool {
  match event {
    :key(:enter, :plain) => _ = @editor.handle_event(:paste("\n"))
    :key(:up, :plain) => _ = @editor.move_by_row(is_down: false, columns)
    :key(:down, :plain) => _ = @editor.move_by_row(is_down: true, columns)
    :key(:home, :ctrl) => @editor.set_cursor(0)
    :key(:end, :ctrl) => @editor.set_cursor(@draft.text.size)
    :key(:char('z'), :ctrl) => _ = @editor.undo()
    :key(:char('r'), :ctrl) => _ = @editor.redo()
    else => if not @editor.handle_event(event) { return false }
  }

  @draft.set_text(@editor.text())
  true
}

pub fn App.turn_page(edit self) {
  @page = if @page is :method { :card } else { :method }
}

// Does nothing if that would leave nobody to cook for.
pub fn App.add_servings(edit self, change: Int) {
  current = @draft.servings() else {
    @message = Message {
      text: "To scale the recipe, give it a line such as “Serves 4”.",
      is_error: true,
    }

    return
  }

  if current.checked_add(change) is some(sum) and Servings.of(sum) is some(servings) {
    @draft.set_servings(servings)
  }
}

pub fn App.restore_servings(edit self) {
  if @draft.written_servings() is some(servings) { @draft.set_servings(servings) }
}

// Scrolls as little as it takes to show the cursor's row, and to keep the screen full.
pub fn App.scroll_to(edit self, cursor_row: Size, row_count: Size, height: Size) {
  @top_row =
    max(min(min(@top_row, cursor_row), row_count - height), max(cursor_row + 1 - height, 0))
}

// Leaves out the notice for a bracket that the cook has only just opened.
pub fn App.notices(self) -> List<Notice> {
  before = @editor.before_cursor
  typed = before[(before.find_last('\n') else 0)..]
  is_in_mark = @page is :method and typed.cut_last('[').1 is some(inside) and not inside.has(']')
  line = before.count("\n")
  @draft.sheet.notices.filter(notice => {
    not (is_in_mark and notice.marks.is_empty() and @draft.recipe.steps[notice.step].line == line)
  })
}
