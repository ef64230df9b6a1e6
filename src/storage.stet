// The recipe's file, and the card that's saved beside it.
import io

// `saved_text` is the recipe as it was opened or last saved. `on_disk` is what the file held when
// it was last looked at, and is none if it was missing.
pub type Files {
  pub readonly recipe: Path,
  pub readonly card: Path,
  pub readonly saved_text: Text,
  on_disk: List<u8>?,
}

pub type ChangedElsewhere {}

// One of the two names is a link to the other.
pub type CardIsRecipe {}

pub CardIsRecipe is Shown {
  fn text(self) -> LogLine { "a link makes them one file" }
}

const new_recipe = "# My recipe\nServes 4\n\n"
const byte_order_mark = "\u{feff}"

// A file that's missing isn't created until it's saved.
pub fn Files.open(recipe: Path, card: Path) -> Files {
  text = io.read_text(recipe) catch io.Error { reason: :missing, .. } {
    return Files { recipe, card, saved_text: new_recipe, on_disk: none }
  }

  Files { recipe, card, saved_text: text.trim_prefix(byte_order_mark), on_disk: copy text.bytes }
}

// Fails with ChangedElsewhere if that would replace what another program wrote. The cook has then
// been warned, so a second try goes ahead.
pub fn Files.save_recipe(edit self, text: Str) {
  claim @saved_text == if succeeds { text } else { old @saved_text }

  expected = copy @on_disk
  var found: List<u8>? = none
  io.update(@recipe, had => {
    if had is some(bytes) and had != expected and bytes != text.bytes {
      found = copy bytes
      fail ChangedElsewhere {}
    }

    copy text.bytes
  }) catch ChangedElsewhere(changed) {
    @on_disk = found
    fail changed
  }

  @saved_text = text
  @on_disk = copy text.bytes
}

pub fn Files.save_card(self, card: Str) {
  // The card is never written over the recipe, by whatever name.
  claim before io.save(path, _) { last io.is_same_file(path, @recipe) returned false }
  claim never uses files except [io.save, io.is_same_file]

  if io.is_same_file(@card, @recipe) { fail CardIsRecipe {} }
  io.save(@card, card)
}

// Keeps text that was never saved in a new file beside the recipe, and returns its path.
pub fn Files.rescue(self, text: Str) -> Path {
  var number = 1
  loop {
    path: Path = "{@recipe}.unsaved-{number}"
    io.save_new(path, text) catch io.Error { reason: :exists, .. } {
      number += 1
      continue
    }

    return path
  }
}
