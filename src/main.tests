// These tests run the real main on a simulated machine, with a terminal and a disk.
import unix
import extra/tui
import server/scenarios {
  HostProcess, becomes_true, read_file, run_command, start_command, write_file,
}

fn screen(program: HostProcess) -> Text {
  var pane = tui.Pane.new(80, 24, 0)
  _ = pane.push(program.terminal_output().bytes)
  pane.frame(0).text()
}

// Types the keys, and waits for the screen to show the text.
fn press(program: HostProcess, keys: Str, expected: Str) {
  program.type_text(keys)
  expect becomes_true(1s, () => screen(program).contains(expected))
}

test "a new recipe is saved with its card, and opens again" with scenarios {
  scenarios.run(main, autostart: false, () => {
    first = start_command("", has_terminal: true)
    press(first, "Beat [an egg] and [2 eggs].", "3 eggs")
    first.type_text("\x11s")
    expect first.wait_for_exit(1s) == 0
    expect read_file("recipe.txt") == "# My recipe\nServes 4\n\nBeat [an egg] and [2 eggs]."
    expect read_file("recipe.card.txt") is some(card) and card.contains("- 3 eggs, divided\n")

    second = start_command("recipe.txt", has_terminal: true)
    press(second, "", "3 eggs")
    second.type_text("\x03")
    expect second.wait_for_exit(1s) == 0
  })
}

test "after a signal, changes are kept beside the recipe" with scenarios {
  scenarios.run(main, autostart: false, () => {
    write_file("soup.txt", "Boil")
    for number, signal in [unix.SignalKind.term, :hup] {
      program = start_command("soup.txt", has_terminal: true)
      press(program, " {number} times", "{number} times")
      program.signal(signal)
      expect program.wait_for_exit(6s) is some(code) and code != 0
    }

    expect read_file("soup.txt") == "Boil"
    expect read_file("soup.txt.unsaved-1") == "Boil 0 times"
    expect read_file("soup.txt.unsaved-2") == "Boil 1 times"
  })
}

test "a file that isn't text is left alone" with scenarios {
  scenarios.run(main, autostart: false, () => {
    write_file("photo.jpg", [0xff, 0xd8])
    ended = run_command("photo.jpg")
    expect ended.exit_code == 1 and ended.stderr.contains("can't open the recipe")
  })
}

test "it says so if there's no terminal" with scenarios {
  scenarios.run(main, autostart: false, () => {
    ended = run_command("")
    expect ended.exit_code == 1 and ended.stderr.contains("can't use the terminal")
  })
}

// Saves a recipe under each name, with that name as its step, and then looks for each one's card.
fn expect_own_cards(names: [Text]) {
  for name in names {
    write_file(name, "Bake {name} well.")
    program = start_command(name, has_terminal: true)
    press(program, "\x13", "Saved")
    program.type_text("\x11")
    expect program.wait_for_exit(1s) == 0
  }

  for name in names {
    expect read_file("{name.trim_suffix(".txt")}.card.txt") is some(card)
      and card.contains("Bake {name} well.")
  }
}

test "a dot in a recipe's name doesn't give it another's card" with scenarios {
  scenarios.run(main, autostart: false, () => expect_own_cards(["Mrs.Smith-pie", "Mrs.Jones-stew"]))
}

test "recipes whose names differ by more than .txt never share a card" with scenarios {
  scenarios.run(main, autostart: false, () => {
    stem = each("pie", "no.1-pie", ".pie", "pie.txt")
    expect_own_cards([".txt", ".md", ".v1", ".v2.txt", ".txt.bak"].map(ending => stem + ending))
  })
}
