import sim
import system { FakeDisk, FakeLog }

with Fs, Disk, FileInfo, FileControl = FakeDisk.new(), Log = FakeLog.new()

test "a byte-order mark isn't part of the recipe, and isn't taken for a change" {
  Fs.files["dish.txt"] = copy "{byte_order_mark}# Soup".bytes
  var files = Files.open("dish.txt", "dish.card.txt")
  expect files.saved_text == "# Soup"
  files.save_recipe("# Stew")
}

test "whatever fails, the file has the old recipe or the new, and a save that succeeded lasts" {
  io.save("dish.txt", "old")
  var files = Files.open("dish.txt", "dish.card.txt")
  simulate(() => files.save_recipe("new") catch _ {})
  Disk.restart(Sim.below(9))

  kept = io.read_text("dish.txt")
  expect kept == "new" or kept == "old" and files.saved_text == "old"
}
