import ./helpers { listed, said, step_text }
import ./sheet { Sheet }

test "a recipe has a title, servings and a step on each line" {
  text =
    "# Toffee\r\nMakes 12 squares\n\n 1. Melt [100 g of butter] gently.\nBoil for 10 minutes.\n"
  recipe = read(text)
  expect recipe.title == "Toffee"
  expect recipe.yield == Yield { verb: "Makes", count: 12, rest: " squares" }
  expect recipe.steps.size == 2
  expect recipe.steps[0].pieces == [:prose("Melt "), :mark(0), :prose(" gently.")]
  expect recipe.steps[1].pieces == [:prose("Boil for 10 minutes.")]
  expect text[recipe.marks[0].start..recipe.marks[0].end] == "[100 g of butter]"
}

test "the servings are one whole number above zero" {
  line = each("Serves 0", "Serves 6-4", "Serves 1.5", "Serves many", "Serves 99999999999999999999")
  expect read(line).yield is none and read(line).steps.size == 1
}

test "a bracket without its partner stays in the prose, and is noticed" {
  line = each("Add [salt and [pepper].", "Add salt] and [pepper].", "Add [pepper] and [salt.")
  recipe = read(line)
  expect recipe.steps[0].has_stray_bracket
  expect recipe.marks.map(placed => placed.mark.name) == ["pepper"]
}

test "a step's pieces hold all of its line, in order" (choices: List<u8>) {
  parts = ["[", "]", "é", "2 g ", "salt", " "]
  line = "Add {choices.map(choice => parts[choice % parts.size]).join("")}."
  recipe = read(line)
  rebuilt = recipe.steps[0].pieces.map(piece => match piece {
    :prose(words) => copy words
    :mark(at) => copy line[recipe.marks[at].start..recipe.marks[at].end]
  })

  expect rebuilt.join("") == line
}

test "the size of a cake isn't its servings" {
  expect read("Makes 20cm cake\nServes 4").yield == Yield { verb: "Serves", count: 4, rest: "" }
}

expect read("Makes 1½ litres").yield is none

test "a line gives the servings only if its figures are the whole count, and the only one" {
  start = each("Serves 4", "Makes: 12")
  more =
    each("½", " ¾", " and a half", " to six", "-eight", " or twenty", "cm", "-inch", " inch", "\"")
  rest = each("", " buns", " as a starter", " quarter pounders", " litres", "g", ".")
  expect read("{start}{rest}").yield?.rest == rest
  expect read("{start}{more}{each("", " cakes")}").yield is none
  expect read("{start} pints and a half").yield is none
}

test "the servings may be a range, whose first number counts" {
  link = each("-", "–", " - ", " to ", " OR ")
  found = read("Makes 12{link}16 buns").yield
  expect found?.count == 12 and found?.line_for(9) == "Makes 9{link}12 buns"
  expect found?.line_for(12) == "Makes 12{link}16 buns"
}

test "a range of servings is two rising whole numbers, with no other" {
  range = each("4-4", "0-4", "4-6-8", "4-6½", "4½-6", "1-3/4", "4—6", "4-6 or 8", "20-23 cm")
  expect read("Makes {range} cakes").yield is none
}

fn line_for(line: Str, count: Servings) -> Text? { read(line).yield?.line_for(count) }

test "the ending follows the second number, which is left out if the two meet" {
  expect line_for("Makes 2-3 loaves", 1) == "Makes 1-2 loaves"
  expect line_for("Makes 1 or 2 loaves", 2) == "Makes 2 or 4 loaves"
  expect line_for("Makes 4 to 5 loaves, sliced", 1) == "Makes 1 loaf, sliced"
}

expect line_for("Serves 1-9000000000000000000", 3) == "Serves 3-27000000000000000000"

fn yield_for(line: Str, servings: Servings) -> Text? { Sheet.new(read(line), servings).yield_line }

test "one loaf and one knife have their endings" {
  expect yield_for("Makes 1 loaf", 2) == "Makes 2 loaves"

  sheet = Sheet.new(read("Makes 2 loaves\nUse [2 knives]."), 1)
  expect sheet.yield_line == "Makes 1 loaf"
  expect listed(sheet) == ["1 knife"] and step_text(sheet) == "Use 1 knife."
}

test "what a recipe makes agrees with its count, and no other word changes" {
  (one, several) = each(
    ("large Loaf", "large Loaves"),
    ("meatloaf", "meatloaves"),
    ("marzipan knife", "marzipan knives"),
    ("pasty", "pasties"),
    ("jar of jam", "jars of jam"),
    ("litre soup", "litres soup"),
    ("pound of fudge", "pounds of fudge"),
    ("kg jam", "kg jam"),
    ("L", "L"),
    ("dozen buns", "dozen buns"),
    ("", ""),
  )
  after = each(
    "",
    ".",
    ", sliced",
    " (small)",
    " for the table",
    " as a starter",
    " per person",
    " - freezes well",
  )
  verb = each("Makes", "makes:")
  (single, pair) = ("{verb} 1 {one}".trim_end() + after, "{verb} 2 {several}".trim_end() + after)
  expect yield_for(single, 2) == pair and yield_for(pair, 1) == single
  expect yield_for(single, 1) == single and yield_for(pair, 3) == pair.replace("2", "3")
}

expect yield_for("Makes 2 loaf", 3) == "Makes 3 loaf"
expect yield_for("Serves 1 generously", 2) == "Serves 2 generously"

test "a range of servings is scaled by its first number" {
  (line, servings, shown, rice) = each(
    ("Serves 4-6", 5, "Serves 5-8", "125 g rice"),
    ("Makes 12 to 16 buns", 9, "Makes 9 to 12 buns", "75 g rice"),
    ("Serves 4 or 5", 1, "Serves 1", "25 g rice"),
  )
  sheet = Sheet.new(read("{line}\nBoil [100 g rice]."), Servings(servings))
  expect sheet.yield_line == shown and listed(sheet) == [rice] and said(sheet).is_empty()
}
