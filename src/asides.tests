// Returns the names in each group, with + between those that are set aside together.
fn set_aside(method: Str) -> Text {
  written = recipe.read(method)
  find(written).map(group => group.marks.map(at => written.marks[at].mark.name).join("+")).join(" ")
}

test "marks that are named are set aside one by one" {
  expect set_aside("Set aside [salt], [oil] and [rum], then beat [egg].") == "salt oil rum"
  expect set_aside("Beat [egg] and put [salt] and [oil] aside.") == "salt oil"
  expect set_aside("Drain [pasta], reserving a cup of [water] for the sauce.") == "water"
  expect set_aside("Keep back [salt]. Save [oil] for later.") == "salt oil"
}

test "otherwise it's what was just mixed" {
  expect set_aside("Warm [oil]. Whisk [egg] with [salt] and set aside, then fry [ham].")
    == "egg+salt"
  expect set_aside("Warm [oil]. Melt [butter].\nSet it aside to cool.") == "butter"
  expect set_aside("Melt [butter] and set aside, then chop [ham] and set aside.") == "butter ham"
  expect set_aside("Set aside [salt]. Set the pan aside.") == "salt"
}

test "other words set nothing aside" {
  expect set_aside("Put [rice] back in the pan. Add [the reserved water] later.") == ""
  expect set_aside("Grease a tin and set aside.") == ""
}

test "what was mixed is remembered to the end of its step" {
  expect set_aside("Melt [butter]. Stir for 1.5 min. Take off the heat and set aside.") == "butter"
  expect set_aside("Melt [butter].\nWipe the pan and set aside.") == ""
}

expect set_aside("Fry [ham] for 1.5 min in [oil] and set aside.") == "ham+oil"

test "a greased tin isn't an ingredient" {
  expect set_aside("Chop [ham]. Grease a tin with [butter]. Set aside.") == ""
}

test "back and to one side take the same marks as aside" {
  cue = each("back", "to one side")
  expect set_aside("Beat [egg] and keep [salt], [oil], and [rum] {cue}.") == "salt oil rum"
  expect set_aside("Keep [salt] and a little of [oil] {cue}.") == "salt oil"
  expect set_aside("Mix [egg] and [salt], and keep it {cue}.") == "egg+salt"
  expect set_aside("Set [salt] aside and hold [oil] {cue}.") == "salt oil"
  expect set_aside("Keep [salt] aside and [oil] to one side.") == "salt oil"
}

test "another back or side sets nothing aside" {
  method = each(
    "Keep warm, then pour [sauce] back into the pan.",
    "Keep [sauce] warm and pour it back.",
    "Keep pouring [sauce] back over the meat.",
    "Keep [sauce] at the back of the stove.",
    "Hold [sauce] on a back burner.",
    "Push [onions] to one side of the pan.",
    "Brown [fish] on one side.",
  )
  expect set_aside(method) == ""
}

test "a second thing is set aside too, though words come between" {
  expect set_aside("Set aside [sugar] for the top and [nuts] for the base.") == "sugar nuts"
  expect set_aside("Reserve about [sugar] and about [nuts].") == "sugar nuts"
}

test "a mark that's named is set aside, even beside a greased tin" {
  expect set_aside("Grease a tin, and set aside [sugar].") == "sugar"
}

test "each thing in a list is set aside, and nothing that the next verb acts on" {
  start = each("Set aside", "Reserve", "Drain, reserving", "Line a tin with [paper] and set aside")
  before = each("", "the ", "about ", "a little of ")
  after = each("", " for the top", " to serve", " for later")
  end = each(
    "",
    ", then beat [egg] and [milk]",
    " and beat [egg] and [milk]",
    ", and whisk in the [egg]",
    " while the rum and [milk] warm",
    " to go with [egg] and [milk]",
  )
  things = ["salt", "oil", "rum"].map(name => "{before}[{name}]{after}")
  list = "{things[0]}, {things[1]}{each(" and", ", and")} {things[2]}"
  expect set_aside("{start} {list}{end}.") == "salt oil rum"
}
