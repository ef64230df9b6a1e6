// What's set aside has a reminder until it's used again. asides.tests has the words that set it
// aside.
import ./helpers { doubled, forgotten_cheese, listed, problems_in, said, step_text }

test "what I keep back is flagged until I use it" {
  start =
    "Grate [100 g cheese]. Keep [a quarter of the cheese] back. Stir in [the remaining cheese]."
  expect said(doubled(start)) == [forgotten_cheese]

  sheet = doubled("{start} Top with [the reserved cheese].")
  expect said(sheet).is_empty() and step_text(sheet).ends_with("the reserved cheese (50 g).")
}

test "each way to set something aside gives one notice, which using it clears" {
  verb = each("Keep", "Then hold", "Stir, keeping", "Stir well, holding about")
  cue = each("back", "aside", "to one side")
  mark = "[a quarter of the cheese]"
  for words in [
    "{mark} {cue}",
    "{cue} {mark}",
    "{mark} {cue} for later",
    "{cue} {mark} for later",
  ] {
    start = "Grate [100 g cheese]. {verb} {words}, and stir in [the remaining cheese]."
    expect said(doubled(start)) == [forgotten_cheese]
    expect said(doubled("{start} Top with [the reserved cheese].")).is_empty()
  }
}

test "a portion that's set aside as its amount is weighed isn't used along with the rest" {
  start = "Grate [100 g cheese], take out [a quarter of the cheese] and set aside."
  rest = "Stir in [the remaining cheese] until [the cheese] melts."
  expect said(doubled("{start} {rest}")) == [forgotten_cheese]
  expect said(doubled("{start} {rest} Top with [the reserved cheese].")).is_empty()
}

test "the nuts that I chopped aren't the ones that I reserved" {
  sheet = doubled(
    "Weigh [100 g nuts]. Reserve [a fifth of the nuts]. Chop [the remaining nuts]. Stir in [the chopped nuts]."
  )
  expect step_text(sheet).ends_with("Stir in the chopped nuts.")
  expect said(sheet) == ["set aside and never used again: the nuts. Use it as [the reserved nuts]."]
}

// Each is something that's done to some cheese, and what that cheese is then called.
const treatments: List<(Text, Text)> = [
  ("Melt _", "melted cheese"),
  ("Finely chop _", "chopped cheese"),
  ("Slice _", "sliced cheese"),
  ("Fry _", "fried cheese"),
  ("Put _ in a bowl, beat it well", "beaten cheese"),
  ("Warm _", "warm cheese"),
  ("Grill _. Leave to cool", "cooled grilled cheese"),
  ("Stir _ into [2 eggs]", "cheese mixture"),
  ("Mix _ with water", "cheese mixture"),
]

test "what was done to a part picks up a set-aside portion only if it was done to that portion" {
  (action, name) = each(treatments)
  (quarter, rest) = ("[a quarter of the cheese]", "[the remaining cheese]")
  treated = doubled(
    "Weigh [100 g cheese]. {action.replace("_", quarter)} and set aside. Add {rest}, then [the {name}]."
  )
  amount = if name == "cheese mixture" { "" } else { " (50 g)" }
  expect step_text(treated).ends_with("the {name}{amount}.") and said(treated).is_empty()

  for put_by in ["Reserve {quarter}.", "Measure out {quarter} and set aside."] {
    plain = doubled("Weigh [100 g cheese]. {put_by} {action.replace("_", rest)}. Add [the {name}].")
    expect step_text(plain).ends_with("the {name}.") and said(plain) == [forgotten_cheese]
  }
}

test "using all of the parsley in parts uses the parsley that I set aside" {
  sheet = doubled(
    "Chop [20 g parsley]. Set [the parsley] aside. Add [half the parsley], then [the remaining parsley]."
  )
  expect said(sheet).is_empty()
}

test "seasoning with salt doesn't use the eggs that I whisked with salt" {
  start = "Whisk [2 eggs] with [1 tsp salt] and set aside. Fry [1 onion] with [salt], and season with [salt]."
  sheet = doubled(start)
  expect said(sheet)
    == ["set aside and never used again: the eggs mixture. Use it as [the reserved eggs mixture]."]
  expect listed(sheet) == ["4 eggs", "2 tsp + extra salt", "2 onions"]
  expect said(doubled("{start} Add [the eggs].")).is_empty()
}

test "no way to add more of an ingredient changes a reminder" {
  start = each(
    "Sift [100 g sugar] and set aside.",
    "Toss [2 plums] with [sugar] and set aside.",
    "Reserve [half of 100 g sugar]. Add [the remaining sugar].",
    "Whisk [half of 100 g sugar] with [1 egg] and set aside. Add [the remaining sugar].",
    "Melt [the sugar] and set aside.",
  )
  more = each("", "some ", "a little ", "20 g ", "another 20 g ", "all of 20 g ")
  name = each("sugar", "Sugars, to taste", "melted sugar", "sugar mixture")
  expect said(doubled(start)).size == 1
  expect said(doubled("{start} Add [{more}{name}].")) == said(doubled(start))
}

test "a bare name that's set aside isn't the amount that was measured before" {
  sheet =
    doubled("Weigh [100 g sugar]. Toss [2 plums] with [sugar] and set aside. Add [all the sugar].")
  expect said(sheet) is [message] and message.contains("never used again: the plums mixture")
}

test "what's set aside is flagged until it's used again" {
  (start, later) = each(
    ("Melt [100 g butter] and set aside.", "Add [the melted butter]."),
    ("Melt [100 g butter] and set aside.", "Add [the butter]."),
    ("Sift [100 g flour] and set aside.", "Add [half the flour], then [the remaining flour]."),
    ("Mix [2 eggs] and [salt]. Set aside.", "Add [the egg mixture]."),
    ("Set aside [half of 100 g sugar]. Add [the remaining sugar].", "Add [the reserved sugar]."),
    ("Set aside [half of 100 g sugar]. Add [half the sugar].", "Add [the remaining sugar]."),
    ("Set aside [half of 100 g sugar]. Add [half the sugar].", "Add [50 g of the sugar]."),
    ("Whisk well, and set [the custard] aside.", "Pour on [the custard]."),
    ("Drain, reserving [a cup of the pasta water].", "Add [the reserved water]."),
  )
  expect problems_in(start) is [:never_used(..)]
  expect problems_in("{start}\n{later}").is_empty()
}

test "using another part of an ingredient doesn't use what was set aside" {
  start = "Weigh [100 g sugar], and set aside [20 g of the sugar]. Beat in [the remaining sugar]"
  later = each("until [the sugar] dissolves.", "and [10 g sugar].")
  expect problems_in("{start} {later}") == [:never_used([1], false)]
  expect problems_in("Melt [50 g butter] and set aside. Add [50 g butter].")
    == [:never_used([0], false)]
}

test "what's set aside a second time has to be used a second time" {
  expect problems_in("Melt [50 g butter] and set aside. Strain [the butter] and set aside.")
    == [:never_used([1], false)]
}
