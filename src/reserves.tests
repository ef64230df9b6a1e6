// Taking from what was set aside, as "half the reserved sugar" and "the melted butter" do.
import ./fraction { Fraction }
import ./helpers { UpToTwelve, doubled, exact_portions, problems_in, said, step_text }

test "half the melted butter is half of what I melted" {
  sheet = doubled(
    "Weigh [100 g butter]. Melt [40 g of the butter] and set aside. Add [half the melted butter]."
  )
  expect step_text(sheet).ends_with("half the melted butter (40 g).")
}

test "half the reserved sugar is half of what I set aside, though more was weighed since" {
  sheet =
    doubled("Sift [100 g sugar] and set aside. Add [40 g sugar] and [half the reserved sugar].")
  expect step_text(sheet).ends_with("half the reserved sugar (100 g).")
}

test "two reserved weights can be used in the order that they were set aside" {
  sheet = doubled(
    "Weigh [50 g sugar]. Reserve [30 g of the sugar]. Reserve [20 g of the sugar]. Add [the reserved 30 g sugar], then [the reserved 20 g sugar]."
  )
  expect said(sheet).is_empty()
}

// Each melts 40 g of butter and sets it aside, and then uses any other butter.
const melted_and_kept: List<Text> = [
  "Melt [40 g butter] and set aside. _",
  "Weigh [40 g butter]. Melt [the butter] and set aside. _",
  "Weigh [100 g butter]. Melt [40 g of the butter] and set aside. Add [the remaining butter]. _",
  "Weigh [100 g butter]. Melt [two fifths of the butter] and set aside. _ Add [the remaining butter].",
]

test "what was set aside is divided by itself, whatever other amounts there are" {
  method = each(melted_and_kept)
  (before, between) = (each("", "Add [7 g butter]. "), each("", "Add [9 g butter]. "))
  name = each("reserved butter", "melted butter", "reserved melted butter")
  (part, shown) = each(
    ("a quarter of the {name}", "a quarter of the {name} (20 g)"),
    ("10 g of the {name}", "20 g of the {name}"),
  )
  rest = each("the remaining {name}", "three quarters of the {name}")
  uses = "{between}Add [{part}], then [{rest}]."
  sheet = doubled(before + method.replace("_", uses))
  expect step_text(sheet).contains("Add {shown}, then {rest} (60 g).") and said(sheet).is_empty()

  overdrawn = doubled(before + method.replace("_", "{uses} Add [1 g of the {name}]."))
  expect said(overdrawn) == ["“2 g of the {name}” takes more than remains. It's all been used."]
}

test "reserved weights can be used in any order" (
  first: UpToTwelve,
  second: UpToTwelve,
  third: UpToTwelve,
) {
  weights = [Int(first), Int(second), Int(third)]
  var method = "Weigh [{weights.sum()} g sugar]."
  for grams in weights { method.add(" Reserve [{grams} g of the sugar].") }

  which = each("the reserved", "the")
  for at in each([0, 1, 2], [0, 2, 1], [1, 0, 2], [1, 2, 0], [2, 0, 1], [2, 1, 0]) {
    method.add(" Add [{weights[at]} g of {which} sugar].")
  }

  expect said(doubled(method)).is_empty()
}

test "what was done to the whole amount doesn't point to a portion in the same sentence" {
  (start, shown) = each(
    ("Melt [100 g butter], spoon [20 g of the butter] into a cup", "100 g"),
    ("Weigh [100 g butter], melt [20 g of the butter] in a cup", "20 g"),
  )
  sheet = doubled("{start} and set aside. Add [half the melted butter].")
  expect step_text(sheet).ends_with("half the melted butter ({shown}).")
}

test "a reserved portion can be divided, and overdrawn" {
  method = "Weigh [100 g sugar]. Reserve [40 g of the sugar]. Add [the remaining sugar], and [a quarter of the reserved sugar]"
  expect exact_portions(method, batch: 1) == [Fraction.of(10)]
  expect problems_in(method) == [:left_over(1)]
  expect exact_portions("{method} [the reserved sugar]", batch: 1)
    == [Fraction.of(10), Fraction.of(30)]
  expect problems_in("{method} [31 g of the reserved sugar]")
    .any(problem => problem is :too_much(1, _, _))
}

test "a reserved portion can't be used twice" {
  start = "Reserve [half of 2 cups milk]. Add [the remaining milk] and [the reserved milk]."
  expect problems_in("{start} Add [the reserved milk].") == [:nothing_left]
}

test "the reserved half is half of the total, and half the reserved sugar is half of that" {
  start = "Weigh [100 g sugar]. Reserve [half the sugar]."
  expect exact_portions("{start} [the reserved half of the sugar]", batch: 1) == [Fraction.of(50)]
  expect exact_portions(
    "{start} [half the reserved sugar] [the other half of the reserved sugar]",
    batch: 1,
  ) == [Fraction.of(25), Fraction.of(25)]
}
