// A portion that's set aside with another ingredient, and so is used along with it.
import ./helpers { doubled, for_servings, said, step_text }
import ./recipe
import ./sheet { Sheet }

test "sugar that went into a mixture can't be taken again" {
  sheet = doubled(
    "Weigh [100 g sugar]. Whisk [half the sugar] with [2 eggs] and set aside. Add [the remaining sugar]. Fold in [the egg mixture]. Top with [the remaining sugar]."
  )
  expect said(sheet) == ["“the remaining sugar” takes more than remains. It's all been used."]
}

test "once a mixture is used, however it's named, none of its portions remains" {
  mixed = each("[half the sugar] with [half the flour]", "[half the flour] with [half the sugar]")
  used = each(
    "[the flour mixture]",
    "[the sugar mixture]",
    "[the reserved flour]",
    "[the egg]",
    "[half the egg mixture] and [the remaining egg mixture]",
  )
  start = "Weigh [100 g sugar] and [100 g flour]. Whisk {mixed} and [2 eggs], and set aside. "
    + "Add [the remaining sugar] and [the remaining flour]. Fold in {used}."
  expect said(doubled(start)).is_empty()

  more = each("the remaining", "10 g of the", "the last tenth of the") + each(" sugar", " flour")
  expect said(doubled("{start} Add [{more}].")) is [message] and message.contains("than remains")
}

const all_used = "takes more than remains. It's all been used."

test "oil that's on the beef can't be taken again" {
  more = each("2 tbsp of the oil", "the remaining oil")
  sheet = for_servings(
    "Measure [3 tbsp oil].\nBrown [500 g beef] in [2 tbsp of the oil] and set aside.\n"
      + "Fry [1 onion] in [the remaining oil].\nFry [2 carrots] in [{more}].\n"
      + "Return [the beef] to the pan.",
    4,
  )
  expect step_text(sheet, 2) == "Fry 1 onion in the remaining oil (1 tbsp)."
  expect step_text(sheet, 3) == "Fry 2 carrots in {more}."
  expect said(sheet, with_steps: true) == ["Step 4: “{more}” {all_used}"]
}

test "the reserved sugar is what I kept, and not what went in with the eggs" {
  (fold, sprinkle) = ("Fold in [the egg mixture].", "Sprinkle with [the reserved sugar].")
  (ending, at) = each(("{fold}\n{sprinkle}", 3), ("{sprinkle}\n{fold}", 2))
  sheet = for_servings(
    "Weigh [200 g sugar] and set aside [50 g of the sugar].\n"
      + "Whisk [2 eggs] with [the remaining sugar] and set aside.\n{ending}",
    4,
  )
  expect step_text(sheet, Size(at)) == "Sprinkle with the reserved sugar (50 g)."
  expect said(sheet).is_empty()
}

test "it's the sugar in a mixture only until that's used" {
  method = "Weigh [200 g sugar].\nWhisk [2 eggs] with [half the sugar] and set aside.\n"
    + "_Add [the remaining sugar].\nSprinkle with [the reserved sugar]."
  used = for_servings(method.replace("_", "Fold in [the egg mixture].\n"), 4)
  expect step_text(used, 4) == "Sprinkle with the reserved sugar."
  expect said(used, with_steps: true) == ["Step 5: “the reserved sugar” {all_used}"]

  waiting = for_servings(method.replace("_", ""), 4)
  expect step_text(waiting, 3) == "Sprinkle with the reserved sugar (100 g)."
  expect said(waiting).is_empty()
}

test "a share of the mixture uses it, under either name" {
  name = each("egg", "sugar")
  sheet = doubled(
    "Whisk [2 eggs] with [all of 100 g sugar] and set aside. Add [half the {name} mixture], [the reserved sugar] and [the remaining {name} mixture]."
  )
  expect said(sheet) == ["“the reserved sugar” {all_used}"]
}

test "but not the new mixture that it goes into" {
  sheet = doubled(
    "Sift [100 g sugar]. Whisk [2 eggs] with [all the sugar mixture] and set aside. Add [the reserved sugar]."
  )
  expect said(sheet).is_empty()
}

test "a whole amount that's set aside unmixed is the reserved one too" {
  kept = each("Sift [50 g sugar] and set aside.", "Reserve [some sugar].")
  mixed = each("[100 g sugar]", "[all of 100 g sugar]")
  whisk = "Whisk [2 eggs] with {mixed} and set aside."
  sheet = doubled(each("{kept} {whisk}", "{whisk} {kept}") + " Add [the reserved sugar].")
  expect step_text(sheet).ends_with("Add the reserved sugar.")
  expect said(sheet) is [message] and message.contains("never used again: the eggs mixture")
}

const melted_with_chocolate = "Weigh [100 g butter]. "
  + "Melt [40 g of the butter] with [90 g chocolate] and set aside. Add [the remaining butter]."

test "what's mixed in can still be called by what was done to it, or be used in parts" {
  (words, shown) = each(
    ("[the melted butter]", "the melted butter (80 g)"),
    ("[the remaining melted butter]", "the remaining melted butter (80 g)"),
    ("[half the melted butter], [the melted butter]", "(40 g), the melted butter (40 g)"),
    ("[10 g of the reserved butter], [the reserved butter]", "the reserved butter (60 g)"),
  )
  sheet = doubled("{melted_with_chocolate} Add {words}.")
  expect step_text(sheet).ends_with("{shown}.") and said(sheet).is_empty()
}

test "a mixture that's been used can still be shared out under another of its names" {
  sheet = doubled(
    "{melted_with_chocolate} Stir [the chocolate]. Add [half the butter mixture], then [the remaining butter mixture]."
  )
  expect said(sheet).is_empty()
}

test "the melted butter that's gone isn't taken from the butter that wasn't melted" {
  start = melted_with_chocolate.replace("the remaining butter", "the chocolate")
  expect said(doubled("{start} Add [half the melted butter] and [the remaining butter]."))
    == ["“half the melted butter” {all_used}"]
}

test "portions that are named as they're set aside aren't mixed" {
  sheet = doubled(
    "Reserve [all of 20 g nuts] and [all of 50 g sugar]. Add [the reserved nuts] and [the remaining sugar]."
  )
  expect step_text(sheet).ends_with("the remaining sugar (100 g).") and said(sheet).is_empty()
}

// Generated methods that mix sugar with other things, against a plain cook who has a bowl for each
// part of it.

type Tens = u8 where 1 <= it <= 4

// A take with no amount is of all that there is. `use_mixture` picks a mixture, and a way to name
// it.
type Action =
  | take_plain(Tens?)
  | take_reserved(Tens?)
  | reserve(Tens?)
  | mix(Tens?)
  | use_mixture(u8, u8)

// `mixed_in` is the step that mixed it with something else. Amounts are in tens of grams.
data Bowl { left: Int, mixed_in: Size? = none }

// The first bowl has what was weighed, and the others were set aside.
type Cook { bowls: List<Bowl> = [Bowl { left: 6 }] }

fn Cook.open_bowls(self, is_mixed: Bool) -> List<Size> {
  List
    .filled_by(@bowls.size, at => Size(at))
    .filter(at => at > 0 and @bowls[at].left > 0 and (@bowls[at].mixed_in is not none) == is_mixed)
}

// Returns how much is taken, or none if it's more than remains.
fn Cook.take_from(edit self, bowls: [Size], wanted: Tens?) -> Int? {
  at = try (bowls.last_where(bowl => wanted is some(tens) and @bowls[bowl].left == tens)
    else bowls.last_where(bowl => @bowls[bowl].left >= (wanted else 1)))
  taken = if wanted is some(tens) { Int(tens) } else { @bowls[at].left }
  @bowls[at].left -= taken
  taken
}

fn Cook.take_plain(edit self, wanted: Tens?) -> Int? {
  @take_from(if @bowls[0].left > 0 { [0] } else { @open_bowls(is_mixed: false) }, wanted)
}

fn mark_for(wanted: Tens?, name: Str, whole: Str) -> Text {
  if wanted is some(tens) { "[{tens}0 g of the {name}]" } else { "[the {whole}]" }
}

const mixture_names: List<Text> = ["the _ mixture", "the reserved _", "half the _ mixture", "the _"]

// Returns the step, and how much sugar its first mark takes, which is none if that's too much. A
// step that's left out is empty.
fn Cook.follow(edit self, step: Size, action: Action) -> (Text, Int?) {
  match action {
    :take_plain(wanted) =>
      ("Add {mark_for(wanted, "sugar", "remaining sugar")}.", @take_plain(wanted))
    :reserve(wanted) | :mix(wanted) => {
      is_mixed = action is :mix(_)
      taken = @take_plain(wanted)
      if taken is some(left) {
        @bowls.push(Bowl { left, mixed_in: if is_mixed { step } else { none } })
      }

      other = if is_mixed { " with [2 fruit{step}]" } else { "" }
      ("Whisk {mark_for(wanted, "sugar", "remaining sugar")}{other} and set aside.", taken)
    }
    :take_reserved(wanted) => {
      if @bowls.size == 1 { return ("Stir.", 0) }

      unmixed = @open_bowls(is_mixed: false)
      bowls = if unmixed.is_empty() { @open_bowls(is_mixed: true) } else { unmixed }
      ("Add {mark_for(wanted, "reserved sugar", "reserved sugar")}.", @take_from(bowls, wanted))
    }
    :use_mixture(which, way) => {
      mixed = @open_bowls(is_mixed: true)
      if mixed.is_empty() { return ("Stir.", 0) }

      edit bowl = @bowls[mixed[which % mixed.size]]
      bowl.left = 0
      other = "fruit{bowl.mixed_in else panic("it's mixed")}"
      ("Fold in [{mixture_names[way % mixture_names.size].replace("_", other)}].", 0)
    }
  }
}

fn expect_agrees(actions: [Action]) {
  var cook = Cook {}, steps = List<(Text, Int?)>()
  for step, action in actions { steps.push(cook.follow(step, action)) }

  method = steps.map(step => copy step.0).join("\n")
  sheet = Sheet.new(recipe.read("Weigh [60 g sugar].\n{method}"), none)
  for at, (_, taken) in steps {
    mistakes = sheet.notices.filter(notice => notice.is_mistake and notice.step == at + 1)
    shown = step_text(sheet, at + 1)
    if taken is some(tens) {
      expect mistakes.is_empty() and (tens == 0 or shown.contains("{tens}0 g"))
    } else {
      expect mistakes is [only] and only.message.contains("more than remains")
      expect not shown.contains("(")
    }
  }
}

type Actions = List<Action> where it.size <= 12

test "each step gets the sugar that a cook could still take" (actions: Actions) {
  expect_agrees(actions)
}

test "it does so for each short method that begins with a mixture" {
  actions: List<Action> = [
    :take_plain(none),
    :take_plain(1),
    :take_reserved(none),
    :take_reserved(1),
    :reserve(2),
    :mix(none),
    :use_mixture(0, 0),
  ]
  (first, second) = (each(actions), each(actions))
  for third in actions {
    for fourth in actions { expect_agrees([:mix(2), first, second, third, fourth]) }
  }
}

test "no words give an amount for a portion whose mixture has been used" {
  between = each(
    "",
    "Add [10 g of the reserved butter].",
    "Add [half the butter mixture].",
    "Chill [the butter mixture] and set aside.",
    "Strain [the reserved butter] and set aside.",
  )

  // Once the butter has been used, the cream in the same mixture is itself too much.
  cream = if between.is_empty() { "the reserved cream" } else { "the cream mixture" }
  used = each("the chocolate", "half the chocolate mixture", cream, "the salt mixture")
  start = "Weigh [100 g butter] and [100 g cream]. "
    + "Melt [40 g of the butter] with [90 g chocolate], [half the cream] and [salt], and set aside. "
    + "Add [the remaining butter] and [the remaining cream]. {between} Fold in [{used}]."
  for name in ["butter", "reserved butter", "melted butter", "reserved melted butter"] {
    for part in ["the", "the remaining", "half the", "10 g of the"] {
      sheet = Sheet.new(recipe.read("{start}\nAdd [{part} {name}]."), none)
      expect sheet.steps[1][1].worked_out is none
      is_mention = part == "the" and not name.starts_with("reserved")
      expect sheet.notices.any(notice => notice.step == 1 and notice.is_mistake) != is_mention
    }
  }
}

test "a part is shared out if a later mark in its own blend calls it a mixture" {
  sheet = doubled(
    "Reserve [all of 100 g sugar]. Mix [half the reserved sugar] with [half the sugar mixture] "
      + "and [1 egg], and set aside.\nAdd [the reserved sugar].\nAdd [the reserved sugar]."
  )
  expect said(sheet, with_steps: true)
    == ["Step 3: “the reserved sugar” takes more than remains. It's all been used."]
}
