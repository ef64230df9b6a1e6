// Generated methods that mix sugar with other things, against a plain cook who has a bowl for each
// part of it.
import ./helpers { doubled, said, step_text }
import ./recipe
import ./sheet { Sheet }

type Tens = u8 where 1 <= it <= 4

// A take with no amount is of all that there is. `use_mixture` picks a mixture, and a way to name
// it.
type Action =
  | take_plain(Tens?)
  | take_reserved(Tens?)
  | reserve(Tens?)
  | mix(Tens?)
  | use_mixture(u8, u8)

// `mixed_in` is the step that mixed it with something else. Amounts are in tens of grams.
data Bowl { left: Int, mixed_in: Size? = none }

// The first bowl has what was weighed, and the others were set aside.
type Cook { bowls: List<Bowl> = [Bowl { left: 6 }] }

fn Cook.open_bowls(self, is_mixed: Bool) -> List<Size> {
  List
    .filled_by(@bowls.size, at => Size(at))
    .filter(at => at > 0 and @bowls[at].left > 0 and (@bowls[at].mixed_in is not none) == is_mixed)
}

// Returns how much is taken, or none if it's more than remains.
fn Cook.take_from(edit self, bowls: [Size], wanted: Tens?) -> Int? {
  at = try (bowls.last_where(bowl => wanted is some(tens) and @bowls[bowl].left == tens)
    else bowls.last_where(bowl => @bowls[bowl].left >= (wanted else 1)))
  taken = if wanted is some(tens) { Int(tens) } else { @bowls[at].left }
  @bowls[at].left -= taken
  taken
}

fn Cook.take_plain(edit self, wanted: Tens?) -> Int? {
  @take_from(if @bowls[0].left > 0 { [0] } else { @open_bowls(is_mixed: false) }, wanted)
}

fn mark_for(wanted: Tens?, name: Str, whole: Str) -> Text {
  if wanted is some(tens) { "[{tens}0 g of the {name}]" } else { "[the {whole}]" }
}

const mixture_names: List<Text> = ["the _ mixture", "the reserved _", "half the _ mixture", "the _"]

// Returns the step, and how much sugar its first mark takes, which is none if that's too much. A
// step that's left out is empty.
fn Cook.follow(edit self, step: Size, action: Action) -> (Text, Int?) {
  match action {
    :take_plain(wanted) =>
      ("Add {mark_for(wanted, "sugar", "remaining sugar")}.", @take_plain(wanted))
    :reserve(wanted) | :mix(wanted) => {
      is_mixed = action is :mix(_)
      taken = @take_plain(wanted)
      if taken is some(left) {
        @bowls.push(Bowl { left, mixed_in: if is_mixed { step } else { none } })
      }

      other = if is_mixed { " with [2 fruit{step}]" } else { "" }
      ("Whisk {mark_for(wanted, "sugar", "remaining sugar")}{other} and set aside.", taken)
    }
    :take_reserved(wanted) => {
      if @bowls.size == 1 { return ("Stir.", 0) }

      unmixed = @open_bowls(is_mixed: false)
      bowls = if unmixed.is_empty() { @open_bowls(is_mixed: true) } else { unmixed }
      ("Add {mark_for(wanted, "reserved sugar", "reserved sugar")}.", @take_from(bowls, wanted))
    }
    :use_mixture(which, way) => {
      mixed = @open_bowls(is_mixed: true)
      if mixed.is_empty() { return ("Stir.", 0) }

      edit bowl = @bowls[mixed[which % mixed.size]]
      bowl.left = 0
      other = "fruit{bowl.mixed_in else panic("it's mixed")}"
      ("Fold in [{mixture_names[way % mixture_names.size].replace("_", other)}].", 0)
    }
  }
}

fn expect_agrees(actions: [Action]) {
  var cook = Cook {}, steps = List<(Text, Int?)>()
  for step, action in actions { steps.push(cook.follow(step, action)) }

  method = steps.map(step => copy step.0).join("\n")
  sheet = Sheet.new(recipe.read("Weigh [60 g sugar].\n{method}"), none)
  for at, (_, taken) in steps {
    mistakes = sheet.notices.filter(notice => notice.is_mistake and notice.step == at + 1)
    shown = step_text(sheet, at + 1)
    if taken is some(tens) {
      expect mistakes.is_empty() and (tens == 0 or shown.contains("{tens}0 g"))
    } else {
      expect mistakes is [only] and only.message.contains("more than remains")
      expect not shown.contains("(")
    }
  }
}

type Actions = List<Action> where it.size <= 12

test "each step gets the sugar that a cook could still take" (actions: Actions) {
  expect_agrees(actions)
}

test "it does so for each short method that begins with a mixture" {
  actions: List<Action> = [
    :take_plain(none),
    :take_plain(1),
    :take_reserved(none),
    :take_reserved(1),
    :reserve(2),
    :mix(none),
    :use_mixture(0, 0),
  ]
  (first, second) = (each(actions), each(actions))
  for third in actions {
    for fourth in actions { expect_agrees([:mix(2), first, second, third, fourth]) }
  }
}

test "no words give an amount for a portion whose mixture has been used" {
  between = each(
    "",
    "Add [10 g of the reserved butter].",
    "Add [half the butter mixture].",
    "Chill [the butter mixture] and set aside.",
    "Strain [the reserved butter] and set aside.",
  )

  // Once the butter has been used, the cream in the same mixture is itself too much.
  cream = if between.is_empty() { "the reserved cream" } else { "the cream mixture" }
  used = each("the chocolate", "half the chocolate mixture", cream, "the salt mixture")
  start = "Weigh [100 g butter] and [100 g cream]. "
    + "Melt [40 g of the butter] with [90 g chocolate], [half the cream] and [salt], and set aside. "
    + "Add [the remaining butter] and [the remaining cream]. {between} Fold in [{used}]."
  for name in ["butter", "reserved butter", "melted butter", "reserved melted butter"] {
    for part in ["the", "the remaining", "half the", "10 g of the"] {
      sheet = Sheet.new(recipe.read("{start}\nAdd [{part} {name}]."), none)
      expect sheet.steps[1][1].worked_out is none
      is_mention = part == "the" and not name.starts_with("reserved")
      expect sheet.notices.any(notice => notice.step == 1 and notice.is_mistake) != is_mention
    }
  }
}

test "a part is shared out if a later mark in its own blend calls it a mixture" {
  sheet = doubled(
    "Reserve [all of 100 g sugar]. Mix [half the reserved sugar] with [half the sugar mixture] "
      + "and [1 egg], and set aside.\nAdd [the reserved sugar].\nAdd [the reserved sugar]."
  )
  expect said(sheet, with_steps: true)
    == ["Step 3: “the reserved sugar” takes more than remains. It's all been used."]
}
