// Puts each problem in a recipe into words.
import ./amounts { Amounts }
import ./fraction { Fraction }
import ./measure { Measure }
import ./method
import ./pantry { Pantry }
import ./problems { Flag }
import ./quantity { Quantity }
import ./recipe { Recipe }
import ./rewriting

// `step` counts from 0. A mistake makes an amount wrong or unknown. Any other notice is about
// something that's never used.
pub data Notice { step: Size, message: Text, marks: List<Size>, is_mistake: Bool }

pub fn Notice.text(self) -> Text { "Step {@step + 1}: {@message}" }

// True if the notice is about this flag, and points to its marks.
pub spec fn Notice.is_for(self, flag: Flag) -> Bool {
  @is_mistake == flag.problem.is_refusal()
    and if flag.problem is :never_used(marks, _) { @marks == marks } else { @marks == [flag.mark] }
}

// Returns the notices in the order of their steps.
pub fn list(recipe: Recipe, pantry: Pantry, amounts: Amounts) -> List<Notice> {
  // Every flag has its notice, and any other notice is about no mark.
  claim every flag in pantry.flags {
    any notice in result { notice.is_for(flag) }
  }

  claim every notice in result {
    notice.marks.is_empty() or any flag in pantry.flags { notice.is_for(flag) }
  }

  var notices = pantry.flags.map(flag => Notice {
    step: recipe.marks[flag.mark].step,
    message: message(flag, recipe, pantry, amounts),
    marks: if flag.problem is :never_used(marks, _) { marks } else { [flag.mark] },
    is_mistake: flag.problem is not :never_used(..) | :left_over(_),
  })

  for step, written in recipe.steps {
    if written.has_stray_bracket {
      notices.push(Notice {
        step,
        message: "a square bracket has no partner.",
        marks: [],
        is_mistake: true,
      })
    }
  }

  notices.sorted_by(notice => notice.step)
}

fn message(flag: Flag, recipe: Recipe, pantry: Pantry, amounts: Amounts) -> Text {
  mark = recipe.marks[flag.mark].mark
  quoted = "“{method.write_mark(flag.mark, mark, pantry, amounts).words}”"
  match flag.problem {
    :misread(:time_or_heat) =>
      "{quoted} is a time or a temperature, so it isn't scaled. It needs no brackets."
    :misread(:unclear_amount) => "{quoted} isn't listed or scaled. Begin it with one plain amount."
    :misread(:vague_portion) => "{quoted} needs an amount. Give a share, a weight or a measure."
    :misread(:no_name) => "{quoted} doesn't name an ingredient."
    :misread(:stand_in) => "{quoted} needs the ingredient's name."
    :unknown | :no_amount => "{quoted} comes before any amount of {mark.name}."
    :ambiguous(first, second) => {
      names =
        [first, second].map(at => recipe.marks[pantry.ingredients[at].mark].mark.distinct_name())
      "{quoted} could be the {names.join(" or the ")}."
    }
    :measured_mixture => "{quoted} can't be taken from a mixture. Give a share, such as half."
    :wrong_unit(batch) => {
      whole = amounts.divided(batch).write_if_any() else "the rest"
      "{quoted} can't be taken from {whole}. Use the same kind of unit."
    }
    :too_much(batch, wanted, left) if mixture_name(batch, recipe, pantry) is some(name) =>
      "{quoted} takes {measure.write_share(wanted.distance(left))} of the {name} more than remains."
    :too_much(batch, wanted, left) => {
      excess = at_low_end(pantry.batches[batch].divided()).times(wanted.distance(left))
      "{quoted} takes {write_scaled(excess, batch, pantry, amounts)} more than remains."
    }
    :none_at_low_end(batch, _) if pantry.batches[batch].mixture is not none =>
      "{quoted} takes more than remains."
    :none_at_low_end(batch, wanted) => {
      excess = Measure { amount: wanted, unit: pantry.batches[batch].total.first().unit }
      "{quoted} takes {write_scaled(:plain(excess), batch, pantry, amounts)} more than remains."
    }
    :too_wide =>
      "{quoted} is a wider range than remains. Give a measure, or a share of what's left."
    :nothing_left => "{quoted} takes more than remains. It's all been used."
    :left_over(batch) if mixture_name(batch, recipe, pantry) is some(name) => {
      left = measure.write_share(pantry.batches[batch].share_left())
      "{left} of the {name} is left over, and never used."
    }
    :left_over(batch) =>
      "{write_left(batch, recipe, pantry, amounts)} is left over, and never used."
    :never_used(_, is_blend) => {
      name = mark.distinct_name() + if is_blend { " mixture" } else { "" }
      "set aside and never used again: the {name}. Use it as [the reserved {name}]."
    }
  }
}

fn write_left(batch: Size, recipe: Recipe, pantry: Pantry, amounts: Amounts) -> Text {
  mark = recipe.marks[pantry.batches[batch].mark].mark
  left = amounts.left(batch)
  amount = left.write_if_any() else "the rest"
  count = left.at(:second)
  if not count.is_part_of_one() { return "{amount} of the {mark.name}" }

  // "½ of the lemon" can't be misread if there's just the one.
  plural = rewriting.name_for(mark, Measure { ..count, amount: Fraction.of(2) })
  is_only_one = plural != mark.name and amounts.divided(batch).at(:second).amount == Fraction.of(1)
  if is_only_one { "{amount} of the {mark.name}" } else { "{amount} of one of the {plural}" }
}

fn write_scaled(excess: Quantity, batch: Size, pantry: Pantry, amounts: Amounts) -> Text {
  amounts.scale(excess, amounts.is_egg(pantry.batches[batch].ingredient)).write()
}

// A range is overdrawn at its low end, unless that's nothing.
fn at_low_end(total: Quantity) -> Quantity {
  if total is :range(range) and not range.low.amount.is_zero() { :plain(range.low) } else { total }
}

// Returns none unless the batch is a mixture.
fn mixture_name(batch: Size, recipe: Recipe, pantry: Pantry) -> Text? {
  name = recipe.marks[try pantry.batches[batch].mixture].mark.name
  is_part = pantry.batches[batch].source is :reserved(parent)
    and pantry.batches[parent.batch].mixture is not none
  if is_part { "reserved {name}" } else { name }
}
