// What can go wrong with a mark, or with what it leaves unused. `notices` puts these into words.
import ./fraction { Fraction }
import ./marks { Misread }

// The shares are of the batch's total, or of its low end. A low end of nothing has no shares, so
// `none_at_low_end` has the amount that's wanted. `too_wide` would leave a range that runs
// backwards.
pub type Problem =
  | misread(Misread)
  | unknown
  | ambiguous(first: Size, second: Size)
  | no_amount
  | measured_mixture
  | wrong_unit(batch: Size)
  | too_much(batch: Size, wanted: Fraction, left: Fraction)
  | none_at_low_end(batch: Size, wanted: Fraction)
  | too_wide
  | nothing_left
  | left_over(batch: Size)
  | never_used(marks: List<Size>, is_blend: Bool)

pub data Flag { mark: Size, problem: Problem }

// True if the problem is why a mark was refused. The others are found once the method has ended.
pub spec fn Problem.is_refusal(self) -> Bool { self is not :left_over(_) | :never_used(..) }
