// How much there is of something, as a cookbook may give it.
import ./fraction { Fraction }
import ./measure { Measure }
import ./ranges { Range }
import ./ratio { Ratio }
import ./units { Unit }

pub type Quantity =
  | plain(Measure)          // 100 g
  | twin(Measure, Measure)  // 1 cup (120 g)
  | range(Range)            // 2-3 cloves

// One of a twin's measures, or one end of a range, whose low end is first.
pub type Side = first | second

// A plain amount is the same on both sides.
pub fn Quantity.at(self, side: Side) -> read Measure {
  match self {
    :plain(only) => only
    :twin(first, second) => if side is :first { first } else { second }
    :range(range) => if side is :first { range.low } else { range.high }
  }
}

pub fn Quantity.first(self) -> read Measure { @at(:first) }

// Returns the high end of a range, or else the first measure.
pub fn Quantity.most(self) -> read Measure {
  @at(if self is :range(_) { :second } else { :first })
}

// Returns the measure that's in this unit, or else the first that converts to it.
pub fn Quantity.side_for(self, unit: Unit) -> Side? {
  (first, second) = (@at(:first).unit, @at(:second).unit)
  if unit == second and unit != first { return :second }
  if unit.converts_to(first) { return :first }
  if unit.converts_to(second) { :second } else { none }
}

pub spec fn Quantity.value(self, side: Side) -> Ratio { @at(side).amount.value() }

// True if the two differ in nothing but their amounts.
pub spec fn Quantity.has_form_of(self, other: Quantity) -> Bool {
  (self is :twin(..)) == (other is :twin(..))
    and (self is :range(_)) == (other is :range(_))
    and @at(:first).unit == other.at(:first).unit
    and @at(:second).unit == other.at(:second).unit
}

// Returns a quantity with these amounts, in the same units. A plain amount has no `second`.
pub fn Quantity.with_amounts(self, take first: Fraction, take second: Fraction?) -> Quantity {
  require (second is none) == (self is :plain(_))
  claim result.has_form_of(self) and result.value(:first) == first.value()
  claim result.value(:second) == (second else first).value()

  start = Measure { amount: first, unit: @first().unit }
  end = Measure { amount: second else return :plain(start), unit: @at(:second).unit }
  if self is :range(_) { :range(Range { low: start, high: end }) } else { :twin(start, end) }
}

pub fn Quantity.times(self, factor: Fraction) -> Quantity {
  claim result.has_form_of(self)
  claim every side: Side { result.value(side) == @value(side).times(factor.value()) }

  second = if self is :plain(_) { none } else { @at(:second).amount.times(factor) }
  @with_amounts(@first().amount.times(factor), second)
}

pub fn Quantity.write(self) -> Text {
  match self {
    :plain(only) => only.write()
    :twin(first, second) => "{first.write()} / {second.write()}"
    :range(range) => range.write()
  }
}

// Returns none for the rest of a range that rounding has left with nothing.
pub fn Quantity.write_if_any(self) -> Text? {
  claim result == if @most().amount.value().top == 0 { none } else { @write() }

  if @most().amount.is_zero() { none } else { @write() }
}

// Writes all but a twin's second measure.
pub fn Quantity.write_start(self) -> Text {
  if self is :twin(first, _) { first.write() } else { @write() }
}
