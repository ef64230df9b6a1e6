// Exact arithmetic on fractions, for claims. None of this is built into the program, and it shares
// no code with Fraction.

// A Ratio is only made by `ratio`, which reduces it, so `==` compares values.
pub spec data Ratio { top: Int, bottom: Int } where top >= 0 and bottom > 0

// Returns top / bottom in its lowest terms, by Euclid's method, or 0 if that isn't above zero.
pub spec fn ratio(top: Int, bottom: Int) -> Ratio {
  opaque

  decreases max(bottom, 0)
  claim if top >= 0 and bottom > 0 { result.top * bottom == top * result.bottom }
  claim (result.top > 0) == (top > 0 and bottom > 0)

  if top <= 0 or bottom <= 0 { return Ratio { top: 0, bottom: 1 } }
  if top % bottom == 0 { return Ratio { top: top / bottom, bottom: 1 } }

  inverse = ratio(bottom, top % bottom)
  Ratio { top: top / bottom * inverse.top + inverse.bottom, bottom: inverse.top }
}

pub spec fn Ratio.plus(self, other: Ratio) -> Ratio {
  opaque
  ratio(@top * other.bottom + other.top * @bottom, @bottom * other.bottom)
}

// This is 0 if the other is larger.
pub spec fn Ratio.minus(self, other: Ratio) -> Ratio {
  opaque
  ratio(@top * other.bottom - other.top * @bottom, @bottom * other.bottom)
}

pub spec fn Ratio.times(self, other: Ratio) -> Ratio {
  opaque

  claim (result.top > 0) == (@top > 0 and other.top > 0)

  ratio(@top * other.top, @bottom * other.bottom)
}

pub spec fn Ratio.over(self, divisor: Ratio) -> Ratio {
  opaque
  ratio(@top * divisor.bottom, @bottom * divisor.top)
}

pub spec fn Ratio.is_below(self, other: Ratio) -> Bool {
  opaque
  @top * other.bottom < other.top * @bottom
}

// True if this differs from `exact` by no more than that percentage of it.
pub spec fn Ratio.is_within(self, percent: Int, exact: Ratio) -> Bool {
  opaque
  (given, wanted) = (@top * exact.bottom, exact.top * @bottom)
  (100 - percent) * wanted <= 100 * given <= (100 + percent) * wanted
}

// True if this is the whole number that's nearest to `exact`. A half goes up.
pub spec fn Ratio.is_nearest_whole(self, exact: Ratio) -> Bool {
  opaque
  @bottom == 1
    and 2 * exact.top - exact.bottom < 2 * @top * exact.bottom <= 2 * exact.top + exact.bottom
}

pub proof fn same_ratio(a: Int, b: Int, c: Int, d: Int) {
  require a >= 0, b > 0, c >= 0, d > 0, a * d == c * b
  decreases b
  claim ratio(a, b) == ratio(c, d)

  // The two have the same whole part, and what's left of each is the same too.
  same_sign(a - c / d * b, d, c % d, b)
  same_sign(c - a / b * d, b, a % b, d)

  if a % b != 0 { same_ratio(b, a % b, d, c % d) }
}

pub proof fn sum_of(a: Int, b: Int, c: Int, d: Int) {
  require a >= 0, b > 0, c >= 0, d > 0
  claim ratio(a, b).plus(ratio(c, d)) == ratio(a * d + c * b, b * d)

  (x, y) = (ratio(a, b), ratio(c, d))
  same_ratio(x.top * y.bottom + y.top * x.bottom, x.bottom * y.bottom, a * d + c * b, b * d)
}

pub proof fn difference_of(a: Int, b: Int, c: Int, d: Int) {
  require a >= 0, b > 0, c >= 0, d > 0, c * b <= a * d
  claim ratio(a, b).minus(ratio(c, d)) == ratio(a * d - c * b, b * d)

  (x, y) = (ratio(a, b), ratio(c, d))
  same_ratio(x.top * y.bottom - y.top * x.bottom, x.bottom * y.bottom, a * d - c * b, b * d)
}

pub proof fn product_of(a: Int, b: Int, c: Int, d: Int) {
  require a >= 0, b > 0, c >= 0, d > 0
  claim ratio(a, b).times(ratio(c, d)) == ratio(a * c, b * d)

  (x, y) = (ratio(a, b), ratio(c, d))
  same_ratio(x.top * y.top, x.bottom * y.bottom, a * c, b * d)
}

pub proof fn quotient_of(a: Int, b: Int, c: Int, d: Int) {
  require a >= 0, b > 0, c > 0, d > 0
  claim ratio(a, b).over(ratio(c, d)) == ratio(a * d, b * c)

  (x, y) = (ratio(a, b), ratio(c, d))
  same_ratio(x.top * y.bottom, x.bottom * y.top, a * d, b * c)
}

pub proof fn order_of(a: Int, b: Int, c: Int, d: Int) {
  require a >= 0, b > 0, c >= 0, d > 0
  claim ratio(a, b).is_below(ratio(c, d)) == (a * d < c * b)
}

pub proof fn closeness_of(a: Int, b: Int, percent: Int, c: Int, d: Int) {
  require a >= 0, b > 0, c >= 0, d > 0
  claim ratio(a, b).is_within(percent, ratio(c, d))
    == ((100 - percent) * (c * b) <= 100 * (a * d) <= (100 + percent) * (c * b))

  (x, y) = (ratio(a, b), ratio(c, d))
  (given, wanted, scale) = (x.top * y.bottom, y.top * x.bottom, x.bottom * y.bottom)

  // Reducing the two scales the distance to each limit, and so keeps its sign.
  (low, high) = (100 - percent, 100 + percent)
  same_sign(100 * given - low * wanted, b * d, 100 * (a * d) - low * (c * b), scale)
  same_sign(100 * given - high * wanted, b * d, 100 * (a * d) - high * (c * b), scale)
}

pub proof fn nearest_of(whole: Int, top: Int, bottom: Int) {
  require whole >= 0, top >= 0, bottom > 0
  require 2 * top - bottom < 2 * whole * bottom <= 2 * top + bottom
  claim ratio(whole, 1).is_nearest_whole(ratio(top, bottom))

  x = ratio(top, bottom)
  same_sign(
    (2 * whole + 1) * x.bottom - 2 * x.top,
    bottom,
    (2 * whole + 1) * bottom - 2 * top,
    x.bottom,
  )
  same_sign(
    (2 * whole - 1) * x.bottom - 2 * x.top,
    bottom,
    (2 * whole - 1) * bottom - 2 * top,
    x.bottom,
  )
}

pub proof fn times_in_any_order(x: Ratio, y: Ratio, z: Ratio) {
  claim x.times(y).times(z) == x.times(z).times(y)

  product_of_three(x, y, z)
}

proof fn product_of_three(x: Ratio, y: Ratio, z: Ratio) {
  claim x.times(y).times(z) == ratio(x.top * y.top * z.top, x.bottom * y.bottom * z.bottom)

  (top, bottom, pair) = (x.top * y.top, x.bottom * y.bottom, x.times(y))
  same_ratio(pair.top * z.top, pair.bottom * z.bottom, top * z.top, bottom * z.bottom)
}

pub proof fn over_undoes_times(a: Int, b: Int, c: Int, d: Int) {
  require a >= 0, b > 0, c > 0, d > 0

  spec (amount, divisor) = (ratio(a, b), ratio(c, d))
  claim divisor.times(amount.over(divisor)) == amount
  claim amount.times(divisor).over(divisor) == amount

  product_of(c, d, a * d, b * c)
  same_ratio(c * (a * d), d * (b * c), a, b)
  quotient_of(a * c, b * d, c, d)
}

pub proof fn plus_undoes_minus(a: Int, b: Int, c: Int, d: Int) {
  require a >= 0, b > 0, c >= 0, d > 0, not ratio(a, b).is_below(ratio(c, d))
  claim ratio(c, d).plus(ratio(a, b).minus(ratio(c, d))) == ratio(a, b)

  difference_of(a, b, c, d)
  sum_of(c, d, a * d - c * b, b * d)
  same_ratio(c * (b * d) + (a * d - c * b) * d, d * (b * d), a, b)
}

pub proof fn sum_is_scaled(x: Ratio, y: Ratio, scale: Ratio) {
  claim x.times(scale).plus(y.times(scale)) == x.plus(y).times(scale)

  (a, b, c, d) =
    (x.top * scale.top, x.bottom * scale.bottom, y.top * scale.top, y.bottom * scale.bottom)
  (top, bottom) = (x.top * y.bottom + y.top * x.bottom, x.bottom * y.bottom)
  sum_of(a, b, c, d)
  scaled_by(top, bottom, scale)
  same_ratio(a * d + c * b, b * d, top * scale.top, bottom * scale.bottom)
}

pub proof fn difference_is_scaled(x: Ratio, y: Ratio, scale: Ratio) {
  require not x.is_below(y)
  claim x.times(scale).minus(y.times(scale)) == x.minus(y).times(scale)

  (a, b, c, d) =
    (x.top * scale.top, x.bottom * scale.bottom, y.top * scale.top, y.bottom * scale.bottom)
  (top, bottom) = (x.top * y.bottom - y.top * x.bottom, x.bottom * y.bottom)
  difference_of(a, b, c, d)
  scaled_by(top, bottom, scale)
  same_ratio(a * d - c * b, b * d, top * scale.top, bottom * scale.bottom)
}

proof fn scaled_by(top: Int, bottom: Int, scale: Ratio) {
  require top >= 0, bottom > 0
  claim ratio(top, bottom).times(scale) == ratio(top * scale.top, bottom * scale.bottom)

  x = ratio(top, bottom)
  same_ratio(x.top * scale.top, x.bottom * scale.bottom, top * scale.top, bottom * scale.bottom)
}

// Having p / w of a / b, and q / v of c / d, is having this share of their sum.
pub proof fn share_of_sum(a: Int, b: Int, p: Int, w: Int, c: Int, d: Int, q: Int, v: Int) {
  require a >= 0, b > 0, p >= 0, w > 0, c >= 0, d > 0, q >= 0, v > 0

  spec top = p * (a * d * v) + q * (c * b * w)
  spec bottom = w * (a * d * v) + v * (c * b * w)
  spec share = if a == 0 and c == 0 { ratio(p, w) } else { ratio(top, bottom) }
  claim ratio(a, b).plus(ratio(c, d)).times(share)
    == ratio(a, b).times(ratio(p, w)).plus(ratio(c, d).times(ratio(q, v)))

  sum_of(a, b, c, d)
  product_of(a, b, p, w)
  product_of(c, d, q, v)
  sum_of(a * p, b * w, c * q, d * v)
  if a == 0 and c == 0 { return }
  product_of(a * d + c * b, b * d, top, bottom)
  same_ratio(
    (a * d + c * b) * top,
    b * d * bottom,
    a * p * (d * v) + c * q * (b * w),
    b * w * (d * v),
  )
}

// Some of an amount's equal parts come to that share of it.
pub proof fn parts_of(top: Int, bottom: Int, whole: Int, count: Int) {
  require top >= 0, bottom > 0, whole > 0, count >= 0

  spec parts = ratio(top, bottom * whole).times(ratio(count, 1))
  claim parts == ratio(top, bottom).times(ratio(count, whole))
  claim if count == whole { parts == ratio(top, bottom) }

  product_of(top, bottom * whole, count, 1)
  same_ratio(top * whole, bottom * whole, top, bottom)
}

proof fn same_sign(x: Int, x_factor: Int, y: Int, y_factor: Int) {
  require x_factor > 0, y_factor > 0, x * x_factor == y * y_factor
  claim (x > 0) == (y > 0) and (x < 0) == (y < 0)
}
