// Exact coordinates. A fraction is kept as a whole number and a proper part, because comparing two
// plain numerators by cross-multiplying would take more than 128 bits.

must not panic

// An exact rational number. It's always in lowest terms, so `==` compares values.
pub type Fraction { whole: Int, rest: Int, pub readonly denominator: Int }
  where 0 <= rest < denominator

pub Fraction is Equal

// Returns `whole + rest / denominator`.
internal fn mixed(whole: Int, rest: Int, denominator: Int) -> Fraction {
  require 0 <= rest < denominator

  claim result.numerator() * denominator == (whole * denominator + rest) * result.denominator

  divisor = rest.gcd(denominator)
  Fraction { whole, rest: rest / divisor, denominator: denominator / divisor }
}

pub fn Fraction.numerator(self) -> i128 { i128(@whole) * @denominator + @rest }

// Returns the greatest whole number that isn't above the fraction.
pub fn Fraction.floor(self) -> Int { @whole }

// Returns none unless the fraction is a whole number.
pub fn Fraction.to_int(self) -> Int? {
  if @rest == 0 { @whole } else { none }
}

// Returns an approximation, for drawing. Different fractions may give the same float.
pub fn Fraction.to_float(self) -> F64 {
  // Adding the part to a negative whole would lose the digits of a number just below zero.
  if @whole < 0 {
    F64(@whole + 1) - F64(@denominator - @rest) / F64(@denominator)
  } else {
    F64(@whole) + F64(@rest) / F64(@denominator)
  }
}

// Returns -1, 0 or 1 as this fraction is less than, equal to or greater than the other.
pub fn Fraction.compare(self, other: Fraction) -> Int {
  claim result == sign_of(@numerator() * other.denominator - other.numerator() * @denominator)

  compare_mixed(@whole, @rest, @denominator, other.whole, other.rest, other.denominator)
}

// Prints as "3" or "-7/2".
pub Fraction is Shown {
  fn text(self) -> Text {
    if @rest == 0 { "{@whole}" } else { "{@numerator()}/{@denominator}" }
  }
}

internal spec fn sign_of(n: Int) -> Int {
  if n < 0 { -1 } else if n > 0 { 1 } else { 0 }
}

// Compares `a + a_rest / a_scale` with `b + b_rest / b_scale`. They needn't be in lowest terms.
internal fn compare_mixed(
  a: Int,
  a_rest: Int,
  a_scale: Int,
  b: Int,
  b_rest: Int,
  b_scale: Int,
) -> Int {
  require 0 <= a_rest < a_scale, 0 <= b_rest < b_scale

  claim result == sign_of((a * a_scale + a_rest) * b_scale - (b * b_scale + b_rest) * a_scale)

  if a != b {
    return if a < b { -1 } else { 1 }
  }

  Int((i128(a_rest) * b_scale - i128(b_rest) * a_scale).sign())
}
