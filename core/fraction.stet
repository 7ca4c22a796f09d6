// Exact coordinates. A fraction is kept as a whole number and a proper part, because comparing two
// plain numerators by cross-multiplying would take more than 128 bits.

must not panic

// An exact rational number. It's always in lowest terms, so `==` compares values.
pub type Fraction { whole: Int, rest: Int, pub readonly denominator: Int }
  where 0 <= rest < denominator
  claim @rest.gcd(@denominator) == 1

pub Fraction is Equal

// Returns `whole + rest / denominator`.
internal fn mixed(whole: Int, rest: Int, denominator: Int) -> Fraction {
  require 0 <= rest < denominator

  claim result.numerator() * denominator == (whole * denominator + rest) * result.denominator

  divisor = rest.gcd(denominator)
  proof dividing_leaves_no_factor(rest, denominator)

  // For a user's build: the new denominator is just `denominator / divisor`. It's written this way
  // so that the `where` holds without the help of a claim (see AGENTS.md).
  prove (denominator - 1) / divisor + 1 == denominator / divisor
  Fraction { whole, rest: rest / divisor, denominator: (denominator - 1) / divisor + 1 }
}

pub fn Fraction.numerator(self) -> i128 { i128(@whole) * @denominator + @rest }

// Returns the greatest whole number that isn't above the fraction.
pub fn Fraction.floor(self) -> Int {
  claim result * @denominator <= @numerator() < (result + 1) * @denominator

  @whole
}

// Returns none unless the fraction is a whole number.
pub fn Fraction.to_int(self) -> Int? {
  claim if result is some(n) { n * @denominator == @numerator() } else { @denominator > 1 }

  if @rest == 0 { @whole } else { none }
}

// Returns an approximation, for drawing. Different fractions may give the same float.
pub fn Fraction.to_float(self) -> F64 {
  // Adding the part to a negative whole would lose the digits of a number just below zero.
  if @whole < 0 {
    F64(@whole + 1) - F64(@denominator - @rest) / F64(@denominator)
  } else {
    F64(@whole) + F64(@rest) / F64(@denominator)
  }
}

// Returns -1, 0 or 1 as this fraction is less than, equal to or greater than the other.
pub fn Fraction.compare(self, other: Fraction) -> Int {
  claim result == sign_of(@numerator() * other.denominator - other.numerator() * @denominator)

  compare_mixed(@whole, @rest, @denominator, other.whole, other.rest, other.denominator)
}

// Two fractions are `==` exactly when they're the same number.
internal proof fn equal_means_same_value(a: Fraction, b: Fraction) {
  claim (a == b) == (a.numerator() * b.denominator == b.numerator() * a.denominator)

  if a.compare(b) == 0 {
    is_multiple(a.rest, a.denominator, b.rest, b.denominator)
    is_multiple(b.rest, b.denominator, a.rest, a.denominator)
  }
}

// Prints as "3" or "-7/2".
pub Fraction is Shown {
  fn text(self) -> Text {
    if @rest == 0 { "{@whole}" } else { "{@numerator()}/{@denominator}" }
  }
}

internal spec fn sign_of(n: Int) -> Int {
  if n < 0 { -1 } else if n > 0 { 1 } else { 0 }
}

// Compares `a + a_rest / a_scale` with `b + b_rest / b_scale`. They needn't be in lowest terms.
internal fn compare_mixed(
  a: Int,
  a_rest: Int,
  a_scale: Int,
  b: Int,
  b_rest: Int,
  b_scale: Int,
) -> Int {
  require 0 <= a_rest < a_scale, 0 <= b_rest < b_scale

  claim result == sign_of((a * a_scale + a_rest) * b_scale - (b * b_scale + b_rest) * a_scale)

  if a != b {
    return if a < b { -1 } else { 1 }
  }

  Int((i128(a_rest) * b_scale - i128(b_rest) * a_scale).sign())
}

// For proofs: `whole + rest / scale` in units of 2^-126, rounded down. Denominators are below 2^63,
// so different fractions are more than one such unit apart.
internal spec fn in_fine_units(whole: Int, rest: Int, scale: Int) -> Int {
  opaque

  require 0 <= rest < scale

  claim whole * (1 << 126) <= result < (whole + 1) * (1 << 126)
  claim if rest == 0 { result == whole * (1 << 126) }

  whole * (1 << 126) + rest * (1 << 126) / scale
}

internal proof fn fine_units_keep_order(
  a: Int,
  a_rest: Int,
  a_scale: Int,
  b: Int,
  b_rest: Int,
  b_scale: Int,
) {
  require 0 <= a_rest < a_scale <= Int.max_value(), 0 <= b_rest < b_scale <= Int.max_value()

  claim sign_of(in_fine_units(a, a_rest, a_scale) - in_fine_units(b, b_rest, b_scale))
    == sign_of((a * a_scale + a_rest) * b_scale - (b * b_scale + b_rest) * a_scale)

  rounding_keeps_order(a_rest, a_scale, b_rest, b_scale, 1 << 126)
  rounding_keeps_order(b_rest, b_scale, a_rest, a_scale, 1 << 126)
}

// Rounding to a fine enough unit doesn't change how `m / m_scale` compares with `n / n_scale`.
internal proof fn rounding_keeps_order(m: Int, m_scale: Int, n: Int, n_scale: Int, units: Int) {
  require m >= 0, n >= 0, m_scale > 0, n_scale > 0, m_scale * n_scale <= units

  claim (m * units / m_scale < n * units / n_scale) == (m * n_scale < n * m_scale)

  spec (low, high) = (m * units / m_scale, n * units / n_scale)
  spec both = m_scale * n_scale

  // Each rounded value is within one unit of its fraction.
  prove low * both <= m * n_scale * units < (low + 1) * both
    and high * both <= n * m_scale * units < (high + 1) * both
}

proof fn dividing_leaves_no_factor(m: Int, n: Int) {
  require 0 <= m < n <= Int.max_value()

  claim (m / m.gcd(n)).gcd(n / m.gcd(n)) == 1

  spec divisor = m.gcd(n)
  spec extra = (m / divisor).gcd(n / divisor)

  // A factor that was left would make a larger common divisor.
  prove m == (m / divisor / extra) * (extra * divisor)
  prove n == (n / divisor / extra) * (extra * divisor)
  prove m % (extra * divisor) == 0 and n % (extra * divisor) == 0
}

// If `m / n` is in lowest terms and equals `p / q`, then q is a multiple of n. The proof follows
// Euclid's algorithm.
proof fn is_multiple(m: Int, n: Int, p: Int, q: Int) {
  require 0 <= m < n <= Int.max_value(), m.gcd(n) == 1, m * q == p * n
  decreases m

  claim q % n == 0

  if m > 0 {
    is_multiple(n % m, m, q - n / m * p, p)
    prove q == p / m * n
  }
}
