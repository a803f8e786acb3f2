// Exact amounts, as an evaluator types and reads them.
import big { Nat }

// A fraction of any size that isn't negative. It's only put in lowest terms to be printed.
pub data Fraction { numerator: Nat, denominator: Nat } where not denominator.is_zero()

pub fn Fraction.zero() -> Fraction {
  Fraction { numerator: Nat.zero(), denominator: Nat.from_u64(1) }
}

pub fn Fraction.is_zero(self) -> Bool { @numerator.is_zero() }

pub fn Fraction.is_whole(self) -> Bool {
  quotient(@numerator, @denominator).mul(@denominator) == @numerator
}

pub fn Fraction.is_less_than(self, other: Fraction) -> Bool {
  @numerator.mul(other.denominator).compare(other.numerator.mul(@denominator)) < 0
}

pub fn Fraction.times(self, other: Fraction) -> Fraction {
  claim result.numerator.value() == @numerator.value() * other.numerator.value()
  claim result.denominator.value() == @denominator.value() * other.denominator.value()

  Fraction {
    numerator: @numerator.mul(other.numerator),
    denominator: @denominator.mul(other.denominator),
  }
}

fn power_of_ten(exponent: Size) -> Nat { Nat.from_u64(10).pow(exponent) }

// Rounds to a number of decimal places, with halves going up. The denominator is a power of ten.
pub fn Fraction.rounded(self, places: Size) -> Fraction {
  claim result.denominator.value() == big.power(10, places)

  // It's at most half of its last place above the exact value, and less than half below.
  spec error = result.numerator.value() * @denominator.value()
    - @numerator.value() * result.denominator.value()
  claim -@denominator.value() < 2 * error <= @denominator.value()

  denominator = power_of_ten(places)
  two = Nat.from_u64(2)
  doubled = @numerator.mul(denominator).mul(two)
  Fraction { numerator: quotient(doubled.add(@denominator), @denominator.mul(two)), denominator }
}

// Prints the rounded value, such as 2.67.
pub fn Fraction.to_fixed(self, places: Size) -> Text {
  digits = "{@rounded(places).numerator}".pad_start(places + 1, '0')
  point = digits.size - places
  if places == 0 { digits } else { "{digits[..point]}.{digits[point..]}" }
}

// Reads a number such as 4 or 4.5.
fn read_decimal(text: Str) -> Fraction? {
  (whole, after_point) = text.cut('.')
  places = after_point else ""
  Fraction {
    numerator: try Nat.parse_decimal(whole + places),
    denominator: power_of_ten(places.size),
  }
}

// Reads a number such as 2/3 or 2 2/3, given what's on each side of its slash.
fn read_quotient(above: Str, below: Str) -> Fraction? {
  denominator = try Nat.parse_decimal(below)
  if denominator.is_zero() { return none }

  (first, second) = above.cut(' ')
  var numerator = try Nat.parse_decimal(first)
  if second is some(rest) {
    numerator = numerator.mul(denominator).add(try Nat.parse_decimal(rest))
  }

  Fraction { numerator, denominator }
}

pub Fraction is Shown {
  // Prints the exact value as a mixed number, such as 4, 2/3 or 2 2/3.
  fn text(self) -> Text {
    split = @numerator.div_rem(@denominator) else panic("a denominator isn't zero")
    if split.remainder.is_zero() { return "{split.quotient}" }

    common = split.remainder.gcd(@denominator)
    rest = "{quotient(split.remainder, common)}/{quotient(@denominator, common)}"
    if split.quotient.is_zero() { rest } else { "{split.quotient} {rest}" }
  }
}

pub Fraction is FromText {
  is_number = true
  misfit = "must be a number that isn't negative, such as 4, 4.5, 2/3 or 2 2/3"

  fn read(text: Str) -> Fraction? {
    (above, after_slash) = text.cut('/')
    if after_slash is some(below) { read_quotient(above, below) } else { read_decimal(text) }
  }
}

// Divides, and drops any remainder.
fn quotient(dividend: Nat, divisor: Nat) -> Nat {
  require not divisor.is_zero()

  (dividend.div_rem(divisor) else panic("the divisor isn't zero")).quotient
}
