// A common denominator for an evaluation. With one, every amount is a whole number of parts, so
// amounts can be added and compared as integers.
import big { Nat }
import ./fraction { Fraction }

pub data Scale { parts_per_credit: Nat } where not parts_per_credit.is_zero()

// The least common denominator of these amounts.
pub fn Scale.fitting(amounts: [Fraction]) -> Scale {
  var parts_per_credit = Nat.from_u64(1)
  for amount in amounts {
    missing = amount.denominator.div_rem(amount.denominator.gcd(parts_per_credit))
      else panic("a divisor of a denominator isn't zero")
    parts_per_credit = parts_per_credit.mul(missing.quotient)
  }

  Scale { parts_per_credit }
}

pub spec fn Scale.is_exactly(self, parts: Nat, amount: Fraction) -> Bool {
  parts.value() * amount.denominator.value() == amount.numerator.value() * @parts_per_credit.value()
}

// Returns none if the amount isn't a whole number of parts.
pub fn Scale.parts(self, amount: Fraction) -> Nat? {
  claim if result is some(parts) { @is_exactly(parts, amount) }

  split = amount.numerator.mul(@parts_per_credit).div_rem(amount.denominator)
    else panic("a denominator isn't zero")
  if split.remainder.is_zero() { split.quotient } else { none }
}

pub fn Scale.credits(self, parts: Nat) -> Fraction {
  claim @is_exactly(parts, result)

  Fraction { numerator: parts, denominator: @parts_per_credit }
}

pub proof fn keeps_order(
  scale: Scale,
  low: Fraction,
  low_parts: Nat,
  high: Fraction,
  high_parts: Nat,
) {
  require scale.is_exactly(low_parts, low), scale.is_exactly(high_parts, high)
  require low.is_less_than(high)
  claim low_parts.value() < high_parts.value()

  spec size = scale.parts_per_credit.value()
  multiplying_keeps_order(
    low.numerator.value() * high.denominator.value(),
    high.numerator.value() * low.denominator.value(),
    size,
  )
}

proof fn multiplying_keeps_order(a: Int, b: Int, factor: Int) {
  require factor > 0
  claim (a < b) == (a * factor < b * factor)
}
