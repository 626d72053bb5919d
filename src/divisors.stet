// Facts about common divisors, for the proofs in beats.stet.

// Dividing by the greatest common divisor leaves a fraction in its lowest terms.
pub proof fn reduces_fully(top: Int, bottom: Int) {
  require 0 <= top <= Int.max_value(), 0 < bottom <= Int.max_value()

  spec common = top.gcd(bottom)
  claim (top / common).gcd(bottom / common) == 1

  left_over = (top / common).gcd(bottom / common)
  prove common % (common * left_over) == 0
}

// No common multiple of `a` and `b` is less than their product over their greatest common divisor.
pub proof fn is_least_multiple(a: Int, b: Int, multiple: Int) {
  require 0 < a <= Int.max_value(), 0 < b <= Int.max_value()
  require multiple > 0, multiple % a == 0, multiple % b == 0

  claim a * (b / b.gcd(a)) <= multiple

  cofactors_are_large(b, a, multiple / b, multiple / a)
}

// This follows Euclid's algorithm, which takes the smaller number from the larger.
proof fn cofactors_are_large(a: Int, b: Int, x: Int, y: Int) {
  require 0 < a <= Int.max_value(), 0 < b <= Int.max_value(), x > 0, y > 0, a * x == b * y
  decreases a + b

  claim x * a.gcd(b) >= b and y * a.gcd(b) >= a

  if a > b {
    cofactors_are_large(a - b, b, x, y - x)
  } else if a < b {
    cofactors_are_large(a, b - a, x - y, y)
    prove a.gcd(b) == b.gcd(a) and a.gcd(b - a) == (b - a).gcd(a)
  }
}
