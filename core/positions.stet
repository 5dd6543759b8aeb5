// Exact positions along a piece, as fractions of the way from its start to its end. The place where
// a piece comes within some distance of an edge is seldom rational, so a position may have a root.

must only panic explicitly

import big { Integer }
import ./distances { Radius }

// The square root of radius² × length_squared - offset², times the sign.
pub data Root { sign: Sign, radius: Radius, length_squared: i128, offset: i128 }

type Sign = Int where -1 <= it <= 1

const no_root = Root { sign: 0, radius: 0, length_squared: 0, offset: 0 }

// It's (whole + root) / divisor, which is no further than `error` from `estimate`.
pub type Position {
  pub readonly whole: i128,
  root: Root,
  pub readonly divisor: i128,
  estimate: F64,
  error: F64,
} where divisor > 0

pub fn Position.new(whole: i128, divisor: i128, root: Root = no_root) -> Position {
  require divisor > 0

  // Each step is out by about 1 in 10^16. Where the difference under the root is nearly 0, that
  // becomes 3 in 10^8 of the most that the root could be. Both have a wide margin here.
  most = F64(root.radius) * F64(root.length_squared).sqrt()
  square = most * most - F64(root.offset) * F64(root.offset)
  size = if square > 0.0 { square.sqrt() } else { 0.0 }
  estimate = (F64(whole) + F64(root.sign) * size) / F64(divisor)
  error = (1e-14 * F64(whole).abs() + 1e-6 * most) / F64(divisor)
  Position { whole, root, divisor, estimate, error }
}

// This is always exact. The estimates only settle it when they're too far apart to be wrong.
pub fn Position.is_before(self, other: Position) -> Bool {
  if (@estimate - other.estimate).abs() > @error + other.error { return @estimate < other.estimate }

  // Most close calls are of one place that two spans have in common, such as the end of the piece.
  is_same = @whole == other.whole and @root == other.root and @divisor == other.divisor
  not is_same and @compare_exactly(other) < 0
}

// Returns -1, 0 or 1. With the divisors cleared, that's how whole + our root compares to theirs.
fn Position.compare_exactly(self, other: Position) -> Int {
  whole = product(@whole, other.divisor).sub(product(other.whole, @divisor))
  ours = @root.signed_square().mul(product(other.divisor, other.divisor))
  theirs = other.root.signed_square().mul(product(@divisor, @divisor))

  sign = signed_square(whole).add(ours).sign()
  if sign != theirs.sign() {
    return if sign < theirs.sign() { -1 } else { 1 }
  }

  // The two have one sign, so compare their squares. They differ by rest + 2 × whole × our root.
  rest = whole.mul(whole).add(ours.abs()).sub(theirs.abs())
  sign * signed_square(rest).add(signed_square(whole).mul(ours).mul_int(4)).sign()
}

// A square that keeps its number's sign. Two of them add up to the sign that their numbers do.
fn signed_square(number: Integer) -> Integer { number.mul(number.abs()) }

fn Root.signed_square(self) -> Integer {
  product(i128(@radius) * @radius, @length_squared).sub(product(@offset, @offset)).mul_int(@sign)
}

fn product(a: i128, b: i128) -> Integer { Integer.from_i128(a).mul(Integer.from_i128(b)) }

// Returns true if the two are within the radius of each other, on a piece of the given length.
pub fn Position.is_close_to(self, other: Position, radius: Radius, length_squared: i128) -> Bool {
  require @root.sign == 0 and other.root.sign == 0

  apart = product(@whole, other.divisor).sub(product(other.whole, @divisor))
  allowed = product(@divisor, other.divisor).mul_int(radius)
  apart.mul(apart).mul(Integer.from_i128(length_squared)).compare(allowed.mul(allowed)) <= 0
}
