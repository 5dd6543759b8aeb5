import random { Rng }

// It's (whole ± √square) / divisor, where the square's sign says which.
fn position(whole: i128, square: i128, divisor: i128) -> Position {
  root = Root { sign: Int(square.sign()), radius: 1, length_squared: square.abs(), offset: 0 }
  Position(whole, divisor, root)
}

fn are_equal(a: Position, b: Position) -> Bool { not a.is_before(b) and not b.is_before(a) }

test "positions are equal however they're written" {
  expect are_equal(position(1, 2, 1), position(3, 18, 3))
  expect are_equal(position(5, -9, 4), Position(1, 2))
  expect are_equal(position(-3, 9, 7), position(2, -4, 1))
  expect are_equal(position(-1, -4, 1), position(-10, 16, 2))
}

test "positions that no float could tell apart are in order" {
  huge: i128 = 1_000_000_000_000_000_000
  expect Position(huge * huge - 1, huge * huge).is_before(Position(1, 1))
  expect position(0, huge * huge - 1, huge).is_before(Position(1, 1))
  expect Position(1, 1).is_before(position(0, huge * huge + 1, huge))
  expect position(huge, -2, huge).is_before(position(huge, -1, huge))
  expect position(-huge, 2, 1).is_before(position(-huge - 1, 6, 1))
}

// Two of these that differ do so by far more than a float's error.
fn small_position(edit rng: Rng) -> Position {
  position(rng.between(-5, 5), rng.between(-9, 9), rng.between(1, 3))
}

test "the exact comparison agrees with floats, on small numbers" (seed: u64) {
  var rng = random.new(seed)
  for _ in 0..50 {
    (a, b) = (small_position(edit rng), small_position(edit rng))
    apart = a.estimate - b.estimate
    expect a.compare_exactly(b) == if apart < -1e-9 { -1 } else if apart > 1e-9 { 1 } else { 0 }
  }
}

test "an estimate never misleads, even where a root nearly cancels" (seed: u64) {
  var rng = random.new(seed)
  for _ in 0..50 {
    (radius, length) = (1 + rng.below(1 << rng.below(60)), 1 + rng.below(1 << rng.below(60)))
    most = i128(radius) * length
    offset = most - rng.below(1 << rng.below(60)) % most
    root = Root { sign: 1, radius, length_squared: i128(length) * length, offset }
    size = root.signed_square().magnitude.sqrt().to_integer().to_i128() else panic("too large")
    (whole, divisor) = (i128(rng.between(-9, 9)) * rng.below(1 << rng.below(60)), length)

    between = Position(whole, divisor, root)
    expect not between.is_before(Position(whole + size, divisor))
    expect between.is_before(Position(whole + size + 1, divisor))
  }
}

test "two positions may be just the radius apart" {
  (first, second) = (Position(1, 10), Position(3, 6))
  expect first.is_close_to(second, 4, 100) and second.is_close_to(first, 4, 100)
  expect not first.is_close_to(second, 4, 101)
}
