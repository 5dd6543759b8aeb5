// Makes the random maps and streams that the tests run.

import math { tau }
import random { Rng }
import ../core/geometry { max_coordinate }
import ./harness { Step, huge_scale }
import ./model { Line, Lot, Spot }

pub fn plus(a: Spot, b: Spot) -> Spot { (a.0 + b.0, a.1 + b.1) }
pub fn times(spot: Spot, factor: Int) -> Spot { (spot.0 * factor, spot.1 * factor) }

fn rounded(x: F64, y: F64) -> Spot {
  (x.round().to_int() else panic("far"), y.round().to_int() else panic("far"))
}

// Returns the spot that's so far along the line, and so far to its left, rounded.
pub fn spot_beside(line: Line, ahead: F64, aside: F64) -> Spot {
  (dx, dy) = (F64(line.1.0 - line.0.0), F64(line.1.1 - line.0.1))
  length = dx.hypot(dy)
  plus(line.0, rounded((dx * ahead - dy * aside) / length, (dy * ahead + dx * aside) / length))
}

pub fn from_west(lots: [Lot]) -> List<Lot> { lots.sorted_by(lot => lot.west()) }

// The ring may well cross itself.
fn random_ring(edit rng: Rng, x: Int, y: Int) -> List<Spot> {
  (east, north) = (x + rng.between(1, 4), y + rng.between(1, 4))
  var ring: List<Spot> = match rng.below(8) {
    0..=2 => [(x, y), (east, y), (east, north), (x, north)]
    3 => [(x, y), (east, y), (east, north)]
    4 => skyline(edit rng, x, y)
    5 => [(x - 9, y), (x + 9, y - rng.below(2)), (x + 9, north), (x - 9, north + rng.below(2))]
    else => List.filled_by(rng.between(3, 6), _ => (x + rng.below(5), y + rng.below(5)))
  }

  if rng.chance(0.5) { ring.reverse() }
  ring.rotate_left(rng.below(ring.size))
  ring
}

// This has enough edges to need a tree.
fn skyline(edit rng: Rng, x: Int, y: Int) -> List<Spot> {
  var ring: List<Spot> = [(x + 8, y), (x, y)]
  for left in x..x + 8 {
    top = y + rng.between(1, 4)
    ring.extend([(left, top), (left + 1, top)])
  }

  ring
}

// Returns a crowded map, in the order to push it. Some of its lots aren't valid.
pub fn random_map(edit rng: Rng) -> List<Lot> {
  (spread, shear) = (rng.between(2, 12), rng.between(-1, 1))
  var lots = List<Lot>()
  for number in 0..rng.between(2, 9) {
    (x, y) = (rng.below(spread), rng.below(5))
    var rings = [random_ring(edit rng, x, y)].list()
    if rng.chance(0.3) {
      rings.push(random_ring(edit rng, x + rng.below(3), y + rng.below(3)))
    }

    if rng.chance(0.2) {
      rings.push([(x - 1, y - 1), (x + 8, y - 1), (x + 8, y + 6), (x - 1, y + 6)])
    }

    sheared = rings.map(ring => ring.map(((east, north)) => (east + shear * north, north)))
    lots.push(Lot { id: number - 3, rings: sheared })
  }

  from_west(lots)
}

// Returns rows of lots that fit together until they're turned and rounded, and a few that stray.
pub fn rounded_map(edit rng: Rng) -> List<Lot> {
  var shapes = List<List<List<Spot>>>(), south = -18
  while south < 6 {
    north = south + rng.between(2, 12)
    var west = -18
    while west < 12 {
      east = min(west + rng.between(2, 36), 18)
      extra = (rng.between(west, east), north)
      var rings =
        [[(west, south), (east, south), (east, north), extra, (west, north)].list()].list()
      if rng.chance(0.1) {
        rings.push([extra, (extra.0 - 1, north - 2), (extra.0 + 1, north - 2)])
      }

      if rng.chance(0.8) { shapes.push(rings) }
      west = east
    }

    south = north
  }

  for _ in 0..rng.below(3) {
    (x, y) = (rng.between(-12, 12), rng.between(-12, 12))
    shapes.push([random_ring(edit rng, x, y)])
  }

  angle = if rng.chance(0.3) { 0.0 } else { rng.float() * 7.0 }
  error = rng.below(3)
  var lots = List<Lot>()
  for id, shape in shapes {
    rings = shape.map(ring => ring.map(spot => surveyed(edit rng, spot, angle, error)))
    lots.push(Lot { id, rings })
  }

  from_west(lots)
}

fn surveyed(edit rng: Rng, spot: Spot, angle: F64, error: Int) -> Spot {
  (x, y) = (F64(spot.0), F64(spot.1))
  nearest = rounded(x * angle.cos() - y * angle.sin(), x * angle.sin() + y * angle.cos())
  slip = if rng.chance(0.3) { error } else { 0 }
  plus(nearest, (rng.between(-slip, slip), rng.between(-slip, slip)))
}

// Returns a plot that's recorded twice, so that each outline keeps near the other. It may be round
// or toothed, or one record may be a field with a slit beside each edge of the other. Either may
// have a neighbor all around it, which is retired first. Nothing is over 11 slacks from the origin.
pub fn doubled_plot(edit rng: Rng, slack: Int) -> List<Lot> {
  radius = F64(slack) * (2.0 + 6.0 * rng.float())
  frame = square(10 * slack)
  var records = List<List<List<Spot>>>()
  if rng.chance(0.3) {
    ring = ring_around(edit rng, rng.between(3, 6), radius, tooth: 0.0)
    records.push([ring])
    records.push(
      [frame].list()
        + List.filled_by(ring.size, at => slit_beside(ring[at], ring[(at + 1) % ring.size], slack))
    )
  } else {
    corners = rng.between(5, 24)
    tooth = if rng.chance(0.3) { F64(slack) * rng.float() } else { 0.0 }
    for _ in 0..2 {
      records.push([ring_around(edit rng, corners, radius, tooth)])
    }
  }

  var lots = List<Lot>()
  for id, rings in records {
    var lot = Lot { id, rings }
    if rings.size == 1 and rng.chance(0.3) {
      lots.push(Lot { id: 2 + id, rings: [frame, rings[0]] })
      lot.rings.push([(11 * slack, id), (10 * slack, 9 + id), (11 * slack, 9 + id)])
    }

    lots.push(lot)
  }

  from_west(lots.filter(lot => lot.is_valid()))
}

fn square(half: Int) -> List<Spot> { [(-half, -half), (half, -half), (half, half), (-half, half)] }

// It runs counterclockwise, and every other corner stands out by the tooth.
fn ring_around(edit rng: Rng, corners: Size, radius: F64, tooth: F64) -> List<Spot> {
  start = rng.float() * tau
  List.filled_by(corners, at => {
    (angle, reach) = (start + tau * F64(at) / F64(corners), radius + tooth * F64(at % 2))
    rounded(reach * angle.cos(), reach * angle.sin())
  })
}

// Returns a thin triangle on the line's right.
fn slit_beside(from: Spot, to: Spot, slack: Int) -> List<Spot> {
  (x, y) = (F64(to.0 - from.0), F64(to.1 - from.1))
  [(0.02, 0.6), (0.98, 0.6), (0.5, 0.1)].list().map(((ahead, aside)) => {
    out = aside * F64(slack) / x.hypot(y)
    rounded(F64(from.0) + ahead * x + out * y, F64(from.1) + ahead * y - out * x)
  })
}

// Returns a jagged line from south to north, whose steps may be much shorter than the tolerance.
pub fn random_tear(edit rng: Rng) -> List<Spot> {
  (max_step, is_staircase) = (rng.between(1, 6), rng.chance(0.5))
  var tear: List<Spot> = [(0, 0)], (x, y) = (0, 0)
  while y < 16 {
    y += rng.between(1, max_step)
    if is_staircase { tear.push((x, y)) }
    x = (x + rng.between(if is_staircase { 0 } else { -max_step }, max_step)).clamp(-16, 16)
    tear.push((x, y))
  }

  tear.push((x, y + 1))
  tear
}

// Returns the lot that lies between the tear and the given x.
pub fn beside(tear: [Spot], x: Int, id: Int) -> Lot {
  Lot { id, rings: [tear + [(x, tear[tear.size - 1].1), (x, tear[0].1)]] }
}

// Returns a triangle near the tear. No step of a tear is parallel to one of its sides.
pub fn stray(edit rng: Rng, tear: [Spot], id: Int) -> Lot {
  corner = plus(tear[rng.below(tear.size)], (rng.between(-4, 4), rng.between(-4, 4)))
  way = if rng.chance(0.5) { 1 } else { -1 }
  Lot { id, rings: [[corner, plus(corner, (7 * way, way)), plus(corner, (-way, 8 * way))]] }
}

// Returns a line from south to north, with long reaches. Many are upright or diagonal.
pub fn random_river(edit rng: Rng) -> List<Spot> {
  var river: List<Spot> = [(0, 0)], (x, y) = (0, 0)
  for _ in 0..12 {
    length = rng.between(15, 40)
    x += if rng.chance(0.7) { rng.between(-1, 1) * length } else { rng.between(-length, length) }
    y += length
    river.push((x, y))
  }

  river
}

// Blocks are laid on a grid of cells, turned so that no edge is level or upright. Each cell is 5
// wide.
pub const grid_size = 8

pub fn turned(column: Int, row: Int) -> Spot { (4 * column - 3 * row, 3 * column + 4 * row) }

pub data Block { id: Int, west: Int, south: Int, east: Int, north: Int }

pub fn Block.lot(self) -> Lot {
  corners = [(@west, @south), (@east, @south), (@east, @north), (@west, @north)]
  Lot { id: @id, rings: [corners.map(((column, row)) => turned(column, row))] }
}

pub fn random_blocks(edit rng: Rng) -> List<Block> {
  var blocks = List<Block>()
  for id in 0..16 {
    (west, south) = (rng.below(grid_size), rng.below(grid_size))
    (east, north) = (west + rng.between(1, 4), south + rng.between(1, 4))
    if blocks.all(other => {
      east <= other.west or other.east <= west or north <= other.south or other.north <= south
    }) {
      blocks.push(Block { id, west, south, east, north })
    }
  }

  blocks
}

// Returns a field that's wholly divided into lots, in rows. Many are thin or come to a sharp tip,
// and many have a needless corner.
pub fn exact_map(edit rng: Rng) -> List<Lot> {
  var lots = List<Lot>(), south = 0
  lean = rng.between(-1, 1)
  while south < 12 {
    north = south + rng.between(1, 8)
    var (low, high) = (0, 0)  // Where the next lot begins, on the row's south and north lines.
    while low < 40 or high < 40 {
      widths = [0, 1, 2, 9, 20, 30]
      next_low = min(low + widths[rng.below(6)], 40)
      next_high = min(high + widths[rng.below(6)], 40)
      if (next_low, next_high) == (low, high) { continue }

      ring = [
        (low, south),
        (rng.between(low, next_low), south),
        (next_low, south),
        (next_high, north),
        (high, north),
      ]

      lots.push(Lot { id: lots.size, rings: [ring.list().map(((x, y)) => (x, y + lean * x))] })
      (low, high) = (next_low, next_high)
    }

    south = north
  }

  from_west(lots)
}

// Sends some lots late, and gives some the id of another, which may or may not be retired by then.
pub fn jumbled(edit rng: Rng, take lots: List<Lot>) -> List<Lot> {
  for at in 1..lots.size {
    if rng.chance(0.3) { lots[at].id = lots[rng.below(at)].id }
    if rng.chance(0.2) { lots.swap(at, rng.below(at)) }
  }

  lots
}

// Puts outdated outlines among the lots. Most are taken back, and some retire lots before that.
pub fn with_take_backs(edit rng: Rng, lots: [Lot]) -> List<Step> {
  var steps = List<Step>()
  for lot in lots {
    while rng.chance(0.4) {
      room = max_coordinate / huge_scale - lot.east()
      east = min(rng.below(if rng.chance(0.3) { 12 } else { 2 }), room)
      north = rng.between(-1, 1)
      rings = lot.rings.map(ring => ring.map(((x, y)) => (x + east, y + north)))
      other = lots[rng.below(lots.size)]
      id = if rng.chance(0.8) { lot.id } else { other.id }
      steps.push(:push(Lot { id, rings }))
      if rng.chance(0.1) { steps.push(:push(other)) }
      if rng.chance(0.2) { steps.push(:take_back(other.id)) }
      steps.push(:take_back(id))
    }

    steps.push(:push(lot))
    if rng.chance(0.1) { steps.push(:take_back(lot.id)) }
  }

  steps
}
