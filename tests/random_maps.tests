// Compares the library with the model, on maps that are small and crowded enough for corners and
// edges to coincide all the time.

import math { tau }
import random { Rng }
import ../core/geometry { max_coordinate }
import ../core/report { Retired }
import ./harness { Step, huge_scale, in_retiring_order, pushes, run, run_steps }
import ./model { Lot, Spot, Verdict, judge_all, zoom }
import ./slack_model { all_seams, seam_neighbors }

const maps_per_seed = 4

pub fn from_west(lots: [Lot]) -> List<Lot> { lots.sorted_by(lot => lot.west()) }

// The ring may well cross itself.
fn random_ring(edit rng: Rng, x: Int, y: Int) -> List<Spot> {
  (east, north) = (x + rng.between(1, 4), y + rng.between(1, 4))
  var ring: List<Spot> = match rng.below(8) {
    0..=2 => [(x, y), (east, y), (east, north), (x, north)]
    3 => [(x, y), (east, y), (east, north)]
    4 => skyline(edit rng, x, y)
    5 => [(x - 9, y), (x + 9, y - rng.below(2)), (x + 9, north), (x - 9, north + rng.below(2))]
    else => List.filled_by(rng.between(3, 6), _ => (x + rng.below(5), y + rng.below(5)))
  }

  if rng.chance(0.5) { ring.reverse() }
  ring.rotate_left(rng.below(ring.size))
  ring
}

// This has enough edges to need a tree.
fn skyline(edit rng: Rng, x: Int, y: Int) -> List<Spot> {
  var ring: List<Spot> = [(x + 8, y), (x, y)]
  for left in x..x + 8 {
    top = y + rng.between(1, 4)
    ring.extend([(left, top), (left + 1, top)])
  }

  ring
}

// Returns the lots in the order to push them. Some aren't valid.
pub fn random_map(edit rng: Rng) -> List<Lot> {
  (spread, shear) = (rng.between(2, 12), rng.between(-1, 1))
  var lots = List<Lot>()
  for number in 0..rng.between(2, 9) {
    (x, y) = (rng.below(spread), rng.below(5))
    var rings = [random_ring(edit rng, x, y)].list()
    if rng.chance(0.3) {
      rings.push(random_ring(edit rng, x + rng.below(3), y + rng.below(3)))
    }

    if rng.chance(0.2) {
      rings.push([(x - 1, y - 1), (x + 8, y - 1), (x + 8, y + 6), (x - 1, y + 6)])
    }

    sheared = rings.map(ring => ring.map(((east, north)) => (east + shear * north, north)))
    lots.push(Lot { id: number - 3, rings: sheared })
  }

  from_west(lots)
}

// Returns rows of lots that fit together until they're turned and rounded, and a few that stray.
pub fn rounded_map(edit rng: Rng) -> List<Lot> {
  var shapes = List<List<List<Spot>>>(), south = -18
  while south < 6 {
    north = south + rng.between(2, 12)
    var west = -18
    while west < 12 {
      east = min(west + rng.between(2, 36), 18)
      extra = (rng.between(west, east), north)
      var rings =
        [[(west, south), (east, south), (east, north), extra, (west, north)].list()].list()
      if rng.chance(0.1) {
        rings.push([extra, (extra.0 - 1, north - 2), (extra.0 + 1, north - 2)])
      }

      if rng.chance(0.8) { shapes.push(rings) }
      west = east
    }

    south = north
  }

  for _ in 0..rng.below(3) {
    (x, y) = (rng.between(-12, 12), rng.between(-12, 12))
    shapes.push([random_ring(edit rng, x, y)])
  }

  angle = if rng.chance(0.3) { 0.0 } else { rng.float() * 7.0 }
  error = rng.below(3)
  var lots = List<Lot>()
  for id, shape in shapes {
    rings = shape.map(ring => ring.map(spot => surveyed(edit rng, spot, angle, error)))
    lots.push(Lot { id, rings })
  }

  from_west(lots)
}

fn surveyed(edit rng: Rng, spot: Spot, angle: F64, error: Int) -> Spot {
  (x, y) = (F64(spot.0), F64(spot.1))
  turned = [x * angle.cos() - y * angle.sin(), x * angle.sin() + y * angle.cos()]
  slip = if rng.chance(0.3) { error } else { 0 }
  whole = turned.map(each => (each.round().to_int() else panic("far")) + rng.between(-slip, slip))
  (whole[0], whole[1])
}

// Returns a plot that's recorded twice, so that each outline keeps near the other. It may be round
// or toothed, or one record may be a field with a slit beside each edge of the other. Either may
// have a neighbor all around it, which is retired first. Nothing is over 11 slacks from the origin.
pub fn doubled_plot(edit rng: Rng, slack: Int) -> List<Lot> {
  radius = F64(slack) * (2.0 + 6.0 * rng.float())
  frame = square(10 * slack)
  var records = List<List<List<Spot>>>()
  if rng.chance(0.3) {
    ring = ring_around(edit rng, rng.between(3, 6), radius, tooth: 0.0)
    records.push([ring])
    records.push(
      [frame].list()
        + List.filled_by(ring.size, at => slit_beside(ring[at], ring[(at + 1) % ring.size], slack))
    )
  } else {
    corners = rng.between(5, 24)
    tooth = if rng.chance(0.3) { F64(slack) * rng.float() } else { 0.0 }
    for _ in 0..2 {
      records.push([ring_around(edit rng, corners, radius, tooth)])
    }
  }

  var lots = List<Lot>()
  for id, rings in records {
    var lot = Lot { id, rings }
    if rings.size == 1 and rng.chance(0.3) {
      lots.push(Lot { id: 2 + id, rings: [frame, rings[0]] })
      lot.rings.push([(11 * slack, id), (10 * slack, 9 + id), (11 * slack, 9 + id)])
    }

    lots.push(lot)
  }

  from_west(lots.filter(lot => lot.is_valid()))
}

fn square(half: Int) -> List<Spot> { [(-half, -half), (half, -half), (half, half), (-half, half)] }

fn rounded(x: F64, y: F64) -> Spot {
  (x.round().to_int() else panic("far"), y.round().to_int() else panic("far"))
}

// It runs counterclockwise, and every other corner stands out by the tooth.
fn ring_around(edit rng: Rng, corners: Size, radius: F64, tooth: F64) -> List<Spot> {
  start = rng.float() * tau
  List.filled_by(corners, at => {
    (angle, reach) = (start + tau * F64(at) / F64(corners), radius + tooth * F64(at % 2))
    rounded(reach * angle.cos(), reach * angle.sin())
  })
}

// Returns a thin triangle on the line's right.
fn slit_beside(from: Spot, to: Spot, slack: Int) -> List<Spot> {
  (x, y) = (F64(to.0 - from.0), F64(to.1 - from.1))
  [(0.02, 0.6), (0.98, 0.6), (0.5, 0.1)].list().map(((ahead, aside)) => {
    out = aside * F64(slack) / x.hypot(y)
    rounded(F64(from.0) + ahead * x + out * y, F64(from.1) + ahead * y - out * x)
  })
}

// Sends some lots late, and gives some the id of another, which may or may not be retired by then.
fn jumbled(edit rng: Rng, take lots: List<Lot>) -> List<Lot> {
  for at in 1..lots.size {
    if rng.chance(0.3) { lots[at].id = lots[rng.below(at)].id }
    if rng.chance(0.2) { lots.swap(at, rng.below(at)) }
  }

  lots
}

// Puts outdated outlines among the lots. Most are taken back, and some retire lots before that.
fn with_take_backs(edit rng: Rng, lots: [Lot]) -> List<Step> {
  var steps = List<Step>()
  for lot in lots {
    while rng.chance(0.4) {
      room = max_coordinate / huge_scale - lot.east()
      east = min(rng.below(if rng.chance(0.3) { 12 } else { 2 }), room)
      north = rng.between(-1, 1)
      rings = lot.rings.map(ring => ring.map(((x, y)) => (x + east, y + north)))
      other = lots[rng.below(lots.size)]
      id = if rng.chance(0.8) { lot.id } else { other.id }
      steps.push(:push(Lot { id, rings }))
      if rng.chance(0.1) { steps.push(:push(other)) }
      if rng.chance(0.2) { steps.push(:take_back(other.id)) }
      steps.push(:take_back(id))
    }

    steps.push(:push(lot))
    if rng.chance(0.1) { steps.push(:take_back(lot.id)) }
  }

  steps
}

fn in_order(seams: [Verdict]) -> List<Verdict> {
  seams.sorted_by(seam => (seam.line, seam.left[0], seam.right[0]))
}

fn compare_with_model(steps: [Step], tolerance: Int, slack: Int = 0) {
  outcome = run_steps(steps, tolerance, slack)
  verdicts = judge_all(outcome.accepted, tolerance, slack)
  expect outcome.verdicts.sorted_by(verdict => verdict.line) == verdicts
  expect in_order(outcome.seams) == in_order(all_seams(outcome.accepted, slack))
  expect outcome.retired == in_retiring_order(outcome.accepted).map(lot => {
    neighbors = Set.of(lot.neighbors(verdicts) + seam_neighbors(lot, outcome.accepted, slack))
    Retired { id: lot.id, neighbors: neighbors.keys().sorted() }
  })

  huge = run_steps(steps, tolerance, slack, huge_scale)
  expect huge.verdicts.sorted_by(verdict => verdict.line) == verdicts
  expect in_order(huge.seams) == in_order(outcome.seams) and huge.retired == outcome.retired
}

test "the library agrees with the model, on tiny coordinates and on huge ones" (seed: u64) {
  set_time_limit(120s)
  var rng = random.new(seed)
  for _ in 0..maps_per_seed {
    lots = random_map(edit rng)
    compare_with_model(pushes(lots), tolerance: rng.below(5))
  }
}

test "it agrees with the model when parcels come late or repeat an id" (seed: u64) {
  set_time_limit(120s)
  var rng = random.new(seed)
  for _ in 0..maps_per_seed {
    lots = random_map(edit rng)
    stream = jumbled(edit rng, lots)
    compare_with_model(pushes(stream), tolerance: rng.below(3))
  }
}

test "it agrees with the model when there's slack, on crowded maps" (seed: u64) {
  set_time_limit(120s)
  var rng = random.new(seed)
  (lots, slack) = (random_map(edit rng), rng.between(1, 2))
  stream = if rng.chance(0.3) { jumbled(edit rng, lots) } else { lots }
  compare_with_model(pushes(stream), tolerance: slack + rng.below(3), slack)
}

test "it agrees with the model when there's slack, on maps that were rounded" (seed: u64) {
  set_time_limit(120s)
  var rng = random.new(seed)
  (lots, slack) = (rounded_map(edit rng), rng.between(1, 3))
  stream = if rng.chance(0.1) { jumbled(edit rng, lots) } else { lots }
  compare_with_model(pushes(stream), tolerance: slack + rng.below(3), slack)
}

// The model never sees a lot that was taken back, so any trace of one shows.
test "it agrees with the model when parcels are taken back, on crowded maps" (seed: u64) {
  set_time_limit(120s)
  var rng = random.new(seed)
  for _ in 0..maps_per_seed {
    (lots, slack) = (random_map(edit rng), rng.below(2))
    steps = with_take_backs(edit rng, lots)
    compare_with_model(steps, tolerance: slack + rng.below(3), slack)
  }
}

test "it agrees with the model when parcels are taken back, on maps that were rounded" (seed: u64) {
  set_time_limit(120s)
  var rng = random.new(seed)
  (lots, slack) = (rounded_map(edit rng), rng.between(1, 3))
  steps = with_take_backs(edit rng, lots)
  compare_with_model(steps, tolerance: slack + rng.below(3), slack)
}

// This asks about the land itself, and not about the rules for pieces.
test "two parcels that claim the same spot are named together in a conflict" (seed: u64) {
  set_time_limit(120s)
  var rng = random.new(seed)
  lots = random_map(edit rng).filter(lot => lot.is_valid())
  outcome = run(lots, 0)
  for _ in 0..100 {
    spot = (rng.below(12) * zoom + 31_416, rng.below(9) * zoom + 27_183)
    claimants = lots.filter(lot => lot.covers(spot)).map(lot => lot.id)
    for at in 1..claimants.size { expect outcome.has_dispute(claimants[at - 1], claimants[at]) }
  }
}

test "it agrees with the model on plots that are recorded twice" (seed: u64) {
  set_time_limit(120s)
  var rng = random.new(seed)
  slack = rng.between(1, 3)
  lots = doubled_plot(edit rng, slack)
  compare_with_model(pushes(lots), tolerance: slack + rng.below(3), slack)
}
