// Compares the library with the model, on maps that are small and crowded enough for corners and
// edges to coincide all the time.

import math { tau }
import random { Rng }
import ../stitcher { Stitcher }
import ../core/geometry { Segment, max_coordinate }
import ../core/refusal { Corner }
import ../core/report { Report, Retired }
import ./model { Line, Lot, Spot, Verdict, judge_all, zoom }
import ./slack_model { all_seams, seam_neighbors }

const maps_per_seed = 4
const huge_scale = 30_000_000_000_000_001

// The ring may well cross itself.
fn random_ring(edit rng: Rng, x: Int, y: Int) -> List<Spot> {
  (east, north) = (x + rng.between(1, 4), y + rng.between(1, 4))
  var ring: List<Spot> = match rng.below(8) {
    0..=2 => [(x, y), (east, y), (east, north), (x, north)]
    3 => [(x, y), (east, y), (east, north)]
    4 => skyline(edit rng, x, y)
    5 => [(x - 9, y), (x + 9, y - rng.below(2)), (x + 9, north), (x - 9, north + rng.below(2))]
    else => List.filled_by(rng.between(3, 6), _ => (x + rng.below(5), y + rng.below(5)))
  }

  if rng.chance(0.5) { ring.reverse() }
  ring.rotate_left(rng.below(ring.size))
  ring
}

// This has enough edges to need a tree.
fn skyline(edit rng: Rng, x: Int, y: Int) -> List<Spot> {
  var ring: List<Spot> = [(x + 8, y), (x, y)]
  for left in x..x + 8 {
    top = y + rng.between(1, 4)
    ring.extend([(left, top), (left + 1, top)])
  }

  ring
}

// Returns the lots in the order to push them. Some aren't valid.
pub fn random_map(edit rng: Rng) -> List<Lot> {
  (spread, shear) = (rng.between(2, 12), rng.between(-1, 1))
  var lots = List<Lot>()
  for number in 0..rng.between(2, 9) {
    (x, y) = (rng.below(spread), rng.below(5))
    var rings = [random_ring(edit rng, x, y)].list()
    if rng.chance(0.3) {
      rings.push(random_ring(edit rng, x + rng.below(3), y + rng.below(3)))
    }

    if rng.chance(0.2) {
      rings.push([(x - 1, y - 1), (x + 8, y - 1), (x + 8, y + 6), (x - 1, y + 6)])
    }

    sheared = rings.map(ring => ring.map(((east, north)) => (east + shear * north, north)))
    lots.push(Lot { id: number - 3, rings: sheared })
  }

  lots.sorted_by(lot => lot.west())
}

// Returns rows of lots that fit together until they're turned and rounded, and a few that stray.
pub fn rounded_map(edit rng: Rng) -> List<Lot> {
  var shapes = List<List<List<Spot>>>(), south = -18
  while south < 6 {
    north = south + rng.between(2, 12)
    var west = -18
    while west < 12 {
      east = min(west + rng.between(2, 36), 18)
      extra = (rng.between(west, east), north)
      var rings =
        [[(west, south), (east, south), (east, north), extra, (west, north)].list()].list()
      if rng.chance(0.1) {
        rings.push([extra, (extra.0 - 1, north - 2), (extra.0 + 1, north - 2)])
      }

      if rng.chance(0.8) { shapes.push(rings) }
      west = east
    }

    south = north
  }

  for _ in 0..rng.below(3) {
    (x, y) = (rng.between(-12, 12), rng.between(-12, 12))
    shapes.push([random_ring(edit rng, x, y)])
  }

  angle = if rng.chance(0.3) { 0.0 } else { rng.float() * 7.0 }
  error = rng.below(3)
  var lots = List<Lot>()
  for id, shape in shapes {
    rings = shape.map(ring => ring.map(spot => surveyed(edit rng, spot, angle, error)))
    lots.push(Lot { id, rings })
  }

  lots.sorted_by(lot => lot.west())
}

fn surveyed(edit rng: Rng, spot: Spot, angle: F64, error: Int) -> Spot {
  (x, y) = (F64(spot.0), F64(spot.1))
  turned = [x * angle.cos() - y * angle.sin(), x * angle.sin() + y * angle.cos()]
  slip = if rng.chance(0.3) { error } else { 0 }
  whole = turned.map(each => (each.round().to_int() else panic("far")) + rng.between(-slip, slip))
  (whole[0], whole[1])
}

// Returns a plot that's recorded twice, so that each outline keeps near the other. It may be round
// or toothed, or one record may be a field with a slit beside each edge of the other. Either may
// have a neighbor all around it, which is retired first. Nothing is over 11 slacks from the origin.
pub fn doubled_plot(edit rng: Rng, slack: Int) -> List<Lot> {
  radius = F64(slack) * (2.0 + 6.0 * rng.float())
  frame = square(10 * slack)
  var records = List<List<List<Spot>>>()
  if rng.chance(0.3) {
    ring = ring_around(edit rng, rng.between(3, 6), radius, tooth: 0.0)
    records.push([ring])
    records.push(
      [frame].list()
        + List.filled_by(ring.size, at => slit_beside(ring[at], ring[(at + 1) % ring.size], slack))
    )
  } else {
    corners = rng.between(5, 24)
    tooth = if rng.chance(0.3) { F64(slack) * rng.float() } else { 0.0 }
    for _ in 0..2 {
      records.push([ring_around(edit rng, corners, radius, tooth)])
    }
  }

  var lots = List<Lot>()
  for id, rings in records {
    var lot = Lot { id, rings }
    if rings.size == 1 and rng.chance(0.3) {
      lots.push(Lot { id: 2 + id, rings: [frame, rings[0]] })
      lot.rings.push([(11 * slack, id), (10 * slack, 9 + id), (11 * slack, 9 + id)])
    }

    lots.push(lot)
  }

  lots.filter(lot => lot.is_valid()).sorted_by(lot => lot.west())
}

fn square(half: Int) -> List<Spot> { [(-half, -half), (half, -half), (half, half), (-half, half)] }

fn rounded(x: F64, y: F64) -> Spot {
  (x.round().to_int() else panic("far"), y.round().to_int() else panic("far"))
}

// It runs counterclockwise, and every other corner stands out by the tooth.
fn ring_around(edit rng: Rng, corners: Size, radius: F64, tooth: F64) -> List<Spot> {
  start = rng.float() * tau
  List.filled_by(corners, at => {
    (angle, reach) = (start + tau * F64(at) / F64(corners), radius + tooth * F64(at % 2))
    rounded(reach * angle.cos(), reach * angle.sin())
  })
}

// Returns a thin triangle on the line's right.
fn slit_beside(from: Spot, to: Spot, slack: Int) -> List<Spot> {
  (x, y) = (F64(to.0 - from.0), F64(to.1 - from.1))
  [(0.02, 0.6), (0.98, 0.6), (0.5, 0.1)].list().map(((ahead, aside)) => {
    out = aside * F64(slack) / x.hypot(y)
    rounded(F64(from.0) + ahead * x + out * y, F64(from.1) + ahead * y - out * x)
  })
}

// Sends some lots late, and gives some the id of another, which may or may not be retired by then.
fn jumbled(edit rng: Rng, take lots: List<Lot>) -> List<Lot> {
  for at in 1..lots.size {
    if rng.chance(0.3) { lots[at].id = lots[rng.below(at)].id }
    if rng.chance(0.2) { lots.swap(at, rng.below(at)) }
  }

  lots
}

type Step = push(Lot) | take_back(Int)

fn pushes(lots: [Lot]) -> List<Step> { lots.map(lot => Step.push(lot)) }

// Puts outdated outlines among the lots. Most are taken back, and some retire lots before that.
fn with_take_backs(edit rng: Rng, lots: [Lot]) -> List<Step> {
  var steps = List<Step>()
  for lot in lots {
    while rng.chance(0.4) {
      room = max_coordinate / huge_scale - lot.east()
      east = min(rng.below(if rng.chance(0.3) { 12 } else { 2 }), room)
      north = rng.between(-1, 1)
      rings = lot.rings.map(ring => ring.map(((x, y)) => (x + east, y + north)))
      other = lots[rng.below(lots.size)]
      id = if rng.chance(0.8) { lot.id } else { other.id }
      steps.push(:push(Lot { id, rings }))
      if rng.chance(0.1) { steps.push(:push(other)) }
      if rng.chance(0.2) { steps.push(:take_back(other.id)) }
      steps.push(:take_back(id))
    }

    steps.push(:push(lot))
    if rng.chance(0.1) { steps.push(:take_back(lot.id)) }
  }

  steps
}

// What the library said, in the model's terms.
pub data Outcome {
  accepted: List<Lot> = [],  // This leaves out those that were taken back.
  verdicts: List<Verdict> = [],
  seams: List<Verdict> = [],
  retired: List<Retired> = [],
}

// The lots are those that were active before the call, of which `leaving` have to be retired now.
fn Outcome.add(edit self, report: Report, scale: Int, active: [Lot], leaving: [Lot]) {
  first = @verdicts.size
  for each in report.boundaries {
    line = shrunk(each.piece, scale)
    @verdicts.push(Verdict {
      line,
      kind: "boundary",
      left: [each.left],
      right: [each.right],
      others: [],
    })
  }

  for each in report.conflicts {
    line = shrunk(each.piece, scale)
    @verdicts.push(Verdict {
      line,
      kind: each.kind.name,
      left: each.left,
      right: each.right,
      others: each.others,
      facing: each.facing,
    })
  }

  seams = report.seams.map(each => Verdict {
    line: shrunk(each.segment, scale),
    kind: "seam",
    left: [each.left],
    right: [each.right],
    others: [],
  })

  @seams.extend(seams)

  // No piece or seam comes after its parcel's retirement.
  for verdict in @verdicts[first..] + seams {
    expect (verdict.left + verdict.right).all(id => active.any(lot => lot.id == id))
  }

  expect report.retired.map(parcel => parcel.id) == in_retiring_order(leaving).map(lot => lot.id)
  @retired.extend(report.retired)
}

fn in_retiring_order(lots: [Lot]) -> List<Lot> { lots.sorted_by(lot => (lot.east(), lot.id)) }

fn shrunk(piece: Segment, scale: Int) -> Line {
  expect [piece.from.x, piece.from.y, piece.to.x, piece.to.y].all(number => number % scale == 0)
  ((piece.from.x / scale, piece.from.y / scale), (piece.to.x / scale, piece.to.y / scale))
}

pub fn run(lots: [Lot], tolerance: Int, scale: Int, slack: Int = 0) -> Outcome {
  run_steps(pushes(lots), tolerance, scale, slack)
}

// Takes the steps at some scale, and checks which are refused and why, and when each lot is
// retired.
fn run_steps(steps: [Step], tolerance: Int, scale: Int, slack: Int) -> Outcome {
  var stitcher = Stitcher(tolerance * scale, slack * scale) else panic("bad limits")
  var outcome = Outcome {}, active = List<Lot>(), retired = List<Lot>(), last_id: Int? = none
  for step in steps {
    match step {
      :push(lot) => {
        front = outcome.accepted.last()?.west() else lot.west()
        is_repeat = active.any(other => other.id == lot.id)
        reach = retired.map(other => other.east() + tolerance).max()
        is_near = reach is some(x) and lot.west() <= x
        rings = lot.rings.map(ring => ring.map(((x, y)) => Corner { x: x * scale, y: y * scale }))
        report = stitcher.push(lot.id, rings) catch refusal {
          expect match refusal {
            :out_of_order(x) => lot.west() < front and x == front * scale
            :duplicate_id => is_repeat
            :too_few_corners | :self_intersecting(_) => not lot.is_valid()
            :near_retired(x) => is_near and lot.west() >= front and reach == (x - 1) / scale
            :out_of_range(_) | :nothing_to_take_back | :not_the_last(_) => false
          }

          continue
        }

        expect lot.is_valid() and lot.west() >= front and not is_repeat and not is_near
        leaving = active.filter(other => other.east() + tolerance < lot.west())
        outcome.add(report, scale, active, leaving)
        outcome.accepted.push(lot)
        active.retain(other => not leaving.has(other))
        active.push(lot)
        retired.extend(leaving)
        last_id = lot.id
      }
      :take_back(id) => {
        stitcher.take_back(id) catch refusal {
          expect last_id != id
          expect refusal
            == if last_id is some(last) { :not_the_last(last) } else { :nothing_to_take_back }
          continue
        }

        expect last_id == id
        _ = outcome.accepted.pop()
        _ = active.pop()
        last_id = none
      }
    }

    expect stitcher.active_count() == active.size
  }

  outcome.add(stitcher.finish(), scale, active, leaving: active)
  outcome
}

fn in_order(seams: [Verdict]) -> List<Verdict> {
  seams.sorted_by(seam => (seam.line, seam.left[0], seam.right[0]))
}

fn compare_with_model(steps: [Step], tolerance: Int, slack: Int = 0) {
  outcome = run_steps(steps, tolerance, 1, slack)
  verdicts = judge_all(outcome.accepted, tolerance, slack)
  expect outcome.verdicts.sorted_by(verdict => verdict.line) == verdicts
  expect in_order(outcome.seams) == in_order(all_seams(outcome.accepted, slack))
  expect outcome.retired == in_retiring_order(outcome.accepted).map(lot => {
    neighbors = Set.of(lot.neighbors(verdicts) + seam_neighbors(lot, outcome.accepted, slack))
    Retired { id: lot.id, neighbors: neighbors.keys().sorted() }
  })

  huge = run_steps(steps, tolerance, huge_scale, slack)
  expect huge.verdicts.sorted_by(verdict => verdict.line) == verdicts
  expect in_order(huge.seams) == in_order(outcome.seams) and huge.retired == outcome.retired
}

test "the library agrees with the model, on tiny coordinates and on huge ones" (seed: u64) {
  set_time_limit(120s)
  var rng = random.new(seed)
  for _ in 0..maps_per_seed {
    lots = random_map(edit rng)
    compare_with_model(pushes(lots), tolerance: rng.below(5))
  }
}

test "it agrees with the model when parcels come late or repeat an id" (seed: u64) {
  set_time_limit(120s)
  var rng = random.new(seed)
  for _ in 0..maps_per_seed {
    lots = random_map(edit rng)
    stream = jumbled(edit rng, lots)
    compare_with_model(pushes(stream), tolerance: rng.below(3))
  }
}

test "it agrees with the model when there's slack, on crowded maps" (seed: u64) {
  set_time_limit(120s)
  var rng = random.new(seed)
  (lots, slack) = (random_map(edit rng), rng.between(1, 2))
  stream = if rng.chance(0.3) { jumbled(edit rng, lots) } else { lots }
  compare_with_model(pushes(stream), tolerance: slack + rng.below(3), slack)
}

test "it agrees with the model when there's slack, on maps that were rounded" (seed: u64) {
  set_time_limit(120s)
  var rng = random.new(seed)
  (lots, slack) = (rounded_map(edit rng), rng.between(1, 3))
  stream = if rng.chance(0.1) { jumbled(edit rng, lots) } else { lots }
  compare_with_model(pushes(stream), tolerance: slack + rng.below(3), slack)
}

// The model never sees a lot that was taken back, so any trace of one shows.
test "it agrees with the model when parcels are taken back, on crowded maps" (seed: u64) {
  set_time_limit(120s)
  var rng = random.new(seed)
  for _ in 0..maps_per_seed {
    (lots, slack) = (random_map(edit rng), rng.below(2))
    steps = with_take_backs(edit rng, lots)
    compare_with_model(steps, tolerance: slack + rng.below(3), slack)
  }
}

test "it agrees with the model when parcels are taken back, on maps that were rounded" (seed: u64) {
  set_time_limit(120s)
  var rng = random.new(seed)
  (lots, slack) = (rounded_map(edit rng), rng.between(1, 3))
  steps = with_take_backs(edit rng, lots)
  compare_with_model(steps, tolerance: slack + rng.below(3), slack)
}

// This asks about the land itself, and not about the rules for pieces.
test "two parcels that claim the same spot are named together in a conflict" (seed: u64) {
  set_time_limit(120s)
  var rng = random.new(seed)
  lots = random_map(edit rng).filter(lot => lot.is_valid())
  disputes = run(lots, 0, 1).verdicts.filter(verdict => verdict.kind is "crossing" | "overlap")
  for _ in 0..100 {
    spot = (rng.below(12) * zoom + 31_416, rng.below(9) * zoom + 27_183)
    claimants = lots.filter(lot => lot.covers(spot)).map(lot => lot.id)
    for at in 1..claimants.size {
      expect disputes.any(verdict => {
        Set.of(verdict.left + verdict.right + verdict.others)
          .has_all(Set.of(claimants[at - 1..=at]))
      })
    }
  }
}

test "it agrees with the model on plots that are recorded twice" (seed: u64) {
  set_time_limit(120s)
  var rng = random.new(seed)
  slack = rng.between(1, 3)
  lots = doubled_plot(edit rng, slack)
  compare_with_model(pushes(lots), tolerance: slack + rng.below(3), slack)
}
