// Asks the land itself what should be reported: where the ground is open, where two parcels claim
// it, and who meets whom. These tests try spots, or build a map whose faults they know. They know
// nothing of the rules by which the library and the model judge a piece.

import random { Rng }
import ./generators {
  Block, beside, doubled_plot, exact_map, from_west, grid_size, plus, random_blocks, random_map,
  random_river, random_tear, rounded_map, spot_beside, stray, times, turned,
}
import ./harness { run }
import ./model { Line, Lot, Spot, Verdict, forward, is_crossing, is_near, turn, zoom }

fn zoomed(line: Line) -> Line { (times(line.0, zoom), times(line.1, zoom)) }

// The spot is in units of 1/zoom, and is on no line between two nearby corners.
fn spot_near(edit rng: Rng, corners: [Spot]) -> Spot {
  corner = plus(corners[rng.below(corners.size)], (rng.between(-3, 3), rng.between(-3, 3)))
  plus(times(corner, zoom), (31_416, 27_183))
}

fn is_near_any(spot: Spot, reports: [Verdict], tolerance: Int) -> Bool {
  corner = (spot.0.floor_div(zoom), spot.1.floor_div(zoom))
  reports.any(report => is_near(report.line, corner, tolerance))
}

// Slips one of two parcels, and checks that the ground which opens between them is reported.
fn check_slip(edit rng: Rng, stray_count: Size) {
  (tear, tolerance) = (random_tear(edit rng), rng.between(1, 6))
  var slip = (rng.between(-1, tolerance), rng.between(-tolerance, tolerance))
  while slip.0.pow(2) + slip.1.pow(2) > tolerance.pow(2) { slip.1 -= slip.1.sign() }

  (west, east) = (beside(tear, -40, id: 1), beside(tear.map(spot => plus(spot, slip)), 40, id: 2))
  strays = List.filled_by(stray_count, at => stray(edit rng, tear, id: 3 + at))
  reports = run(from_west(strays + [west, east]), tolerance).conflicts_between(1, 2)
  for _ in 0..100 {
    spot = spot_near(edit rng, tear)
    (behind, ahead) = (plus(spot, times(slip, -zoom)), plus(spot, times(slip, zoom)))
    if west.covers(spot) or east.covers(spot) { continue }
    if not west.covers(behind) or not east.covers(ahead) { continue }

    expect is_near_any(spot, reports, tolerance)

    // Each bank is reported too, unless the way to it is blocked by a bend in the other one.
    for (way, other) in [((spot, behind), east), ((spot, ahead), west)] {
      expect reports.any(report => is_crossing(way, zoomed(report.line)))
        or other.edges().any(edge => is_crossing(way, zoomed(edge)))
    }
  }
}

test "if a parcel slips by no more than the tolerance, the ground that opens is a gap" (seed: u64) {
  set_time_limit(120s)
  var rng = random.new(seed)
  check_slip(edit rng, stray_count: 0)
}

test "that ground is still reported if other parcels stray onto it" (seed: u64) {
  set_time_limit(120s)
  var rng = random.new(seed)
  stray_count = rng.between(1, 6)
  check_slip(edit rng, stray_count)
}

test "if a boundary is surveyed twice, all the open ground between is near a report" (seed: u64) {
  set_time_limit(120s)
  var rng = random.new(seed)
  (tear, error) = (random_tear(edit rng).map(spot => times(spot, 2)), rng.between(1, 3))

  // The surveys agree on both ends, since a notch in the rim of the map isn't between the parcels.
  var copied = copy tear
  for edit spot in copied[1..tear.size - 1] {
    spot = plus(spot, (rng.between(-error, error), rng.between(-error, error)))
  }

  (west, east) = (beside(tear, -40, id: 1), beside(copied, 40, id: 2))
  if not east.is_valid() { return }

  tolerance = (3 * error).ceil_div(2)
  reports = run([west, east], tolerance).conflicts_between(1, 2)
  for _ in 0..100 {
    spot = spot_near(edit rng, tear)
    if spot.1 < 0 or spot.1 > tear[tear.size - 1].1 * zoom { continue }
    if west.covers(spot) or east.covers(spot) { continue }

    expect is_near_any(spot, reports, tolerance)
  }
}

// Two edges that come near each other do so at an end of one of them.
fn comes_within(lot: Lot, line: Line, tolerance: Int) -> Bool {
  lot.edges().any(edge => {
    [(line, edge.0), (line, edge.1), (edge, line.0), (edge, line.1)].any(
      ((from, to)) => is_near(from, to, tolerance)
    )
  })
}

test "a gap has open ground beside it, and each parcel that it names is within reach" (seed: u64) {
  set_time_limit(120s)
  var rng = random.new(seed)
  (lots, tolerance) = (random_map(edit rng).filter(lot => lot.is_valid()), rng.below(5))
  for gap in run(lots, tolerance).verdicts.filter(verdict => verdict.kind == "gap") {
    open_side = if gap.left.is_empty() { gap.line } else { (gap.line.1, gap.line.0) }
    expect not lots.any(lot => lot.is_left_of(open_side))
    expect lots.count(lot => gap.others.has(lot.id) and comes_within(lot, gap.line, tolerance))
      == gap.others.size
  }
}

fn owner_of(cell: Spot, blocks: [Block]) -> Int? {
  blocks.first_where(
    each => each.west <= cell.0 < each.east and each.south <= cell.1 < each.north
  )?.id
}

// The result is in units of 1/zoom.
fn middle_of(cell: Spot) -> Spot { times(turned(2 * cell.0 + 1, 2 * cell.1 + 1), zoom / 2) }

test "a walk over open cells that soon reaches another parcel set out from a gap" (seed: u64) {
  set_time_limit(120s)
  var rng = random.new(seed)
  (blocks, reach) = (random_blocks(edit rng), rng.between(1, 3))
  lots = from_west(blocks.map(block => block.lot()))
  outcome = run(lots, 5 * reach)
  for index in 0..grid_size * grid_size {
    start = (index / grid_size, index % grid_size)
    owner = owner_of(start, blocks) else continue
    for step in [(1, 0), (0, 1), (-1, 0), (0, -1)] {
      ahead = List.filled_by(reach + 1, at => owner_of(plus(start, times(step, at + 1)), blocks))
      if ahead[0] is not none { continue }

      other = ahead.filter_map(id => id).first() else continue
      way = (middle_of(start), middle_of(plus(start, step)))
      gaps = outcome.conflicts_between(owner, other).filter(each => each.kind == "gap")
      expect gaps.any(gap => is_crossing(way, zoomed(gap.line)))
    }
  }
}

test "two parcels that claim the same spot are named together in a conflict" (seed: u64) {
  set_time_limit(120s)
  var rng = random.new(seed)
  lots = random_map(edit rng).filter(lot => lot.is_valid())
  outcome = run(lots, 0)
  for _ in 0..100 {
    spot = (rng.below(12) * zoom + 31_416, rng.below(9) * zoom + 27_183)
    claimants = lots.filter(lot => lot.covers(spot)).map(lot => lot.id)
    for at in 1..claimants.size { expect outcome.has_dispute(claimants[at - 1], claimants[at]) }
  }
}

// Returns true if the spot, which is in units of 1/zoom, is more than the depth inside the lot.
fn is_deep_in(lot: Lot, spot: Spot, depth: Int) -> Bool {
  lot.covers(spot) and lot.edges().all(edge => {
    ((ax, ay), (bx, by)) = zoomed(edge)
    (x, y, dx, dy) = (F64(spot.0 - ax), F64(spot.1 - ay), F64(bx - ax), F64(by - ay))
    nearest = ((x * dx + y * dy) / (dx * dx + dy * dy)).clamp(0.0, 1.0)
    (x - nearest * dx).hypot(y - nearest * dy) > F64(depth * zoom + 1)
  })
}

test "a piece that goes deeper than the slack into a parcel is a conflict with it" (seed: u64) {
  set_time_limit(120s)
  var rng = random.new(seed)
  map = if rng.chance(0.5) { random_map(edit rng) } else { rounded_map(edit rng) }
  (lots, slack) = (map.filter(lot => lot.is_valid()), rng.between(1, 3))
  for verdict in run(lots, slack + rng.below(3), slack).verdicts {
    for step in 0..=20 {
      along = step * zoom / 20
      spot = plus(times(verdict.line.0, zoom - along), times(verdict.line.1, along))
      for lot in lots.filter(lot => is_deep_in(lot, spot, slack)) {
        expect verdict.kind is "crossing" | "overlap" and verdict.others.has(lot.id)
      }
    }
  }
}

test "a frontage that opens wider than the slack is a gap from both sides" (seed: u64) {
  set_time_limit(120s)
  var rng = random.new(seed)
  for _ in 0..20 {
    slack = rng.between(1, 6)
    tolerance = slack + rng.between(1, 12)
    heading: Line = ((0, 0), (rng.between(-99, 99), 2 * rng.between(-50, 49) + 1))
    curb: Line = ((0, 0), spot_beside(heading, 300.0, 0.0))
    road = Lot { id: 1, rings: [[curb.0, curb.1, spot_beside(curb, 150.0, -90.0)]] }

    // One corner is anywhere from the slack inside the road to the tolerance short of it.
    (start, width) = (F64(rng.between(100, 200)), F64(rng.between(10, 60) * (2 * rng.below(2) - 1)))
    first = spot_beside(curb, start, F64(rng.between(-slack, tolerance)))
    second = spot_beside(curb, start + width, F64(rng.between(slack, tolerance)))
    if not is_near(curb, first, if turn(curb, first) < 0 { slack } else { tolerance }) { continue }
    if is_near(curb, second, slack) or not is_near(curb, second, tolerance) { continue }

    lot = Lot { id: 2, rings: [[first, second, spot_beside(curb, start + width / 2.0, 90.0)]] }
    verdicts = run(from_west([road, lot]), tolerance, slack).verdicts
    expect verdicts.any(verdict => verdict.facing == [2] and is_near(curb, verdict.line.0, 0))
    expect verdicts.any(
      verdict => verdict.facing == [1] and verdict.line == forward((first, second))
    )
  }
}

test "two surveys of a river that differ by rounding have no fault between them" (seed: u64) {
  set_time_limit(120s)
  var rng = random.new(seed)
  river = random_river(edit rng)
  var copied = copy river
  for edit spot in copied[1..river.size - 1] {
    spot = plus(spot, (rng.between(-1, 1), rng.between(-1, 1)))
  }

  outcome = run([beside(river, -600, id: 1), beside(copied, 600, id: 2)], 5, slack: 2)
  expect outcome.verdicts.filter(each => each.kind is "crossing" | "overlap" | "gap") == []
  expect outcome.retired.map(parcel => parcel.neighbors) == [[2], [1]]
}

test "in an exact map, a slack makes no new neighbors" (seed: u64) {
  set_time_limit(120s)
  var rng = random.new(seed)
  (lots, slack) = (exact_map(edit rng), rng.between(1, 4))
  expect run(lots, 5, slack).retired == run(lots, 5).retired
}

fn check_deep_claims(edit rng: Rng, lots: [Lot], slack: Int) {
  outcome = run(lots, slack + rng.below(3), slack)
  reach = 3 * slack * zoom
  for _ in 0..20 {
    corners = lots[rng.below(lots.size)].corners()
    near = if rng.chance(0.5) { (0, 0) } else { times(corners[rng.below(corners.size)], zoom) }
    spot = plus(near, (rng.between(-reach, reach), rng.between(-reach, reach)))
    claimants = lots.filter(lot => is_deep_in(lot, spot, 2 * slack))
    for at, first in claimants {
      for second in claimants[..at] { expect outcome.has_dispute(first.id, second.id) }
    }
  }
}

test "land that's more than twice the slack inside two parcels is reported with both" (seed: u64) {
  set_time_limit(120s)
  var rng = random.new(seed)
  for slack in [1, 2, 3, rng.between(4, 50)] {
    for map in [doubled_plot(edit rng, slack), rounded_map(edit rng)] {
      lots = map.filter(lot => lot.is_valid())
      if not lots.is_empty() { check_deep_claims(edit rng, lots, slack) }
    }
  }
}
