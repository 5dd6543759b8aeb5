// Cases of slack, written as the small caller prints them. Unmatched pieces are only counted.

import ./harness { Outcome, Step, pushes, run, run_steps }
import ./model { Lot, Verdict }

// Each ring has each corner's x and y in turn.
fn lot(id: Int, rings: [List<Int>]) -> Lot {
  Lot { id, rings: rings.map(ring => ring.chunks(2).map(pair => (pair[0], pair[1]))) }
}

fn box(id: Int, west: Int, south: Int, east: Int, north: Int) -> Lot {
  lot(id, [[west, south, east, south, east, north, west, north]])
}

fn labeled(label: Str, ids: [Int]) -> Text {
  if ids.is_empty() { "" } else { " {label} " + ids.map(id => "{id}").join(" ") }
}

fn printed(verdict: Verdict) -> Text {
  ((ax, ay), (bx, by)) = verdict.line
  "{verdict.kind} ({ax} {ay}) ({bx} {by})"
    + labeled("left", verdict.left)
    + labeled("right", verdict.right)
    + labeled("with", verdict.others)
    + if verdict.kind == "gap" { "" } else { labeled("facing", verdict.facing) }
}

fn stitch(lots: [Lot], tolerance: Int = 5, slack: Int = 2) -> Outcome {
  run(lots, tolerance, slack)
}

// Returns its lines in order, without the unmatched pieces or the parcels that have no neighbors.
fn Outcome.output(self) -> List<Text> {
  pieces = @verdicts.filter(verdict => verdict.kind != "unmatched")
  parcels = @retired.filter(parcel => not parcel.neighbors.is_empty())
  (
    (pieces + @seams).map(verdict => printed(verdict))
      + parcels.map(parcel => "parcel {parcel.id}" + labeled("neighbors", parcel.neighbors))
  ).sorted()
}

fn Outcome.unmatched_count(self) -> Int { @verdicts.count(verdict => verdict.kind == "unmatched") }

fn lines(text: Str) -> List<Text> { text.lines().map(line => "{line}").sorted() }

fn kinds(output: [Text]) -> List<Text> { output.map(line => "{line.cut(' ').0}") }

fn road_and_lots(y: Int) -> List<Lot> {
  [
    lot(1, [[0, 0, 300, 0, 300, 100]]),
    lot(2, [[0, 0, 100, y, 100, 200, 0, 200]]),
    lot(3, [[100, y, 300, 100, 300, 200, 100, 200]]),
  ]
}

test "two lots on a slanting road match it, whether their corner is over it or short of it" {
  y = each(33, 34)
  expect stitch(road_and_lots(y)).output() == lines("""
    boundary (100 {y}) (100 200) left 2 right 3
    seam (0 0) (100 {y}) left 2 right 1
    seam (100 {y}) (300 100) left 3 right 1
    rounding (0 0) (100 {y}) left 2 with 1
    rounding (100 {y}) (300 100) left 3 with 1
    rounding (0 0) (300 100) right 1 with 2 3
    parcel 1 neighbors 2 3
    parcel 2 neighbors 1 3
    parcel 3 neighbors 1 2
    """)
}

test "a corner that's deeper in the road than the slack changes nothing" {
  output = stitch(road_and_lots(31)).output()
  expect output == stitch(road_and_lots(31), slack: 0).output()
  expect not output.any(line => line.starts_with("parcel 1"))
}

test "where a lot is missing, the road is unmatched" {
  expect stitch(road_and_lots(33)[..2]).output() == lines("""
    seam (0 0) (100 33) left 2 right 1
    rounding (0 0) (100 33) left 2 with 1
    parcel 1 neighbors 2
    parcel 2 neighbors 1
    """)
}

test "a lot with extra corners has a seam for each edge" {
  bent = lot(2, [[0, 0, 100, 33, 200, 66, 300, 100, 300, 200, 0, 200]])
  expect stitch([road_and_lots(33)[0], bent]).output() == lines("""
    seam (0 0) (100 33) left 2 right 1
    seam (100 33) (200 66) left 2 right 1
    seam (200 66) (300 100) left 2 right 1
    rounding (0 0) (100 33) left 2 with 1
    rounding (100 33) (200 66) left 2 with 1
    rounding (200 66) (300 100) left 2 with 1
    rounding (0 0) (300 100) right 1 with 2
    parcel 1 neighbors 2
    parcel 2 neighbors 1
    """)
}

const field = box(1, 0, 0, 100, 100)

test "edges may be just the slack apart, and no more" {
  expect stitch([field, box(2, 102, 0, 200, 100)]).output() == lines("""
    seam (100 0) (100 100) left 1 right 2
    rounding (100 0) (100 100) left 1 with 2
    rounding (102 0) (102 100) right 2 with 1
    parcel 1 neighbors 2
    parcel 2 neighbors 1
    """)

  apart = [field, box(2, 103, 0, 200, 100)]
  expect stitch(apart).output() == stitch(apart, slack: 0).output()
    and kinds(stitch(apart).output()) == ["gap", "gap"]
}

test "a seam needs more than a corner" {
  corner = [field, box(2, 101, 97, 200, 200)]
  expect stitch(corner).output() == stitch(corner, slack: 0).output()
    and kinds(stitch(corner).output()) == ["gap", "gap"]
  expect stitch([field, box(2, 101, 96, 200, 200)]).output() == lines("""
    seam (100 100) (101 96) left 2 right 1
    parcel 1 neighbors 2
    parcel 2 neighbors 1
    """)
}

test "a lot that's recorded twice still crosses itself" {
  twice = [field, box(2, 1, 1, 101, 101)]
  expect stitch(twice).output() == stitch(twice, slack: 0).output()
  expect kinds(stitch(twice).output()) == ["crossing", "crossing", "crossing", "crossing"]
}

test "a third parcel that strays across a seam is reported" {
  expect stitch([field, box(2, 90, 40, 110, 60), box(3, 101, 0, 200, 100)]).output() == lines("""
    seam (100 0) (100 100) left 1 right 3
    crossing (100 0) (100 100) left 1 with 2
    crossing (101 0) (101 100) right 3 with 2
    crossing (90 40) (110 40) left 2 with 1 3
    crossing (90 60) (110 60) right 2 with 1 3
    overlap (90 40) (90 60) right 2 with 1
    overlap (110 40) (110 60) left 2 with 3
    parcel 1 neighbors 3
    parcel 3 neighbors 1
    """)
}

test "an edge is matched whole, even if a hole touches it near its end" {
  holed = lot(1, [[0, 0, 100, 0, 100, 100, 0, 100], [100, 3, 90, 9, 90, 3]])
  expect stitch([holed, box(2, 101, 0, 200, 100)], tolerance: 2).output() == lines("""
    seam (100 0) (100 100) left 1 right 2
    rounding (100 0) (100 3) left 1 with 2
    rounding (100 3) (100 100) left 1 with 2
    rounding (101 0) (101 100) right 2 with 1
    parcel 1 neighbors 2
    parcel 2 neighbors 1
    """)
}

test "when gaps are sought, an edge that a hole touches counts as two" {
  holed = lot(1, [[0, 0, 100, 0, 100, 100, 0, 100], [100, 10, 90, 15, 90, 5]])
  wedge = lot(2, [[101, 0, 200, 0, 200, 100, 121, 100]])
  outcome = stitch([holed, wedge], slack: 0)
  expect outcome.unmatched_count() == 10
  expect outcome.output() == lines("""
    gap (100 0) (100 10) left 1 with 2
    gap (101 0) (121 100) right 2 with 1
    """)

  without_hole = stitch([field, wedge], slack: 0)
  expect without_hole.unmatched_count() == 8 and without_hole.output() == []
}

test "no part of a mate is across a gap, even one that's too short to match by itself" {
  holed = lot(1, [[0, 0, 100, 0, 100, 100, 0, 100], [100, 3, 90, 9, 90, 3]])
  expect not kinds(stitch([holed, box(2, 101, 0, 200, 200)]).output()).has("gap")
}

test "a mate counts for a piece that it's further from than the tolerance" {
  spike = lot(2, [[100, 97, 120, 130, 110, 130]])
  output = stitch([field, spike, box(3, 101, 0, 200, 93)], tolerance: 4, slack: 4).output()
  expect output.has("rounding (100 97) (100 100) left 1 with 3")
}

test "a short piece that's wholly inside another parcel doesn't graze it without a mate" {
  expect stitch([field, box(2, 99, 50, 150, 53)])
    .output()
    .has("overlap (99 50) (99 53) right 2 with 1")
}

test "a piece that has two parcels on one side has no mates" {
  output = stitch([field, box(2, 0, 0, 100, 100), box(3, 101, 0, 200, 100)]).output()
  expect output.has("overlap (100 0) (100 100) left 1 2 facing 3")
  expect output.has("rounding (101 0) (101 100) right 3 with 1 2")
}

test "flats still face a parcel that's retired before them, after one is taken back" {
  flats = List.filled_by(3, at => box(2 + at, 103, 0, 200, 100))
  steps =
    pushes([field].list() + flats) + [Step.take_back(4), Step.push(box(5, 150, 300, 160, 310))]
  outcome = run_steps(steps, tolerance: 5, slack: 2)
  expect outcome.unmatched_count() == 7
  expect outcome.output() == lines("""
    gap (100 0) (100 100) left 1 with 2 3
    overlap (103 0) (103 100) right 2 3 facing 1
    overlap (103 0) (200 0) left 2 3
    overlap (200 0) (200 100) left 2 3
    overlap (103 100) (200 100) right 2 3
    """)
}

test "the way across a corner may be near an edge that the piece never touches" {
  // The way is 4 long, so only the nose's end is near all of it. Either owner may report the piece.
  (north, nose) = (each(0, 3), box(2, 48, 99, 52, 150))
  expect stitch([field, box(north, 0, 100, 100, 200), nose])
    .output()
    .has("boundary (0 100) (100 100) left {north} right 1")
}

test "a lot with one corner in its road and the other short of it has a gap" {
  lots = [road_and_lots(33)[0], lot(2, [[100, 33, 130, 48, 130, 200, 100, 200]])]
  outcome = stitch(lots)
  expect outcome.unmatched_count() == 5
  expect outcome.output() == lines("""
    gap (100 33) (130 48) left 2 with 1
    gap (0 0) (300 100) right 1 with 2
    """)
}

test "a wide wedge that pokes in at one end is a gap if it's within the tolerance" {
  lots = [box(1, 0, 0, 100, 200), lot(2, [[99, 50, 200, 50, 200, 150, 145, 150]])]
  outcome = stitch(lots, tolerance: 50)
  expect outcome.unmatched_count() == 6
  expect outcome.output() == lines("""
    gap (100 0) (100 200) left 1 with 2
    gap (99 50) (145 150) right 2 with 1
    """)

  expect stitch(lots).unmatched_count() == 8 and stitch(lots).output() == []
}

test "a poke that's too long to graze is a crossing, which faces the gap" {
  outcome = stitch([box(1, 0, 0, 100, 200), lot(2, [[99, 50, 200, 50, 200, 150, 104, 150]])])
  expect outcome.unmatched_count() == 6
  expect outcome.output() == lines("""
    crossing (100 0) (100 200) left 1 with 2 facing 2
    crossing (99 50) (104 150) right 2 with 1 facing 1
    """)
}

test "a square corner that was rounded into the next lot, which juts out, is no gap" {
  jutting = lot(1, [[344, -153, 365, -172, 386, -150, 364, -131]])
  output = stitch([lot(2, [[341, -110, 382, -147, 410, -116, 370, -79]]), jutting]).output()
  expect output.has("parcel 1 neighbors 2") and not kinds(output).has("gap")
}

test "a bend that's recorded 1 apart, after a boundary, is rounding" {
  y = each(-30, 30)
  lots = [
    lot(1, [[0, 0, 101, 0, 200, y, 200, 100, 0, 100]]),
    lot(2, [[0, 0, 100, 0, 200, y, 200, -100, 0, -100]]),
  ]

  outcome = stitch(lots)
  expect outcome.unmatched_count() == 6
  expect outcome.output() == lines("""
    boundary (0 0) (100 0) left 1 right 2
    rounding (100 0) (101 0) left 1 with 2
    rounding (101 0) (200 {y}) left 1 with 2
    rounding (100 0) (200 {y}) right 2 with 1
    seam (100 0) (200 {y}) left 1 right 2
    parcel 1 neighbors 2
    parcel 2 neighbors 1
    """)
}

test "a stub beyond a boundary is rounding, if it's no longer than twice the slack" {
  lots = [field, box(2, 100, 0, 200, 96)]
  outcome = stitch(lots)
  expect outcome.unmatched_count() == 6
  expect outcome.output() == lines("""
    boundary (100 0) (100 96) left 1 right 2
    rounding (100 96) (100 100) left 1 with 2
    parcel 1 neighbors 2
    parcel 2 neighbors 1
    """)

  expect stitch(lots, slack: 0).unmatched_count() == 7
  expect stitch([field, box(2, 100, 0, 200, 95)]).unmatched_count() == 7
}

test "parcels that touch only at the sharp tip of a third aren't neighbors" {
  lots = [
    lot(1, [[0, 0, 5, 0, 1000, 0, 1000, -500, 0, -500]]),
    lot(2, [[0, 0, 1000, 0, 1000, 400]]),
    lot(3, [[0, 0, 1000, 400, 0, 400]]),
  ]

  outcome = stitch(lots)
  expect outcome.unmatched_count() == 6
  expect outcome.output() == lines("""
    boundary (0 0) (5 0) left 2 right 1
    boundary (5 0) (1000 0) left 2 right 1
    boundary (0 0) (1000 400) left 3 right 2
    parcel 1 neighbors 2
    parcel 2 neighbors 1 3
    parcel 3 neighbors 2
    """)
}

const far_field = box(3, 102, 0, 200, 100)

test "the two sides of a thin path aren't neighbors" {
  lots = [field, box(2, 100, 0, 102, 100), far_field]
  outcome = stitch(lots)
  expect outcome.unmatched_count() == 8
  expect outcome.output() == lines("""
    boundary (100 0) (100 100) left 1 right 2
    boundary (102 0) (102 100) left 2 right 3
    parcel 1 neighbors 2
    parcel 2 neighbors 1 3
    parcel 3 neighbors 2
    """)
}

test "a path along only half of the way leaves the seam" {
  output = stitch([field, box(2, 100, 0, 102, 50), far_field]).output()
  expect output.filter(line => line.starts_with("seam") or line.starts_with("parcel")) == lines("""
    seam (100 0) (100 100) left 1 right 3
    parcel 1 neighbors 2 3
    parcel 2 neighbors 1 3
    parcel 3 neighbors 1 2
    """)
}

test "it's enough for one of the two edges to be shared, by any number of parcels" {
  (west, east) = each((100, 101), (101, 102))
  output =
    stitch([field, box(2, west, 0, east, 50), box(4, west, 50, east, 100), far_field]).output()
  expect output.has("parcel 1 neighbors 2 4") and output.has("parcel 3 neighbors 2 4")
}

test "if each edge is shared for half of the way, the seam stays" {
  outcome = stitch([field, box(2, 100, 0, 101, 50), box(4, 101, 50, 102, 100), far_field])
  expect outcome.unmatched_count() == 10
    and kinds(outcome.output()).count(kind => kind == "rounding") == 4
  expect outcome.output().filter(line => not line.starts_with("rounding")) == lines("""
    boundary (100 0) (100 50) left 1 right 2
    boundary (102 50) (102 100) left 4 right 3
    seam (100 0) (100 100) left 1 right 3
    seam (100 100) (101 50) left 4 right 1
    seam (101 0) (101 50) left 2 right 3
    parcel 1 neighbors 2 3 4
    parcel 2 neighbors 1 3
    parcel 3 neighbors 1 2 4
    parcel 4 neighbors 1 3
    """)
}

test "a break in the path leaves the seam" {
  output = stitch([field, box(2, 100, 0, 102, 50), box(4, 100, 51, 102, 100), far_field]).output()
  expect output.has("seam (100 0) (100 100) left 1 right 3")
}

test "a path only has to be as long as the seam" {
  output = stitch([field, box(2, 100, 40, 101, 60), box(3, 102, 40, 200, 60)]).output()
  expect output.has("parcel 1 neighbors 2") and output.has("parcel 3 neighbors 2")
}

test "a parcel isn't parted from its neighbor by its own land" {
  ditched = lot(2, [[100, 0, 101, 0, 101, 100, 100, 100], [102, 0, 200, 0, 200, 100, 102, 100]])
  expect stitch([field, ditched]).output().has("seam (100 0) (100 100) left 1 right 2")
}

const plot: List<Int> = [18, 13, 12, 18, 5, 16, 3, 8, 9, 3, 16, 5]
const plot_again: List<Int> = [16, 16, 8, 18, 3, 12, 5, 5, 13, 3, 18, 9]
const around_plot: List<Int> = [-50, -50, 50, -50, 50, 50, -50, 50]

test "a round plot that's recorded twice is reported, with or without a field around it" {
  twice = [lot(1, [plot]), lot(2, [plot_again])]
  expect stitch(twice).has_dispute(1, 2)
  expect stitch([lot(3, [around_plot, plot])].list() + twice).has_dispute(1, 2)
}

test "so it is if other parcels report all of its pieces before it's retired" {
  expect stitch([
    lot(3, [around_plot, plot]),
    lot(4, [around_plot, plot_again]),
    lot(1, [plot, [200, 0, 210, 0, 210, 10]]),
    lot(2, [plot_again, [300, 0, 310, 0, 310, 10]]),
  ]).has_dispute(1, 2)
}

test "nothing is left of the dispute once the second record is corrected" {
  twice = pushes([lot(1, [plot]), lot(2, [plot_again])])
  corrected = lot(2, [[18, 13, 30, 20, 12, 19]])
  outcome = run_steps(twice + [Step.take_back(2), Step.push(corrected)], tolerance: 5, slack: 2)
  expect outcome.unmatched_count() == 7
  expect outcome.output() == lines("""
    seam (12 18) (18 13) left 2 right 1
    rounding (12 18) (18 13) right 1 with 2
    rounding (12 19) (18 13) left 2 with 1
    parcel 1 neighbors 2
    parcel 2 neighbors 1
    """)
}

test "a lot in a field is reported, even if the field has a slit beside each of its edges" {
  slits = [(18, 20, 19, 80), (81, 20, 82, 80), (20, 18, 80, 19), (20, 81, 80, 82)]
  holes =
    slits.list().flat_map(((west, south, east, north)) => box(1, west, south, east, north).rings)
  slit_field = Lot { id: 1, rings: field.rings + holes }
  expect stitch([slit_field, box(2, 20, 20, 80, 80)]).has_dispute(1, 2)
}

test "a real overlap leaves the rest of two parcels' frontage as rounding" {
  hooked = lot(2, [[99, 0, 200, 0, 200, 120, 90, 120, 90, 90, 101, 90]])
  notched = lot(1, [[0, 0, 40, 0, 40, 60, 60, 60, 60, 0, 100, 0, 100, 40, 100, 100, 0, 100]])
  output = stitch([notched, hooked]).output()
  expect output.has("crossing (100 40) (100 100) left 1 with 2")
  expect output.has("rounding (100 0) (100 40) left 1 with 2")
}
