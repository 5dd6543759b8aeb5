import ./core/geometry { Segment }
import ./core/report { Boundary, Conflict, ConflictKind, Retired }
import ./core/samples { rectangle, ring, segment }

fn start(tolerance: Int = 0) -> Stitcher { Stitcher(tolerance) else panic("a bad tolerance") }

// Stitches parcels of one ring each, with ids that count from 1.
fn stitch(rings: [List<Corner>], tolerance: Int = 0) -> Report {
  var stitcher = start(tolerance), whole = Report {}
  for index, outline in rings { whole.append(stitcher.push(index + 1, [outline])) }
  whole.append(stitcher.finish())
  whole
}

fn Report.append(edit self, more: Report) {
  @boundaries.extend(more.boundaries)
  @conflicts.extend(more.conflicts)
  @seams.extend(more.seams)
  @retired.extend(more.retired)
}

fn Report.of_kind(self, kind: ConflictKind) -> List<Conflict> {
  @conflicts.filter(conflict => conflict.kind == kind)
}

// Returns each piece of one kind with its other parcels, from west to east.
fn Report.pieces_of(self, kind: ConflictKind) -> List<(Segment, List<Int>)> {
  @of_kind(kind)
    .map(conflict => (conflict.piece, conflict.others))
    .sorted_by(((piece, _)) => (piece.from.x, piece.from.y, piece.to.x, piece.to.y))
}

fn Report.neighbor_lists(self) -> List<List<Int>> {
  @retired.sorted_by(parcel => parcel.id).map(parcel => parcel.neighbors)
}

test "two parcels that share an edge have one boundary, and the rest is unmatched" {
  report = stitch([rectangle(0, 0, 4, 4), rectangle(4, 0, 8, 4).reversed()])
  expect report.boundaries == [Boundary { piece: segment(4, 0, 4, 4), left: 1, right: 2 }]
  expect report.conflicts.size == 6 and report.of_kind(:unmatched).size == 6
  expect report.conflicts.any(conflict => {
    conflict.piece == segment(0, 4, 4, 4) and conflict.left == [] and conflict.right == [1]
  })

  expect report.neighbor_lists() == [[2], [1]]
}

test "an edge is split where its neighbors have extra corners" {
  report = stitch([
    ring([0, 0, 9, 6, 0, 6]),
    ring([0, 0, 3, 0, 3, 2]),
    ring([3, 0, 9, 0, 9, 6, 6, 4, 3, 2]),
  ])

  expect Set.of(report.boundaries) == Set.of([
    Boundary { piece: segment(0, 0, 3, 2), left: 1, right: 2 },
    Boundary { piece: segment(3, 2, 6, 4), left: 1, right: 3 },
    Boundary { piece: segment(6, 4, 9, 6), left: 1, right: 3 },
    Boundary { piece: segment(3, 0, 3, 2), left: 2, right: 3 },
  ])

  expect report.boundaries.size == 4 and report.neighbor_lists() == [[2, 3], [1, 3], [1, 2]]
}

test "parcels that touch only at a corner aren't neighbors" {
  second = each(rectangle(4, 4, 8, 8), ring([4, 2, 8, 0, 8, 4]))
  report = stitch([rectangle(0, 0, 4, 4), second])
  expect report.boundaries == [] and report.neighbor_lists() == [[], []]
}

test "an enclave is a neighbor of the parcel around it" {
  var stitcher = start()
  _ = stitcher.push(1, [rectangle(0, 0, 9, 9), rectangle(3, 3, 6, 6)])
  _ = stitcher.push(2, [rectangle(3, 3, 6, 6)])
  report = stitcher.finish()
  expect report.boundaries.size == 4 and report.neighbor_lists() == [[2], [1]]
}

test "a parcel that's recorded twice is an overlap, and each piece is reported once" {
  report = stitch([rectangle(0, 0, 4, 4), rectangle(0, 0, 4, 4), rectangle(4, 0, 8, 4)])
  expect report.boundaries == [] and report.of_kind(:overlap).size == 4
  expect report.conflicts.any(conflict => conflict.left == [1, 2] and conflict.right == [3])
  expect report.neighbor_lists() == [[3], [3], [1, 2]]
}

test "edges that cross are reported whole, even if they meet between whole numbers" {
  report = stitch([rectangle(0, 0, 4, 4), ring([3, 2, 9, 0, 9, 3])])
  expect report.pieces_of(:crossing)
    == [(segment(3, 2, 9, 0), [1]), (segment(3, 2, 9, 3), [1]), (segment(4, 0, 4, 4), [2])]

  expect report.neighbor_lists() == [[], []]
}

test "a parcel that's wholly inside another is an overlap" {
  inner = each(rectangle(1, 1, 3, 3), ring([2, 0, 4, 2, 2, 4, 0, 2]))
  report = stitch([rectangle(0, 0, 4, 4), inner])
  expect report.of_kind(:overlap).size == 4 and report.of_kind(:crossing) == []
  expect report.of_kind(:overlap).all(conflict => conflict.others == [1])
}

test "outlines that cross only at corners still overlap" {
  report = stitch([rectangle(0, 0, 4, 4), ring([2, 2, 4, 1, 6, 2, 4, 3])])
  expect report.pieces_of(:overlap)
    == [(segment(2, 2, 4, 1), [1]), (segment(2, 2, 4, 3), [1]), (segment(4, 1, 4, 3), [2])]
}

test "a matched piece on a third parcel's land isn't a boundary, but its parcels are neighbors" {
  report = stitch([rectangle(0, 0, 9, 9), rectangle(1, 1, 4, 4), rectangle(4, 1, 7, 4)])
  expect report.boundaries == [] and report.neighbor_lists() == [[], [3], [2]]
  expect report.conflicts.has(Conflict {
    kind: :overlap,
    piece: segment(4, 1, 4, 4),
    left: [2],
    right: [3],
    others: [1],
    facing: [],
  })
}

test "a parcel that floats in another's hole doesn't overlap it" {
  var stitcher = start()
  _ = stitcher.push(1, [rectangle(0, 0, 9, 9), rectangle(2, 2, 7, 7)])
  _ = stitcher.push(2, [rectangle(4, 4, 5, 5)])
  expect stitcher.finish().conflicts.all(conflict => conflict.kind == :unmatched)
}

test "a parcel is retired as soon as the front has passed it" {
  var stitcher = start()
  _ = stitcher.push(1, [rectangle(0, 0, 4, 4)])
  expect stitcher.push(2, [rectangle(4, 0, 8, 4)]) == Report {}
  expect stitcher.push(3, [rectangle(5, 4, 8, 8)]).retired == [Retired { id: 1, neighbors: [2] }]
  expect stitcher.active_count() == 2
}

test "a gap is reported from both sides, and its parcels aren't neighbors" {
  parcels = [rectangle(0, 0, 10, 10), rectangle(12, 0, 20, 10)]
  report = stitch(parcels, tolerance: 2)
  expect report.pieces_of(:gap) == [(segment(10, 0, 10, 10), [2]), (segment(12, 0, 12, 10), [1])]
  expect report.neighbor_lists() == [[], []]
  expect stitch(parcels, tolerance: 1).of_kind(:gap) == []
}

test "an extra corner that's just off the line makes a gap or an overlap" {
  west = rectangle(0, 0, 10, 10)
  expect stitch([west, ring([10, 0, 20, 0, 20, 10, 10, 10, 11, 5])], 1).of_kind(:gap).size == 3
  expect stitch([west, ring([10, 0, 20, 0, 20, 10, 10, 10, 9, 5])], 1).of_kind(:overlap).size == 3
}

test "parcels that are narrower than the tolerance have no gaps if they fit" {
  report = stitch([rectangle(0, 0, 1, 9), rectangle(1, 0, 2, 9), rectangle(2, 0, 3, 9)], 5)
  expect report.boundaries.size == 2 and report.of_kind(:gap) == []
}

test "a parcel stays active while a later one could come within the tolerance" {
  var stitcher = start(tolerance: 3)
  _ = stitcher.push(1, [rectangle(0, 0, 4, 4)])
  expect stitcher.push(2, [rectangle(7, 50, 9, 60)]).retired == []
  expect stitcher.push(3, [rectangle(8, 70, 9, 80)]).retired.size == 1
}

test "the largest tolerance works at the limits of the coordinates" {
  far = max_coordinate
  west = rectangle(-far, -far, 1 - far, far)
  report = stitch([west, rectangle(1, -far, 2, far), rectangle(far - 1, -far, far, far)], far)
  expect report.pieces_of(:gap).map(((_, others)) => others) == [[2], [1], [3], [2]]
}

test "a tolerance that's out of range is refused" {
  expect Stitcher(-1) is none and Stitcher(max_coordinate + 1) is none
}

test "a slack has to be from 0 to the tolerance" {
  expect Stitcher(5, slack: each(-1, 6, Int.max_value())) is none
  expect Stitcher(5, slack: each(0, 5)) is not none
}

test "a long road remembers the lots that were retired beside it" {
  var stitcher = start()
  _ = stitcher.push(0, [rectangle(0, 0, 500, 3)])
  for lot in 1..=100 {
    _ = stitcher.push(lot, [rectangle(5 * lot - 5, 3, 5 * lot, 9)])
    expect stitcher.active_count() <= 3
  }

  expect stitcher.finish().neighbor_lists()[0] == List.filled_by(100, index => index + 1)
}

test "a refused parcel leaves no trace" {
  var stitcher = start()
  _ = stitcher.push(1, [rectangle(0, 0, 4, 4)])
  expect stitcher.push(2, [rectangle(-1, 4, 4, 8)]) fails :out_of_order(0)
  expect stitcher.push(2, [rectangle(9, 0, 12, 4), rectangle(-3, 0, 0, 4)]) fails :out_of_order(0)
  expect stitcher.push(1, [rectangle(50, 0, 54, 4)]) fails :duplicate_id
  expect stitcher.push(2, [ring([50, 0, 54, 4])]) fails :too_few_corners
  _ = stitcher.push(2, [rectangle(0, 4, 4, 8)])
  expect stitcher.finish() == stitch([rectangle(0, 0, 4, 4), rectangle(0, 4, 4, 8)])
}

test "an empty stream reports nothing" { expect stitch([]) == Report {} }

test "an id can be used again once its parcel is retired, even beside the same road" {
  var stitcher = start()
  _ = stitcher.push(0, [rectangle(0, 0, 30, 3)])
  _ = stitcher.push(1, [rectangle(0, 3, 5, 9)])
  expect stitcher.push(1, [rectangle(20, 3, 25, 9)]) fails :duplicate_id
  expect stitcher.push(2, [rectangle(10, 3, 15, 9)]).retired == [Retired { id: 1, neighbors: [0] }]
  _ = stitcher.push(1, [rectangle(15, 3, 25, 9)])
  expect stitcher.finish().neighbor_lists() == [[1, 2], [0, 2], [0, 1]]
}

test "a stepped boundary that slips is a gap, though no step is straight across from its twin" {
  west = ring([0, 0, 1, 0, 1, 1, 2, 1, 2, 2, 3, 2, 3, 3, 0, 3])
  east = ring([7, -7, 8, -7, 8, -6, 9, -6, 9, -5, 10, -5, 10, -4, 20, -4, 20, -20, 7, -20])
  gaps = stitch([west, east], tolerance: 10).of_kind(:gap)
  expect gaps.count(gap => gap.others == [2]) == 6 and gaps.count(gap => gap.others == [1]) >= 6
  expect stitch([west, east], tolerance: 9).of_kind(:gap) == []
}

test "a piece of an edge that's been cut can face another edge at a slant" {
  west = ring([0, 0, -4, 2, 2, 3, -9, 9, -9, 0])
  report = stitch([west, ring([4, 2, 9, 2, 6, 5, 0, 4])], tolerance: 5)
  expect report.pieces_of(:gap).has((segment(2, 3, 4, 2), [1]))
}

test "a gap is still reported if other parcels stray across the edges on both sides of it" {
  parcels = [
    rectangle(0, 0, 100, 100),
    rectangle(90, 99, 101, 150),
    rectangle(101, -50, 150, 1),
    rectangle(102, 0, 200, 100),
  ]

  conflicts = stitch(parcels, tolerance: 2).conflicts
  expect conflicts.any(each => each.piece == segment(100, 0, 100, 100) and each.facing == [3, 4])
  expect conflicts.any(each => each.piece == segment(102, 0, 102, 100) and each.facing == [1, 2])
}

test "a parcel that's taken back isn't active, and its id is free" {
  var stitcher = start()
  _ = stitcher.push(1, [rectangle(0, 0, 4, 4)])
  _ = stitcher.push(2, [rectangle(4, 0, 8, 3)])
  stitcher.take_back(2)
  expect stitcher.active_count() == 1
  _ = stitcher.push(2, [rectangle(4, 0, 8, 4)])
  expect stitcher.finish() == stitch([rectangle(0, 0, 4, 4), rectangle(4, 0, 8, 4)])
}

test "after a take-back, the order goes by the parcel before" {
  var stitcher = start()
  _ = stitcher.push(1, [rectangle(2, 0, 9, 4)])
  _ = stitcher.push(2, [rectangle(7, 4, 9, 8)])
  stitcher.take_back(2)
  expect stitcher.push(2, [rectangle(1, 4, 9, 8)]) fails :out_of_order(2)
  expect stitcher.push(2, [rectangle(2, 4, 9, 8)]) == Report {}
}

test "once the only parcel is taken back, the next can begin anywhere" {
  var stitcher = start(tolerance: each(0, max_coordinate))
  _ = stitcher.push(1, [rectangle(0, 0, 4, 4)])
  stitcher.take_back(1)
  expect stitcher.active_count() == 0
  expect stitcher.push(1, [rectangle(-max_coordinate, 0, 4, 4)]) == Report {}
}

test "only the last parcel can be taken back, and only once" {
  var stitcher = start()
  expect stitcher.take_back(1) fails :nothing_to_take_back
  _ = stitcher.push(1, [rectangle(0, 0, 4, 4)])
  _ = stitcher.push(2, [rectangle(4, 0, 8, 4)])
  expect stitcher.push(3, [rectangle(0, 4, 4, 8)]) fails :out_of_order(4)
  expect stitcher.take_back(each(1, 3)) fails :not_the_last(2)
  stitcher.take_back(2)
  expect stitcher.take_back(each(1, 2)) fails :nothing_to_take_back
  expect stitcher.finish() == stitch([rectangle(0, 0, 4, 4)])
}

test "what a push retired stays retired when it's taken back, and nothing can begin near it" {
  var stitcher = start(tolerance: 5)
  _ = stitcher.push(1, [rectangle(0, 0, 100, 100)])
  expect stitcher.push(2, [rectangle(200, 0, 300, 100)]) == stitch([rectangle(0, 0, 100, 100)])
  stitcher.take_back(2)
  expect stitcher.active_count() == 0

  // These would overlap parcel 1, adjoin it, and leave a gap beside it.
  expect stitcher.push(2, [rectangle(each(0, 100, 105), 0, 300, 100)]) fails :near_retired(106)
  expect stitcher.push(2, [rectangle(-1, 0, 300, 100)]) fails :out_of_order(0)

  // A second take-back doesn't forget it.
  expect stitcher.push(2, [rectangle(150, 0, 300, 100)]) == Report {}
  stitcher.take_back(2)
  expect stitcher.push(2, [rectangle(105, 0, 300, 100)]) fails :near_retired(106)

  expect stitcher.push(1, [rectangle(106, 0, 300, 100)]) == Report {}
  expect stitcher.finish() == stitch([rectangle(106, 0, 300, 100)])
}
