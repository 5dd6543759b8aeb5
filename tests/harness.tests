// Runs a stream through the library, and gives what it said in the model's terms. On the way, it
// checks each refusal and each retirement.

import ../stitcher { Stitcher }
import ../core/geometry { Segment }
import ../core/refusal { Corner }
import ../core/report { Report, Retired }
import ./model { Line, Lot, Verdict }

// At this scale, the random maps reach nearly to the limits of the coordinates.
pub const huge_scale = 30_000_000_000_000_001

pub type Step = push(Lot) | take_back(Int)

pub fn pushes(lots: [Lot]) -> List<Step> { lots.map(lot => Step.push(lot)) }

// What the library said, in the model's terms.
pub data Outcome {
  accepted: List<Lot> = [],  // This leaves out those that were taken back.
  verdicts: List<Verdict> = [],
  seams: List<Verdict> = [],
  retired: List<Retired> = [],
}

// The lots are those that were active before the call, of which `leaving` have to be retired now.
fn Outcome.add(edit self, report: Report, scale: Int, active: [Lot], leaving: [Lot]) {
  first = @verdicts.size
  for each in report.boundaries {
    line = shrunk(each.piece, scale)
    @verdicts.push(Verdict {
      line,
      kind: "boundary",
      left: [each.left],
      right: [each.right],
      others: [],
    })
  }

  for each in report.conflicts {
    line = shrunk(each.piece, scale)
    @verdicts.push(Verdict {
      line,
      kind: each.kind.name,
      left: each.left,
      right: each.right,
      others: each.others,
      facing: each.facing,
    })
  }

  seams = report.seams.map(each => Verdict {
    line: shrunk(each.segment, scale),
    kind: "seam",
    left: [each.left],
    right: [each.right],
    others: [],
  })

  @seams.extend(seams)

  // No piece or seam comes after its parcel's retirement.
  for verdict in @verdicts[first..] + seams {
    expect (verdict.left + verdict.right).all(id => active.any(lot => lot.id == id))
  }

  expect report.retired.map(parcel => parcel.id) == in_retiring_order(leaving).map(lot => lot.id)
  @retired.extend(report.retired)
}

pub fn in_retiring_order(lots: [Lot]) -> List<Lot> { lots.sorted_by(lot => (lot.east(), lot.id)) }

fn shrunk(piece: Segment, scale: Int) -> Line {
  expect [piece.from.x, piece.from.y, piece.to.x, piece.to.y].all(number => number % scale == 0)
  ((piece.from.x / scale, piece.from.y / scale), (piece.to.x / scale, piece.to.y / scale))
}

// Pushes lots that all have to be accepted.
pub fn run(lots: [Lot], tolerance: Int, slack: Int = 0) -> Outcome {
  outcome = run_steps(pushes(lots), tolerance, slack)
  expect outcome.accepted.size == lots.size
  outcome
}

// Takes the steps at some scale, and checks which are refused and why, and when each lot is
// retired.
pub fn run_steps(steps: [Step], tolerance: Int, slack: Int, scale: Int = 1) -> Outcome {
  var stitcher = Stitcher(tolerance * scale, slack * scale) else panic("bad limits")
  var outcome = Outcome {}, active = List<Lot>(), retired = List<Lot>(), last_id: Int? = none
  for step in steps {
    match step {
      :push(lot) => {
        front = outcome.accepted.last()?.west() else lot.west()
        is_repeat = active.any(other => other.id == lot.id)
        reach = retired.map(other => other.east() + tolerance).max()
        is_near = reach is some(x) and lot.west() <= x
        rings = lot.rings.map(ring => ring.map(((x, y)) => Corner { x: x * scale, y: y * scale }))
        report = stitcher.push(lot.id, rings) catch refusal {
          expect match refusal {
            :out_of_order(x) => lot.west() < front and x == front * scale
            :duplicate_id => is_repeat
            :too_few_corners | :self_intersecting(_) => not lot.is_valid()
            :near_retired(x) => is_near and lot.west() >= front and reach == (x - 1) / scale
            :out_of_range(_) | :nothing_to_take_back | :not_the_last(_) => false
          }

          continue
        }

        expect lot.is_valid() and lot.west() >= front and not is_repeat and not is_near
        leaving = active.filter(other => other.east() + tolerance < lot.west())
        outcome.add(report, scale, active, leaving)
        outcome.accepted.push(lot)
        active.retain(other => not leaving.has(other))
        active.push(lot)
        retired.extend(leaving)
        last_id = lot.id
      }
      :take_back(id) => {
        stitcher.take_back(id) catch refusal {
          expect last_id != id
          expect refusal
            == if last_id is some(last) { :not_the_last(last) } else { :nothing_to_take_back }
          continue
        }

        expect last_id == id
        _ = outcome.accepted.pop()
        _ = active.pop()
        last_id = none
      }
    }

    expect stitcher.active_count() == active.size
  }

  outcome.add(stitcher.finish(), scale, active, leaving: active)
  outcome
}

// Returns true if the caller is told that the two parcels claim the same land.
pub fn Outcome.has_dispute(self, a: Int, b: Int) -> Bool {
  @verdicts.any(verdict => {
    is_on_one_side = [verdict.left, verdict.right].any(owners => owners.has(a) and owners.has(b))
    verdict.kind is "crossing" | "overlap"
      and (is_on_one_side or names_both(verdict, a, b, verdict.others))
  })
}

// Returns the conflicts that tell the caller of any trouble between the two parcels.
pub fn Outcome.conflicts_between(self, a: Int, b: Int) -> List<Verdict> {
  @verdicts.filter(verdict => names_both(verdict, a, b, verdict.others + verdict.facing))
}

// Returns true if one of the two parcels owns the piece, and the other is among those named.
fn names_both(verdict: Verdict, a: Int, b: Int, named: [Int]) -> Bool {
  owners = verdict.left + verdict.right
  (owners.has(a) and named.has(b)) or (owners.has(b) and named.has(a))
}
