// Stitches a west-to-east stream of parcels into shared boundaries, conflicts and neighbor lists.

import ./core/geometry { Distance, max_coordinate }
import ./core/ledger { Ledger }
import ./core/outline { Outline }
import ./core/parcel { Parcel }
import ./core/refusal { Corner, Refusal }
import ./core/report { Report }
import ./core/sides { has_flaw }
import ./core/strip { Member, Strip }

// One pass over a map. It holds only the parcels that a later one could still reach.
pub type Stitcher {
  tolerance: Distance,
  front: Int = -max_coordinate,  // The westernmost x of the last parcel that was accepted.
  parcels: Map<Int, Parcel> = Map(),
  strip: Strip = Strip(),
  ledger: ProofOnly<Ledger> = proof_only([]),
}
  claim indexes(@strip, @parcels)

// The strip has each active parcel, and nothing else.
spec fn indexes(strip: Strip, parcels: Map<Int, Parcel>) -> Bool {
  (every id, parcel in parcels {
    parcel.id == id and strip.has(Member { id, bounds: parcel.outline.bounds })
  })
    and every member: Member {
      if strip.has(member) {
        parcels.get(member.id) is some(parcel) and parcel.outline.bounds == member.bounds
      }
    }
}

// The tolerance is the widest gap to report as one. Returns none unless it's from 0 to 10^18.
export fn Stitcher.new(tolerance: Int) -> Stitcher? {
  Stitcher { tolerance: try Distance.of(tolerance) }
}

// Returns how many parcels have been accepted and not yet retired.
export fn Stitcher.active_count(self) -> Int { @parcels.size }

// Adds the next parcel, and returns what that settles about earlier ones. Its rings may run either
// way, and may repeat their first corner at the end. A ring inside another is a hole, and one
// outside it is a separate part. A parcel that's refused changes nothing.
export fn Stitcher.push(edit self, id: Int, rings: [List<Corner>]) -> Report fails Refusal {
  // The front is the last accepted parcel's westernmost x, and nothing west of it gets in.
  claim if reaches_west_of(rings, old @front) { fails }
  claim if fails :out_of_order(_) { reaches_west_of(rings, old @front) }
  claim if succeeds {
    not reaches_west_of(rings, @front) and reaches_west_of(rings, @front + 1)
  }

  // It's only refused for a reason that's true.
  claim if fails refusal {
    match refusal {
      :out_of_order(front) => front == old @front
      :duplicate_id => (old @parcels).has(id)
      else => has_flaw(rings, refusal)
    }
  }

  claim if (old @parcels).has(id) { fails }
  claim if fails { identical(self, old self) }

  // It retires each parcel that ends more than the tolerance west of this one, and keeps the rest.
  claim if succeeds {
    every other: Int {
      result.retires(other) == (old self).ends_west_of(other, @front - @tolerance)
        and @parcels.has(other)
          == (other == id or ((old @parcels).has(other) and not result.retires(other)))
    }
  }

  outline = Outline(rings)
  west = westernmost(rings) else panic("an outline has corners")
  if west < @front { fail :out_of_order(@front) }
  if @parcels.has(id) { fail :duplicate_id }

  @front = west
  report = @retire_west_of(@front - @tolerance)
  @strip.add(Member { id, bounds: outline.bounds })
  @parcels[id] = Parcel(id, outline)
  report
}

spec fn Stitcher.ends_west_of(self, id: Int, x: Int) -> Bool {
  @parcels.get(id) is some(parcel) and parcel.outline.bounds.east < x
}

spec fn reaches_west_of(rings: [List<Corner>], x: Int) -> Bool {
  any ring in rings {
    any corner in ring { corner.x < x }
  }
}

fn westernmost(rings: [List<Corner>]) -> Int? {
  claim if result is some(x) {
    not reaches_west_of(rings, x) and reaches_west_of(rings, x + 1)
  }

  rings.filter_map(ring => ring.min_by(corner => corner.x)?.x).min()
}

// Ends the stream, and returns all that's left to report.
export fn Stitcher.finish(take self) -> Report {
  claim every id: Int { result.retires(id) == (old @parcels).has(id) }

  @retire_west_of(Int.max_value())
}

fn Stitcher.retire_west_of(edit self, x: Int) -> Report {
  claim every id: Int { result.retires(id) == (old self).ends_west_of(id, x) }
  claim every id: Int {
    @parcels.has(id) == ((old @parcels).has(id) and not result.retires(id))
  }

  claim every id, parcel in @parcels { identical(parcel.outline, (old @parcels)[id].outline) }

  var report = Report {}
  while @strip.remove_west_of(x) is some(member) {
    invariant every id: Int {
      report.retires(id) == ((old @parcels).has(id) and not @parcels.has(id))
    }

    invariant every id: Int {
      if report.retires(id) { (old self).ends_west_of(id, x) }
    }

    invariant every id, parcel in @parcels {
      (old @parcels).has(id) and identical(parcel.outline, (old @parcels)[id].outline)
    }

    invariant indexes(@strip, @parcels)

    var parcel = @parcels.swap_remove(member.id) else panic("the strip only has active parcels")
    spec before = @parcels
    for id in @strip.touching(member.bounds.grown(@tolerance)) {
      invariant every key: Int { @parcels.has(key) == before.has(key) }
      invariant every key, each in @parcels {
        each.id == key and identical(each.outline, before[key].outline)
      }

      invariant parcel.id == member.id

      edit other = @parcels.get(id) else panic("the strip only has active parcels")
      parcel.meet(edit other, @tolerance)
    }

    parcel.retire(@tolerance, edit report, @ledger)
  }

  report
}
