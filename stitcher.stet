// Stitches a west-to-east stream of parcels into shared boundaries, conflicts and neighbor lists.

part proofs/stitcher

import ./core/disputes { Disputes }
import ./core/geometry { Distance, Limits, Point, Segment, max_coordinate }
import ./core/given_rings { are_in_range, edges_of, has_flaw, is_outline_of }
import ./core/ledger {
  Entry, Ledger, accounts_for, all_retired, are_at_corners, are_entered, are_pieces, entry_of,
  gains_seams_of, has_neighbor, has_no_loose_end, has_seam, has_whole_edges, is_active_seam,
  is_among, is_piece, is_settled, lists_neighbors, retiring, sections_of, times_settled,
  with_parcel,
}
import ./core/notes { Notes }
import ./core/outline { Outline, Section, segments_of }
import ./core/parcel { Parcel, are_read, far_parcels_have_met }
import ./core/partings
import ./core/reach { are_near }
import ./core/refusal { Corner, Refusal }
import ./core/report { Report, Retired, Seam }
import ./core/seams { seam_of }
import ./core/stretches { has_corner, is_clean, is_uncut, lies_on, times_covered }
import ./core/strip { Member, Strip }
import ./core/whole_edges { are_whole }

// The last parcel that was accepted. It's active, but is kept apart from the others until the next
// one is accepted or the stream ends. No parcel is retired before then, so none needs to meet it.
type Latest { id: Int, outline: Outline, front_before: Int }
  claim is_sound(@outline)

// One pass over a map. It holds only the parcels that a later one could still reach.
pub type Stitcher {
  limits: Limits,
  // The westernmost x of the last parcel that was accepted and not taken back.
  front: Int = -max_coordinate,
  // The first x that's more than the tolerance east of every retired parcel. It's only east of the
  // front after a take-back, which can't undo what has been reported.
  clear_from: Int = -max_coordinate,
  latest: Latest? = none,
  parcels: Map<Int, Outline> = Map(),  // The other active parcels.
  notes: Notes = Notes(),
  disputes: Disputes,
  strip: Strip = Strip(),
  ledger: ProofOnly<Ledger> = proof_only([]),
}
  claim indexes(@strip, @parcels)
  claim agrees_with(@ledger, @parcels)

  // Each active section has a note of every retired one that's near it.
  claim @notes.agree_with(@ledger, @limits)

  // No parcel has been retired too soon: each is more than the tolerance west of any to come.
  claim every entry in @ledger {
    if entry.is_retired {
      entry.segment.bounds().east + @limits.tolerance < @clear_from
    }
  }

  // No more of the map than that is closed to later parcels.
  claim is_just_past(@clear_from, @ledger, @limits)

  claim if @latest is some(latest) {
    not @parcels.has(latest.id)
      and @clear_from <= @front
      and every section in segments_of(latest.outline.sections) { section.bounds().west >= @front }
  }

pub spec fn Stitcher.entries(self) -> [Entry] {
  latest = @latest else return @ledger
  with_parcel(@ledger, latest.id, latest.outline.sections)
}

// These leave out the parcel that can still be taken back.
pub spec fn Stitcher.kept_entries(self) -> [Entry] { @ledger }

pub spec fn Stitcher.given_limits(self) -> Limits { @limits }

// The tolerance is the widest gap to report as one, and the slack is the most to put down to
// rounding. Returns none unless 0 <= slack <= tolerance <= 10^18.
export fn Stitcher.new(tolerance: Int, slack: Int = 0) -> Stitcher? {
  claim (result is not none) == (0 <= slack <= tolerance <= max_coordinate)
  claim if result is some(stitcher) { stitcher.entries().is_empty() and stitcher.latest is none }

  if not (0 <= slack <= tolerance <= max_coordinate) { return none }
  Stitcher { limits: Limits { tolerance, slack }, disputes: Disputes(slack) }
}

// Returns how many parcels have been accepted, and not yet retired or taken back.
export fn Stitcher.active_count(self) -> Int {
  @parcels.size + if @latest is none { 0 } else { 1 }
}

fn Stitcher.is_active(self, id: Int) -> Bool { @latest?.id == id or @parcels.has(id) }

// Adds the next parcel, and returns what that settles about earlier ones. Its rings may run either
// way, and may repeat their first corner at the end. A ring inside another is a hole, and one
// outside it is a separate part. A parcel that's refused changes nothing.
export fn Stitcher.push(edit self, id: Int, rings: [List<Corner>]) -> Report fails Refusal {
  // The front is the last accepted parcel's westernmost x, and nothing west of it gets in.
  claim if reaches_west_of(rings, old @front) { fails }
  claim if fails :out_of_order(_) { reaches_west_of(rings, old @front) }
  claim if succeeds {
    not reaches_west_of(rings, @front) and reaches_west_of(rings, @front + 1)
  }

  // It's only refused for a reason that's true.
  claim if fails refusal {
    match refusal {
      :out_of_order(front) => front == old @front
      :duplicate_id => (old self).is_active(id)
      :near_retired(x) => x == old @clear_from and reaches_west_of(rings, x)
      else => has_flaw(rings, refusal)
    }
  }

  // Only after a take-back can a parcel be in order and yet begin near a retired one.
  claim if reaches_west_of(rings, old @clear_from) { fails }
  claim if fails :near_retired(x) {
    old @latest is none and any entry in (old self).kept_entries() {
      entry.is_retired and entry.segment.bounds().east + @limits.tolerance + 1 == x
    }
  }

  claim if (old self).is_active(id) or not are_in_range(rings) { fails }
  claim if fails { identical(self, old self) }

  // It retires each parcel that ends more than the tolerance west of this one, and keeps the rest.
  claim if succeeds {
    every other: Int {
      result.retires(other) == (old self).ends_west_of(other, @front - @limits.tolerance)
        and @is_active(other)
          == (other == id or ((old self).is_active(other) and not result.retires(other)))
    }
  }

  // The parcel is entered in the ledger, and the report is what the ledger says it should be.
  claim if succeeds {
    @latest?.id == id
      and is_outline_of(@latest_sections(), edges_of(rings))
      and sections_of(@entries()) == sections_of((old self).entries()) + @latest_sections()
  }

  claim if succeeds {
    accounts_for(result, (old @limits).slack, (old self).entries(), @entries())
  }

  // Without the parcel, the report would be just as right, so it can stand after a take-back.
  claim if succeeds {
    @latest?.front_before == old @front
      and sections_of(@kept_entries()) == sections_of((old self).entries())
      and accounts_for(result, (old @limits).slack, (old self).entries(), @kept_entries())
  }

  claim if succeeds {
    are_at_corners(result.seams, sections_of((old self).entries()))
  }

  // It can't cut or adjoin any edge that has been retired, so no report is ever out of date.
  claim if succeeds {
    every entry in @entries() {
      if entry.is_retired {
        every section in @latest_sections() { not are_near(section, entry.segment, @limits) }
      }
    }
  }

  outline = Outline(rings)
  west = westernmost(rings) else panic("an outline has corners")
  if west < @front { fail :out_of_order(@front) }
  if @is_active(id) { fail :duplicate_id }
  if west < @clear_from { fail :near_retired(@clear_from) }

  front_before = @front
  @keep_latest()
  report = @advance_to(west)
  proof starts_at_front(segments_of(outline.sections), rings, @front)
  @latest = Latest { id, outline, front_before }
  proof latest_is_clear(self)
  report
}

// Takes back the last parcel that was accepted, which frees its id and lets the next one begin
// further west. The report that its push returned still stands, and those parcels stay retired. A
// request that's refused changes nothing.
export fn Stitcher.take_back(edit self, id: Int) fails Refusal {
  claim succeeds == ((old @latest)?.id == id)
  claim if fails refusal {
    match refusal {
      :nothing_to_take_back => old @latest is none
      :not_the_last(last) => (old @latest)?.id == last
      else => false
    }
  }

  claim if fails { identical(self, old self) }

  // Its sections leave the ledger, the front is where it was before, and nothing else changes.
  claim if succeeds {
    @entries() == (old self).kept_entries()
      and @front == (old @latest)?.front_before
      and identical(self, Stitcher { ..old self, front: @front, latest: none })
  }

  claim if succeeds {
    @active_count() == (old self).active_count() - 1 and every other: Int {
      @is_active(other) == (other != id and (old self).is_active(other))
    }
  }

  latest = @latest else fail :nothing_to_take_back
  if latest.id != id { fail :not_the_last(latest.id) }

  @front = latest.front_before
  @latest = none
}

// Puts the latest parcel among the others.
fn Stitcher.keep_latest(edit self) {
  claim @latest is none and @ledger == (old self).entries()
  claim @limits == old @limits and @front == old @front and @clear_from == old @clear_from
  claim every id: Int { @is_active(id) == (old self).is_active(id) }
  claim every id: Int {
    every x: Int { @ends_west_of(id, x) == (old self).ends_west_of(id, x) }
  }

  spec before = self
  Latest { id, outline, .. } = @latest.take() else return
  @disputes.add_parcel(id, outline, @strip, @parcels)
  @strip.add(Member { id, bounds: outline.bounds })
  @parcels[id] = outline
  @ledger = proof_only(with_parcel(@ledger, id, @parcels[id].sections))
  proof newcomer_agrees(before, @parcels, id)
}

spec fn Stitcher.latest_sections(self) -> [Segment] {
  latest = @latest else return []
  segments_of(latest.outline.sections)
}

spec fn Stitcher.ends_west_of(self, id: Int, x: Int) -> Bool {
  (@latest is some(latest) and latest.id == id and latest.outline.bounds.east < x)
    or (@parcels.get(id) is some(outline) and outline.bounds.east < x)
}

spec fn reaches_west_of(rings: [List<Corner>], x: Int) -> Bool {
  any ring in rings {
    any corner in ring { corner.x < x }
  }
}

fn westernmost(rings: [List<Corner>]) -> Int? {
  claim if result is some(x) {
    not reaches_west_of(rings, x) and reaches_west_of(rings, x + 1)
  }

  rings.filter_map(ring => ring.min_by(corner => corner.x)?.x).min()
}

// Ends the stream, and returns all that's left to report.
export fn Stitcher.finish(take self) -> Report {
  spec entries = (old self).entries()
  claim every id: Int { result.retires(id) == (old self).is_active(id) }
  claim accounts_for(result, (old @limits).slack, entries, all_retired(entries))
  claim are_at_corners(result.seams, sections_of(entries))

  @keep_latest()
  @advance_to(Int.max_value())
}

// Moves the front east, and retires the parcels that it leaves out of reach.
fn Stitcher.advance_to(edit self, front: Int) -> Report {
  proved require @latest is none and front >= @clear_from
  claim @latest is none and @clear_from <= front
  claim @front == front and has_advanced(old self, self, result)
  claim every id: Int {
    result.retires(id) == (old self).ends_west_of(id, front - @limits.tolerance)
  }

  @front = front
  var report = Report {}
  loop {
    spec before = self
    spec report_before = report
    if not @retire_next(edit report) { return report }
    proof advances_again(old self, before, self, report_before, report)
  }
}

// Retires the parcel that ends furthest west, or returns false if it's still within reach.
fn Stitcher.retire_next(edit self, edit report: Report) -> Bool {
  proved require @latest is none and @clear_from <= @front
  claim @latest is none and @clear_from <= @front
  claim if result { has_retired_one(old self, self, old report, report) }
  claim if not result {
    report == old report
      and identical(@parcels, old @parcels)
      and @ledger == old @ledger
      and @front == old @front
      and @limits == old @limits
      and every id: Int { not @ends_west_of(id, @front - @limits.tolerance) }
  }

  member = @strip.remove_west_of(@front - @limits.tolerance) else return false
  outline = @parcels.swap_remove(member.id) else panic("the strip only has active parcels")
  var parcel = Parcel(member.id, outline, @notes)
  spec first = parcel
  nearby = @strip.touching(member.bounds.grown(@limits.tolerance))
  prove every id, other in @parcels { nearby.has(id) or first.has_met(id, other, @limits) } by {
    far_parcels_have_met(first, id, other, @limits)
  }

  for at, id in nearby {
    invariant is_meeting(first, parcel, @parcels)
    invariant every key, other in @parcels {
      nearby[at..].has(key) or parcel.has_met(key, other, @limits)
    }

    invariant @notes.agree_with(@ledger, @limits)

    spec before = parcel
    other = @parcels.get(id) else panic("the strip only has active parcels")
    parcel.meet(id, other, @limits, edit @notes)
    proof meeting_goes_on(first, before, parcel, @parcels, id, @limits)
  }

  proof meetings_are_enough(old self, first, parcel, @parcels)
  proof one_is_settled(@ledger, parcel)
  proof one_is_behind(@ledger, parcel, @limits, @clear_from)
  spec leaving = parcel
  parcel.retire(@limits, edit @notes, edit @disputes, edit report, @ledger)
  proof one_lists_neighbors(
    @ledger,
    @limits.slack,
    leaving,
    report.retired[report.retired.size - 1],
  )
  @ledger = proof_only(retiring(@ledger, member.id))
  @clear_from = max(@clear_from, member.bounds.east + @limits.tolerance + 1)
  true
}
