// Decides whether a piece that runs through another parcel's land only does so by rounding.

import ./contacts { Contact }
import ./geometry { Distance, Segment }
import ./mates { Mate }
import ./positions { Position }
import ./spans { Cover, Span, meeting_place, span_near, whole_piece }

// Of the parcels whose land the piece runs through, returns those that it only grazes.
pub fn grazed_among(
  parcels: [Int],
  piece: Segment,
  nearby: [Contact],
  mates: [Mate],
  slack: Distance,
) -> Set<Int> {
  // One piece of a road may run through thousands of parcels, so their edges are sorted out once.
  contacts_by_parcel = nearby.group_by(contact => contact.other.parcel)
  mates_by_parcel = mates.group_by(mate => mate.parcel)
  var grazed = Set<Int>()
  for parcel in parcels {
    contacts = contacts_by_parcel.get(parcel) else continue
    if grazes(piece, contacts, mates_by_parcel.get(parcel) else [], slack) { grazed.add(parcel) }
  }

  grazed
}

// The contacts and the mates are all of one parcel.
fn grazes(piece: Segment, contacts: [Contact], mates: [Mate], slack: Distance) -> Bool {
  near_mates = Cover.by_all_of(mates.filter_map(mate => span_near(piece, mate.edge, slack)))
  crossings = crossings_of(piece, contacts)
  if crossings.is_empty() { return near_mates.holds(whole_piece) }

  // Any stretch that the mates don't explain has to be a tip, or the way across one.
  tips = stretches_inside(crossings).filter(stretch => not near_mates.holds(stretch))
  if tips.is_empty() { return true }
  if not tips.all(tip => tip.start.is_close_to(tip.end, 2 * slack, piece.length_squared())) {
    return false
  }

  near_edge =
    Cover.by_one_of(contacts.filter_map(contact => span_near(piece, contact.other.edge(), slack)))
  tips.all(tip => near_edge.holds(tip))
}

// A place where the piece enters or leaves a parcel's land.
data Crossing { at: Position, is_entry: Bool }

// Returns them in order. No corner is on a piece between its ends, so there are no other such
// places.
fn crossings_of(piece: Segment, contacts: [Contact]) -> List<Crossing> {
  var crossings = List<Crossing>()
  for contact in contacts {
    if not piece.crosses(contact.other.segment) { continue }

    at = meeting_place(piece, contact.other.segment) else panic("parallel edges don't cross")
    crossings.push(Crossing { at, is_entry: contact.other.segment.side_of(piece.to) is :left })
  }

  crossings.sort_with((a, b) => a.at.is_before(b.at))
  crossings
}

fn stretches_inside(crossings: [Crossing]) -> List<Span> {
  var stretches = List<Span>(), start = whole_piece.start
  for Crossing { at, is_entry } in crossings {
    if is_entry { start = at } else { stretches.push(Span { start, end: at }) }
  }

  if crossings.last()?.is_entry == true { stretches.push(Span { start, end: whole_piece.end }) }
  stretches
}
