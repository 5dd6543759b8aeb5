// Finds land that two parcels both claim, even though their edges only graze each other, and notes
// some sections around it that mustn't be let off.
//
// Call a parcel's land *inner* if it's deeper than the slack. An edge that enters another parcel's
// inner land is always reported. If none does, each connected part of that land is wholly in the
// other parcel or wholly outside it, so one spot in each part is enough to try.
//
// If a part has a spot over twice the slack deep, take all of it that's 1.74 slacks deep. Either
// that curves around a corner, or it's a convex polygon and has an angle of 60° or more, whose two
// edges end before they meet. Both ways, some of it is within 3.48 slacks of a corner. The nearest
// spot that's a whole number of slacks from that corner, in x and in y, is in the same part.

import ./contacts { Contact }
import ./distances { is_near_line, is_within }
import ./geometry { Bounds, Coordinate, Distance, Point, Segment }
import ./outline { Outline }
import ./seams { seam_between }
import ./strip { Strip }

// The most slacks from a corner to a spot that's tried, in x or in y.
const max_steps = 3

pub type Disputes {
  slack: Distance,
  hearts: Map<Int, Point> = Map(),             // Those of the active parcels that have one.
  by_section: Map<Segment, Set<Int>> = Map(),  // The parcels that an active section can't graze.
}

pub fn Disputes.new(slack: Distance) -> Disputes { Disputes { slack } }

// Of the parcels, keeps those that the piece may graze. Whoever reports a piece does so for all its
// owners, so a dispute counts if it's about our section or any other that has the piece.
pub fn Disputes.keep_undisputed(
  self,
  edit parcels: List<Int>,
  piece: Segment,
  section: Segment,
  nearby: [Contact],
) {
  if @by_section.is_empty() { return }

  sections = [section] + nearby
    .map(contact => contact.other.segment)
    .filter(each => each.holds(piece.from) and each.holds(piece.to))
  parcels.retain(parcel => not sections.any(each => @has(each, parcel)))
}

fn Disputes.has(self, section: Segment, parcel: Int) -> Bool {
  @by_section.get(section) is some(parcels) and parcels.has(parcel)
}

// Compares a new parcel with the active ones. That can't wait until it's retired, since its
// neighbors may report its pieces first.
pub fn Disputes.add_parcel(
  edit self,
  id: Int,
  outline: Outline,
  strip: Strip,
  active: Map<Int, Outline>,
) {
  if @slack == 0 { return }

  area = inner_bounds(outline.bounds, @slack) else return
  heart = heart_of(outline, @slack)
  if heart is some(spot) { @hearts[id] = spot }
  for other_id in strip.touching(area) {
    other = active.get(other_id) else panic("the strip only has active parcels")
    if heart is some(spot) and not other.covers_if_nudged(spot) { continue }
    if @hearts.get(other_id) is some(spot) and not outline.covers_if_nudged(spot) { continue }
    if not may_be_hidden(outline, other, @slack) { continue }

    ways = ways_into_both(outline, other, @slack)
    if ways.is_empty() { continue }
    other_ways = ways_into_both(other, outline, @slack)
    if other_ways.is_empty() { continue }

    for way in ways + other_ways {
      @note_sections_on(way, outline, other_id)
      @note_sections_on(way, other, id)
    }
  }
}

// Call this once the parcel's pieces have been reported. Another parcel may have one of its
// sections, but never reports those pieces again, so it has no use for the section's disputes.
pub fn Disputes.remove_parcel(edit self, id: Int, outline: Outline) {
  @hearts.swap_remove(id)
  if @by_section.is_empty() { return }

  for section in outline.sections { @by_section.swap_remove(section.segment) }
}

// The way leads from a corner into the common land, so some section on it is part of that land's
// rim.
fn Disputes.note_sections_on(edit self, way: Segment, outline: Outline, other: Int) {
  for section in sections_around(way.bounds(), outline) {
    if section.touches(way) { @by_section.get_or_insert(section, Set()).add(other) }
  }
}

// Returns none if they leave no room for inner land.
fn inner_bounds(bounds: Bounds, slack: Distance) -> Bounds? {
  if min(bounds.east - bounds.west, bounds.north - bounds.south) <= 2 * slack { return none }

  Bounds {
    west: bounds.west + slack,
    south: bounds.south + slack,
    east: bounds.east - slack,
    north: bounds.north - slack,
  }
}

// A *heart* is a spot that's more than the slack to the left of every edge's line. A parcel that
// has one has its inner land in one part, so that one spot clears most pairs. This tries the mean
// of the corners, in whole slacks so that the map's scale makes no difference.
fn heart_of(outline: Outline, slack: Distance) -> Point? {
  require slack > 0

  Bounds { west, south, .. } = outline.bounds
  step = i128(outline.sections.size) * slack
  heart = Point {
    x: west
      + slack * Int(outline.sections.sum(section => i128(section.segment.from.x - west)) / step),
    y: south
      + slack * Int(outline.sections.sum(section => i128(section.segment.from.y - south)) / step),
  }

  is_heart = outline.sections.all(section => {
    section.segment.side_of(heart) is :left and not is_near_line(heart, section.segment, slack)
  })

  if is_heart { heart } else { none }
}

// It takes a graze to hide anything. And if the two have the same section, as the flats of a tower
// do, that's an overlap which names them both.
fn may_be_hidden(a: Outline, b: Outline, slack: Distance) -> Bool {
  var may_graze = false
  for a_section in a.sections_in(b.bounds.grown(slack)) {
    ours = a.sections[a_section]
    for b_section in b.sections_in(ours.segment.bounds().grown(slack)) {
      theirs = b.sections[b_section]
      if theirs.segment == ours.segment { return false }

      may_graze = may_graze
        or leads_across(ours.edge, theirs.edge)
        or leads_across(theirs.edge, ours.edge)
        or seam_between(ours.edge, theirs.edge, slack) is not none
    }
  }

  may_graze
}

// The section meets the edge between its ends, and has a part on its left. A piece that grazes a
// parcel has got in at such a place, unless its mate has a seam.
fn leads_across(section: Segment, edge: Segment) -> Bool {
  (edge.side_of(section.from) is :left) != (edge.side_of(section.to) is :left)
    and section.separates_ends_of(edge)
}

// Returns a way from each corner that has one, to a spot of inner land that the other parcel
// claims.
fn ways_into_both(outline: Outline, other: Outline, slack: Distance) -> List<Segment> {
  area = grown_by(other.bounds, max_steps, slack)
  outline.sections_in(area).filter_map(index => {
    corner = outline.sections[index].segment.from
    if area.touches(corner.bounds()) { way_into_both(corner, outline, other, slack) } else { none }
  })
}

fn way_into_both(corner: Point, outline: Outline, other: Outline, slack: Distance) -> Segment? {
  area = grown_by(corner.bounds(), max_steps, slack)
  theirs = LandAround(corner, area, other)
  if theirs.is_empty() { return none }

  ours = LandAround(corner, area.grown(slack), outline)
  for east in -max_steps..=max_steps {
    for north in -max_steps..=max_steps {
      x = Coordinate.of(corner.x + east * slack) else continue
      y = Coordinate.of(corner.y + north * slack) else continue
      spot = Point { x, y }
      if theirs.covers(spot) and ours.covers(spot) and not ours.has_rim_near(spot, slack) {
        return Segment { from: corner, to: spot }
      }
    }
  }

  none
}

// One parcel's land in a small area around a corner. It places the many spots there without a
// search of the whole outline for each. The corner and the spots are all nudged.
type LandAround { corner: Point, covers_corner: Bool, rim: List<Segment> }

fn LandAround.new(corner: Point, area: Bounds, outline: Outline) -> LandAround {
  LandAround {
    corner,
    covers_corner: outline.covers_if_nudged(corner),
    rim: sections_around(area, outline),
  }
}

fn LandAround.is_empty(self) -> Bool { @rim.is_empty() and not @covers_corner }

// The way from the corner enters or leaves the land each time that it crosses the rim. So after an
// even number of crossings, the spot is on the land just if the corner is.
fn LandAround.covers(self, spot: Point) -> Bool {
  way = Segment { from: @corner, to: spot }
  crossings = @rim.count(section => way.crosses_if_nudged(section))
  if crossings % 2 == 0 { @covers_corner } else { not @covers_corner }
}

fn LandAround.has_rim_near(self, spot: Point, distance: Distance) -> Bool {
  @rim.any(section => is_within(spot, section, distance))
}

fn sections_around(area: Bounds, outline: Outline) -> List<Segment> {
  outline.sections_in(area).map(index => outline.sections[index].segment)
}

// Several slacks may be too far for a Distance.
fn grown_by(bounds: Bounds, steps: Size, slack: Distance) -> Bounds {
  var grown = bounds
  for _ in 0..steps { grown = grown.grown(slack) }
  grown
}
