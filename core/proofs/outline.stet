part of outline

proof fn collision_is_found(sides: [Segment], i: Int, j: Int) {
  require 0 <= i < sides.size, 0 <= j < sides.size, i != j
  require sides[i].from != sides[i].to, sides[j].from != sides[j].to

  spec a = sides[i]
  spec b = sides[j]
  claim if a.crosses(b)
      or a.shares_stretch_with(b)
      or (b.from != a.to and a.holds(b.from))
      or b.is_cut_by(a.from) {
    has_collision(sides, a)
  }

  cover.common_stretch_is_shared(a, a, b)
  cover.common_stretch_is_shared(b, a, b)
}

// No other side covers any stretch of this one.
spec fn is_alone(side: Segment, sides: [Segment]) -> Bool {
  every stretch: Segment {
    if stretch.from != stretch.to and lies_on(stretch, side) { times_covered(stretch, sides) <= 1 }
  }
}

// The points are corners of the outline, and include each one that's in the middle of the side.
spec fn are_touches(points: [Point], side: Segment, sides: [Segment]) -> Bool {
  (every point in points { has_corner(sides, point) }) and every other in sides {
    if side.is_cut_by(other.from) { points.has(other.from) }
  }
}

// Some of the outline's sides are done, and have become these sections.
spec fn is_done(sections: [Segment], done: [Segment], sides: [Segment]) -> Bool {
  opaque
  (every section in sections {
    is_uncut(section, sides) and has_corner(sides, section.from) and has_corner(sides, section.to)
  })
    and (every side in done { has_corner(sections, side.from) and is_alone(side, sides) })
    and every stretch: Segment {
      if is_uncut(stretch, sides) {
        times_covered(stretch, sections) == times_covered(stretch, done)
      }
    }
}

proof fn unshared_is_alone(sides: [Segment], index: Int) {
  require 0 <= index < sides.size
  require every at in 0..sides.size {
    if at != index and sides[at].bounds().touches(sides[index].bounds()) {
      not sides[index].shares_stretch_with(sides[at])
    }
  }

  claim is_alone(sides[index], sides)

  prove every stretch: Segment {
    if stretch.from != stretch.to and lies_on(stretch, sides[index]) {
      times_covered(stretch, sides) <= 1
    }
  } by {
    prove every at in 0..sides.size { at == index or not lies_on(stretch, sides[at]) } by {
      cover.common_stretch_is_shared(stretch, sides[index], sides[at])
    }
  }
}

proof fn side_is_done(pieces: [Segment], side: Segment, touches: [Point], sides: [Segment]) {
  require is_alone(side, sides), are_touches(touches, side, sides)
  require has_corner(sides, side.from), has_corner(sides, side.to), has_corner(pieces, side.from)
  require every piece in pieces { is_piece_of(piece, side, touches) }
  require every stretch: Segment {
    if avoids(stretch, touches) {
      times_covered(stretch, pieces) == if lies_on(stretch, side) { 1 } else { 0 }
    }
  }

  claim is_done(pieces, [side], sides)

  prove every piece in pieces {
    every other in sides { not piece.is_cut_by(other.from) }
  } by {
    cutting.cut_of_stretch(piece, side, other.from)
  }

  prove every stretch: Segment {
    if is_uncut(stretch, sides) { avoids(stretch, touches) }
  }
}

proof fn both_are_done(
  sections: [Segment],
  done: [Segment],
  more: [Segment],
  also: [Segment],
  sides: [Segment],
) {
  require is_done(sections, done, sides), is_done(more, also, sides)
  claim is_done(sections + more, done + also, sides)
}

proof fn reversed_is_done(
  forward: [Segment],
  backward: [Segment],
  ring: [Segment],
  sides: [Segment],
) {
  require is_done(forward, ring, sides), is_closed(ring)
  require every side in ring {
    any piece in forward { piece.to == side.to }
  }

  require backward == forward.reversed().map(piece => piece.reversed())
  claim is_done(backward, ring, sides)

  prove every piece in forward { backward.has(piece.reversed()) }
  prove every piece in backward { forward.has(piece.reversed()) }
  prove every stretch: Segment {
    times_covered(stretch, backward) == times_covered(stretch, forward)
  }
}

proof fn all_done(sections: [Segment], sides: [Segment]) {
  require is_done(sections, sides, sides)
  claim is_outline_of(sections, sides)

  prove every point: Point { has_corner(sections, point) == has_corner(sides, point) }
  prove every stretch: Segment { is_uncut(stretch, sections) == is_uncut(stretch, sides) }
}
