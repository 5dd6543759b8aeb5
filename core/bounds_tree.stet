// Finds which of a fixed list of rectangles touch another. It keeps a parcel with a very long
// outline from being read in full for each of its neighbors.

import ./geometry { Bounds }

const max_leaf_size = 12

// A run of the order that a search can pass over all at once. The groups inside it come right after
// it in the list of groups, and `next` is the first one that's not inside it.
data Group { bounds: Bounds, start: Size, end: Size, next: Size }

// The order has each rectangle's index. A run of it that's too long for a leaf is a group, and is
// split in halves. A leaf isn't a group, so a small outline needs none.
pub type BoundsTree { pub readonly rectangles: List<Bounds>, order: List<Int>, groups: List<Group> }
  claim every index in @order { 0 <= index < @rectangles.size }
  claim every index in 0..@rectangles.size { @order.has(index) }
  claim every group in @groups { group.covers(@rectangles, @order, 0) }

// The group's bounds take in each of its rectangles. The run begins at `start` in the whole order.
spec fn Group.covers(self, rectangles: [Bounds], run: [Int], start: Int) -> Bool {
  start <= @start < @end <= start + run.size
    and every at in @start - start..@end - start { takes_in(@bounds, rectangles, run[at]) }
}

spec fn takes_in(bounds: Bounds, rectangles: [Bounds], index: Int) -> Bool {
  0 <= index < rectangles.size and bounds.contains(rectangles[index])
}

pub fn BoundsTree.new(take rectangles: List<Bounds>) -> BoundsTree {
  claim result.rectangles == old rectangles

  var order = List.filled_by(rectangles.size, index => Int(index)), groups = List<Group>()
  arrange(rectangles, edit order, 0, edit groups)
  BoundsTree { rectangles, order, groups }
}

fn arrange(rectangles: [Bounds], edit run: [Int], start: Size, edit groups: List<Group>) {
  claim is_permutation(run, old run)
  claim groups.size >= old groups.size
  claim every at in 0..old groups.size { groups[at] == (old groups)[at] }
  claim every at in old groups.size..groups.size { groups[at].covers(rectangles, run, start) }

  if run.size <= max_leaf_size { return }

  var bounds = rectangles[run[0]]
  for at, index in run {
    invariant every earlier in run[..at] { takes_in(bounds, rectangles, earlier) }

    bounds = bounds.union(rectangles[index])
  }

  group = groups.size
  groups.push(Group { bounds, start, end: start + run.size, next: 0 })

  half = run.size / 2
  is_by_x = splits_better_by_x(rectangles, run, bounds)
  run.sort_by_int(index => middle(rectangles[index], is_by_x))
  arrange(rectangles, edit run[..half], start, edit groups)
  arrange(rectangles, edit run[half..], start + half, edit groups)

  groups[group].next = groups.size
}

// Returns true if an upright line through the bounds would meet fewer of the rectangles than a
// level one, on average. Halving the longer side instead would never part long strips that lie side
// by side.
fn splits_better_by_x(rectangles: [Bounds], run: [Int], bounds: Bounds) -> Bool {
  var widths = 0.0, heights = 0.0
  for index in run {
    widths += width(rectangles[index])
    heights += height(rectangles[index])
  }

  widths / width(bounds) < heights / height(bounds)
}

// These count both rims, so they're never 0. Rounding can only change how fast a search is.
fn width(bounds: Bounds) -> F64 { F64(bounds.east - bounds.west + 1) }
fn height(bounds: Bounds) -> F64 { F64(bounds.north - bounds.south + 1) }

// Returns twice the middle, from west to east or else from south to north.
fn middle(bounds: Bounds, is_by_x: Bool) -> Int {
  if is_by_x { bounds.west + bounds.east } else { bounds.south + bounds.north }
}

// Yields the index of each rectangle that touches the area, in no particular order.
pub fn BoundsTree.touching(self, area: Bounds) -> Search {
  claim every index: Int {
    result.remaining().has(index)
      == (0 <= index < @rectangles.size and @rectangles[index].touches(area))
  }

  Search { tree: self, area }
}

// Returns the index of the area whose search would look at the fewest groups. The searches take a
// step each in turn, so a slow one costs no more here than the quickest does.
pub fn BoundsTree.quickest(self, areas: [Bounds; 4]) -> Int {
  var next_groups: [Size; 4] = [0; 4]
  loop {
    for index, area in areas {
      at = next_groups[index]
      group = @groups.get(at) else return index
      next_groups[index] = if group.bounds.touches(area) { at + 1 } else { group.next }
    }
  }
}

pub type Search { tree: read BoundsTree, area: Bounds, at: Size = 0, next_group: Size = 0 }
  claim @at <= @tree.order.size

pub spec fn Search.remaining(self) -> [Int] {
  @tree.order[@at..].filter(
    index => @tree.rectangles.get(index) is some(bounds) and bounds.touches(@area)
  )
}

pub Search is Iterator {
  inline fn next(edit self) -> Int? {
    claim if result is some(index) {
      (old self).remaining() == [index] + @remaining()
    } else {
      (old self).remaining().is_empty()
    }

    while @at < @tree.order.size {
      invariant old @at <= @at <= @tree.order.size
      invariant every passed in old @at..@at {
        not @tree.rectangles[@tree.order[passed]].touches(@area)
      }

      if @tree.groups.get(@next_group) is some(group) and group.start == @at {
        if group.bounds.touches(@area) {
          @next_group += 1
        } else {
          (@at, @next_group) = (group.end, group.next)
        }
      } else {
        index = @tree.order[@at]
        @at += 1
        if @tree.rectangles[index].touches(@area) { return index }
      }
    }

    none
  }
}
