// Finds which of a fixed list of rectangles touch another. It keeps a parcel with a very long
// outline from being read in full for each of its neighbors.

import sorted
import ./geometry { Bounds }

const max_leaf_size = 12

data Item { bounds: Bounds, index: Size }

// A run of items that a search can pass over all at once. The groups inside it come right after it
// in the list of groups, and `next` is the first one that's not inside it.
data Group { bounds: Bounds, start: Size, end: Size, next: Size }

// A run that has too many items for a leaf is a group, and is split in halves. A leaf isn't a
// group, so a small outline needs none.
pub type BoundsTree { items: List<Item>, groups: List<Group> }

pub fn BoundsTree.new(count: Size, bounds_at: fn(Int) -> Bounds) -> BoundsTree {
  var items = List.filled_by(count, index => Item { bounds: bounds_at(index), index })
  var groups = List<Group>()
  arrange(edit items, 0, edit groups)
  BoundsTree { items, groups }
}

// The items are those from `start` on in the whole list.
fn arrange(edit items: [Item], start: Size, edit groups: List<Group>) {
  if items.size <= max_leaf_size { return }

  var bounds = items[0].bounds
  for item in items { bounds = bounds.union(item.bounds) }
  group = groups.size
  groups.push(Group { bounds, start, end: start + items.size, next: 0 })

  half = items.size / 2
  is_wide = bounds.east - bounds.west > bounds.north - bounds.south
  sorted.select_nth(edit items, half, (a, b) => a.middle(is_wide) < b.middle(is_wide))
  arrange(edit items[..half], start, edit groups)
  arrange(edit items[half..], start + half, edit groups)
  groups[group].next = groups.size
}

// Returns twice the item's middle, from west to east or else from south to north.
fn Item.middle(self, is_wide: Bool) -> Int {
  if is_wide { @bounds.west + @bounds.east } else { @bounds.south + @bounds.north }
}

// Yields the index of each rectangle that touches the area, in no particular order.
pub fn BoundsTree.touching(self, area: Bounds) -> Search { Search { tree: self, area } }

pub type Search { tree: read BoundsTree, area: Bounds, next_item: Size = 0, next_group: Size = 0 }

pub Search is Iterator {
  inline fn next(edit self) -> Size? {
    while @next_item < @tree.items.size {
      if @tree.groups.get(@next_group) is some(group) and group.start == @next_item {
        if group.bounds.touches(@area) {
          @next_group += 1
        } else {
          (@next_item, @next_group) = (group.end, group.next)
        }
      } else {
        item = @tree.items[@next_item]
        @next_item += 1
        if item.bounds.touches(@area) { return item.index }
      }
    }

    none
  }
}
