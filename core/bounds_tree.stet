// Finds which of a fixed list of rectangles touch another. It keeps a parcel with a very long
// outline from being read in full for each of its neighbors.

import sorted
import ./geometry { Bounds }

const max_leaf_size = 12

data Item { bounds: Bounds, index: Size }

// Node 0 covers all the items. A node n that has too many for a leaf gives the first half of them
// to node 2n + 1, and the rest to node 2n + 2. A leaf has no entry in `nodes`, so a small outline
// needs none.
pub type BoundsTree { items: List<Item>, nodes: List<Bounds> }

pub fn BoundsTree.new(count: Size, bounds_at: fn(Int) -> Bounds) -> BoundsTree {
  var items = List.filled_by(count, index => Item { bounds: bounds_at(index), index })
  var nodes = List<Bounds>()
  arrange(edit items, edit nodes, 0)
  BoundsTree { items, nodes }
}

fn arrange(edit items: [Item], edit nodes: List<Bounds>, node: Size) {
  if items.size <= max_leaf_size { return }

  var bounds = items[0].bounds
  for item in items { bounds = bounds.union(item.bounds) }
  nodes.grow_to(node + 1, bounds)
  nodes[node] = bounds

  half = items.size / 2
  is_wide = bounds.east - bounds.west > bounds.north - bounds.south
  sorted.select_nth(edit items, half, (a, b) => a.middle(is_wide) < b.middle(is_wide))
  arrange(edit items[..half], edit nodes, 2 * node + 1)
  arrange(edit items[half..], edit nodes, 2 * node + 2)
}

// Returns twice the item's middle, from west to east or else from south to north.
fn Item.middle(self, is_wide: Bool) -> Int {
  if is_wide { @bounds.west + @bounds.east } else { @bounds.south + @bounds.north }
}

// Calls `visit` with the index of each rectangle that touches the area, in no particular order.
pub fn BoundsTree.each_touching(self, area: Bounds, visit: fn(Size)) {
  @search(@items, 0, area, visit)
}

fn BoundsTree.search(self, items: [Item], node: Size, area: Bounds, visit: fn(Size)) {
  decreases items.size

  if items.size <= max_leaf_size {
    for item in items {
      if item.bounds.touches(area) { visit(item.index) }
    }
  } else if @nodes[node].touches(area) {
    half = items.size / 2
    @search(items[..half], 2 * node + 1, area, visit)
    @search(items[half..], 2 * node + 2, area, visit)
  }
}
