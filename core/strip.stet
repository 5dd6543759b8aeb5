// Indexes the active parcels by where they are, and by which is to be retired next.

import sorted { SortedMap }
import ./geometry { Bounds }

pub data Member { id: Int, bounds: Bounds }

// A member is less than 4^class tall, so a search only has to begin that far south of its area.
// With one class for all, a single tall parcel would make every search read the whole strip.
type HeightClass = Int where 0 <= it < 32

pub type Strip {
  by_east: Heap<Member> = Heap(),
  by_south: SortedMap<(Int, Int, Int), Bounds> = SortedMap.new(),  // By class, south and id.
  class_sizes: [Int; 32] = [0; 32],
}

pub fn Strip.new() -> Strip { Strip {} }

// The id can't be one that's in the strip already.
pub fn Strip.add(edit self, member: Member) {
  class = member.height_class()
  @by_east.push(member, ends_first)
  _ = @by_south.put((class, member.bounds.south, member.id), member.bounds)
  @class_sizes[class] += 1
}

// Removes the member that ends furthest west, if all of it is west of x.
pub fn Strip.remove_west_of(edit self, x: Int) -> Member? {
  member = copy try @by_east.peek()
  if member.bounds.east >= x { return none }

  class = member.height_class()
  @by_east.pop(ends_first)
  _ = @by_south.remove((class, member.bounds.south, member.id))
  @class_sizes[class] -= 1
  member
}

// Returns the ids of the members whose bounds touch the area.
pub fn Strip.touching(self, area: Bounds) -> List<Int> {
  var ids = List<Int>()
  for class, size in @class_sizes {
    if size == 0 { continue }

    for entry in @by_south.iter().at_least((class, area.south - (1 << (2 * class)), 0)) {
      (entry_class, south, id) = entry.key
      if entry_class != class or south > area.north { break }
      if entry.value.touches(area) { ids.push(id) }
    }
  }

  ids
}

fn Member.height_class(self) -> HeightClass {
  (@bounds.north - @bounds.south).bit_width().ceil_div(2)
}

fn ends_first(a: Member, b: Member) -> Bool { (a.bounds.east, a.id) < (b.bounds.east, b.id) }
