// Indexes the active parcels by where they are, and by which is to be retired next.

import sorted { Entry, SortedMap }
import ./geometry { Bounds }

pub data Member { id: Int, bounds: Bounds } where bounds.south <= bounds.north

// A member is less than 4^class tall, so a search only has to begin that far south of its area.
// With one class for all, a single tall parcel would make every search read the whole strip.
type HeightClass = Int where 0 <= it < 32

type Place = (Int, Int, Int)  // A member's class, south and id.

pub type Strip {
  by_east: Heap<Member> = Heap(),
  by_south: SortedMap<Place, Bounds> = SortedMap.new(),
  class_sizes: [Int; 32] = [0; 32],
}
  claim is_heap(@by_east.items(), ends_first) and @by_south.is_valid()
  claim every member: Member { @by_east.items().count_of(member) <= 1 }
  claim every a in @by_east.items() {
    every b in @by_east.items() {
      if a.id == b.id { a == b }
    }
  }

  // The three fields describe the same members, and nothing is kept for one that has been removed.
  claim every member in @by_east.items() { @by_south.get(member.place()) == member.bounds }
  claim every place: Place {
    if @by_south.get(place) is some(bounds) {
      any member in @by_east.items() { member.place() == place and member.bounds == bounds }
    }
  }
  claim every class in 0..32 {
    @class_sizes[class] == @by_east.items().count(member => member.height_class() == class)
  }

pub spec fn Strip.has(self, member: Member) -> Bool { @by_east.items().has(member) }

pub fn Strip.new() -> Strip {
  claim every member: Member { not result.has(member) }

  Strip {}
}

pub fn Strip.add(edit self, member: Member) {
  proved require every other: Member {
    if @has(other) { other.id != member.id }
  }

  claim every other: Member { @has(other) == (other == member or (old self).has(other)) }

  @by_east.push(member, ends_first)
  _ = @by_south.put(member.place(), member.bounds)
  @class_sizes[member.height_class()] += 1
}

// Removes the member that ends furthest west, if all of it is west of x.
pub fn Strip.remove_west_of(edit self, x: Int) -> Member? {
  claim if result is some(member) { (old self).has(member) and member.bounds.east < x }
  claim every other: Member { @has(other) == (other != result and (old self).has(other)) }
  claim every other: Member {
    if result is none and @has(other) { other.bounds.east >= x }
  }

  proof heap_root_is_minimum(@by_east.items(), ends_first)
  member = copy try @by_east.peek()
  if member.bounds.east >= x { return none }

  @by_east.pop(ends_first)
  prove every other: Member {
    @by_east.items().count_of(other)
      == (old @by_east).items().count_of(other) - if other == member { 1 } else { 0 }
  } by {
    permutation_count_of(@by_east.items() + [member], (old @by_east).items(), other)
  }

  prove every other in @by_east.items() {
    (old @by_east).items().has(other) and other != member and other.id != member.id
  }

  _ = @by_south.remove(member.place())
  @class_sizes[member.height_class()] -= 1
  member
}

// Returns the ids of the members whose bounds touch the area.
pub fn Strip.touching(self, area: Bounds) -> List<Int> {
  claim every member: Member {
    if @has(member) and member.bounds.touches(area) { result.has(member.id) }
  }

  var ids = List<Int>()
  for class, size in @class_sizes {
    invariant every member in @by_east.items() {
      if member.height_class() < class and member.bounds.touches(area) { ids.has(member.id) }
    }

    if size > 0 { @search_class(class, area, edit ids) }
  }

  ids
}

fn Strip.search_class(self, class: HeightClass, area: Bounds, edit ids: List<Int>) {
  claim every id in old ids { ids.has(id) }
  claim every member in @by_east.items() {
    if member.height_class() == class and member.bounds.touches(area) { ids.has(member.id) }
  }

  entries = @by_south.iter().at_least((class, area.south - (1 << (2 * class)), 0))
  prove every member in @by_east.items() {
    if member.height_class() == class and member.bounds.touches(area) {
      entries.entries().has(Entry { key: member.place(), value: member.bounds })
    }
  }

  for entry in entries {
    invariant _rest.is_valid() and not _rest.is_reversed()
    invariant every later in _rest.entries() { later.key.0 >= class }
    invariant every member in @by_east.items() {
      if member.height_class() == class and member.bounds.touches(area) {
        ids.has(member.id)
          or _rest.entries().has(Entry { key: member.place(), value: member.bounds })
      }
    }

    (entry_class, south, id) = entry.key
    if entry_class != class or south > area.north { break }
    if entry.value.touches(area) { ids.push(id) }
  }
}

fn Member.place(self) -> Place { (@height_class(), @bounds.south, @id) }

fn Member.height_class(self) -> HeightClass {
  claim @bounds.north - @bounds.south < 1 << (2 * result)

  (@bounds.north - @bounds.south).bit_width().ceil_div(2)
}

fn ends_first(a: Member, b: Member) -> Bool { (a.bounds.east, a.id) < (b.bounds.east, b.id) }
