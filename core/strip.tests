import random
import ./geometry { max_coordinate }
import ./samples { random_bounds }

test "a strip agrees with a plain list" (seed: u32) {
  var rng = random.new(seed), strip = Strip(), model = List<Member>()
  for id in -50..50 {
    member = Member { id, bounds: random_bounds(edit rng) }
    strip.add(member)
    model.push(member)

    x = rng.between(-60, 20)
    expected = model.filter(each => each.bounds.east < x).min_by(each => each.bounds.east)
    expect strip.remove_west_of(x) == expected
    model.retain(each => each != expected)

    area = random_bounds(edit rng)
    expect strip.touching(area).sorted()
      == model.filter(each => each.bounds.touches(area)).map(each => each.id)
  }
}

test "the tallest parcel that there can be is found from either end" {
  var strip = Strip()
  tallest = Bounds { west: 0, south: -max_coordinate, east: 1, north: max_coordinate }
  strip.add(Member { id: 7, bounds: tallest })
  expect strip.touching(Bounds { ..tallest, south: max_coordinate }) == [7]
  expect strip.touching(tallest.grown(max_coordinate)) == [7]
}
