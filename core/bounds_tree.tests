import random
import ./samples { random_bounds }

test "a search finds what a scan of the whole list finds" (seed: u32, count: u8) {
  var rng = random.new(seed)
  rectangles = List.filled_by(count, _ => random_bounds(edit rng))
  tree = BoundsTree(rectangles)
  for _ in 0..10 {
    area = random_bounds(edit rng)
    var found = List<Int>(), expected = List<Int>()
    for index in tree.touching(area) { found.push(index) }
    for index, bounds in rectangles {
      if bounds.touches(area) { expected.push(index) }
    }

    expect found.sorted() == expected
  }
}
