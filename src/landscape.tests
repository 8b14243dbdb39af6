fn grown(seed: Int, extent: Extent) -> Landscape {
  var rng = random.new(seed)
  grow(edit rng, extent)
}

const usual = Extent { width: 30, height: 22 }

test "a forest has trees, thickets, clearings and cliffs" {
  extent = each(Extent { width: min_width, height: min_height }, usual, Extent {
    width: max_width,
    height: max_height,
  })

  Landscape { woods, clearings } = grown(each(0..5), extent)
  expect woods.width == extent.width and woods.height == extent.height
  expect Cover.all.all(cover => woods.growth.has(cover))
  expect woods.rocks.size >= 15 and woods.rocks.all(rock => woods.has(rock))
  expect clearings.size >= 5
  expect clearings.all(middle => woods.is_walkable(middle) and woods.cover(middle) == :clearing)
}

test "a seed always grows the same forest, and another seed doesn't" {
  expect grown(1, usual) == grown(1, usual) and grown(1, usual) != grown(2, usual)
}
