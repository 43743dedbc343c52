type Short = Int where 1 <= it <= 40

test "a grid holds what a plain list does" (width: Short, height: Short, sets: [(u16, Value)]) {
  var grid = Grid.new(Bitmap.new(width, height)), plain = List.filled(width * height, 0)
  for (place, value) in sets {
    at = Int(place) % plain.size
    grid.set(at % width, at / width, value)
    plain[at] = value
  }

  for at, value in plain { expect grid.get(at % width, at / width) == value }
  for (x, y) in [(-1, 1), (width, 0), (0, -1), (0, height)] { expect grid.get(x, y) == 0 }
}

test "only the blocks that are set take memory" {
  var grid = Grid.new(Bitmap.new(4000, 2501))
  for x in 3990..4000 { grid.set(x, 2500, 1 << 40) }
  expect grid.values.size == 2 * block_size
  expect grid.get(3999, 2500) == 1 << 40 and grid.get(3989, 2500) == 0
}
