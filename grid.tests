type Short = Int where 1 <= it <= 40

test "a grid holds what a plain list does" (width: Short, height: Short, sets: [(u16, Int)]) {
  var grid = Grid.new(Bitmap.new(width, height)), plain = List.filled(width * height, unreached)
  for (place, length) in sets {
    at = Int(place) % plain.size
    grid.set(at % width, at / width, length)
    plain[at] = length
  }

  for at, length in plain { expect grid.get(at % width, at / width) == length }
}

test "only the blocks that are set take memory" {
  var grid = Grid.new(Bitmap.new(4000, 2501))
  for x in 3990..4000 { grid.set(x, 2500, 1 << 40) }
  expect grid.blocks.sum(block => block.size) == block_size
  expect grid.get(3999, 2500) == 1 << 40 and grid.get(3989, 2500) == unreached
}
