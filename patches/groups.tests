import ../bitmap { Bitmap }

// Draws each pixel of a picture as the number of its group.
fn labelled(picture: Str) -> Text {
  bitmap = Bitmap.parse(picture)
  runs = runs_of(bitmap)
  var rows = List.filled(bitmap.height, List<Text>.filled(bitmap.width, "."))
  for i, label in Groups.new(runs).labels {
    for x in runs[i].from..runs[i].to { rows[runs[i].y][x] = "{label}" }
  }

  rows.map(row => row.join("")).join("\n")
}

test "pixels touch at a side or a corner, but not across a gap or round the end of a row" {
  expect labelled("""
    #..#.#
    .#.#.#
    #....#
    ......
    #....#
    """)
    == """
      0..1.2
      .0.1.2
      0....2
      ......
      3....4
      """
}

test "a group may wind back up, and around another" {
  expect labelled("""
    #.#####.#
    #.#...#.#
    #.#.#.#.#
    #.#...#.#
    ###.#..##
    """)
    == """
      0.00000.0
      0.0...0.0
      0.0.1.0.0
      0.0...0.0
      000.2..00
      """
}

test "a group goes on across bands, but not across a blank one" {
  runs = runs_of(Bitmap.filled_by(70, 300, (x, y) => x >= 60 and not (128 <= y < 192)))
  expect Groups.new(runs).firsts.map(i => runs[i])
    == [Run { y: 0, from: 60, to: 70 }, Run { y: 192, from: 60, to: 70 }]
}
