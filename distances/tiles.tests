import ../test/support/patterns { Pattern, drawn }

// Returns the most parabolas that any row of tiles has to try, in a bitmap of one band.
fn most_links(bitmap: Bitmap) -> Int {
  (rows, width) = (Rows.new(bitmap, 0), bitmap.width)
  gaps = Gaps.new(proof_only(bitmap), rows, Seams.new(bitmap), 0, tile_rows + 1)
  envelopes = List.filled_by(gaps.keys, key => Envelope.of_row(gaps.row(key)))
  var distances = List.filled(gaps.keys * width, u32(0))
  for key, envelope in envelopes {
    envelope.measure(gaps.row(key), edit distances.chunk(key, width))
  }

  var tiles = Tiles.new(width), most = 0
  for key in 1..gaps.keys {
    tiles.gather(
      proof_only(Scene { bitmap, above: gaps.y(key - 1), below: gaps.y(key) }),
      rows,
      Measured.new(gaps, envelopes, key - 1, distances.chunk(key - 1, width)),
      Measured.new(gaps, envelopes, key, distances.chunk(key, width)),
    )

    most = max(most, tiles.candidates.links.size)
  }

  most
}

// This is what keeps the time linear, and trying too many gives no wrong answer to notice. A column
// can have a piece on both rows and end runs on both sides, and each reaches a tile or two.
test "a row of tiles tries only a few parabolas for each column, however wide it is" {
  width = each(300, 3000)
  expect most_links(drawn(each(Pattern.all), width, 64)) <= 4 * width
}
