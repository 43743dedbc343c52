import random
import ../tests/plain

// Returns the lengths, in a picture where '#' is cut and 'x' is left. "??" has no way.
fn lengths_in(picture: Str) -> Text {
  cut = Bitmap.parse(picture.replace("x", "."))
  left = Bitmap.parse(picture.replace("#", ".").replace("x", "#"))
  lengths = shortest_ways(runs_of(left), proof_only(left), cut)
  List
    .filled_by(left.height, y => {
      List
        .filled_by(left.width, x => {
          if lengths.get(x, y) == unreached { "??" } else { lengths.get(x, y).zero_pad(2) }
        })
        .join(" ")
    })
    .join("\n")
}

test "a way goes round what stays, and may slip between two corners" {
  expect lengths_in("""
    #xxx.x
    ...x..
    xxxx..
    ....x.
    """)
    == """
      00 10 20 30 00 ??
      00 00 00 34 00 00
      68 58 48 44 00 00
      00 00 00 00 58 00
      """
}

type Short = Int where 0 <= it <= 30

test "lengths match a plain search" (width: Short, height: Short, seed: u32) {
  var rng = random.new(seed)
  (one_cut_in, one_kept_in) = ([2, 10, 100, 1000][rng.below(4)], [2, 3, 10, 1000][rng.below(4)])
  cut = Bitmap.filled_by(width, height, (_, _) => rng.below(one_cut_in) == 0)
  left = Bitmap.filled_by(width, height, (_, _) => rng.below(one_kept_in) != 0).without(cut)
  (lengths, expected) =
    (shortest_ways(runs_of(left), proof_only(left), cut), plain.way_lengths(left, cut))
  for spot in plain.spots(left) {
    expect lengths.get(spot.x, spot.y) == (expected.get(spot) else unreached)
  }
}

test "with nothing in the way, a length is from about 1% less to 8% more than the straight line" {
  cut = Bitmap.filled_by(61, 61, (x, y) => (x, y) == (30, 30))
  left = cut.inverted()
  lengths = shortest_ways(runs_of(left), proof_only(left), cut)
  for spot in plain.spots(left) {
    straight = 10.0 * F64((spot.x - 30).pow(2) + (spot.y - 30).pow(2)).sqrt()
    expect 0.9899 <= F64(lengths.get(spot.x, spot.y)) / straight <= 1.08
  }
}
