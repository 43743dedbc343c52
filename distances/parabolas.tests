// Returns a row of gaps with its margins.
fn with_margins(gaps: [u16]) -> List<u16> {
  var row = List.filled(64 * (gaps.size / 64 + 1) + 2 * margin, u16(0))
  row[margin..margin + gaps.size].copy_from(gaps)
  row
}

fn lowest(gaps: [u16]) -> List<Int> {
  var distances = List.filled(gaps.size, u32(0))
  Envelope.of_row(with_margins(gaps)).measure(with_margins(gaps), edit distances)
  distances.map(distance => Int(distance))
}

fn searched(gaps: [u16]) -> List<Int> {
  List.filled_by(gaps.size, x => {
    var best = min(x + 1, gaps.size - x).pow(2)
    for site, gap in gaps { best = min(best, (x - site).pow(2) + Int(gap).pow(2)) }
    best
  })
}

test "a low parabola hides its higher neighbours" {
  expect lowest([9, 9, 9, 1, 9, 9, 9]) == [1, 4, 2, 1, 2, 4, 1]
  expect lowest([]) == []
}

test "every row of six gaps from 0 to 3 matches a search" {
  for code in 0..1 << 12 {
    gaps = List.filled_by(6, i => u16((code >> (2 * i)) & 3))
    expect lowest(gaps) == searched(gaps)
  }
}

type Row = List<u8> where it.size <= 200

test "a longer row matches a search" (row: Row) {
  scale: u16 = each(1, 16)
  gaps = row.map(gap => u16(gap) / scale)
  expect lowest(gaps) == searched(gaps)
}

test "the longest gaps and the widest row don't overflow" {
  gaps = List<u16>.filled_by(40, x => if x == 20 { each(0, 65_534, 65_535) } else { 65_535 })
  expect lowest(gaps) == searched(gaps)

  last: Site = (1 << 31) + 32
  expect takeover(Piece { site: 0, after: 1, gap: 65_535 }, last, 0) == (1 << 30) + 15
  expect takeover(Piece { site: 0, after: 1 << 31, gap: 0 }, last, 0) is none
  expect takeover(Piece { site: last - 1, after: 0, gap: 0 }, last, 65_535) == 4_294_901_792
}

test "the distances in the middle of the largest plate are exact" {
  width = 131_070
  distances = lowest(List.filled(width, u16(65_535)))
  for x in 0..width { expect distances[x] == min(x + 1, width - x).pow(2) }
  expect lowest(List.filled(200_000, u16(65_000)))[100_000] == 65_000 * 65_000
}
