fn lowest(edit envelope: Envelope, gaps: [u32]) -> List<Int> {
  var values = List.filled(gaps.size - 2, -1)
  envelope.each_lowest(gaps, (x, value) => { values[x - 1] = value })
  values
}

fn searched(gaps: [u32]) -> List<Int> {
  List.filled_by(gaps.size - 2, i => {
    var best = Int.max_value()
    for site, gap in gaps { best = min(best, (i + 1 - site).pow(2) + Int(gap).pow(2)) }
    best
  })
}

test "a low parabola hides its higher neighbours" {
  var envelope = Envelope.new()
  expect lowest(edit envelope, [0, 9, 9, 9, 1, 9, 9]) == [1, 4, 2, 1, 2]
  expect lowest(edit envelope, [0, 0]) == []
}

test "every row of six gaps from 0 to 3 matches a search" {
  var envelope = Envelope.new()
  for code in 0..1 << 12 {
    gaps = List.filled_by(6, i => u32((code >> (2 * i)) & 3))
    expect lowest(edit envelope, gaps) == searched(gaps)
  }
}

type Row = List<u8> where 2 <= it.size <= 200

test "a longer row matches a search" (row: Row) {
  scale: u32 = each(1, 16)
  var envelope = Envelope.new()
  gaps = row.map(gap => u32(gap) / scale)
  expect lowest(edit envelope, gaps) == searched(gaps)
}

test "the tallest column and the widest row don't overflow" {
  var envelope = Envelope.new()
  tall: u32 = (1 << 31) + (1 << 16)
  gaps = [tall, tall - 1, tall, each(0, tall), tall]
  expect lowest(edit envelope, gaps) == searched(gaps)

  last = (1 << 31) + 1
  expect takeover(Piece { site: 0, from: 1, at_zero: 1 << 34 }, last, last * last) == (1 << 30) - 3
  expect takeover(Piece { site: 0, from: 1 << 31, at_zero: 0 }, last, last * last) is none
}
