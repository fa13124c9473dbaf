fn every_leg(stock: [Color], bands: Int) -> List<List<Color>> {
  if bands == 0 { return [[]] }
  every_leg(stock, bands - 1).flat_map(above => stock.map(color => above + [color]))
}

test "every code of the stock and layout comes up exactly once" {
  stock = List.filled_by(each(0, 1, 2, 3, 4, 6), i => u8(250 - 3 * i))
  (left, right) = each((1, 0), (0, 2), (1, 1), (2, 1), (2, 2), (1, 4), (4, 2))
  var expected = List<Code>()
  for left_colors in every_leg(stock, left) {
    for right_colors in every_leg(stock, right) {
      expected.push(code.join(code.pack_leg(left_colors), code.pack_leg(right_colors)))
    }
  }

  expect Candidates.new(stock, Layout { left, right }).list().sorted() == expected.sorted()
}

test "the largest stock and layout don't overflow" {
  stock = List.filled_by(255, i => u8(i + 1))
  var candidates = Candidates.new(stock, Layout { left: 4, right: 4 }), seen = Set<Code>()
  for _ in 0..1000 { seen.add(candidates.next() else panic("there are 255^8")) }
  expect seen.size == 1000
}

test "the first hundred codes vary on both legs, and use the colors about evenly" {
  stock = List.filled_by(each(6..=14), i => u8(i + 1))
  var candidates = Candidates.new(stock, Layout { left: 3, right: 3 })
  var first = List<Code>()
  for _ in 0..100 {
    first.push(candidates.next() else panic("there are thousands"))
  }

  expect Set.of(first.map(worn => code.left_leg(worn))).size >= 30
  expect Set.of(first.map(worn => code.right_leg(worn))).size >= 30
  for color in stock {
    used = first.sum(worn => worn.be_bytes().count(band => band == color))
    expect used * stock.size < 2 * 600
  }
}
