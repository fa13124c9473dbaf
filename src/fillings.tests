test "each way to fill a template has one turn, and then there are no more" {
  stock = List.filled_by(each(0, 1, 2, 3, 6), i => u8(250 - 3 * i))
  (template, open_count) = each(
    (Template { fixed: 0x0100_0000_0200_0000, open: 0 }, 0),
    (Template { fixed: 0x0100_0000_0000_0000, open: 0x00ff_0000_0000_0000 }, 1),
    (Template { fixed: 0x0001_0000_0002_0300, open: 0xff00_ff00_ff00_00ff }, 4),
  )
  fillings = Fillings {
    template,
    has_passes: each(true, false),
    digit_sum: each(0, stock.size / 2),
  }

  count = stock.size.pow(open_count)
  var seen = Set<Code>()
  for turn in 0..count {
    filled = fillings.at(turn, stock) else panic("there are more")
    expect seen.add(filled) and filled & ~template.open == template.fixed
    expect filled.be_bytes().count(color => stock.has(color)) == open_count
  }

  expect fillings.at(count + each(0, 1, 5000), stock) is none
}
