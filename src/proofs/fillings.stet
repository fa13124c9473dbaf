// Why every way of filling a template has a turn.
part of fillings

pub spec fn Fillings.is_valid(self, stock: [Color]) -> Bool {
  stock.size <= 1 << 48 and (stock.size == 0 or 0 <= @digit_sum < stock.size)
}

spec fn turn_count(open: u64, color_count: Int) -> Int {
  decreases open

  if open == 0 { return 1 }
  color_count * turn_count(code.with_color(open, first_slot(open), 0), color_count)
}

// This undoes `at`.
pub spec fn Fillings.turn_of(self, worn: Code, stock: [Color]) -> Int {
  decreases @template.open
  claim result >= 0
  claim if @is_valid(stock) and @template.gives(worn, stock) {
    result < turn_count(@template.open, stock.size)
  }

  if @template.open == 0 or not @is_valid(stock) { return 0 }
  digit = stock.find(code.color_at(worn, first_slot(@template.open))) else return 0
  wrapped(digit + @shift(stock.size) - stock.size, stock.size)
    + stock.size * @with_digit(digit, stock).turn_of(worn, stock)
}

proof fn one_digit(source: Fillings, turn: Size, digit: Int, stock: [Color]) {
  require source.is_valid(stock), source.template.open != 0, stock.size > 0
  require digit == wrapped(turn % stock.size - source.shift(stock.size), stock.size)

  spec rest = source.with_digit(digit, stock)
  claim rest.is_valid(stock)
  claim every worn: Code {
    if rest.template.gives(worn, stock) { source.template.gives(worn, stock) }
  }

  claim every worn: Code {
    if source.template.gives(worn, stock) and turn == source.turn_of(worn, stock) {
      rest.template.gives(worn, stock) and turn / stock.size == rest.turn_of(worn, stock)
    }
  } by {
    prove stock.find(code.color_at(worn, first_slot(source.template.open))) == digit
  }

  claim (turn < turn_count(source.template.open, stock.size))
    == (turn / stock.size < turn_count(rest.template.open, stock.size))
}
