// Goes through every code that the stock allows, once each, in a good order for picking.
//
// A code is a number with a digit for each band. Pass k has the codes whose digits add up to k,
// modulo the number of colors. Two of those differ in at least two bands, so they pack closely, and
// in trials with 6 to 13 colors about 5% more codes fitted than with a single pass.
//
// A pass doesn't count upward, but takes long strides that wrap around. Counting would fit 10 to
// 20% more codes, but it would give a whole season's birds the same left leg, so that a glimpse of
// that leg would tell nothing, and it would use up the first color long before the others.
import ./code { Code, Color, leg_slots }
import ./mixing { golden_fraction }
import ./plan { Layout, keeps_to }

pub type Candidates {
  pub readonly stock: [Color],
  pub readonly layout: Layout,
  pass_size: Int,
  stride: Int,
  pass: Int = 0,
  position: Int = 0,  // All the digits but the last.
}

pub fn Candidates.new(stock: [Color], layout: Layout) -> Candidates {
  pass_size = stock.size.pow(layout.left + layout.right - 1)
  Candidates { stock, layout, pass_size, stride: stride_for(pass_size) }
}

// With no common factor, the strides land on every position before they come back to 0.
pub fn stride_for(pass_size: Int) -> Int {
  var stride = Int(u64(pass_size).mul_high(golden_fraction))
  while stride.gcd(pass_size) != 1 { stride += 1 }
  stride
}

pub Candidates is Iterator {
  fn next(edit self) -> Code? {
    if @pass == @stock.size { return none }
    candidate = @current()
    @position += @stride
    if @position >= @pass_size { @position -= @pass_size }
    if @position == 0 { @pass += 1 }
    candidate
  }
}

fn Candidates.current(self) -> Code {
  claim keeps_to(result, @stock, @layout)

  last_band = @layout.left + @layout.right - 1
  var candidate: Code = 0, digits = @position, digit_sum = 0
  for band in 0..last_band {
    invariant @has_first_bands(candidate, band)

    digit = digits % @stock.size
    digits /= @stock.size
    digit_sum += digit
    candidate = code.with_color(candidate, @slot_of(band), @stock[digit])
  }

  last_digit = (@pass - digit_sum).floor_mod(@stock.size)
  candidate = code.with_color(candidate, @slot_of(last_band), @stock[last_digit])
  prove @has_first_bands(candidate, last_band + 1)
  proof code.colors_by_leg(candidate)
  candidate
}

fn Candidates.slot_of(self, band: Int) -> Int {
  if band < @layout.left { band } else { leg_slots + band - @layout.left }
}

spec fn Candidates.has_first_bands(self, candidate: Code, count: Int) -> Bool {
  every slot in 0..8 {
    if slot < min(count, @layout.left) or 4 <= slot < 4 + count - @layout.left {
      @stock.has(code.color_at(candidate, slot))
    } else {
      code.color_at(candidate, slot) == code.no_band
    }
  }
}
