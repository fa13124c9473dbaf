// Gives a turn to each way of filling a template with stocked colors, in a good order for picking.
//
// A turn has a digit for each open slot, with the first slot's lowest. Each digit is shifted by a
// hash of the bands before it, which spreads the colors and still gives every code one turn.
//
// The last digit is shifted by the others' sum instead. That makes passes, as in candidates.stet,
// and each template begins with a different one, so that they don't compete for the same forms. In
// trials with 5 to 14 colors, 5 to 10% more codes fitted than with no passes.
part proofs/fillings

import ./code { Code, Color }
import ./mixing { golden_fraction }
import ./templates { Template }

// The sum is modulo the number of colors, and where it starts decides which pass comes first.
pub data Fillings { template: Template, has_passes: Bool, digit_sum: Int }

pub fn list(templates: [Template], stock: [Color], once: [Color]) -> List<Fillings> {
  claim result.size == templates.size
  claim every at, source in result { source.template == templates[at] and source.is_valid(stock) }

  // If no color can be repeated, a pass's sum may leave the same one out of all its codes.
  has_passes = stock.any(color => not once.has(color))
  List.filled_by(templates.size, at => {
    Fillings { template: templates[at], has_passes, digit_sum: at * stock.size / templates.size }
  })
}

// Returns none once every code has had its turn.
pub inline fn Fillings.at(self, turn: Size, stock: [Color]) -> Code? {
  proved require @is_valid(stock)
  claim if result is some(filled) { @template.gives(filled, stock) }

  // Every code comes up at its turn, and before the turns run out.
  claim every worn: Code {
    if @template.gives(worn, stock) {
      (if turn == @turn_of(worn, stock) { result == worn })
        and (if turn <= @turn_of(worn, stock) { result is not none })
    }
  }

  var rest = self, digits = turn
  while rest.template.open != 0 {
    invariant rest.is_valid(stock)
    invariant every worn: Code {
      if rest.template.gives(worn, stock) { @template.gives(worn, stock) }
    }

    invariant every worn: Code {
      if @template.gives(worn, stock) and turn == @turn_of(worn, stock) {
        rest.template.gives(worn, stock) and digits == rest.turn_of(worn, stock)
      }
    }

    invariant (turn < turn_count(@template.open, stock.size))
      == (digits < turn_count(rest.template.open, stock.size))

    if stock.is_empty() { return none }
    digit = wrapped(digits % stock.size - rest.shift(stock.size), stock.size)
    proof one_digit(rest, digits, digit, stock)
    rest = rest.with_digit(digit, stock)
    digits /= stock.size
  }

  if digits == 0 { rest.template.fixed } else { none }
}

// Fills the first open slot.
inline fn Fillings.with_digit(self, digit: Int, stock: [Color]) -> Fillings {
  proved require @is_valid(stock) and @template.open != 0 and 0 <= digit < stock.size
  claim never panics

  Fillings {
    ..self,
    template: @template.with_color(first_slot(@template.open), stock[digit]),
    digit_sum: wrapped(@digit_sum + digit - stock.size, stock.size),
  }
}

inline fn first_slot(open: u64) -> Int { open.leading_zeros() / 8 }

inline fn Fillings.shift(self, color_count: Size) -> Int {
  claim if 0 <= @digit_sum < color_count { 0 <= result < color_count }

  if @has_passes and @template.open_count() == 1 { return @digit_sum }

  mixed = @template.fixed *% golden_fraction
  Int(((mixed ^ (mixed >> 32)) *% golden_fraction).mul_high(u64(color_count)))
}

// This is `floor_mod` without the division, for a number from -base up to base.
inline fn wrapped(number: Int, base: Size) -> Int { number + Int(number < 0) * base }
