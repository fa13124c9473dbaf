// Gives a turn to each way of filling a template with stocked colors, in a good order for picking.
//
// A turn has a digit for each open slot, with the first slot's lowest. Each digit is shifted by a
// hash of the bands before it, which spreads the colors and still gives every code one turn.
//
// The last digit is shifted by the others' sum instead. That makes passes, as in candidates.stet,
// and each template begins with a different one, so that they don't compete for the same forms. In
// trials with 5 to 14 colors, 5 to 10% more codes fitted than with no passes.
import ./candidates { golden_fraction }
import ./code { Code, Color, Slot }
import ./templates { Template }

pub data Fillings { template: Template, first_pass: Int? }

pub fn list(templates: [Template], stock: [Color], once: [Color]) -> List<Fillings> {
  // If no color can be repeated, a pass's sum may leave the same one out of all its codes.
  has_passes = stock.any(color => not once.has(color))
  List.filled_by(templates.size, at => {
    first_pass = if has_passes { some(at * stock.size / templates.size) } else { none }
    Fillings { template: templates[at], first_pass }
  })
}

// Returns none once every code has had its turn.
pub fn Fillings.at(self, turn: Size, stock: [Color]) -> Code? {
  fill(@template, @first_pass, turn, stock)
}

// In the first pass, the digits of the slots that are still open add up to `sum`.
fn fill(template: Template, sum: Int?, turn: Size, stock: [Color]) -> Code? {
  if template.open == 0 {
    return if turn == 0 { template.fixed } else { none }
  }

  if stock.is_empty() { return none }

  digit = (turn + shift_for(template, sum, stock.size)) % stock.size
  rest = template.with_color(first_open_slot(template), stock[digit])
  fill(rest, sum.map(total => total - digit), turn / stock.size, stock)
}

inline fn first_open_slot(template: Template) -> Slot { template.open.leading_zeros() / 8 }

fn shift_for(template: Template, sum: Int?, color_count: Size) -> Int {
  if template.open_count() == 1 and sum is some(total) { return total.floor_mod(color_count) }

  mixed = template.fixed *% golden_fraction
  Int(((mixed ^ (mixed >> 32)) *% golden_fraction).mul_high(u64(color_count)))
}
