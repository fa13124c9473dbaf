// Picks the same codes as trying each candidate in turn would, without visiting most of them.
//
// Once the forms are crowded, a lost band rules out nearly every code. So this finds the rest a
// word of bits at a time, sorts them into the candidates' order, and tries only those. Forms are
// never given back, so a code that's ruled out now would still be when its turn came.
import hint
import ./candidates
import ./code { Code, Color }
import ./form_grid { ColorCount, FormGrid, Opening }
import ./leg_table { LegNumber }
import ./mishaps { Confusions }
import ./plan { Layout, Plan }

// With fewer birds than one for this many candidates in a pass, most codes are still open.
const crowded_ratio = 8

const block_size = 256

pub fn pick(plan: Plan, in_use: [Code], wanted: Size) -> List<Code> {
  require form_grid.size_for(plan.stock, plan.layout) is not none

  if plan.layout.right > 0 {
    return pick_ending_on_right(plan.stock, plan.layout, plan.confusions, in_use, wanted)
  }

  // Mishaps treat both legs alike, so this is the mirror image of a plan with a bare left leg.
  layout = Layout { left: 0, right: plan.layout.left }
  mirrored = in_use.map(worn => code.with_legs_swapped(worn))
  pick_ending_on_right(plan.stock, layout, plan.confusions, mirrored, wanted)
    .map(picked => code.with_legs_swapped(picked))
}

fn pick_ending_on_right(
  stock: [Color],
  layout: Layout,
  confusions: Confusions,
  in_use: [Code],
  wanted: Size,
) -> List<Code> {
  var taken = FormGrid.new(stock, layout, confusions), codes = List<Code>()
  if wanted == 0 { return codes }
  taken.add_worn(in_use)

  order = Order.new(stock.size, layout)
  if in_use.size * crowded_ratio < order.pass_size() {
    try_first_pass(edit taken, order, wanted, edit codes)
    if codes.size == wanted { return codes }
  }

  var passes = list_open(taken, order)
  for edit pass in passes {
    pass.sort_by_int(open => open.turn)
    try_each(edit taken, pass, wanted, edit codes)
    if codes.size == wanted { break }
  }

  codes
}

simd fn try_each(edit taken: FormGrid, opens: [Open], wanted: Size, edit codes: List<Code>) {
  for open in opens {
    if taken.add_if_free(open.left, open.right) {
      codes.push(taken.code_of(open.left, open.right))
      if codes.size == wanted { return }
    }
  }
}

// Goes through the first pass in order. A block of candidates is sifted with no branches, and then
// those that are left are tried.
simd fn try_first_pass(edit taken: FormGrid, order: Order, wanted: Size, edit codes: List<Code>) {
  var block = [Open { turn: 0, left: 0, right: 0 }; block_size]
  for first in 0..order.pass_size() by block_size {
    size = min(order.pass_size() - first, block_size)
    order.list_first_pass(first, edit block[..size])
    kept = sift(taken, edit block[..size])
    try_each(edit taken, block[..kept], wanted, edit codes)
    if codes.size == wanted { return }
  }
}

// Moves the codes that no lost band rules out to the front, and returns how many there are.
simd fn sift(taken: FormGrid, edit opens: [Open]) -> Size {
  hint.no_inline()
  var kept: Size = 0
  for at in 0..opens.size {
    open = opens[at]
    opens[kept] = open
    kept += Int(not taken.has_taken_loss(open.left, open.right))
  }

  kept
}

// A candidate that may still be free, and when it comes up in its pass.
data Open { turn: u32, left: LegNumber, right: LegNumber }

simd fn list_open(taken: FormGrid, order: Order) -> List<List<Open>> {
  var passes = List.filled(order.color_count, List<Open>())
  var openings = List.filled(order.tops.size, Opening {})
  tops = order.tops.sorted_by(top => top.number)
  for left in order.lefts {
    count = taken.list_openings(left.number, edit openings)
    for opening in openings[..count] {
      top = tops[opening.top]
      sum = Int(left.turn) + top.turn
      turn = u32(sum - Int(sum >= order.pass_size()) * order.pass_size())
      var digits = opening.digits
      while digits != 0 {
        digit = digits.trailing_zeros()
        digits &= digits - 1
        right = u16(top.number * order.color_count + digit)
        passes[order.residue(digit + left.digit_sum + top.digit_sum)].push(Open {
          turn,
          left: left.number,
          right,
        })
      }
    }
  }

  passes
}

// The candidates' order. A position's low digits are the left leg, and its high ones are the right
// leg without its bottom band. Each list has the part that those digits stand for.
type Order {
  color_count: ColorCount,
  stride: Int,
  lefts: List<Part>,
  tops: List<Part>,
  residues: List<u8>,
}

// A position's sum of digits and its turn are the sums of its two parts', modulo the number of
// colors and the size of a pass.
data Part { number: LegNumber, digit_sum: u8, turn: u32 }

fn Order.new(color_count: ColorCount, layout: Layout) -> Order {
  pass_size = color_count.pow(layout.left + layout.right - 1)
  stride = candidates.stride_for(pass_size)

  // It takes this many strides to get from one position to the next.
  turns = inverse_modulo(stride, pass_size)
  lefts = list_parts(color_count, layout.left, turns, pass_size)
  tops = list_parts(color_count, layout.right - 1, turns * lefts.size % pass_size, pass_size)
  residues = List.filled_by(3 * color_count, sum => u8(sum % color_count))
  Order { color_count, stride, lefts, tops, residues }
}

// A position has the top band as its lowest digit, and a leg's number has it as its highest.
fn list_parts(base: Int, digit_count: Int, turns_each: Int, pass_size: Int) -> List<Part> {
  var parts: List<Part> = [Part { number: 0, digit_sum: 0, turn: 0 }]
  for _ in 0..digit_count {
    shorter = parts.take()
    for digit in 0..base {
      for part in shorter {
        parts.push(Part {
          number: u16(part.number * base + digit),
          digit_sum: u8((part.digit_sum + digit) % base),
          turn: u32(parts.size * turns_each % pass_size),
        })
      }
    }
  }

  parts
}

// Euclid's extended algorithm. The two numbers have no common factor.
fn inverse_modulo(number: Int, modulus: Int) -> Int {
  var a = modulus, b = number, a_factor = 0, b_factor = 1
  while b != 0 {
    (a, b, a_factor, b_factor) = (b, a % b, b_factor, a_factor - a / b * b_factor)
  }

  a_factor.floor_mod(modulus)
}

// Fills the block with the first pass's candidates, from this turn on.
fn Order.list_first_pass(self, first_turn: Int, edit block: [Open]) {
  hint.no_inline()
  (lefts, tops) = (@lefts[..], @tops[..])
  (low_stride, high_stride) = (@stride % lefts.size, @stride / lefts.size)
  position = Int(i128(first_turn) * @stride % @pass_size())
  var low = position % lefts.size, high = position / lefts.size
  for at in 0..block.size {
    (left, top) = (lefts[low], tops[high])
    last_digit = @residue(2 * @color_count - left.digit_sum - top.digit_sum)
    right = u16(top.number * @color_count + last_digit)
    block[at] = Open { turn: u32(first_turn + at), left: left.number, right }

    low += low_stride
    carry = Int(low >= lefts.size)
    low -= carry * lefts.size
    high += high_stride + carry
    high -= Int(high >= tops.size) * tops.size
  }
}

inline fn Order.pass_size(self) -> Int { @lefts.size * @tops.size }

inline fn Order.residue(self, sum: Int) -> u8 { @residues[sum] }
