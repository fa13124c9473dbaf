// Picks the same codes as trying each candidate in turn would, without visiting most of them.
//
// Once the forms are crowded, a lost band rules out nearly every code. So this finds the rest a
// word of bits at a time, sorts them into the candidates' order, and tries only those. Forms are
// never given back, so a code that's ruled out now would still be when its turn came.
import parallel
import ./candidates
import ./code { Code, Color }
import ./form_grid { ColorCount, FormGrid, Opening }
import ./leg_table { LegNumber }
import ./mishaps { Confusions }
import ./plan { Layout, Plan, is_stock, keeps_to }

// With fewer birds than one for this many candidates in a pass, most codes are still open.
const crowded_ratio = 8

const block_size = 256

// A core sieves this many left legs at a time.
const lefts_at_once = 128

// This holds each time a code is tried, in whatever order they come.
spec fn is_safe(taken: FormGrid, codes: [Code], in_use: [Code]) -> Bool {
  opaque
  taken.confusions.are_apart(codes, in_use)
    and (every worn in in_use { taken.holds(worn) })
    and every picked in codes {
      taken.holds(picked) and keeps_to(picked, taken.stock, taken.layout)
    }
}

pub fn pick(plan: Plan, in_use: [Code], wanted: Size) -> List<Code> {
  require form_grid.size_for(plan.stock, plan.layout) is not none
  claim plan.confusions.are_apart(result, in_use) and result.size <= wanted
  claim every picked in result { keeps_to(picked, plan.stock, plan.layout) }

  if plan.layout.right > 0 {
    return pick_ending_on_right(plan.stock, plan.layout, plan.confusions, in_use, wanted)
  }

  // Mishaps treat both legs alike, so this is the mirror image of a plan with a bare left leg.
  layout = Layout { left: 0, right: plan.layout.left }
  mirrored = in_use.map(worn => code.with_legs_swapped(worn))
  found = pick_ending_on_right(plan.stock, layout, plan.confusions, mirrored, wanted)
  codes = found.map(picked => code.with_legs_swapped(picked))

  proof mishaps.apart_mirror(plan.confusions, codes, in_use, found, mirrored)
  codes
}

fn pick_ending_on_right(
  stock: [Color],
  layout: Layout,
  confusions: Confusions,
  in_use: [Code],
  wanted: Size,
) -> List<Code> {
  proved require is_stock(stock)
  claim confusions.are_apart(result, in_use) and result.size <= wanted
  claim every picked in result { keeps_to(picked, stock, layout) }

  var taken = FormGrid.new(stock, layout, confusions), codes = List<Code>()
  if wanted == 0 { return codes }
  taken.add_worn(in_use)

  order = Order.new(stock.size, layout)
  if in_use.size * crowded_ratio < order.pass_size() {
    try_first_pass(edit taken, order, wanted, edit codes, proof_only(in_use))
  }

  if codes.size < wanted {
    try_open_codes(edit taken, order, wanted, edit codes, proof_only(in_use))
  }

  codes
}

// Another core sorts each pass while the one before it is tried.
fn try_open_codes(
  edit taken: FormGrid,
  order: Order,
  wanted: Size,
  edit codes: List<Code>,
  in_use: ProofOnly<List<Code>>,
) {
  proved require is_safe(taken, codes, in_use) and codes.size < wanted
  claim is_safe(taken, codes, in_use) and codes.size <= wanted

  (lefts, tops) = (by_number(order.lefts), by_number(order.tops))
  shares =
    parallel.map(lefts.chunks(lefts_at_once).list(), share => sieve(taken, order, share, tops))
  var buffers = List.filled(2, List<Open>())
  _ = buffers.pipeline(
    order.color_count,
    (pass, edit opens) => {
      list_pass(order, pass, shares, lefts, tops, edit opens)
      true
    },
    (_, edit opens) => {
      invariant is_safe(taken, codes, in_use) and codes.size < wanted

      try_pass(edit taken, edit opens, wanted, edit codes, in_use)
      if codes.size == wanted { fail Enough {} }
    },
  ) catch _ {
    return
  }
}

// Replaces the list's items with the pass's open codes, in the order of their turns.
fn list_pass(
  order: Order,
  pass: Int,
  shares: [List<List<Legs>>],
  lefts: [Part],
  tops: [Part],
  edit opens: List<Open>,
) {
  opens.clear()
  for passes in shares {
    for legs in passes[pass] {
      opens.push(order.candidate(pass, lefts[legs.left], tops[legs.top]))
    }
  }

  opens.sort_by_int(open => open.turn)
}

fn try_pass(
  edit taken: FormGrid,
  edit opens: [Open],
  wanted: Size,
  edit codes: List<Code>,
  in_use: ProofOnly<List<Code>>,
) {
  proved require is_safe(taken, codes, in_use) and codes.size < wanted
  claim is_safe(taken, codes, in_use) and codes.size <= wanted

  for first in 0..opens.size by block_size {
    end = min(first + block_size, opens.size)
    try_block(edit taken, edit opens[first..end], wanted, edit codes, in_use)
    if codes.size == wanted { return }
  }
}

// This ends the pipeline early.
data Enough {}

fn by_number(parts: [Part]) -> List<Part> { parts.sorted_by(part => part.number) }

fn try_first_pass(
  edit taken: FormGrid,
  order: Order,
  wanted: Size,
  edit codes: List<Code>,
  in_use: ProofOnly<List<Code>>,
) {
  proved require is_safe(taken, codes, in_use) and codes.size < wanted
  claim is_safe(taken, codes, in_use) and codes.size <= wanted

  var block = [Open { turn: 0, left: 0, right: 0 }; block_size]
  for first in 0..order.pass_size() by block_size {
    size = min(order.pass_size() - first, block_size)
    order.list_first_pass(first, edit block[..size])
    try_block(edit taken, edit block[..size], wanted, edit codes, in_use)
    if codes.size == wanted { return }
  }
}

// Most candidates are ruled out already, so those are sifted out first, with no branches.
simd fn try_block(
  edit taken: FormGrid,
  edit block: [Open],
  wanted: Size,
  edit codes: List<Code>,
  in_use: ProofOnly<List<Code>>,
) {
  proved require is_safe(taken, codes, in_use) and codes.size < wanted
  claim is_safe(taken, codes, in_use) and codes.size <= wanted

  var kept = sift(edit block, open => taken.has_taken_right_loss(open.left, open.right))
  kept = sift(edit block[..kept], open => taken.has_taken_left_loss(open.left, open.right))
  kept = sift(edit block[..kept], open => taken.has_taken_misread(open.left, open.right))
  for open in block[..kept] {
    invariant is_safe(taken, codes, in_use) and codes.size < wanted

    if taken.add_if_free(open.left, open.right) {
      codes.push(taken.code_of(open.left, open.right))
      if codes.size == wanted { return }
    }
  }
}

// Moves the candidates that aren't ruled out to the front, and returns how many there are.
simd fn sift(edit opens: [Open], is_ruled_out: fn(Open) -> Bool) -> Size {
  var kept: Size = 0
  for at in 0..opens.size {
    open = opens[at]
    opens[kept] = open
    kept += Int(not is_ruled_out(open))
  }

  kept
}

// A candidate that may still be free, and when it comes up in its pass.
data Open { turn: u32, left: LegNumber, right: LegNumber }

// The pass decides the last digit.
data Legs { left: LegNumber, top: LegNumber }

// Lists, for each pass, the codes with these left legs that may still be free. The tops have to be
// in order of number.
simd fn sieve(taken: FormGrid, order: Order, lefts: [Part], tops: [Part]) -> List<List<Legs>> {
  var passes = List.filled(order.color_count, List<Legs>())
  var openings = List.filled(tops.size, Opening {})
  for left in lefts {
    count = taken.list_openings(left.number, edit openings)
    for opening in openings[..count] {
      digit_sum = Int(left.digit_sum) + tops[opening.top].digit_sum
      var digits = opening.digits
      while digits != 0 {
        digit = digits.trailing_zeros()
        digits &= digits - 1
        passes[order.residue(digit_sum + digit)].push(Legs { left: left.number, top: opening.top })
      }
    }
  }

  passes
}

// The candidates' order. A position's low digits are the left leg, and its high ones are the right
// leg without its bottom band. Each list has the part that those digits stand for.
type Order {
  color_count: ColorCount,
  stride: Int,
  lefts: List<Part>,
  tops: List<Part>,
  residues: List<u8>,
}

// A position's sum of digits and its turn are the sums of its two parts', modulo the number of
// colors and the size of a pass.
data Part { number: LegNumber, digit_sum: u8, turn: u32 }

fn Order.new(color_count: ColorCount, layout: Layout) -> Order {
  pass_size = color_count.pow(layout.left + layout.right - 1)
  stride = candidates.stride_for(pass_size)

  // It takes this many strides to get from one position to the next.
  turns = inverse_modulo(stride, pass_size)
  lefts = list_parts(color_count, layout.left, turns, pass_size)
  tops = list_parts(color_count, layout.right - 1, turns * lefts.size % pass_size, pass_size)
  residues = List.filled_by(3 * color_count, sum => u8(sum % color_count))
  Order { color_count, stride, lefts, tops, residues }
}

// A position has the top band as its lowest digit, and a leg's number has it as its highest.
fn list_parts(base: Int, digit_count: Int, turns_each: Int, pass_size: Int) -> List<Part> {
  var parts: List<Part> = [Part { number: 0, digit_sum: 0, turn: 0 }]
  for _ in 0..digit_count {
    shorter = parts.take()
    for digit in 0..base {
      for part in shorter {
        parts.push(Part {
          number: u16(part.number * base + digit),
          digit_sum: u8((part.digit_sum + digit) % base),
          turn: u32(parts.size * turns_each % pass_size),
        })
      }
    }
  }

  parts
}

// Euclid's extended algorithm. The two numbers have no common factor.
fn inverse_modulo(number: Int, modulus: Int) -> Int {
  var a = modulus, b = number, a_factor = 0, b_factor = 1
  while b != 0 {
    (a, b, a_factor, b_factor) = (b, a % b, b_factor, a_factor - a / b * b_factor)
  }

  a_factor.floor_mod(modulus)
}

inline fn Order.candidate(self, pass: Int, left: Part, top: Part) -> Open {
  last_digit = @residue(pass + 2 * @color_count - left.digit_sum - top.digit_sum)
  turn = Int(left.turn) + top.turn
  Open {
    turn: u32(turn - Int(turn >= @pass_size()) * @pass_size()),
    left: left.number,
    right: u16(top.number * @color_count + last_digit),
  }
}

// Fills the block with the first pass's candidates, from this turn on.
fn Order.list_first_pass(self, first_turn: Int, edit block: [Open]) {
  (lefts, tops) = (@lefts[..], @tops[..])
  (low_stride, high_stride) = (@stride % lefts.size, @stride / lefts.size)
  position = Int(i128(first_turn) * @stride % @pass_size())
  var low = position % lefts.size, high = position / lefts.size
  for at in 0..block.size {
    block[at] = @candidate(0, lefts[low], tops[high])

    low += low_stride
    carry = Int(low >= lefts.size)
    low -= carry * lefts.size
    high += high_stride + carry
    high -= Int(high >= tops.size) * tops.size
  }
}

inline fn Order.pass_size(self) -> Int { @lefts.size * @tops.size }

inline fn Order.residue(self, sum: Int) -> u8 { @residues[sum] }
