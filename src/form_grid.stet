// The forms that are taken, as a grid of bits with a row for each left leg and a column for each
// right one. A swap of unequal legs, or a misreading as a color that isn't in stock, has no place
// in it. Those *strays* go in a set.
part proofs/form_grid

import parallel
import ./code { Code, Color }
import ./code_set { CodeSet }
import ./leg_table { Forms, LegNumber, LegTable, max_legs }
import ./mishaps { Confusions }
import ./plan { Layout, is_stock, keeps_to }

// One load has to cover a bit for each color, wherever in a byte they begin.
const bits_per_load = 57
pub type ColorCount = Int where 0 < it <= bits_per_load

const min_codes_to_share = 1000

pub type FormGrid {
  color_count: ColorCount,
  pub readonly stock: ProofOnly<List<Color>>,
  pub readonly layout: ProofOnly<Layout>,
  pub readonly confusions: Confusions,
  left: LegTable,
  right: LegTable,
  has_equal_legs: Bool,
  bits: Bits,
  has_strays: Bool,
  strays: CodeSet = CodeSet.new(),
  forms: List<Code> = [],  // Scratch space.
}
  claim @left.is_for(@stock, @layout.left, @confusions)
  claim @right.is_for(@stock, @layout.right, @confusions)
  claim @bits.row_bytes == @right.leg_count.ceil_div(8)
  claim @has_equal_legs == (@layout.left == @layout.right)
  claim if @has_equal_legs { identical(@left, @right) }
  claim @has_strays or (@has_equal_legs and leg_table.is_closed(@stock, @confusions))

// Returns the number of bits in the plan's grid, or none if it has too many colors or legs for one.
pub fn size_for(stock: [Color], layout: Layout) -> Int? {
  colors = try ColorCount.of(stock.size)
  rows = leg_table.count_legs(colors, layout.left)
  columns = leg_table.count_legs(colors, layout.right)
  if max(rows, columns) <= max_legs { rows * columns } else { none }
}

pub fn FormGrid.new(stock: [Color], layout: Layout, confusions: Confusions) -> FormGrid {
  require layout.right > 0
  proved require is_stock(stock)
  claim result.stock == stock and result.layout == layout and result.confusions == confusions

  has_equal_legs = layout.left == layout.right
  left = LegTable.new(stock, layout.left, confusions)
  right = if has_equal_legs { left } else { LegTable.new(stock, layout.right, confusions) }
  FormGrid {
    color_count: stock.size,
    stock: proof_only(stock),
    layout: proof_only(layout),
    confusions,
    bits: Bits.new(left.leg_count, right.leg_count),
    left,
    right,
    has_equal_legs,
    has_strays: not has_equal_legs
      or stock.any(color => confusions.readings_of(color).any(read => not stock.has(read))),
  }
}

// Takes all the forms of these codes, which needn't be of the plan's stock or layout.
pub fn FormGrid.add_worn(edit self, codes: [Code]) {
  claim @includes(old self) and every worn in codes { @holds(worn) }

  if @has_strays or codes.size < max(min_codes_to_share, @bits.bytes.size / 32) {
    return @add_each(codes)
  }

  // There are enough to pay for a second grid, which another core fills.
  var other = FormGrid { ..self, bits: Bits.new(@left.leg_count, @right.leg_count) }
  half = codes.size / 2
  _ = parallel.both_complete(() => @add_each(codes[..half]), () => other.add_each(codes[half..]))
  spec first = self
  merge(edit @bits.bytes, other.bits.bytes)
  proof merged_bits(@bits, first.bits, other.bits)
}

simd fn FormGrid.add_each(edit self, codes: [Code]) {
  claim @includes(old self) and every worn in codes { @holds(worn) }

  for done, worn in codes {
    invariant @includes(old self) and every i in 0..done { @holds(codes[i]) }

    proof {
      leg_table.number_has_entry(@left, @stock, @layout.left, @confusions, code.left_leg(worn))
      code.join_of_legs(worn)
    }

    if @left.whole_number_of(code.left_leg(worn)) is some(left)
        and @right.whole_number_of(code.right_leg(worn)) is some(right) {
      @add(left, right)
    } else {
      @add_form_by_form(worn)
    }
  }
}

// These each test some of the forms of the code with these legs.
pub inline fn FormGrid.has_taken_left_loss(self, left: LegNumber, right: LegNumber) -> Bool {
  @bits.has_in_column(@left.entries[left].losses, right)
}

pub inline fn FormGrid.has_taken_right_loss(self, left: LegNumber, right: LegNumber) -> Bool {
  @bits.has_in_row(left, @right.entries[right].losses)
}

pub inline fn FormGrid.has_taken_misread(self, left: LegNumber, right: LegNumber) -> Bool {
  @bits.has_in_column(@left.entries[left].misreads, right)
    | @bits.has_in_row(left, @right.entries[right].misreads)
}

// Takes the forms of the code with these legs if they're all free, and returns whether they were.
pub inline fn FormGrid.add_if_free(edit self, left: LegNumber, right: LegNumber) -> Bool {
  claim @includes(old self)
  claim if result {
    @holds(@code_at(left, right))
      and (old self).is_free(@code_at(left, right))
      and keeps_to(@code_at(left, right), @stock, @layout)
  }

  (on_left, on_right) = (@left.entries[left], @right.entries[right])
  is_taken = @has_taken_left_loss(left, right)
    | @has_taken_right_loss(left, right)
    | @has_taken_misread(left, right)
    | @bits.has(left, right)
    | (@has_equal_legs and @bits.has(right, left))
  if is_taken { return false }
  if (on_left.has_more_misreads | on_right.has_more_misreads | @has_strays)
      and @has_taken_extra(left, right) {
    return false
  }

  proof is_free_if_near_is(self, left, right)
  @add(left, right)
  true
}

inline fn FormGrid.add(edit self, left: LegNumber, right: LegNumber) {
  claim @includes(old self) and @holds(@code_at(left, right))

  (on_left, on_right) = (@left.entries[left], @right.entries[right])
  @bits.set_both(on_left.losses, right, left, on_right.losses)
  @bits.set_both(on_left.misreads, right, left, on_right.misreads)
  @bits.set(left, right)
  if @has_equal_legs { @bits.set(right, left) }
  if on_left.has_more_misreads | on_right.has_more_misreads | @has_strays {
    @add_extras(left, right)
  }

  proof if not @has_strays { holds_if_near_is_set(self, left, right) }
}

// The extra forms are the strays, and the misreads that a leg's entry has no room for.
fn FormGrid.has_taken_extra(edit self, left: LegNumber, right: LegNumber) -> Bool {
  claim if not result {
    (every misread in @left.more_of(left) { not @bits.is_set(misread, right) })
      and (every misread in @right.more_of(right) { not @bits.is_set(left, misread) })
      and (not @has_strays or @has_no_stray_of(@code_at(left, right)))
  }

  if @left.more_misreads_of(left).any(misread => @bits.has(misread, right)) { return true }
  if @right.more_misreads_of(right).any(misread => @bits.has(left, misread)) { return true }
  if not @has_strays { return false }
  @confusions.list_forms(@code_of(left, right), edit @forms)
  @forms.any(form => @strays.has(form))
}

fn FormGrid.add_extras(edit self, left: LegNumber, right: LegNumber) {
  claim @bits.includes(old @bits) and @includes(old self)
  claim if @has_strays {
    @holds(@code_at(left, right))
  } else {
    (every misread in @left.more_of(left) { @bits.is_set(misread, right) })
      and every misread in @right.more_of(right) { @bits.is_set(left, misread) }
  }

  if @has_strays { return @add_form_by_form(@code_of(left, right)) }
  for done, misread in @left.more_misreads_of(left) {
    invariant every i in 0..done { @bits.is_set(@left.more_of(left)[i], right) }

    @bits.set(misread, right)
  }

  spec with_left = @bits
  for done, misread in @right.more_misreads_of(right) {
    invariant @bits.includes(with_left)
    invariant every i in 0..done { @bits.is_set(left, @right.more_of(right)[i]) }

    @bits.set(left, misread)
  }
}

fn FormGrid.add_form_by_form(edit self, worn: Code) {
  claim @bits.includes(old @bits) and @includes(old self) and @holds(worn)

  @confusions.list_forms(worn, edit @forms)
  for done, form in @forms {
    invariant every i in 0..done { @has(@forms[i]) }

    if @left.number_of(code.left_leg(form)) is some(left)
        and @right.number_of(code.right_leg(form)) is some(right) {
      @bits.set(left, right)
    } else if @has_strays {
      @strays.add(form)
    }
  }
}

pub inline fn FormGrid.code_of(self, left: LegNumber, right: LegNumber) -> Code {
  claim result == @code_at(left, right)

  code.join(@left.entries[left].leg, @right.entries[right].leg)
}

// A right leg without its bottom band, and a bit for each digit that the band could have.
pub data Opening { top: LegNumber = 0, digits: u64 = 0 }

// Lists the right legs that may still be free beside this left one, and returns how many items it
// wrote. Each of the others has a form that's taken.
pub simd fn FormGrid.list_openings(self, left: LegNumber, edit openings: [Opening]) -> Size {
  row = @bits.row(left)
  var blocked = copy row
  for short in @left.entries[left].losses { merge(edit blocked, @bits.row(short)) }
  for misread in @left.entries[left].misreads { merge(edit blocked, @bits.row(misread)) }

  rights = @right.entries[..]
  top_count = @right.leg_count - rights.size
  all_digits = (u64(1) << @color_count) - 1
  var count: Size = 0
  for first in 0..top_count by bits_per_load {
    in_range = (u64(1) << min(top_count - first, bits_per_load)) - 1
    var free_tops = ~load_bits(row, u16(rights.size + first)) & in_range
    while free_tops != 0 {
      top = u16(first + free_tops.trailing_zeros())
      free_tops &= free_tops - 1

      // Losing any band but the bottom one leaves the digits in consecutive columns.
      right = u16(top * @color_count)
      var taken = load_bits(blocked, right)
      for at in 1..4 { taken |= load_bits(row, rights[right].losses[at]) }

      digits = ~taken & all_digits
      openings[count] = Opening { top, digits }
      count += Int(digits != 0)
    }
  }

  count
}

inline fn merge(edit bits: [u8], more: [u8]) {
  require bits.size == more.size
  claim bits.size == old bits.size
    and every at in 0..bits.size { bits[at] == (old bits)[at] | more[at] }

  for at in 0..bits.size { bits[at] |= more[at] }
}

inline fn load_bits(row: [u8], first: LegNumber) -> u64 { row.load_le64(first >> 3) >> (first & 7) }

type Bits { row_bytes: Int where 0 <= it <= max_legs, bytes: List<u8> }

fn Bits.new(rows: Int, columns: Int) -> Bits {
  row_bytes = columns.ceil_div(8)
  Bits { row_bytes, bytes: List.filled(rows * row_bytes + 8, u8(0)) }
}

// A row, and enough of what follows it that `load_bits` can begin at any of its columns.
inline fn Bits.row(self, row: LegNumber) -> [u8] { @bytes[row * @row_bytes..][..@row_bytes + 8] }

inline fn Bits.byte_of(self, row: LegNumber, column: LegNumber) -> Int {
  row * @row_bytes + (column >> 3)
}

inline fn Bits.has(self, row: LegNumber, column: LegNumber) -> Bool {
  claim result == @is_set(row, column)

  (u32(@bytes[@byte_of(row, column)]) >> (column & 7)) & 1 != 0
}

inline fn Bits.set(edit self, row: LegNumber, column: LegNumber) {
  claim @is_set(row, column) and @includes(old self)

  @bytes[@byte_of(row, column)] |= u8(1) << (column & 7)
}

inline fn Bits.has_in_column(self, rows: Forms, column: LegNumber) -> Bool {
  claim result or every row in rows { not @is_set(row, column) }

  var found: u32 = 0
  for at in 0..4 { found |= @bytes[@byte_of(rows[at], column)] }
  (found >> (column & 7)) & 1 != 0
}

inline fn Bits.has_in_row(self, row: LegNumber, columns: Forms) -> Bool {
  claim result or every column in columns { not @is_set(row, column) }

  var found: u32 = 0
  for at in 0..4 {
    found |= u32(@bytes[@byte_of(row, columns[at])]) >> (columns[at] & 7)
  }

  found & 1 != 0
}

inline fn Bits.set_both(edit self, rows: Forms, column: LegNumber, row: LegNumber, columns: Forms) {
  claim @includes(old self)
  claim every other in rows { @is_set(other, column) }
  claim every other in columns { @is_set(row, other) }

  for at in 0..4 { @set(rows[at], column) }
  for at in 0..4 { @set(row, columns[at]) }
}
