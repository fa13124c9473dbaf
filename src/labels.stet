// Each bird's code, and the text that a report shows for it, such as `A17  R,O/G,B`.
//
// Resolving jumps about among the birds, so each one's data is kept together. It takes one cell of
// half a cache line, or more cells if its text is long. A bird is known by its first cell's number.
part proofs/labels

import parallel
import ./code { Code }
import ./notation
import ./palette { Palette }
import ./register { Unchecked, codes_in, codes_in_file, codes_in_parts }
import ./rows { Wearer, wearer_of }
import ./speller { Speller }

pub type Bird = u32

pub const cell_size = 32

// A cell begins with the code, the name's size and the text's size, which the text follows.
const name_size_at = 8
const text_size_at = 9
const text_at = 10

// This stands for both sizes if they don't fit in a byte. They're then words in the first cell, and
// the text begins in the next.
const oversize = 255
const long_name_size_at = 16
const long_text_size_at = 24

pub type Labels { bytes: List<u8>, pub readonly all: ProofOnly<List<Bird>> }

// The code that the bird was banded with.
pub spec fn Labels.worn(self, bird: Bird) -> Code {
  opaque
  code_at(@bytes, Int(bird) * cell_size)
}

// There's a bird for each line of the register that has a code, in order, and it wears that code.
pub spec fn Labels.are_of(self, file: [u8], palette: Palette) -> Bool {
  is_rising(@all) and palette.words().spell_all(@all.map(bird => @worn(bird)), codes_in_file(file))
}

// The parts have each bird with the keys of its code, and nothing else.
pub spec fn Labels.are_listed_in(self, parts: [List<Wearer>]) -> Bool {
  every wearer: Wearer {
    rows.is_among(wearer, parts)
      == (@all.has(wearer.bird) and rows.wears(wearer, @worn(wearer.bird)))
  }
}

// Labels the birds of a register, on all the cores. Also returns their keys, in a list for each
// part of the file.
pub fn read(
  file: [u8],
  palette: Palette,
  part_size: Size = register.part_size,
) -> (Labels, List<List<Wearer>>) {
  claim if succeeds {
    result.0.are_of(file, palette) and result.0.are_listed_in(result.1)
  }

  (parts, speller) = (register.split(file, part_size), Speller.new(palette))
  bounds = list_bounds(parts)
  var bytes = List.filled(bounds[parts.size], u8(0))
  wearers = register.check(file, palette, label_parts(parts, palette, speller, bounds, edit bytes))
  birds = Labels { bytes, all: proof_only(birds_in(wearers)) }

  proof parts_join_up(birds, wearers, parts, bounds, palette, parts.size)
  (birds, wearers)
}

// Where each part's cells begin, and where the last one's end.
fn list_bounds(parts: [[u8]]) -> List<Int> {
  claim result.size == parts.size + 1 and are_bounds(result)

  var bounds: List<Int> = [0]
  for at, count in parallel.map(parts, max_cells) { bounds.push(bounds[at] + count * cell_size) }

  bounds
}

type Labeled = Unchecked<List<Wearer>>

fn label_parts(
  parts: [[u8]],
  palette: Palette,
  speller: Speller,
  bounds: [Int],
  edit bytes: [u8],
) -> List<Labeled> {
  proved require speller.words == palette.words()
    and bounds.size == parts.size + 1
    and are_bounds(bounds)
  claim result.size == parts.size
  claim every at, part in parts {
    bounds[at + 1] <= bytes.size
      and is_of_part(result[at], part, palette, bounds[at], bytes[bounds[at]..bounds[at + 1]])
  }

  parallel.map_parts(edit bytes, bounds, (at, edit cells) => {
    label_part(parts[at], palette, speller, bounds[at], edit cells)
  })
}

// The part's cells begin at byte `start` of the labels.
simd fn label_part(
  part: [u8],
  palette: Palette,
  speller: Speller,
  start: Int,
  edit cells: [u8],
) -> Labeled {
  proved require speller.words == palette.words() and start % cell_size == 0
  claim is_of_part(result, part, palette, start, cells)

  var reader = register.Reader.new(part), wearers = List<Wearer>(), used: Size = 0
  wearers.reserve_exact(cells.size / cell_size)
  spec var texts = List<List<u8>>()
  loop {
    invariant used % cell_size == 0 and texts + codes_in(reader.rest) == codes_in(part)

    // Each label is written after the earlier ones, so their codes stay as they were.
    invariant has_labels(texts, palette, start, cells, used, wearers)

    entry = reader.next(palette, speller) else break
    spec (cells_before, used_before, wearers_before) = (cells, used, wearers)
    wearer = wearer_of(u32((start + used) / cell_size), entry.worn)
    wearers.push(wearer)
    used += write_label(edit cells[used..], entry.name, entry.written, entry.worn)

    proof one_more_label(
      texts, palette, start, cells_before, used_before, wearers_before, entry.written, cells, used,
      wearer,
    )
    spec texts = texts + [entry.written]
  }

  reader.finish(wearers)
}

// A bird's text is at most a byte longer than its line.
simd fn max_cells(part: [u8]) -> Size {
  var count: Size = 0, start: Size = 0
  while start < part.size {
    line_size = part[start..].find_or_end('\n')
    if line_size > 0 { count += cells_for(line_size + 1) }
    start += line_size + 1
  }

  count
}

inline fn cells_for(text_size: Size) -> Size {
  (start_for(text_size) + text_size).ceil_div(cell_size)
}

inline fn start_for(text_size: Size) -> Size {
  if text_size < oversize { text_at } else { cell_size }
}

// Returns the number of bytes in the cells that it took.
inline fn write_label(edit cells: [u8], name: [u8], written: [u8], worn: Code) -> Size {
  claim result >= cell_size
    and result % cell_size == 0
    and cells.size >= 8
    and code_at(cells, 0) == worn

  size = name.size + 2 + written.size
  if size < oversize {
    (cells[name_size_at], cells[text_size_at]) = (u8(name.size), u8(size))
  } else {
    (cells[name_size_at], cells[text_size_at]) = (oversize, oversize)
    cells.store_le64(long_name_size_at, u64(name.size))
    cells.store_le64(long_text_size_at, u64(size))
  }

  edit text = cells[start_for(size)..][..size]
  text[..name.size].copy_from(name)
  (text[name.size], text[name.size + 1]) = (' ', ' ')
  text[name.size + 2..].copy_from(written)
  cells.store_le64(0, worn)
  cells_for(size) * cell_size
}

pub inline fn Labels.code_of(self, bird: Bird) -> Code {
  claim result == @worn(bird)

  @cell(bird).worn()
}

pub inline fn Labels.prefetch(self, bird: Bird) { @bytes.prefetch(Int(bird) * cell_size) }

pub fn Labels.text_of(self, bird: Bird) -> [u8] {
  cell = @cell(bird).bytes
  size = if cell[text_size_at] == oversize {
    Int(cell.load_le64(long_text_size_at))
  } else {
    cell[text_size_at]
  }

  @bytes[Int(bird) * cell_size + start_for(size)..][..size]
}

pub fn Labels.name_of(self, bird: Bird) -> [u8] {
  cell = @cell(bird).bytes
  size = if cell[text_size_at] == oversize {
    Int(cell.load_le64(long_name_size_at))
  } else {
    cell[name_size_at]
  }

  @text_of(bird)[..size]
}

// A bird's first cell. Its text is copied in blocks of a fixed size, which may run past the end.
pub type Cell { bytes: [u8] } where bytes.size == cell_size

pub const max_text = cell_size - text_at
pub const max_name = 16

pub inline fn Labels.cell(self, bird: Bird) -> Cell {
  Cell { bytes: @bytes[Int(bird) * cell_size..Int(bird) * cell_size + cell_size] }
}

pub inline fn Cell.worn(self) -> Code { @bytes.load_le64(0) }

pub inline fn Cell.has_whole_text(self) -> Bool { @bytes[text_size_at] <= max_text }
pub inline fn Cell.has_short_name(self) -> Bool { @bytes[name_size_at] <= max_name }

// These return the size of what they copied.
pub inline fn Cell.copy_name(self, edit out: [u8]) -> u8 {
  require out.size >= max_name

  var block = [u8(0); max_name]
  for k in 0..max_name { block[k] = @bytes[text_at + k] }
  for k in 0..max_name { out[k] = block[k] }
  @bytes[name_size_at]
}

pub inline fn Cell.copy_text(self, edit out: [u8]) -> u8 {
  require out.size >= max_text

  _ = @copy_name(edit out)
  out.store_le64(max_text - 8, @bytes.load_le64(cell_size - 8))
  @bytes[text_size_at]
}
