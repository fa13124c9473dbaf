// Each bird's code, and the text that a report shows for it, such as `A17  R,O/G,B`.
//
// Resolving jumps about among the birds, so each one's data is kept together. It takes one cell of
// half a cache line, or more cells if its text is long. A bird is known by its first cell's number.
import parallel
import ./code { Code }
import ./palette { Palette }
import ./register
import ./speller { Speller }

pub type Bird = u32

pub const cell_size = 32

// A cell begins with the code, the name's size and the text's size, which the text follows.
const name_size_at = 8
const text_size_at = 9
const text_at = 10

// This stands for both sizes if they don't fit in a byte. They're then words in the first cell, and
// the text begins in the next.
const oversize = 255

pub type Labels { bytes: List<u8> }

// Labels the birds of a register, on all the cores. Also returns what `note` makes of each bird, in
// a list for each part of the file.
pub fn read<T: Plain>(
  file: [u8],
  palette: Palette,
  note: pure fn(Bird, Code) -> T,
  part_size: Size = register.part_size,
) -> (Labels, List<List<T>>) {
  (parts, colors) = (register.split(file, part_size), Speller.new(palette))
  var bounds: List<Int> = [0]
  for at, count in parallel.map(parts, max_cells) { bounds.push(bounds[at] + count * cell_size) }

  var bytes = List.filled(bounds[parts.size], u8(0))
  var results = parallel.map_parts(edit bytes, bounds, (at, edit cells) => {
    label_part(parts[at], palette, colors, bounds[at], edit cells, note)
  })

  register.check(file, palette, List.filled_by(parts.size, at => results[at].1.take()))
  (Labels { bytes }, List.filled_by(parts.size, at => results[at].0.take()))
}

// The part's cells begin at byte `start` of the labels. Returns its notes and its names' hashes.
simd fn label_part<T: Plain>(
  part: [u8],
  palette: Palette,
  colors: Speller,
  start: Int,
  edit cells: [u8],
  note: pure fn(Bird, Code) -> T,
) -> (List<T>, List<u64>?) {
  proved require colors.words == palette.words()

  var reader = register.Reader.new(part), notes = List<T>(), used: Size = 0
  notes.reserve_exact(cells.size / cell_size)
  while reader.next(palette, colors) is some(entry) {
    notes.push(note(u32((start + used) / cell_size), entry.worn))
    used += write_label(edit cells[used..], entry.name, entry.written, entry.worn)
  }

  (notes, reader.finish())
}

// A bird's text is at most a byte longer than its line.
simd fn max_cells(part: [u8]) -> Size {
  var count: Size = 0, start: Size = 0
  while start < part.size {
    line_size = part[start..].find_or_end('\n')
    if line_size > 0 { count += cells_for(line_size + 1) }
    start += line_size + 1
  }

  count
}

inline fn cells_for(text_size: Size) -> Size {
  (start_for(text_size) + text_size).ceil_div(cell_size)
}

inline fn start_for(text_size: Size) -> Size {
  if text_size < oversize { text_at } else { cell_size }
}

// Returns the number of bytes in the cells that it took.
inline fn write_label(edit cells: [u8], name: [u8], written: [u8], worn: Code) -> Size {
  size = name.size + 2 + written.size
  cells.store_le64(0, worn)
  if size < oversize {
    (cells[name_size_at], cells[text_size_at]) = (u8(name.size), u8(size))
  } else {
    (cells[name_size_at], cells[text_size_at]) = (oversize, oversize)
    cells.store_le64(16, u64(name.size))
    cells.store_le64(24, u64(size))
  }

  edit text = cells[start_for(size)..][..size]
  text[..name.size].copy_from(name)
  (text[name.size], text[name.size + 1]) = (' ', ' ')
  text[name.size + 2..].copy_from(written)
  cells_for(size) * cell_size
}

pub inline fn Labels.code_of(self, bird: Bird) -> Code { @cell(bird).worn() }

pub inline fn Labels.prefetch(self, bird: Bird) { @bytes.prefetch(Int(bird) * cell_size) }

pub fn Labels.text_of(self, bird: Bird) -> [u8] {
  cell = @cell(bird).bytes
  size = if cell[text_size_at] == oversize { Int(cell.load_le64(24)) } else { cell[text_size_at] }
  @bytes[Int(bird) * cell_size + start_for(size)..][..size]
}

pub fn Labels.name_of(self, bird: Bird) -> [u8] {
  cell = @cell(bird).bytes
  size = if cell[text_size_at] == oversize { Int(cell.load_le64(16)) } else { cell[name_size_at] }
  @text_of(bird)[..size]
}

// A bird's first cell. Its text is copied in blocks of a fixed size, which may run past the end.
pub type Cell { bytes: [u8] } where bytes.size == cell_size

pub const max_text = cell_size - text_at
pub const max_name = 16

pub inline fn Labels.cell(self, bird: Bird) -> Cell {
  Cell { bytes: @bytes[Int(bird) * cell_size..Int(bird) * cell_size + cell_size] }
}

pub inline fn Cell.worn(self) -> Code { @bytes.load_le64(0) }

pub inline fn Cell.has_whole_text(self) -> Bool { @bytes[text_size_at] <= max_text }
pub inline fn Cell.has_short_name(self) -> Bool { @bytes[name_size_at] <= max_name }

// These return the size of what they copied.
pub inline fn Cell.copy_name(self, edit out: [u8]) -> u8 {
  require out.size >= max_name

  var block = [u8(0); max_name]
  for k in 0..max_name { block[k] = @bytes[text_at + k] }
  for k in 0..max_name { out[k] = block[k] }
  @bytes[name_size_at]
}

pub inline fn Cell.copy_text(self, edit out: [u8]) -> u8 {
  require out.size >= max_text

  _ = @copy_name(edit out)
  out.store_le64(max_text - 8, @bytes.load_le64(cell_size - 8))
  @bytes[text_size_at]
}
