// Each bird's code, and the text that a report shows for it, such as `A17  R,O/G,B`.
//
// Resolving jumps about among the birds, so each one's data is kept together. It takes one cell of
// half a cache line, or more cells if its text is long. A bird is known by its first cell's number.
import ./code { Code }

pub type Bird = u32

pub const cell_size = 32

// A cell begins with the code, the name's size and the text's size, which the text follows.
const name_size_at = 8
const text_size_at = 9
const text_at = 10

// This stands for both sizes if they don't fit in a byte. They're then words in the first cell, and
// the text begins in the next.
const oversize = 255

pub type Labels { bytes: List<u8>, pub readonly cell_count: Size = 0 }

pub fn Labels.new(likely_count: Size) -> Labels {
  Labels { bytes: List.filled((likely_count + 1) * cell_size, u8(0)) }
}

pub inline fn Labels.add(edit self, name: [u8], written: [u8], worn: Code) -> Bird {
  size = name.size + 2 + written.size
  start = if size < oversize { text_at } else { cell_size }
  bird = u32(@cell_count)
  @cell_count += (start + size).ceil_div(cell_size)
  if @bytes.size < @cell_count * cell_size { @bytes.grow_to((@cell_count + 256) * cell_size, 0) }

  edit cells = @bytes[Int(bird) * cell_size..]
  cells.store_le64(0, worn)
  if size < oversize {
    (cells[name_size_at], cells[text_size_at]) = (u8(name.size), u8(size))
  } else {
    (cells[name_size_at], cells[text_size_at]) = (oversize, oversize)
    cells.store_le64(16, u64(name.size))
    cells.store_le64(24, u64(size))
  }

  edit text = cells[start..][..size]
  text[..name.size].copy_from(name)
  (text[name.size], text[name.size + 1]) = (' ', ' ')
  text[name.size + 2..].copy_from(written)
  bird
}

pub inline fn Labels.each(self, visit: fn(Bird, Code)) {
  var at: Size = 0
  while at < @cell_count {
    bird = u32(at)
    visit(bird, @code_of(bird))

    // A branch lets the processor go on to the next bird before it has loaded this one.
    if @cell(bird).has_whole_text() {
      at += 1
    } else {
      at += (@text_start(bird) + @text_of(bird).size).ceil_div(cell_size)
    }
  }
}

pub inline fn Labels.code_of(self, bird: Bird) -> Code { @cell(bird).worn() }

pub inline fn Labels.prefetch(self, bird: Bird) { @bytes.prefetch(Int(bird) * cell_size) }

pub fn Labels.text_of(self, bird: Bird) -> [u8] {
  cell = @cell(bird).bytes
  size = if cell[text_size_at] == oversize { Int(cell.load_le64(24)) } else { cell[text_size_at] }
  @bytes[Int(bird) * cell_size + @text_start(bird)..][..size]
}

pub fn Labels.name_of(self, bird: Bird) -> [u8] {
  cell = @cell(bird).bytes
  size = if cell[text_size_at] == oversize { Int(cell.load_le64(16)) } else { cell[name_size_at] }
  @text_of(bird)[..size]
}

inline fn Labels.text_start(self, bird: Bird) -> Int {
  if @cell(bird).bytes[text_size_at] == oversize { cell_size } else { text_at }
}

// A bird's first cell. Its text is copied in blocks of a fixed size, which may run past the end.
pub type Cell { bytes: [u8] } where bytes.size == cell_size

pub const max_text = cell_size - text_at
pub const max_name = 16

pub inline fn Labels.cell(self, bird: Bird) -> Cell {
  Cell { bytes: @bytes[Int(bird) * cell_size..Int(bird) * cell_size + cell_size] }
}

pub inline fn Cell.worn(self) -> Code { @bytes.load_le64(0) }

pub inline fn Cell.has_whole_text(self) -> Bool { @bytes[text_size_at] <= max_text }
pub inline fn Cell.has_short_name(self) -> Bool { @bytes[name_size_at] <= max_name }

// These return the size of what they copied.
pub inline fn Cell.copy_name(self, edit out: [u8]) -> u8 {
  require out.size >= max_name

  var block = [u8(0); max_name]
  for k in 0..max_name { block[k] = @bytes[text_at + k] }
  for k in 0..max_name { out[k] = block[k] }
  @bytes[name_size_at]
}

pub inline fn Cell.copy_text(self, edit out: [u8]) -> u8 {
  require out.size >= max_text

  _ = @copy_name(edit out)
  out.store_le64(max_text - 8, @bytes.load_le64(cell_size - 8))
  @bytes[text_size_at]
}
