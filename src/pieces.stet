// Cuts input that arrives in chunks into pieces of whole lines, for the cores to share.
import ./lines
import ./speller { lookahead }

// The lines are the first `size` bytes. The rest lets the last of them be read as fast as the
// others.
pub data Piece { text: List<u8>, size: Size }

pub type Cutter {
  pending: List<u8> = [],
  start: Size = 0,
  lines_end: Size = 0,  // What's after this is a line that hasn't ended yet.
  is_first: Bool = true,
  has_ended: Bool = false,
}

pub fn Cutter.new() -> Cutter { Cutter {} }

pub fn Cutter.has_line(self) -> Bool { @start != @lines_end }

// Returns false at the end of the input. It only reads when it has no whole line, so someone who
// types a sighting gets its answer at once.
pub fn Cutter.wait_for_line<E>(edit self, read: fn() -> List<u8>? fails E) -> Bool {
  while not @has_line() {
    if @has_ended { return false }
    @add(read())
  }

  true
}

// Returns lines of about `size` bytes.
pub fn Cutter.take_piece(edit self, size: Size) -> Piece {
  require @has_line()

  ready = @pending[@start..@lines_end]
  cut = min(size, ready.size)
  whole = ready[..min(cut + ready[cut..].find_or_end('\n') + 1, ready.size)]
  kept = if @is_first { lines.without_byte_order_mark(whole) } else { whole }
  piece = Piece { text: concat([kept, [u8(0); lookahead]]), size: kept.size }
  (@start, @is_first) = (@start + whole.size, false)
  piece
}

fn Cutter.add(edit self, chunk: [u8]?) {
  @pending.remove_range(0, @start)
  (@start, @lines_end) = (0, 0)
  bytes = chunk else {
    (@lines_end, @has_ended) = (@pending.size, true)
    return
  }

  if bytes.find_last('\n') is some(last) { @lines_end = @pending.size + last + 1 }
  @pending.extend(bytes)
}
