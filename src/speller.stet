// Reads and writes legs a word of bytes at a time. The reading only covers well-formed text that
// isn't near the end of its buffer. It turns down the rest, for the palette to read or refuse.
part proofs/speller

import masks
import ./code { Code, Color, Leg, band_at, leg_slots }
import ./mixing { golden_fraction }
import ./notation { Words }
import ./palette { Palette, bare_leg }

// A leg is only read if this many bytes are left, counting from each of its names.
pub const lookahead = 16

const table_bits = 10

// A name is known by its first 16 bytes, with zeros after its end. The empty name marks a free
// slot.
data Spelling { low: u64 = 0, high: u64 = 0, symbol: u8 = 0 }

pub type Speller {
  pub readonly words: ProofOnly<Words>,
  by_letter: [u8; 256],  // The symbols whose names are one byte.
  has_only_letters: Bool,
  by_hash: List<Spelling>,
  names: List<List<u8>>,    // By color, each with a comma after it.
  short_names: [u64; 256],  // The same as words, for those that fit.
}
  claim @words.are_usable()
  claim every letter: u8 {
    @by_letter[letter] == 0 or @words.of(@by_letter[letter]) == [letter]
  }
  claim every entry in @by_hash {
    entry.symbol == 0
      or is_packed(@words.of(entry.symbol), entry.low, entry.high) and entry.low != 0
  }
  claim every color in 1..@names.size {
    color < 256
      and color <= @words.names.size
      and @names[color] == @words.names[color - 1].bytes + [',']
      and @short_names[color] == @names[color].load_le64_padded()
  }

// Each name is read as a symbol, which for a color is its number. `wildcards` are further names,
// which take the symbols from 255 downward. A color that loses its symbol to one isn't read.
pub fn Speller.new(palette: Palette, wildcards: [Text] = []) -> Speller {
  proved require wildcards.size < 256 and every wildcard in wildcards { notation.is_word(wildcard) }
  claim result.words == Words { names: palette.names, wildcards }

  var speller = Speller {
    words: proof_only(Words { names: palette.names, wildcards }),
    by_letter: [0; 256],
    has_only_letters: true,
    by_hash: List.filled(1 << table_bits, Spelling {}),
    names: [[]],
    short_names: [0; 256],
  }

  for color in 1..palette.size() + 1 {
    name = palette.name(u8(color))
    speller.names.push(concat([name, ","]))
    speller.short_names[color] = speller.names[color].load_le64_padded()
    if color <= 255 - wildcards.size { speller.add(name, u8(color)) }
  }

  for at, wildcard in wildcards { speller.add(wildcard, u8(255 - at)) }
  speller
}

fn Speller.add(edit self, name: [u8], symbol: u8) {
  proved require @words.of(symbol) == name and name.size > 0

  if name is [letter] { @by_letter[letter] = symbol } else { @has_only_letters = false }
  if name.size >= lookahead { return }
  (low, high) = (name.load_le64_padded(), name[min(name.size, 8)..].load_le64_padded())

  var slot = first_slot(low, high)
  while @by_hash[slot].low != 0 { slot = next_slot(slot) }
  @by_hash[slot] = Spelling { low, high, symbol }
}

inline fn first_slot(low: u64, high: u64) -> Int {
  Int(((low +% high) *% golden_fraction) >> (64 - table_bits))
}

inline fn next_slot(slot: Int) -> Int { (slot + 1) & ((1 << table_bits) - 1) }

// Reads up to four names with commas between them. Returns their symbols, packed as a leg's colors
// are, and where the last name ends. The caller has to see that the right thing comes next.
pub inline fn Speller.read_leg(self, text: [u8], at: Size) -> (Leg, Size)? {
  claim if result is some((leg, end)) { @has_leg(text, at, end, leg) }

  if at > text.size - lookahead { return none }
  if @has_only_letters and @read_letters(text.load_le64(at)) is some((leg, count)) {
    proof letters_are_leg(self, text, at, leg, count)
    return (leg, at + 2 * count - 1)
  }

  @read_names(text, at)
}

// The letters are the word's even bytes, for as long as the odd ones are commas.
inline fn Speller.read_letters(self, word: u64) -> (Leg, Size)? {
  claim if result is some((leg, count)) { @has_letters(word, leg, count) }

  not_commas = (word ^ 0x2c00_2c00_2c00_2c00) & 0xff00_ff00_ff00_ff00
  count = (not_commas | (1 << 63)).trailing_zeros() / 16 + 1
  var symbols: u32 = 0
  for band in 0..leg_slots {
    invariant every k in 0..4 {
      band_at(symbols, k) == if k < band { @by_letter[byte_of(word, 2 * k)] } else { 0 }
    }

    symbols = code.with_band_added(symbols, band, @by_letter[u8.wrap(word >> (16 * band))])
  }

  unused = u32(u64(0xffff_ffff) >> (8 * count))
  prove 1 <= count <= 4
    and every k in 0..3 { k + 1 >= count or byte_of(word, 2 * k + 1) == ',' } by bits
  proof first_symbols(symbols, count)
  if has_zero_byte(symbols | unused) { none } else { (symbols & ~unused, count) }
}

inline fn has_zero_byte(word: u32) -> Bool { (word -% 0x0101_0101) & ~word & 0x8080_8080 != 0 }

simd fn Speller.read_names(self, text: [u8], start: Size) -> (Leg, Size)? {
  claim if result is some((leg, end)) { @has_leg(text, start, end, leg) }

  var leg: Leg = 0, at = start
  for band in 0..leg_slots {
    invariant start <= at and (at > text.size or text[start..at] == @words.with_commas(leg, band))
    invariant every k in 0..4 {
      if k < band { @words.of(band_at(leg, k)).size > 0 } else { band_at(leg, k) == 0 }
    }

    if at > text.size - lookahead { return none }
    window = text[at..][..lookahead]
    size = try name_size(window)
    symbol = @symbol_for(window, size)
    if symbol == 0 {
      return if band == 0 and window[..size] == bare_leg.bytes { (0, at + size) } else { none }
    }

    spec above = leg
    leg = code.with_band_added(leg, band, symbol)
    proof notation.same_top_bands(@words, above, leg, band)
    prove text[start..at + size] == @words.with_commas(leg, band) + @words.of(band_at(leg, band))
    at += size
    proof notation.leg_is_written(@words, leg, band + 1)
    if window[size] != ',' { return (leg, at) }
    at += 1
  }

  none
}

// Returns none if the name fills the window.
inline fn name_size(window: [u8]) -> Size? {
  require window.size == lookahead
  claim if result is some(size) {
    size < lookahead and every k in 0..size { window[k] > ' ' }
  }

  ends = masks.bitmask_x16(k => (window[k] <= ' ') | (window[k] == ',') | (window[k] == '/'))
  if ends == 0 { return none }
  ends.trailing_zeros()
}

// Looks up the window's first bytes. Returns 0 if they aren't a name.
inline fn Speller.symbol_for(self, window: [u8], size: Size) -> u8 {
  require window.size == lookahead, size < lookahead
  proved require every k in 0..size { window[k] > ' ' }
  claim result == 0 or size > 0 and @words.of(result) == window[..size]

  low = window.load_le64(0) & low_bytes(min(size, 8))
  high = window.load_le64(8) & low_bytes(max(size - 8, 0))

  var slot = first_slot(low, high)
  while (@by_hash[slot].low != low) | (@by_hash[slot].high != high) {
    if @by_hash[slot].low == 0 { break }
    slot = next_slot(slot)
  }

  symbol = @by_hash[slot].symbol
  proof if symbol != 0 {
    packing_is_unique(@words.of(symbol), window[..size], low, high)
  }

  symbol
}

// A mask of a word's first bytes.
pub inline fn low_bytes(count: Int) -> u64 {
  require 0 <= count <= 8

  ((u64(1) << (4 * count)) <<% (4 * count)) -% 1
}

// Reads two legs and the line ending after them. Returns where the legs end, and the next line
// starts.
pub inline fn Speller.read_last_word(self, text: [u8], at: Size) -> (Code, Size, Size)? {
  // What's read is just what's written.
  claim if result is some((symbols, end, next_line)) {
    at <= end < next_line <= text.size
      and @words.spell(symbols, text[at..end])
      and (text[end..next_line] == ['\n'] or text[end..next_line] == ['\r', '\n'])
  }

  (left, slash) = try @read_leg(text, at)
  if text[slash] != '/' { return none }
  (right, end) = try @read_leg(text, slash + 1)
  line_feed = if text[end] == '\r' { end + 1 } else { end }
  if text.get(line_feed) != '\n' { return none }
  (code.join(left, right), end, line_feed + 1)
}

pub fn Speller.max_code_size(self) -> Size {
  code.slot_count * (@names.map(name => name.size).max() else 0)
}

// Appends the code, and a line ending.
pub inline fn Speller.write_line(self, worn: Code, edit out: List<u8>) {
  claim if @words.wildcards.is_empty() and @words.can_write(worn) {
    out == old out + @words.written(worn) + ['\n']
  }

  @write_leg(code.left_leg(worn), '/', edit out)
  @write_leg(code.right_leg(worn), '\n', edit out)
}

inline fn Speller.write_leg(self, leg: Leg, ending: u8, edit out: List<u8>) {
  spec is_known = @words.wildcards.is_empty() and @words.can_write_leg(leg)
  claim if is_known { out == old out + @words.written_leg(leg) + [ending] }

  proof code.what_count_says(leg)
  if leg == 0 { out.extend("{bare_leg},") }
  spec (start, count) = (out, code.band_count(leg))
  spec var done = 0
  var rest = leg
  while rest != 0 {
    invariant 0 <= done <= count and rest == bands_from(leg, done)
    invariant if is_known { out == start + @words.with_commas(leg, done) }

    proof next_band(leg, done)
    @write_name(u8(rest >> 24), edit out)
    rest <<%= 8
    spec done += 1
  }

  proof next_band(leg, done)
  prove if is_known { out == old out + @words.written_leg(leg) + [','] } by {
    unfold @words.written_leg(leg)
  }

  out[out.size - 1] = ending
}

inline fn Speller.write_name(self, color: Color, edit out: List<u8>) {
  claim if color > 0 { out == old out + @names[color] }

  end = out.size + @names[color].size
  if @names[color].size <= 8 {
    out.put_le64(@short_names[color])

    out.truncate(end)
  } else {
    out.extend(@names[color])
  }
}
