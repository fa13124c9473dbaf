// Output that's put together from short pieces.
//
// A piece is copied as a block of a fixed size, which takes one or two instructions and no branch.
// The next piece overwrites what spills past its end.

// The bytes after `size` are room to write in.
pub type Sheet { pub bytes: List<u8> = [], pub size: Size = 0 }

// The room takes no memory until it's used.
pub fn Sheet.with_capacity(capacity: Size) -> Sheet {
  var sheet = Sheet {}
  sheet.bytes.reserve_exact(capacity)
  sheet
}

pub fn Sheet.text(self) -> [u8] { @bytes[..@size] }

pub inline fn Sheet.reserve(edit self, more: Size) {
  if @bytes.size - @size < more { @grow(more) }
}

fn Sheet.grow(edit self, more: Size) { @bytes.grow_to(@size + more + min(@size, 1 << 14), 0) }

pub inline fn Sheet.add(edit self, text: [u8]) {
  @reserve(text.size)
  @bytes[@size..][..text.size].copy_from(text)
  @size += text.size
}

pub inline fn Sheet.add_phrase<n>(edit self, phrase: Phrase<n>) {
  @reserve(n)
  @size += phrase.copy_to(edit @bytes[@size..])
}

// Text in a block of n bytes, the last of which is its size.
pub type Phrase<n> { block: [u8; n] }

const too_long = 255

pub fn phrase_of<n>(text: [u8]) -> Phrase<n> {
  var block = [u8(too_long); n]
  if text.size < n {
    block[..text.size].copy_from(text)
    block[n - 1] = u8(text.size)
  }

  Phrase { block }
}

// A phrase that's too long has to be written some other way.
pub inline fn Phrase.is_too_long(self) -> Bool { @block[n - 1] == too_long }

// Returns the text's size.
pub inline fn Phrase.copy_to(self, edit out: [u8]) -> u8 {
  require out.size >= n

  for k in 0..n { out[k] = @block[k] }
  @block[n - 1]
}
