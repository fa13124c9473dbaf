type Token = letter | line_feed | byte_order_mark

table spelling(token: Token) -> Str {
  :letter          => "a"
  :line_feed       => "\n"
  :byte_order_mark => "\u{feff}"
}

test "pieces are whole lines, and have all the input but a leading byte-order mark" (
  tokens: List<Token>,
  chunk_size: u8,
  piece_size: u8,
) {
  input = tokens.map(token => "{spelling(token)}").join("").into_bytes()
  var cutter = Cutter.new(), joined = List<u8>(), given: Size = 0
  loop {
    has_line = cutter.wait_for_line(() => {
      // It never waits for more while it has a line to give.
      expect joined.count(byte => byte == '\n') == input[..given].count(byte => byte == '\n')
      chunk = input[given..].first_items(chunk_size % 8 + 1)
      given += chunk.size
      if chunk.is_empty() { none } else { copy chunk }
    })

    if not has_line { break }
    piece = cutter.take_piece(piece_size % 8)
    expect joined.is_empty() or joined.last() == '\n'
    joined.extend(piece.text[..piece.size])
  }

  expect joined == lines.without_byte_order_mark(input)
}
