// Words for the proof that filling the rows loses no bird, and leaves no gap.
part of rows

spec fn count_of(parts: [List<Wearer>]) -> Int { parts.sum(part => part.size) }

spec fn are_starts(starts: [Size], total: Int) -> Bool {
  (every start in starts { start <= total }) and every j in 0..starts.size {
    every i in 0..j { starts[i] <= starts[j] }
  }
}

// Like `Rows.has`, for the part of the row that's been filled.
spec fn Filling.has(self, wearer: Wearer, side: Side) -> Bool {
  number = row_of(wearer.key_on(side), side)
  row = @rows.row(number)
  any entry in row.start..row.end - (@room.get(number) else 0) { @rows.has_at(wearer, side, entry) }
}

spec fn key_of_digits(
  a: verdicts.Digit,
  b: verdicts.Digit,
  c: verdicts.Digit,
  d: verdicts.Digit,
) -> Key {
  claim digit_at(result, 0) == a
    and digit_at(result, 1) == b
    and digit_at(result, 2) == c
    and digit_at(result, 3) == d by bits

  u16(a) | (u16(b) << 4) | (u16(c) << 8) | (u16(d) << 12)
}
