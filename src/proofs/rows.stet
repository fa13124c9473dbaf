// Words for the proof that filling the rows loses no bird, and leaves no gap.
part of rows

spec fn count_of(parts: [List<Wearer>]) -> Int { parts.sum(part => part.size) }

spec fn are_starts(starts: [Size], total: Int) -> Bool {
  (every start in starts { start <= total }) and every j in 0..starts.size {
    every i in 0..j { starts[i] <= starts[j] }
  }
}

proof fn starts_rise(starts: [Size]) {
  require starts.size > 0, every at in 1..starts.size { starts[at - 1] <= starts[at] }
  claim are_starts(starts, starts[starts.size - 1])

  prove every j in 0..starts.size {
    every i in 0..j { starts[i] <= starts[j] }
  }
}

// Like `Rows.has`, for the part of the row that's been filled.
spec fn Filling.has(self, wearer: Wearer, side: Side) -> Bool {
  number = row_of(wearer.key_on(side), side)
  row = @rows.row(number)
  any entry in row.start..row.end - (@room.get(number) else 0) { @rows.has_at(wearer, side, entry) }
}
