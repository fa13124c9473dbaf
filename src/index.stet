// Finds the birds that a sighting could be, without looking at the others.
//
// Every form of every code is stored, in a row for its left leg. The rows are sorted, and so are
// the right legs in each. A full sighting takes a binary search at each level, and a partial one
// only scans the range that its topmost bands leave open.
import ./code { Code, Leg }
import ./mishaps { Confusions }
import ./sighting { LegPattern, Sighting }

// A bird's position in the register.
pub type Bird = u32

pub type Index { rows: List<Row> }
  claim every i in 0..@rows.size {
    every j in 0..i { @rows[j].left <= @rows[i].left }
  }
  claim every row in @rows { is_in_order(row.entries) }

data Row { left: Leg, entries: List<Entry> }
data Entry { right: Leg, bird: Bird }

// A bird, and a form of its code that fits the sighting.
pub data Match { bird: Bird, form: Code }

spec fn is_in_order(entries: [Entry]) -> Bool {
  every i in 0..entries.size {
    every j in 0..i { entries[j].right <= entries[i].right }
  }
}

pub spec fn Index.holds(self, bird: Bird, form: Code) -> Bool {
  any row in @rows {
    row.left == code.left_leg(form) and row.entries.has(entry_for(bird, form))
  }
}

inline fn entry_for(bird: Bird, form: Code) -> Entry { Entry { right: code.right_leg(form), bird } }

pub fn Index.new(confusions: Confusions, codes: [Code]) -> Index {
  // No form of any bird's code is left out.
  claim every bird: Bird, form: Code {
    if bird < codes.size and confusions.is_form(form, codes[bird]) { result.holds(bird, form) }
  }

  var rows = group_by_left_leg(confusions, codes).map((left, entries) => sorted_row(left, entries))
  rows.sort_by_int(row => row.left)
  Index { rows }
}

spec fn is_grouped(by_left: Map<Leg, List<Entry>>, bird: Bird, form: Code) -> Bool {
  by_left.get(code.left_leg(form)) is some(entries) and entries.has(entry_for(bird, form))
}

fn group_by_left_leg(confusions: Confusions, codes: [Code]) -> Map<Leg, List<Entry>> {
  claim every bird: Bird, form: Code {
    if bird < codes.size and confusions.is_form(form, codes[bird]) {
      is_grouped(result, bird, form)
    }
  }

  var by_left = Map<Leg, List<Entry>>(), forms = List<Code>()
  for at, worn in codes {
    invariant every bird: Bird, form: Code {
      if bird < at and confusions.is_form(form, codes[bird]) { is_grouped(by_left, bird, form) }
    }

    confusions.list_forms(worn, edit forms)
    add_forms(edit by_left, u32(at), forms)
  }

  by_left
}

fn add_forms(edit by_left: Map<Leg, List<Entry>>, bird: Bird, forms: [Code]) {
  claim every form in forms { is_grouped(by_left, bird, form) }
  claim every other: Bird, form: Code {
    if is_grouped(old by_left, other, form) { is_grouped(by_left, other, form) }
  }

  for form in forms {
    by_left.get_or_insert(code.left_leg(form), []).push(entry_for(bird, form))
  }
}

fn sorted_row(left: Leg, entries: [Entry]) -> Row {
  claim result.left == left and is_in_order(result.entries)
  claim every entry in entries { result.entries.has(entry) }

  var row = Row { left, entries: copy entries }
  row.entries.sort_by_int(entry => entry.right)
  row
}

// Returns the matches in the register's order. One may be repeated, if two mishaps give its form.
pub fn Index.find(self, seen: Sighting) -> List<Match> {
  // The searches never skip a form that fits the sighting.
  claim every bird: Bird, form: Code {
    if @holds(bird, form)
        and seen.left.fits(code.left_leg(form))
        and seen.right.fits(code.right_leg(form)) {
      result.has(Match { bird, form })
    }
  }

  var matches = List<Match>()
  rows = seen.left.narrow(@rows, row => row.left)
  for at, row in rows {
    invariant every i in 0..at {
      if seen.left.fits(rows[i].left) { has_all_of(matches, rows[i], seen.right) }
    }

    if seen.left.fits(row.left) { row.add_matches(seen.right, edit matches) }
  }

  matches.sort_by_int(found => found.bird)
  matches
}

spec fn has_all_of(matches: [Match], row: Row, right: LegPattern) -> Bool {
  every entry in row.entries {
    if right.fits(entry.right) { matches.has(row.match_for(entry)) }
  }
}

inline fn Row.match_for(self, entry: Entry) -> Match {
  Match { bird: entry.bird, form: code.join(@left, entry.right) }
}

inline fn Row.add_matches(self, right: LegPattern, edit matches: List<Match>) {
  proved require is_in_order(@entries)
  claim has_all_of(matches, self, right)
  claim every found in old matches { matches.has(found) }

  entries = right.narrow(@entries, entry => entry.right)
  for entry in entries {
    if right.fits(entry.right) { matches.push(@match_for(entry)) }
  }
}
