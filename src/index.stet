// Finds the birds that a sighting could be, without looking at the others.
//
// Every form of every code is stored, in a row for its left leg. The rows are sorted, and so are
// the right legs in each. A full sighting takes a binary search at each level, and a partial one
// only scans the range that its topmost bands leave open.
import ./code { Code, Leg }
import ./mishaps { Confusions }
import ./sighting { Sighting }

// A bird's position in the register.
pub type Bird = u32

pub type Index { rows: List<Row> }

data Row { left: Leg, entries: List<Entry> }
data Entry { right: Leg, bird: Bird }

// A bird, and a form of its code that fits the sighting.
pub data Match { bird: Bird, form: Code }

pub fn Index.new(confusions: Confusions, codes: [Code]) -> Index {
  var by_left = Map<Leg, List<Entry>>(), forms = List<Code>()
  for bird, worn in codes {
    confusions.list_forms(worn, edit forms)
    for form in forms {
      entry = Entry { right: code.right_leg(form), bird: u32(bird) }
      by_left.get_or_insert(code.left_leg(form), []).push(entry)
    }
  }

  var rows = by_left.map((left, entries) => Row { left, entries })
  rows.sort_by_int(row => row.left)
  for edit row in rows { row.entries.sort_by_int(entry => entry.right) }
  Index { rows }
}

// Returns the matches in the register's order. One may be repeated, if two mishaps give its form.
pub fn Index.find(self, seen: Sighting) -> List<Match> {
  var matches = List<Match>()
  for row in seen.left.narrow(@rows, row => row.left) {
    if not seen.left.fits(row.left) { continue }
    for entry in seen.right.narrow(row.entries, entry => entry.right) {
      if seen.right.fits(entry.right) {
        matches.push(Match { bird: entry.bird, form: code.join(row.left, entry.right) })
      }
    }
  }

  matches.sort_by_int(found => found.bird)
  matches
}
