// Chooses the band that's worth a closer look, when a sighting fits several birds.
import ./code { Code, Color, Slot, slot_count }
import ./index { Bird, Match }
import ./mishaps

// What a closer look may find in the slot, and the birds that it could then still be.
pub data Outcome { color: Color, birds: List<Bird> }

pub data Check { slot: Slot, outcomes: List<Outcome> }

// Picks the slot that leaves the fewest birds in the worst case, and then on the whole. Returns
// none if no slot could rule out any bird. The matches have to be in order of bird.
pub fn best_check(codes: [Code], matches: [Match]) -> Check? {
  bird_count = matches.chunks_by(found => found.bird).size
  if bird_count < 2 { return none }

  close_ups = matches.map(found => Match { ..found, form: up_close(codes[found.bird], found.form) })
  List
    .filled_by(slot_count, slot => check_at(slot, close_ups))
    .filter(check => check.outcomes.any(outcome => outcome.birds.size < bird_count))
    .min_by(check => check.birds_left())
}

// A closer look corrects a misread color or swapped legs, but a lost band is still gone.
fn up_close(worn: Code, form: Code) -> Code {
  if mishaps.explain(worn, form) is :lost(_) { form } else { worn }
}

// A bird that may or may not have lost a band can be under several outcomes.
fn check_at(slot: Slot, close_ups: [Match]) -> Check {
  var outcomes = List<Outcome>()
  for close_up in close_ups {
    color = code.color_at(close_up.form, slot)
    if edit outcomes.first_where(outcome => outcome.color == color) is some(outcome) {
      if outcome.birds.last() != close_up.bird { outcome.birds.push(close_up.bird) }
    } else {
      outcomes.push(Outcome { color, birds: [close_up.bird] })
    }
  }

  outcomes.sort_by_int(outcome => outcome.color)
  Check { slot, outcomes }
}

// The most birds that an outcome leaves, and the sum over birds of how many are left with each.
fn Check.birds_left(self) -> (Int, Int) {
  var worst = 0, total = 0
  for outcome in @outcomes {
    worst = max(worst, outcome.birds.size)
    total += outcome.birds.size * outcome.birds.size
  }

  (worst, total)
}
