// Chooses the band that's worth a closer look, when a sighting fits several birds.
import ./code { Color, Slot, slot_count }
import ./labels { Bird, Labels }
import ./matches { Match }

// What a closer look may find in the slot, and the birds that it could then still be.
pub data Outcome { color: Color, birds: List<Bird> }

pub data Check { slot: Slot, outcomes: List<Outcome> }

// Picks the slot that leaves the fewest birds in the worst case, and then on the whole. Returns
// none if no slot could rule out any bird. The matches have to be in order of bird.
pub fn best_check(birds: Labels, found: [Match]) -> Check? {
  if found.size < 2 { return none }
  List
    .filled_by(slot_count, slot => check_at(slot, birds, found))
    .filter(check => check.outcomes.any(outcome => outcome.birds.size < found.size))
    .min_by(check => check.birds_left())
}

// A bird that may or may not have lost a band can be under two outcomes.
fn check_at(slot: Slot, birds: Labels, found: [Match]) -> Check {
  var outcomes = List<Outcome>()
  for one in found {
    bird = matches.bird_of(one)
    (first, second) = matches.close_ups(birds.code_of(bird), matches.fit_of(one))
    for color in [code.color_at(first, slot), code.color_at(second, slot)] {
      if edit outcomes.first_where(outcome => outcome.color == color) is some(outcome) {
        if outcome.birds.last() != bird { outcome.birds.push(bird) }
      } else {
        outcomes.push(Outcome { color, birds: [bird] })
      }
    }
  }

  outcomes.sort_by_int(outcome => outcome.color)
  Check { slot, outcomes }
}

// The most birds that an outcome leaves, and the sum over birds of how many are left with each.
fn Check.birds_left(self) -> (Int, Int) {
  var worst = 0, total = 0
  for outcome in @outcomes {
    worst = max(worst, outcome.birds.size)
    total += outcome.birds.size * outcome.birds.size
  }

  (worst, total)
}
