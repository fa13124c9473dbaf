// Chooses the band that's worth a closer look, when a sighting fits several birds.
import ./code { Code, Color, Slot, color_at, slot_count }
import ./labels { Bird, Labels }
import ./matches { Match }

// What a closer look may find in the slot, and a bird that it could then still be.
pub data Outcome { color: Color = 0, bird: Bird = 0 }

// This many colors are counted at once, in a byte for each slot.
const group_size = 8
const lanes = group_size * slot_count
const max_byte_count = 255

// The lists are kept from one sighting to the next, and may be longer than it needs.
pub type Adviser {
  close_ups: List<CloseUps> = [],
  // For each color, how many birds could show it in each slot, from the last slot to the first.
  counts: List<[u32; lanes]>,
  outcomes: List<Outcome> = [],
  next_places: List<Size>,
}

data CloseUps { first: Code = 0, second: Code = 0 }

pub fn Adviser.new(color_count: Size) -> Adviser {
  group_count = color_count / group_size + 1
  Adviser {
    counts: List.filled(group_count, [u32(0); lanes]),
    next_places: List.filled(group_count * group_size, 0),
  }
}

// Picks the slot that leaves the fewest birds in the worst case, and then on the whole. Returns
// none if no slot could rule out any bird.
pub simd fn Adviser.best_slot(edit self, birds: Labels, found: [Match]) -> Slot? {
  if @close_ups.size < found.size { @close_ups.grow_to(found.size, CloseUps {}) }
  edit close_ups = @close_ups[..found.size]
  for at, one in found {
    (first, second) = matches.close_ups(birds.code_of(matches.bird_of(one)), matches.fit_of(one))
    close_ups[at] = CloseUps { first, second }
  }

  // The total is the sum over birds of how many are left with each.
  var worst = [u32(0); slot_count], least = [u32.max_value(); slot_count]
  var total = [u64(0); slot_count]
  for group, edit counts in @counts {
    count_colors(close_ups, u8(group * group_size), edit counts)
    for color in 0..group_size {
      for k in 0..slot_count {
        count = counts[color * slot_count + k]
        worst[k] = max(worst[k], count)
        least[k] = min(least[k], count -% 1)  // A color that no bird could show wraps to the top.
        total[k] += u64(count) * u64(count)
      }
    }
  }

  var best: Slot? = none, best_score = (u32.max_value(), u64.max_value())
  for slot in 0..slot_count {
    k = slot_count - 1 - slot
    if Int(least[k]) + 1 < found.size and (worst[k], total[k]) < best_score {
      (best, best_score) = (slot, (worst[k], total[k]))
    }
  }

  best
}

inline fn count_colors(close_ups: [CloseUps], first_color: Color, edit counts: [u32; lanes]) {
  var colors = [u8(0); lanes], sums = [u32(0); lanes]
  for k in 0..lanes { colors[k] = first_color | u8(k / slot_count) }
  for some_birds in close_ups.chunks(max_byte_count) {
    var tally = [u8(0); lanes]
    for bird in some_birds {
      (first, second) = (bird.first.le_bytes(), bird.second.le_bytes())
      for k in 0..lanes {
        tally[k] += u8((first[k % slot_count] == colors[k]) | (second[k % slot_count] == colors[k]))
      }
    }

    for k in 0..lanes { sums[k] += tally[k] }
  }

  counts = sums
}

// Lists the outcomes by color, and then in the order of the matches, which have to be those that
// `best_slot` was last given. A bird that may or may not have lost a band can be under two colors.
pub fn Adviser.list_outcomes(edit self, slot: Slot, found: [Match]) -> edit [Outcome] {
  var count: Size = 0
  for group, counts in @counts {
    for color in 0..group_size {
      @next_places[group * group_size + color] = count
      count += counts[color * slot_count + slot_count - 1 - slot]
    }
  }

  if @outcomes.size < count { @outcomes.grow_to(count, Outcome {}) }
  for at, close_ups in @close_ups[..found.size] {
    bird = matches.bird_of(found[at])
    (first, second) = (color_at(close_ups.first, slot), color_at(close_ups.second, slot))
    place(edit @outcomes, edit @next_places, Outcome { color: first, bird })
    if second != first {
      place(edit @outcomes, edit @next_places, Outcome { color: second, bird })
    }
  }

  @outcomes[..count]
}

inline fn place(edit outcomes: [Outcome], edit next_places: [Size], outcome: Outcome) {
  at = next_places[outcome.color]
  outcomes[at] = outcome
  next_places[outcome.color] = at + 1
}
