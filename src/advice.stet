// Chooses the band that's worth a closer look, when a sighting fits several birds.
part proofs/advice

import ./code { Code, Color, Slot, color_at, slot_count }
import ./labels { Bird, Labels }
import ./matches { Match }

// What a closer look may find in the slot, and a bird that it could then still be.
pub data Outcome { color: Color = 0, bird: Bird = 0 }

// This many colors are counted at once, in a byte for each slot.
const group_size = 8
const lanes = group_size * slot_count
const max_byte_count = 255

// The lists are kept from one sighting to the next, and may be longer than it needs.
pub type Adviser {
  close_ups: List<CloseUps> = [],
  // For each color, how many birds could show it in each slot, from the last slot to the first.
  counts: List<[u32; lanes]>,
  pub readonly outcomes: List<Outcome> = [],
  next_places: List<Size>,
}

data CloseUps { first: Code = 0, second: Code = 0 }

pub fn Adviser.new(color_count: Size) -> Adviser {
  group_count = color_count / group_size + 1
  Adviser {
    counts: List.filled(group_count, [u32(0); lanes]),
    next_places: List.filled(group_count * group_size, 0),
  }
}

// Picks the slot that leaves the fewest birds in the worst case, and then on the whole. Returns
// none if no slot could rule out any bird.
pub simd fn Adviser.best_slot(edit self, birds: Labels, found: [Match]) -> Slot? {
  claim @is_ready_for(birds, found)

  if @close_ups.size < found.size { @close_ups.grow_to(found.size, CloseUps {}) }
  list_close_ups(birds, found, edit @close_ups[..found.size])
  for group in 0..@counts.size {
    count_colors(@close_ups[..found.size], u8(group * group_size), edit @counts[group])
  }

  choose_slot(@counts, found.size)
}

inline fn list_close_ups(birds: Labels, found: [Match], edit close_ups: [CloseUps]) {
  require close_ups.size == found.size
  claim every at, one in found { close_ups[at].cover(one, birds) }

  for at, one in found {
    invariant every done in 0..at { close_ups[done].cover(found[done], birds) }

    (first, second) = matches.close_ups(birds.code_of(matches.bird_of(one)), matches.fit_of(one))
    close_ups[at] = CloseUps { first, second }
  }
}

inline fn choose_slot(groups: [[u32; lanes]], bird_count: Size) -> Slot? {
  // The total is the sum over birds of how many are left with each.
  var worst = [u32(0); slot_count], least = [u32.max_value(); slot_count]
  var total = [u64(0); slot_count]
  for counts in groups {
    for color in 0..group_size {
      for k in 0..slot_count {
        count = counts[color * slot_count + k]
        worst[k] = max(worst[k], count)
        least[k] = min(least[k], count -% 1)  // A color that no bird could show wraps to the top.
        total[k] += u64(count) * u64(count)
      }
    }
  }

  var best: Slot? = none, best_score = (u32.max_value(), u64.max_value())
  for slot in 0..slot_count {
    k = slot_count - 1 - slot
    if Int(least[k]) + 1 < bird_count and (worst[k], total[k]) < best_score {
      (best, best_score) = (slot, (worst[k], total[k]))
    }
  }

  best
}

inline fn count_colors(close_ups: [CloseUps], first_color: Color, edit counts: [u32; lanes]) {
  proved require first_color % group_size == 0
  claim are_counts(counts, close_ups, first_color / group_size)

  var colors = [u8(0); lanes], sums = [u32(0); lanes]
  for k in 0..lanes { colors[k] = first_color | u8(k / slot_count) }
  prove every k in 0..lanes {
    first_color | u8(k / slot_count) == first_color + k / slot_count
  } by bits

  var done: Size = 0
  while done < close_ups.size {
    invariant done <= close_ups.size

    end = min(done + max_byte_count, close_ups.size)
    tally = tally_colors(close_ups[done..end], colors)
    for k in 0..lanes { sums[k] += tally[k] }

    done = end
  }

  counts = sums
}

inline fn tally_colors(birds: [CloseUps], colors: [u8; lanes]) -> [u8; lanes] {
  claim every k in 0..lanes { result[k] == count_showing(birds, slot_of(k), colors[k]) }

  var tally = [u8(0); lanes]
  for at, bird in birds {
    invariant every k in 0..lanes {
      tally[k] == count_showing(birds[..at], slot_of(k), colors[k])
    }

    (first, second) = (bird.first.le_bytes(), bird.second.le_bytes())

    for k in 0..lanes {
      tally[k] += u8((first[k % slot_count] == colors[k]) | (second[k % slot_count] == colors[k]))
    }
  }

  tally
}

// Lists the outcomes by color, and then in the order of the matches, which have to be those that
// `best_slot` was last given. A bird that may or may not have lost a band can be under two colors.
// Returns how many there are.
pub fn Adviser.list_outcomes(
  edit self,
  slot: Slot,
  found: [Match],
  birds: ProofOnly<Labels>,
) -> Size {
  proved require @is_ready_for(birds, found)

  // Whatever a bird may really be wearing, it's listed under the color that a closer look would
  // find.
  claim result <= @outcomes.size and every one in found {
    every real: Code {
      if matches.is_look(real, birds.worn(matches.bird_of(one)), matches.fit_of(one)) {
        @outcomes[..result].has(Outcome { color: color_at(real, slot), bird: matches.bird_of(one) })
      }
    }
  }

  count = list_starts(@counts, slot, edit @next_places, proof_only(@close_ups[..found.size]))
  if @outcomes.size < count { @outcomes.grow_to(count, Outcome {}) }
  place_all(@close_ups[..found.size], found, slot, edit @outcomes[..count], edit @next_places)

  // Both of each bird's close-ups were placed, and they cover its looks.
  prove every one in found {
    every real: Code {
      if matches.is_look(real, birds.worn(matches.bird_of(one)), matches.fit_of(one)) {
        @outcomes[..count].has(outcome_of(real, slot, matches.bird_of(one)))
      }
    }
  } by {
    spec at = found.find(one) else 0
    spec (own, bird) = (@close_ups[..found.size][at], matches.bird_of(one))
    prove found[at] == one and own.cover(one, birds)
    prove own.show(slot, color_at(real, slot))
    prove @outcomes[..count].has(outcome_of(own.first, slot, bird))
    prove @outcomes[..count].has(outcome_of(own.second, slot, bird))
  }

  count
}

// Works out where each color's outcomes begin, and returns how many there are in all.
inline fn list_starts(
  groups: [[u32; lanes]],
  slot: Slot,
  edit starts: [Size],
  close_ups: ProofOnly<List<CloseUps>>,
) -> Size {
  require starts.size == groups.size * group_size
  proved require every group, counts in groups { are_counts(counts, close_ups, group) }
  claim every color in 0..starts.size { starts[color] == start_of(close_ups, slot, color) }

  var count: Size = 0
  for color in 0..starts.size {
    invariant count == start_of(close_ups, slot, color)

    starts[color] = count
    count += groups[color / group_size][color % group_size * slot_count + slot_count - 1 - slot]
  }

  count
}

inline fn place_all(
  close_ups: [CloseUps],
  found: [Match],
  slot: Slot,
  edit outcomes: [Outcome],
  edit next_places: [Size],
) {
  proved require every color in 0..next_places.size {
    next_places[color] == start_of(close_ups, slot, color)
  }

  claim every at, own in close_ups {
    at < found.size
      and outcomes.has(outcome_of(own.first, slot, matches.bird_of(found[at])))
      and outcomes.has(outcome_of(own.second, slot, matches.bird_of(found[at])))
  }

  spec starts = next_places
  proof starts_rise(close_ups, slot, next_places.size)
  for at, own in close_ups {
    invariant at <= found.size
    invariant every color in 0..next_places.size {
      next_places[color] == starts[color] + count_showing(close_ups[..at], slot, color)
    }

    invariant every done in 0..at {
      spec (earlier, wearer) = (close_ups[done], matches.bird_of(found[done]))
      is_placed(outcome_of(earlier.first, slot, wearer), outcomes, starts, next_places)
        and is_placed(outcome_of(earlier.second, slot, wearer), outcomes, starts, next_places)
    }

    bird = matches.bird_of(found[at])
    (first, second) = (color_at(own.first, slot), color_at(own.second, slot))
    prove every color in 0..next_places.size {
      count_showing(close_ups[..at + 1], slot, color)
          == count_showing(close_ups[..at], slot, color) + Int(own.show(slot, color))
        and count_showing(close_ups[..at + 1], slot, color) <= count_showing(close_ups, slot, color)
    }

    place(edit outcomes, edit next_places, Outcome { color: first, bird }, proof_only(starts))
    if second != first {
      place(edit outcomes, edit next_places, Outcome { color: second, bird }, proof_only(starts))
    }
  }
}

inline fn place(
  edit outcomes: [Outcome],
  edit next_places: [Size],
  outcome: Outcome,
  starts: ProofOnly<List<Size>>,
) {
  proved require starts.size == next_places.size and has_room(outcome.color, starts, next_places)
  claim outcome.color < next_places.size
    and next_places
      == (old next_places).with_item_at(outcome.color, (old next_places)[outcome.color] + 1)
  claim every other: Outcome {
    if other == outcome or is_placed(other, old outcomes, starts, old next_places) {
      is_placed(other, outcomes, starts, next_places)
    }
  }

  at = next_places[outcome.color]
  outcomes[at] = outcome
  next_places[outcome.color] = at + 1
}
