// Chooses the band that's worth a closer look, when a sighting fits several birds.
part proofs/advice

import masks
import ./code { Code, Color, Slot, color_at, slot_count }
import ./fading { Fading }
import ./labels { Bird, Labels }
import ./matches { Match }

// What a closer look may find in the slot, and a bird that it could then still be.
pub data Outcome { color: Color = 0, bird: Bird = 0 }

// This many colors are counted at once, in a byte for each slot.
const group_size = 8
const lanes = group_size * slot_count
const max_byte_count = 255

// The lists are kept from one sighting to the next, and may be longer than it needs.
pub type Adviser {
  close_ups: List<CloseUps> = [],
  suspects: List<CloseUps> = [],  // Those of the birds that may have a faded band.
  // For each color, how many birds could show it in each slot, from the last slot to the first.
  counts: List<[u32; lanes]>,
  pub readonly outcomes: List<Outcome> = [],
  next_places: List<Size>,
}

// A bird's code as it was banded, and two that have every color that it could show without fading.
data CloseUps { worn: Code = 0, first: Code = 0, second: Code = 0 }

// Takes a color that the band can fade to. The bird may be under it already, by a loss.
inline fn CloseUps.gain(self, slot: Slot, faded: Color, fading: Fading) -> Bool {
  fading.fits(@worn, slot, faded)
    and color_at(@first, slot) != faded
    and color_at(@second, slot) != faded
}

pub fn Adviser.new(color_count: Size) -> Adviser {
  group_count = color_count / group_size + 1
  Adviser {
    counts: List.filled(group_count, [u32(0); lanes]),
    next_places: List.filled(group_count * group_size, 0),
  }
}

// Picks the slot that leaves the fewest birds in the worst case, and then on the whole. Returns
// none if no slot could rule out any bird.
pub simd fn Adviser.best_slot(edit self, birds: Labels, found: [Match], fading: Fading) -> Slot? {
  proved require matches.all_have_reasons(found) and agree(found, birds, fading)
  claim @is_ready_for(birds, found, fading)

  if @close_ups.size < found.size { @close_ups.grow_to(found.size, CloseUps {}) }
  list_close_ups(birds, found, edit @close_ups[..found.size])
  for group in 0..@counts.size {
    count_colors(@close_ups[..found.size], u8(group * group_size), edit @counts[group])
  }

  proof lanes_hold_counts(@counts, @close_ups[..found.size])
  count_fades(@close_ups[..found.size], found, fading, edit @suspects, edit @counts)
  proof counts_add_up(@close_ups[..found.size], fading)
  choose_slot(@counts, found.size)
}

inline fn list_close_ups(birds: Labels, found: [Match], edit close_ups: [CloseUps]) {
  require close_ups.size == found.size
  proved require matches.all_have_reasons(found)
  claim every at, one in found { close_ups[at].cover(one, birds) }

  for at, one in found {
    invariant every done in 0..at { close_ups[done].cover(found[done], birds) }

    worn = birds.code_of(matches.bird_of(one))
    (first, second) = matches.close_ups(worn, matches.fit_of(one))
    close_ups[at] = CloseUps { worn, first, second }
  }
}

inline fn choose_slot(groups: [[u32; lanes]], bird_count: Size) -> Slot? {
  // The total is the sum over birds of how many are left with each.
  var worst = [u32(0); slot_count], least = [u32.max_value(); slot_count]
  var total = [u64(0); slot_count]
  for counts in groups {
    for color in 0..group_size {
      for k in 0..slot_count {
        count = counts[color * slot_count + k]
        worst[k] = max(worst[k], count)
        least[k] = min(least[k], count -% 1)  // A color that no bird could show wraps to the top.
        total[k] += u64(count) * u64(count)
      }
    }
  }

  var best: Slot? = none, best_score = (u32.max_value(), u64.max_value())
  for slot in 0..slot_count {
    k = slot_count - 1 - slot
    if Int(least[k]) + 1 < bird_count and (worst[k], total[k]) < best_score {
      (best, best_score) = (slot, (worst[k], total[k]))
    }
  }

  best
}

inline fn count_colors(close_ups: [CloseUps], first_color: Color, edit counts: [u32; lanes]) {
  proved require first_color % group_size == 0
  claim are_counts(counts, close_ups, first_color / group_size)

  var colors = [u8(0); lanes], sums = [u32(0); lanes]
  for k in 0..lanes { colors[k] = first_color | u8(k / slot_count) }
  prove every k in 0..lanes {
    first_color | u8(k / slot_count) == first_color + k / slot_count
  } by bits

  var done: Size = 0
  while done < close_ups.size {
    end = min(done + max_byte_count, close_ups.size)
    tally = tally_colors(close_ups[done..end], colors)
    for k in 0..lanes { sums[k] += tally[k] }

    done = end
  }

  counts = sums
}

inline fn tally_colors(birds: [CloseUps], colors: [u8; lanes]) -> [u8; lanes] {
  claim every k in 0..lanes { result[k] == count_showing(birds, slot_of(k), colors[k]) }

  var tally = [u8(0); lanes]
  for at, bird in birds {
    invariant every k in 0..lanes {
      tally[k] == count_showing(birds[..at], slot_of(k), colors[k])
    }

    (first, second) = (bird.first.le_bytes(), bird.second.le_bytes())

    for k in 0..lanes {
      tally[k] += u8((first[k % slot_count] == colors[k]) | (second[k % slot_count] == colors[k]))
    }
  }

  tally
}

// Adds the colors that birds gain by fading. This goes a bird at a time, so it first leaves out
// the slots and the birds that can't gain any.
inline fn count_fades(
  close_ups: [CloseUps],
  found: [Match],
  fading: Fading,
  edit suspects: List<CloseUps>,
  edit groups: [[u32; lanes]],
) {
  proved require have_reasons(close_ups, found, fading)
  claim every slot in 0..8 {
    every color in 0..groups.size * group_size {
      count_in(groups, slot, color)
        == count_in(old groups, slot, color) + count_gaining(close_ups, slot, color, fading)
    }
  }

  open = fading.open_slots()
  proof nothing_gained_outside(open, close_ups, fading)
  if open == 0 { return }
  if suspects.size < found.size { suspects.grow_to(found.size, CloseUps {}) }
  count = list_suspects(close_ups, found, open, edit suspects[..found.size], proof_only(fading))

  var slots = u64(open)
  while slots != 0 {
    invariant every k in 0..8 {
      every color in 0..groups.size * group_size {
        count_in(groups, k, color)
          == count_in(old groups, k, color)
            + if has_bit(open, k) and not has_bit(slots, k) {
              count_gaining(close_ups, k, color, fading)
            } else {
              0
            }
      }
    }

    invariant every k in 0..64 { not has_bit(slots, k) or k < 8 and has_bit(open, k) }

    slot = masks.first_set_bit(slots)
    slots = masks.clear_first_set_bit(slots)
    count_fades_in(slot, suspects[..count], fading, edit groups)
  }
}

// Keeps the birds that fit as banded, or with one of these slots misread. Returns how many do.
inline fn list_suspects(
  close_ups: [CloseUps],
  found: [Match],
  slots: u8,
  edit suspects: [CloseUps],
  fading: ProofOnly<Fading>,
) -> Size {
  require close_ups.size == found.size, suspects.size == found.size
  proved require have_reasons(close_ups, found, fading) and fading.is_only_in(slots)
  claim result <= suspects.size and gain_the_same(suspects[..result], close_ups, fading)

  reasons = matches.only(matches.as_banded) | (u32(slots) << matches.first_misread)
  var count: Size = 0
  for at, own in close_ups {
    // The birds that were left out gain nothing.
    invariant count <= at and gain_the_same(suspects[..count], close_ups[..at], fading)

    spec before = suspects[..count]
    fit = matches.fit_of(found[at])
    suspects[count] = own
    count += Int(fit & reasons != 0)
    proof one_more_suspect(before, close_ups[..at], own, fit, slots, fading)
  }

  count
}

inline fn count_fades_in(
  slot: Slot,
  close_ups: [CloseUps],
  fading: Fading,
  edit groups: [[u32; lanes]],
) {
  claim are_raised_in(slot, groups, old groups, close_ups, fading)

  for at, own in close_ups {
    invariant are_raised_in(slot, groups, old groups, close_ups[..at], fading)

    spec before = groups
    fades = fading.confusions.fades_of(color_at(own.worn, slot))
    for done, faded in fades {
      invariant every k in 0..8 {
        every color in 0..groups.size * group_size {
          count_in(groups, k, color)
            == count_in(before, k, color) + Int(
              k == slot
                and own.show_only_faded(slot, color, fading)
                and fades[..done].has(u8(color))
            )
        }
      }

      add_to_count(edit groups, slot, faded, own.gain(slot, faded, fading))
    }
  }
}

inline fn add_to_count(edit groups: [[u32; lanes]], slot: Slot, color: Color, is_counted: Bool) {
  claim every k in 0..8 {
    every other in 0..groups.size * group_size {
      count_in(groups, k, other)
        == count_in(old groups, k, other) + Int(is_counted and k == slot and other == color)
    }
  }

  groups[color / group_size][lane_of(slot, color)] += u32(is_counted)
}

inline fn lane_of(slot: Slot, color: Size) -> Int {
  color % group_size * slot_count + slot_count - 1 - slot
}

// A closer look could find this color in that slot of the match's bird.
pub spec fn could_show(
  one: Match,
  slot: Slot,
  color: Color,
  birds: Labels,
  fading: Fading,
) -> Bool {
  if not matches.has_bird(one) { return false }
  worn = birds.worn(matches.bird_of(one))
  fading.allows(worn, slot, color) or matches.may_show(worn, matches.fit_of(one), slot, color)
}

// Lists the outcomes by color, and then in the order of the matches, which have to be those that
// `best_slot` was last given. A bird whose band may have been lost or faded can be under several
// colors. Returns how many there are.
pub inline fn Adviser.list_outcomes(
  edit self,
  slot: Slot,
  found: [Match],
  fading: Fading,
  birds: ProofOnly<Labels>,
) -> Size {
  proved require @is_ready_for(birds, found, fading)

  // Each bird is listed under every color that a closer look could find.
  claim result <= @outcomes.size and every one in found {
    every color: Color {
      if could_show(one, slot, color, birds, fading) {
        @outcomes[..result].has(Outcome { color, bird: matches.bird_of(one) })
      }
    }
  }

  // No bird is listed under any other color.
  claim every outcome in @outcomes[..result] {
    any one in found {
      could_show(one, slot, outcome.color, birds, fading) and matches.bird_of(one) == outcome.bird
    }
  }

  count = list_starts(
    @counts,
    slot,
    edit @next_places,
    proof_only(@close_ups[..found.size]),
    proof_only(fading),
  )
  if @outcomes.size < count { @outcomes.grow_to(count, Outcome {}) }
  place_all(
    @close_ups[..found.size],
    found,
    slot,
    fading,
    edit @outcomes[..count],
    edit @next_places,
  )

  // Each bird was placed under the colors of its close-ups, which cover all that it could show.
  prove every one in found {
    every color: Color {
      if could_show(one, slot, color, birds, fading) {
        @outcomes[..count].has(Outcome { color, bird: matches.bird_of(one) })
      }
    }
  }

  count
}

// Works out where each color's outcomes begin, and returns how many there are in all.
inline fn list_starts(
  groups: [[u32; lanes]],
  slot: Slot,
  edit starts: [Size],
  close_ups: ProofOnly<List<CloseUps>>,
  fading: ProofOnly<Fading>,
) -> Size {
  require starts.size == groups.size * group_size
  proved require are_full_counts(groups, close_ups, fading)
  claim every color in 0..starts.size { starts[color] == start_of(close_ups, slot, color, fading) }
  claim result == start_of(close_ups, slot, starts.size, fading)

  var count: Size = 0
  for color in 0..starts.size {
    invariant count == start_of(close_ups, slot, color, fading)

    starts[color] = count
    count += groups[color / group_size][lane_of(slot, color)]
  }

  count
}

inline fn place_all(
  close_ups: [CloseUps],
  found: [Match],
  slot: Slot,
  fading: Fading,
  edit outcomes: [Outcome],
  edit next_places: [Size],
) {
  proved require every color in 0..next_places.size {
    next_places[color] == start_of(close_ups, slot, color, fading)
  }

  proved require outcomes.size == start_of(close_ups, slot, next_places.size, fading)
  claim every outcome in outcomes { is_earned(outcome, close_ups, found, slot, fading) }
  claim every at, own in close_ups {
    at < found.size and every color: Color {
      if own.are_under(slot, color, fading) {
        outcomes.has(Outcome { color, bird: matches.bird_of(found[at]) })
      }
    }
  }

  // Each color's places end before the next one's begin, so no outcome is written over another.
  proof starts_rise(close_ups, slot, next_places.size, fading)

  spec starts = next_places
  for at, own in close_ups {
    invariant at <= found.size
    invariant every color in 0..next_places.size {
      next_places[color] == starts[color] + count_under(close_ups[..at], slot, color, fading)
    }

    invariant every done in 0..at {
      every color: Color {
        if close_ups[done].are_under(slot, color, fading) {
          is_placed(
            Outcome { color, bird: matches.bird_of(found[done]) },
            outcomes,
            starts,
            next_places,
          )
        }
      }
    }

    invariant every outcome: Outcome {
      if is_filled_with(outcome, outcomes, starts, next_places) {
        is_earned(outcome, close_ups, found, slot, fading)
      }
    }

    place_bird(
      own,
      matches.bird_of(found[at]),
      slot,
      fading,
      edit outcomes,
      edit next_places,
      proof_only(starts),
    )
  }

  proof every_place_has_a_color(close_ups, slot, next_places.size, fading)
}

inline fn place_bird(
  own: CloseUps,
  bird: Bird,
  slot: Slot,
  fading: Fading,
  edit outcomes: [Outcome],
  edit next_places: [Size],
  starts: ProofOnly<List<Size>>,
) {
  proved require starts.size == next_places.size and every later in 0..starts.size {
    starts[later] <= next_places[later] and every color in 0..later {
      next_places[color] + Int(own.are_under(slot, color, fading)) <= starts[later]
    }
  }

  claim every color in 0..next_places.size {
    next_places[color] == (old next_places)[color] + Int(own.are_under(slot, color, fading))
  }

  claim every other: Outcome {
    if other.bird == bird and own.are_under(slot, other.color, fading)
        or is_placed(other, old outcomes, starts, old next_places) {
      is_placed(other, outcomes, starts, next_places)
    }
  }

  claim every other: Outcome {
    if is_filled_with(other, outcomes, starts, next_places) {
      other.bird == bird and own.are_under(slot, other.color, fading)
        or is_filled_with(other, old outcomes, starts, old next_places)
    }
  }

  (first, second) = (color_at(own.first, slot), color_at(own.second, slot))
  place(edit outcomes, edit next_places, Outcome { color: first, bird }, starts)
  if second != first {
    place(edit outcomes, edit next_places, Outcome { color: second, bird }, starts)
  }

  fades = fading.confusions.fades_of(color_at(own.worn, slot))
  for done, faded in fades {
    invariant every color in 0..next_places.size {
      next_places[color]
        == (old next_places)[color] + Int(own.are_under_by(fades[..done], slot, color, fading))
    }

    invariant every other: Outcome {
      if other.bird == bird and own.are_under_by(fades[..done], slot, other.color, fading)
          or is_placed(other, old outcomes, starts, old next_places) {
        is_placed(other, outcomes, starts, next_places)
      }
    }

    invariant every other: Outcome {
      if is_filled_with(other, outcomes, starts, next_places) {
        other.bird == bird and own.are_under(slot, other.color, fading)
          or is_filled_with(other, old outcomes, starts, old next_places)
      }
    }

    if own.gain(slot, faded, fading) {
      place(edit outcomes, edit next_places, Outcome { color: faded, bird }, starts)
    }
  }
}

inline fn place(
  edit outcomes: [Outcome],
  edit next_places: [Size],
  outcome: Outcome,
  starts: ProofOnly<List<Size>>,
) {
  proved require starts.size == next_places.size and has_room(outcome.color, starts, next_places)
  claim outcome.color < next_places.size
    and next_places
      == (old next_places).with_item_at(outcome.color, (old next_places)[outcome.color] + 1)
  claim every other: Outcome {
    if other == outcome or is_placed(other, old outcomes, starts, old next_places) {
      is_placed(other, outcomes, starts, next_places)
    }
  }

  claim every other: Outcome {
    if is_filled_with(other, outcomes, starts, next_places) {
      other == outcome or is_filled_with(other, old outcomes, starts, old next_places)
    }
  }

  at = next_places[outcome.color]
  outcomes[at] = outcome
  next_places[outcome.color] = at + 1
}
