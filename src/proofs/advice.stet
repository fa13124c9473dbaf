// Why the counts are right, so that no outcome is written over another.
part of advice

spec fn CloseUps.show(self, slot: Slot, color: Int) -> Bool {
  color_at(@first, slot) == color or color_at(@second, slot) == color
}

// They show every color that this match's bird could.
spec fn CloseUps.cover(self, one: Match, birds: Labels) -> Bool {
  every real: Code {
    every slot in 0..8 {
      if matches.is_look(real, birds.worn(matches.bird_of(one)), matches.fit_of(one)) {
        @show(slot, color_at(real, slot))
      }
    }
  }
}

spec fn count_showing(close_ups: [CloseUps], slot: Slot, color: Int) -> Int {
  close_ups.count(own => own.show(slot, color))
}

spec fn slot_of(lane: Size) -> Slot { slot_count - 1 - lane % slot_count }

spec fn are_counts(counts: [u32; lanes], close_ups: [CloseUps], group: Int) -> Bool {
  every k in 0..lanes {
    counts[k] == count_showing(close_ups, slot_of(k), group * group_size + k / slot_count)
  }
}

// The adviser has these matches' close-ups, and their counts.
pub spec fn Adviser.is_ready_for(self, birds: Labels, found: [Match]) -> Bool {
  found.size <= @close_ups.size
    and (every at, one in found { @close_ups[at].cover(one, birds) })
    and every group, counts in @counts { are_counts(counts, @close_ups[..found.size], group) }
}

// The number of outcomes whose colors come before this one.
spec fn start_of(close_ups: [CloseUps], slot: Slot, color: Int) -> Int {
  if color <= 0 {
    0
  } else {
    start_of(close_ups, slot, color - 1) + count_showing(close_ups, slot, color - 1)
  }
}

proof fn starts_rise(close_ups: [CloseUps], slot: Slot, count: Int) {
  claim every later in 0..count {
    every color in 0..later {
      start_of(close_ups, slot, color) + count_showing(close_ups, slot, color)
        <= start_of(close_ups, slot, later)
    }
  }

  if count > 0 { starts_rise(close_ups, slot, count - 1) }
}

spec fn outcome_of(look: Code, slot: Slot, bird: Bird) -> Outcome {
  Outcome { color: color_at(look, slot), bird }
}

// It's in the part of its color's places that's been filled.
spec fn is_placed(
  outcome: Outcome,
  outcomes: [Outcome],
  starts: [Size],
  next_places: [Size],
) -> Bool {
  outcome.color < min(starts.size, next_places.size)
    and any at in starts[outcome.color]..next_places[outcome.color] { outcomes.get(at) == outcome }
}

// The color's next place isn't one that another color has filled.
spec fn has_room(color: Color, starts: [Size], next_places: [Size]) -> Bool {
  color >= min(starts.size, next_places.size)
    or starts[color] <= next_places[color]
      and every other in 0..min(starts.size, next_places.size) {
        not (starts[other] <= next_places[color] < next_places[other])
      }
}
