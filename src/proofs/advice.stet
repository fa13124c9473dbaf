// Why the counts are right, so that no outcome is written over another.
part of advice

spec fn CloseUps.show(self, slot: Slot, color: Int) -> Bool {
  color_at(@first, slot) == color or color_at(@second, slot) == color
}

// They're of this match's bird, and show just the colors that it could without fading.
spec fn CloseUps.cover(self, one: Match, birds: Labels) -> Bool {
  matches.has_bird(one) and @worn == birds.worn(matches.bird_of(one)) and every slot in 0..8 {
    every color: Color {
      @show(slot, color) == matches.may_show(@worn, matches.fit_of(one), slot, color)
    }
  }
}

spec fn count_showing(close_ups: [CloseUps], slot: Slot, color: Int) -> Int {
  close_ups.count(own => own.show(slot, color))
}

spec fn CloseUps.show_only_faded(self, slot: Slot, color: Int, fading: Fading) -> Bool {
  0 <= color <= 255 and fading.allows(@worn, slot, u8(color)) and not @show(slot, color)
}

spec fn count_gaining(close_ups: [CloseUps], slot: Slot, color: Int, fading: Fading) -> Int {
  close_ups.count(own => own.show_only_faded(slot, color, fading))
}

spec fn CloseUps.are_under(self, slot: Slot, color: Int, fading: Fading) -> Bool {
  @show(slot, color) or @show_only_faded(slot, color, fading)
}

// The same, if only these of the band's fades count.
spec fn CloseUps.are_under_by(
  self,
  fades: [Color],
  slot: Slot,
  color: Int,
  fading: Fading,
) -> Bool {
  @show(slot, color) or @show_only_faded(slot, color, fading) and fades.has(u8(color))
}

spec fn count_under(close_ups: [CloseUps], slot: Slot, color: Int, fading: Fading) -> Int {
  close_ups.count(own => own.are_under(slot, color, fading))
}

proof fn counts_add_up(close_ups: [CloseUps], fading: Fading) {
  claim every slot in 0..8 {
    every color: Int {
      count_under(close_ups, slot, color, fading)
        == count_showing(close_ups, slot, color) + count_gaining(close_ups, slot, color, fading)
    }
  }

  if close_ups.size > 0 { counts_add_up(close_ups[..close_ups.size - 1], fading) }
}

spec fn have_reasons(close_ups: [CloseUps], found: [Match], fading: Fading) -> Bool {
  close_ups.size == found.size
    and every at, own in close_ups { fading.agrees_with(own.worn, matches.fit_of(found[at])) }
}

spec fn gain_the_same(a: [CloseUps], b: [CloseUps], fading: Fading) -> Bool {
  every slot in 0..8 {
    every color: Int {
      count_gaining(a, slot, color, fading) == count_gaining(b, slot, color, fading)
    }
  }
}

proof fn nothing_gained_outside(slots: u8, close_ups: [CloseUps], fading: Fading) {
  require fading.is_only_in(slots)
  claim every slot in 0..8 {
    every color: Int {
      has_bit(slots, slot) or count_gaining(close_ups, slot, color, fading) == 0
    }
  }
}

proof fn one_more_suspect(
  suspects: [CloseUps],
  done: [CloseUps],
  own: CloseUps,
  fit: matches.Fit,
  slots: u8,
  fading: Fading,
) {
  require gain_the_same(suspects, done, fading),
    fading.agrees_with(own.worn, fit),
    fading.is_only_in(slots)

  spec is_kept = fit & (matches.only(matches.as_banded) | u32(slots)) != 0
  claim gain_the_same(if is_kept { suspects + [own] } else { suspects }, done + [own], fading)

  prove every slot in 0..8 {
    is_kept
      or not matches.has_reason(fit, matches.as_banded)
        and not (has_bit(slots, slot) and matches.has_reason(fit, slot))
  } by bits
}

spec fn count_in(groups: [[u32; lanes]], slot: Slot, color: Int) -> Int {
  if 0 <= color < groups.size * group_size {
    groups[color / group_size][color % group_size * slot_count + slot_count - 1 - slot]
  } else {
    0
  }
}

// This slot's counts have grown by what the birds gain there, and the other slots' are as before.
spec fn are_raised_in(
  slot: Slot,
  groups: [[u32; lanes]],
  before: [[u32; lanes]],
  close_ups: [CloseUps],
  fading: Fading,
) -> Bool {
  every k in 0..8 {
    every color in 0..groups.size * group_size {
      count_in(groups, k, color)
        == count_in(before, k, color)
          + if k == slot { count_gaining(close_ups, slot, color, fading) } else { 0 }
    }
  }
}

pub spec fn agree(found: [Match], birds: Labels, fading: Fading) -> Bool {
  every one in found {
    matches.has_bird(one)
      and fading.agrees_with(birds.worn(matches.bird_of(one)), matches.fit_of(one))
  }
}

spec fn slot_of(lane: Size) -> Slot { slot_count - 1 - lane % slot_count }

spec fn are_counts(counts: [u32; lanes], close_ups: [CloseUps], group: Int) -> Bool {
  every k in 0..lanes {
    counts[k] == count_showing(close_ups, slot_of(k), group * group_size + k / slot_count)
  }
}

proof fn lanes_hold_counts(groups: [[u32; lanes]], close_ups: [CloseUps]) {
  require every group, counts in groups { are_counts(counts, close_ups, group) }
  claim every slot in 0..8 {
    every color in 0..groups.size * group_size {
      count_in(groups, slot, color) == count_showing(close_ups, slot, color)
    }
  }
}

spec fn are_full_counts(groups: [[u32; lanes]], close_ups: [CloseUps], fading: Fading) -> Bool {
  every slot in 0..8 {
    every color in 0..groups.size * group_size {
      count_in(groups, slot, color) == count_under(close_ups, slot, color, fading)
    }
  }
}

// The adviser has these matches' close-ups, and their counts.
pub spec fn Adviser.is_ready_for(self, birds: Labels, found: [Match], fading: Fading) -> Bool {
  found.size <= @close_ups.size
    and (every at, one in found { @close_ups[at].cover(one, birds) })
    and are_full_counts(@counts, @close_ups[..found.size], fading)
}

// The number of outcomes whose colors come before this one.
spec fn start_of(close_ups: [CloseUps], slot: Slot, color: Int, fading: Fading) -> Int {
  if color <= 0 {
    0
  } else {
    start_of(close_ups, slot, color - 1, fading) + count_under(close_ups, slot, color - 1, fading)
  }
}

proof fn starts_rise(close_ups: [CloseUps], slot: Slot, count: Int, fading: Fading) {
  claim every later in 0..count {
    every color in 0..later {
      start_of(close_ups, slot, color, fading) + count_under(close_ups, slot, color, fading)
        <= start_of(close_ups, slot, later, fading)
    }
  }

  if count > 0 { starts_rise(close_ups, slot, count - 1, fading) }
}

// It's in the part of its color's places that's been filled.
spec fn is_placed(
  outcome: Outcome,
  outcomes: [Outcome],
  starts: [Size],
  next_places: [Size],
) -> Bool {
  outcome.color < min(starts.size, next_places.size)
    and any at in starts[outcome.color]..next_places[outcome.color] { outcomes.get(at) == outcome }
}

// It's in a place that's been filled, whichever color that's for.
spec fn is_filled_with(
  outcome: Outcome,
  outcomes: [Outcome],
  starts: [Size],
  next_places: [Size],
) -> Bool {
  any color in 0..min(starts.size, next_places.size) {
    any at in starts[color]..next_places[color] { outcomes.get(at) == outcome }
  }
}

spec fn is_earned(
  outcome: Outcome,
  close_ups: [CloseUps],
  found: [Match],
  slot: Slot,
  fading: Fading,
) -> Bool {
  any at in 0..min(close_ups.size, found.size) {
    matches.number_in(found[at]) == outcome.bird
      and close_ups[at].are_under(slot, outcome.color, fading)
  }
}

proof fn every_place_has_a_color(close_ups: [CloseUps], slot: Slot, count: Int, fading: Fading) {
  claim every at in 0..start_of(close_ups, slot, count, fading) {
    any color in 0..count {
      start_of(close_ups, slot, color, fading)
        <= at
        < start_of(close_ups, slot, color, fading) + count_under(close_ups, slot, color, fading)
    }
  }

  if count > 0 { every_place_has_a_color(close_ups, slot, count - 1, fading) }
}

// The color's next place isn't one that another color has filled.
spec fn has_room(color: Color, starts: [Size], next_places: [Size]) -> Bool {
  color >= min(starts.size, next_places.size)
    or starts[color] <= next_places[color]
      and every other in 0..min(starts.size, next_places.size) {
        not (starts[other] <= next_places[color] < next_places[other])
      }
}
