// Why no faded band is missed when some slots and birds are passed over.
part of fading

// If a band may have faded, the bird's reasons say that it fits as banded or with that band
// misread.
pub spec fn Fading.agrees_with(self, worn: Code, fit: Fit) -> Bool {
  every slot in 0..8 {
    every color: Color {
      if @allows(worn, slot, color) { has_reason(fit, matches.as_banded) or has_reason(fit, slot) }
    }
  }
}

pub spec fn Fading.is_only_in(self, slots: u8) -> Bool {
  every worn: Code {
    every slot in 0..8 {
      every color: Color {
        if @allows(worn, slot, color) { has_bit(slots, slot) }
      }
    }
  }
}

spec fn has_all(slots: u8, others: u8) -> Bool {
  every slot in 0..8 { has_bit(slots, slot) or not has_bit(others, slot) }
}

proof fn fitting_slot_is_found(worn: Code, slot: Slot, color: Color, seen: Pattern) {
  require seen.fits(code.with_color(worn, slot, color))
  claim has_bit(slots_that_could_be(color, seen), slot)

  spec everywhere = u64(color) * 0x0101_0101_0101_0101
  same_color_is_found(code.with_color(worn, slot, color), everywhere, slot, seen)
}

proof fn same_color_is_found(form: Code, other: Code, slot: Slot, seen: Pattern) {
  require seen.fits(form), color_at(form, slot) == color_at(other, slot)
  claim color_at(code.empty_slots((other & seen.known()) ^ seen.colors), slot) == 0xff by bits
}
