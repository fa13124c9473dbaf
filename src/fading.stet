// Which of a bird's bands may have faded, given what was seen of it.
part proofs/fading

import ./code { Code, Color, Slot, color_at }
import ./matches { Fit, has_reason }
import ./mishaps { Confusions }
import ./sighting { Pattern }

pub data Fading { patterns: [Pattern], confusions: read Confusions }

// The rule: the band can fade to this color, and the bird then fits with no other mishap.
pub spec fn Fading.allows(self, worn: Code, slot: Slot, color: Color) -> Bool {
  @confusions.fades_of(color_at(worn, slot)).has(color)
    and any seen in @patterns { seen.fits(code.with_color(worn, slot, color)) }
}

pub inline fn Fading.fits(self, worn: Code, slot: Slot, faded: Color) -> Bool {
  @patterns.any(seen => seen.fits(code.with_color(worn, slot, faded)))
}

// Returns a bit for each slot that wasn't made out, or was seen with a color that another fades to.
pub inline fn Fading.open_slots(self) -> u8 {
  claim @is_only_in(result)

  var slots: u8 = 0
  for done, seen in @patterns {
    invariant every at in 0..done {
      every faded in @confusions.faded_colors {
        has_all(slots, slots_that_could_be(faded, @patterns[at]))
      }
    }

    spec before = slots
    for tried, faded in @confusions.faded_colors {
      invariant has_all(slots, before) and every at in 0..tried {
        has_all(slots, slots_that_could_be(@confusions.faded_colors[at], seen))
      }

      slots |= slots_that_could_be(faded, seen)
    }
  }

  prove every seen in @patterns {
    every faded in @confusions.faded_colors {
      every worn: Code {
        every slot in 0..8 {
          if seen.fits(code.with_color(worn, slot, faded)) { has_bit(slots, slot) }
        }
      }
    }
  } by {
    fitting_slot_is_found(worn, slot, faded, seen)
  }

  slots
}

inline fn slots_that_could_be(color: Color, seen: Pattern) -> u8 {
  everywhere = u64(color) * 0x0101_0101_0101_0101
  code.slot_bits(code.empty_slots((everywhere & seen.known()) ^ seen.colors))
}
