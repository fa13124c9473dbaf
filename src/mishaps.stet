// What one mishap can make a code look like. Each of those appearances is a *form* of the code.
part proofs/mishaps

import ./code { Code, Color, Height, Leg, Slot, band_at, color_at, no_band, slot_count }

// For each color, the others that it may be read as, and those of them that it may really fade to.
pub type Confusions {
  read_as: List<List<Color>>,
  fades_to: [List<Color>; 256],
  pub readonly faded_colors: List<Color> = [],  // Those that any color fades to.
} where read_as.size == 256
  claim @read_as[no_band].is_empty() and every readings in @read_as { not readings.has(no_band) }
  claim every worn, fades in @fades_to {
    every at, faded in fades {
      @read_as[worn].has(faded) and @faded_colors.has(faded) and not fades[..at].has(faded)
    }
  }

pub fn Confusions.new() -> Confusions {
  claim result.are_within(0)

  Confusions { read_as: List.filled(256, List<Color>()), fades_to: [List<Color>(); 256] }
}

pub fn Confusions.add(edit self, worn: Color, read: Color) {
  require worn != no_band, read != no_band
  claim every color: Color {
    every other: Color {
      @readings_of(color).has(other)
        == ((old self).readings_of(color).has(other)
          or color == worn and other == read and worn != read)
    }
  }

  claim every count in Int(read)..256 {
    if (old self).are_within(count) { @are_within(count) }
  }

  if worn != read { _ = @read_as[worn].push_unique(read) }
}

pub fn Confusions.add_fade(edit self, worn: Color, faded: Color) {
  require worn != no_band, faded != no_band
  claim every count in Int(faded)..256 {
    if (old self).are_within(count) { @are_within(count) }
  }

  @add(worn, faded)
  if worn != faded {
    _ = @fades_to[worn].push_unique(faded)
    _ = @faded_colors.push_unique(faded)
  }
}

pub inline fn Confusions.readings_of(self, worn: Color) -> [Color] { @read_as[worn] }
pub inline fn Confusions.fades_of(self, worn: Color) -> [Color] { @fades_to[worn] }

// A band is only ever read as one of the first `count` colors.
pub spec fn Confusions.are_within(self, count: Int) -> Bool {
  every worn: Color {
    every read in @readings_of(worn) { read <= count }
  }
}

// The rule: a bird looks as it was banded, or has its legs swapped, or has one damaged band.
pub spec fn Confusions.is_form(self, form: Code, worn: Code) -> Bool {
  form == worn
    or form == code.with_legs_swapped(worn)
    or any slot in 0..slot_count { @is_damaged_at(form, worn, slot) }
}

pub spec fn Confusions.is_damaged_at(self, form: Code, worn: Code, slot: Slot) -> Bool {
  color_at(worn, slot) != no_band
    and (form == code.without_band(worn, slot)
      or any read in @read_as[color_at(worn, slot)] { form == code.with_color(worn, slot, read) })
}

// The forms are of two kinds. A bird with all its bands may be seen as it is, swapped or misread.
pub spec fn Confusions.is_reading(self, form: Code, worn: Code) -> Bool {
  form == worn or form == code.with_legs_swapped(worn) or any slot in 0..slot_count {
    any read in @readings_of(color_at(worn, slot)) { form == code.with_color(worn, slot, read) }
  }
}

pub spec fn is_after_loss(form: Code, worn: Code) -> Bool {
  any slot in 0..slot_count {
    color_at(worn, slot) != no_band and form == code.without_band(worn, slot)
  }
}

// One of the readings, in which the band itself has changed.
pub spec fn Confusions.is_after_fading(self, form: Code, worn: Code) -> Bool {
  any slot in 0..slot_count {
    any faded in @fades_of(color_at(worn, slot)) { form == code.with_color(worn, slot, faded) }
  }
}

// No sighting fits both birds, whichever mishap each of them has.
pub spec fn Confusions.are_distinguishable(self, a: Code, b: Code) -> Bool {
  claim if result { a != b } by { prove @is_form(a, a) }

  every seen: Code { not (@is_form(seen, a) and @is_form(seen, b)) }
}

pub spec fn Confusions.clashes(self, candidate: Code, codes: [Code]) -> Bool {
  any worn in codes { not @are_distinguishable(candidate, worn) }
}

// No new code can be mistaken for one that's in use, or for another new one.
pub spec fn Confusions.are_apart(self, new_codes: [Code], in_use: [Code]) -> Bool {
  (every picked in new_codes {
    every worn in in_use { @are_distinguishable(picked, worn) }
  })
    and every i in 0..new_codes.size {
      every j in 0..i { @are_distinguishable(new_codes[i], new_codes[j]) }
    }
}

// The same rule for one leg. `forms_by_leg` shows that the two agree.
pub spec fn Confusions.is_damaged_leg(self, form: Leg, worn: Leg) -> Bool {
  any at in 0..4 { @is_damaged_band(form, worn, at) }
}

pub spec fn Confusions.is_damaged_band(self, form: Leg, worn: Leg, at: Height) -> Bool {
  band_at(worn, at) != no_band
    and (form == code.leg_without_band(worn, at) or any read in @readings_of(band_at(worn, at)) {
      form == code.leg_with_color(worn, at, read)
    })
}

// Replaces the list's items with the forms of this code. A form may be listed more than once.
pub fn Confusions.list_forms(self, worn: Code, edit forms: List<Code>) {
  claim every form: Code { forms.has(form) == @is_form(form, worn) }

  forms.clear()
  for slot in 0..slot_count {
    invariant every form: Code {
      forms.has(form) == any done in 0..slot { @is_damaged_at(form, worn, done) }
    }

    @add_damaged_forms(worn, slot, edit forms)
  }

  forms.push(code.with_legs_swapped(worn))
  forms.push(worn)
}

inline fn Confusions.add_damaged_forms(self, worn: Code, slot: Slot, edit forms: List<Code>) {
  claim every form: Code {
    forms.has(form) == ((old forms).has(form) or @is_damaged_at(form, worn, slot))
  }

  color = color_at(worn, slot)
  if color == no_band { return }
  forms.push(code.without_band(worn, slot))
  for read in @read_as[color] { forms.push(code.with_color(worn, slot, read)) }
}
