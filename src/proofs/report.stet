// Why the index's answer to a sighting's patterns is the answer to its text.
part of report

pub proof fn answer_is_right(
  resolver: Resolver,
  found: [Match],
  patterns: [Pattern],
  written: [u8],
) {
  require sighting.stand_for(patterns, written, resolver.palette),
    resolver.index.is_answer(found, patterns)
  claim resolver.lists_who_fits(found, written)
  claim resolver.has_every_close_up(found, patterns, written)
  claim resolver.has_no_other_close_up(found, patterns, written)

  unfold resolver.index.is_answer(found, patterns)
  prove every bird: Bird {
    resolver.could_be(bird, written)
      == any reason in 0..matches.reason_count { matches.gives(found, bird, reason) }
  } by {
    text_agrees_with_patterns(resolver, bird, patterns, written)
  }

  prove every one in found {
    matches.number_in(one) <= u32.max_value() and resolver.could_be(bird_of(one), written)
  } by {
    matches.reasons_are_in_fit(one)
    prove any reason in 0..matches.reason_count {
      matches.gives(found, matches.number_in(one), reason)
    }
  }

  fades_have_reasons(resolver, found, patterns)
  prove every bird: Bird {
    every real: Code {
      if resolver.could_be_wearing(bird, real, written) {
        resolver.has_colors_of(found, patterns, bird, real)
      }
    }
  } by {
    colors_are_listed(resolver, found, patterns, written, bird, real)
  }

  prove every one in found {
    every slot in 0..8 {
      every color: Color {
        if advice.could_show(one, slot, color, resolver.index.birds, resolver.fading(patterns)) {
          resolver.could_show(bird_of(one), slot, color, written)
        }
      }
    }
  } by {
    color_is_possible(resolver, found, patterns, written, one, slot, color)
  }
}

proof fn text_agrees_with_patterns(
  resolver: Resolver,
  bird: Bird,
  patterns: [Pattern],
  written: [u8],
) {
  require sighting.stand_for(patterns, written, resolver.palette)

  spec (worn, confusions) = (resolver.index.birds.worn(bird), resolver.index.confusions)
  claim resolver.could_be(bird, written) == any seen in patterns {
    any reason in 0..matches.reason_count { resolver.index.fits_by(bird, seen, reason) }
  }

  if resolver.index.birds.all.has(bird) {
    forms_are_described(resolver, bird, patterns, written)
    prove every seen in patterns {
      (any reason in 0..matches.reason_count { resolver.index.fits_by(bird, seen, reason) })
        == any form: Code { confusions.is_form(form, worn) and seen.fits(form) }
    } by {
      matches.reasons_are_forms(worn, seen, confusions)
    }
  }
}

proof fn forms_are_described(resolver: Resolver, bird: Bird, patterns: [Pattern], written: [u8]) {
  require sighting.stand_for(patterns, written, resolver.palette),
    resolver.index.birds.all.has(bird)

  spec (worn, confusions) = (resolver.index.birds.worn(bird), resolver.index.confusions)
  claim every form: Code {
    if confusions.is_form(form, worn) {
      sighting.describes(written, form, resolver.palette)
        == any seen in patterns { seen.fits(form) }
    }
  } by {
    prove index.has_colors(code.leg_on(worn, 0), resolver.index.color_count)
      and index.has_colors(code.leg_on(worn, 1), resolver.index.color_count)
    mishaps.forms_have_no_gaps(confusions, form, worn)
  }
}

spec fn Resolver.fading(self, patterns: [Pattern]) -> Fading {
  Fading { patterns, confusions: @index.confusions }
}

// The matches' reasons and the patterns allow for whatever each bird could really be wearing.
pub spec fn Resolver.has_every_close_up(
  self,
  found: [Match],
  patterns: [Pattern],
  written: [u8],
) -> Bool {
  advice.agree(found, @index.birds, @fading(patterns)) and every bird: Bird {
    every real: Code {
      if @could_be_wearing(bird, real, written) { @has_colors_of(found, patterns, bird, real) }
    }
  }
}

spec fn Resolver.has_colors_of(
  self,
  found: [Match],
  patterns: [Pattern],
  bird: Bird,
  real: Code,
) -> Bool {
  every slot in 0..8 {
    any one in found {
      matches.number_in(one) == bird
        and advice.could_show(one, slot, code.color_at(real, slot), @index.birds, @fading(patterns))
    }
  }
}

// They allow for nothing else.
pub spec fn Resolver.has_no_other_close_up(
  self,
  found: [Match],
  patterns: [Pattern],
  written: [u8],
) -> Bool {
  matches.all_have_reasons(found) and every one in found {
    every slot in 0..8 {
      every color: Color {
        if advice.could_show(one, slot, color, @index.birds, @fading(patterns)) {
          @could_show(bird_of(one), slot, color, written)
        }
      }
    }
  }
}

proof fn color_is_possible(
  resolver: Resolver,
  found: [Match],
  patterns: [Pattern],
  written: [u8],
  one: Match,
  slot: Slot,
  color: Color,
) {
  require sighting.stand_for(patterns, written, resolver.palette), found.has(one)
  require matches.is_in_order(found), resolver.index.are_matches_for(found, patterns)
  require advice.could_show(one, slot, color, resolver.index.birds, resolver.fading(patterns))
  claim resolver.could_show(bird_of(one), slot, color, written)

  spec bird = bird_of(one)
  spec (worn, confusions) = (resolver.index.birds.worn(bird), resolver.index.confusions)
  reasons_of(resolver, found, patterns, one)
  if resolver.fading(patterns).allows(worn, slot, color) {
    spec real = code.with_color(worn, slot, color)
    prove confusions.is_after_fading(real, worn) and confusions.is_reading(real, worn)
    mishaps.two_kinds_of_form(confusions, real, worn)
    forms_are_described(resolver, bird, patterns, written)
    prove resolver.could_be_wearing(bird, real, written)
  } else {
    prove every reason in 0..matches.reason_count {
      every seen in patterns {
        if matches.is_reason(reason, worn, seen, confusions) {
          resolver.could_be_wearing(bird, matches.close_up_for(reason, worn), written)
        }
      }
    } by {
      reason_is_possible(resolver, patterns, written, bird, seen, reason)
    }

    prove every real: Code {
      if matches.is_close_up(real, worn, matches.fit_of(one)) {
        resolver.could_be_wearing(bird, real, written)
      }
    } by {
      unfold matches.is_close_up(real, worn, matches.fit_of(one))
    }
  }
}

proof fn reason_is_possible(
  resolver: Resolver,
  patterns: [Pattern],
  written: [u8],
  bird: Bird,
  seen: Pattern,
  reason: matches.Reason,
) {
  spec (worn, confusions) = (resolver.index.birds.worn(bird), resolver.index.confusions)

  require sighting.stand_for(patterns, written, resolver.palette),
    resolver.index.birds.all.has(bird)
  require patterns.has(seen), matches.is_reason(reason, worn, seen, confusions)

  claim resolver.could_be_wearing(bird, matches.close_up_for(reason, worn), written)

  forms_are_described(resolver, bird, patterns, written)
  matches.reason_has_form(reason, worn, seen, confusions)
  prove every form: Code {
    confusions.is_form(form, worn)
      == (confusions.is_reading(form, worn) or mishaps.is_after_loss(form, worn))
  } by {
    mishaps.two_kinds_of_form(confusions, form, worn)
  }
}

// A bird has just one match, which has all of its reasons.
proof fn reasons_of(resolver: Resolver, found: [Match], patterns: [Pattern], one: Match) {
  require matches.is_in_order(found),
    resolver.index.are_matches_for(found, patterns),
    found.has(one)
  claim matches.has_bird(one) and resolver.index.birds.all.has(bird_of(one))
  claim every reason in 0..matches.reason_count {
    matches.has_reason(matches.fit_of(one), reason) == any seen in patterns {
      matches.is_reason(
        reason,
        resolver.index.birds.worn(bird_of(one)),
        seen,
        resolver.index.confusions,
      )
    }
  }

  matches.reasons_are_in_fit(one)
  matches.birds_differ(found)
  prove every reason in 0..matches.reason_count {
    matches.has_reason(one, reason) == matches.gives(found, matches.number_in(one), reason)
  }
}

proof fn fades_have_reasons(resolver: Resolver, found: [Match], patterns: [Pattern]) {
  require matches.is_in_order(found), resolver.index.are_matches_for(found, patterns)
  claim advice.agree(found, resolver.index.birds, resolver.fading(patterns))

  prove every one in found {
    matches.has_bird(one)
      and resolver.fading(patterns)
        .agrees_with(resolver.index.birds.worn(bird_of(one)), matches.fit_of(one))
  } by {
    reasons_of(resolver, found, patterns, one)
    spec (worn, confusions) = (resolver.index.birds.worn(bird_of(one)), resolver.index.confusions)
    prove every seen in patterns {
      every slot in 0..8 {
        every faded in confusions.fades_of(code.color_at(worn, slot)) {
          if seen.fits(code.with_color(worn, slot, faded)) {
            matches.is_reason(matches.as_banded, worn, seen, confusions)
              or matches.is_reason(slot, worn, seen, confusions)
          }
        }
      }
    } by {
      unfold matches.is_reason(matches.as_banded, worn, seen, confusions)
      unfold matches.is_reason(slot, worn, seen, confusions)
    }
  }
}

// A faded bird shows the colors that it was banded with, apart from the one that fading allows.
proof fn colors_are_listed(
  resolver: Resolver,
  found: [Match],
  patterns: [Pattern],
  written: [u8],
  bird: Bird,
  real: Code,
) {
  require sighting.stand_for(patterns, written, resolver.palette),
    resolver.index.are_matches_for(found, patterns)
  require resolver.could_be_wearing(bird, real, written)
  claim resolver.has_colors_of(found, patterns, bird, real)

  spec (worn, confusions) = (resolver.index.birds.worn(bird), resolver.index.confusions)
  if real == worn or mishaps.is_after_loss(real, worn) {
    close_up_is_listed(resolver, found, patterns, written, bird, real)
  } else {
    prove confusions.is_reading(real, worn)
    mishaps.two_kinds_of_form(confusions, real, worn)
    forms_are_described(resolver, bird, patterns, written)
    close_up_is_listed(resolver, found, patterns, written, bird, worn)
    prove any seen in patterns { seen.fits(real) }
    prove every slot in 0..8 {
      code.color_at(real, slot) == code.color_at(worn, slot)
        or resolver.fading(patterns).allows(worn, slot, code.color_at(real, slot))
    }
  }
}

spec fn Resolver.has_close_up(self, found: [Match], bird: Bird, real: Code) -> Bool {
  any one in found {
    matches.number_in(one) == bird
      and matches.is_close_up(real, @index.birds.worn(bird), matches.fit_of(one))
  }
}

proof fn close_up_is_listed(
  resolver: Resolver,
  found: [Match],
  patterns: [Pattern],
  written: [u8],
  bird: Bird,
  real: Code,
) {
  require sighting.stand_for(patterns, written, resolver.palette),
    resolver.index.are_matches_for(found, patterns)

  spec (worn, confusions) = (resolver.index.birds.worn(bird), resolver.index.confusions)

  require resolver.could_be_wearing(bird, real, written),
    real == worn or mishaps.is_after_loss(real, worn)

  claim resolver.has_close_up(found, bird, real)

  forms_are_described(resolver, bird, patterns, written)

  prove every one in found {
    every reason in 0..matches.reason_count {
      if matches.has_reason(one, reason) {
        matches.is_close_up(matches.close_up_for(reason, worn), worn, matches.fit_of(one))
      }
    }
  }

  prove every form: Code {
    every seen in patterns {
      if seen.fits(form)
          and if real == worn { confusions.is_reading(form, worn) } else { form == real } {
        resolver.has_close_up(found, bird, real)
      }
    }
  } by {
    matches.form_has_reason(form, worn, seen, confusions)
    prove every reason in 0..matches.reason_count {
      if matches.is_reason(reason, worn, seen, confusions) { matches.gives(found, bird, reason) }
    }

    prove any reason in 0..matches.reason_count {
      matches.gives(found, bird, reason) and real == matches.close_up_for(reason, worn)
    }
  }

  prove every form: Code {
    confusions.is_form(form, worn)
      == (confusions.is_reading(form, worn) or mishaps.is_after_loss(form, worn))
  } by {
    mishaps.two_kinds_of_form(confusions, form, worn)
  }
}
