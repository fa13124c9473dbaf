// Why the index's answer to a sighting's patterns is the answer to its text.
part of report

pub proof fn answer_is_right(
  resolver: Resolver,
  found: [Match],
  patterns: [Pattern],
  written: [u8],
) {
  require sighting.stand_for(patterns, written, resolver.palette),
    resolver.index.is_answer(found, patterns)
  claim resolver.lists_who_fits(found, written)
  claim resolver.has_every_look(found, written)

  unfold resolver.index.is_answer(found, patterns)
  prove every bird: Bird {
    resolver.could_be(bird, written)
      == any reason in 0..matches.reason_count { matches.gives(found, bird, reason) }
  } by {
    text_agrees_with_patterns(resolver, bird, patterns, written)
  }

  prove every one in found {
    matches.number_in(one) <= u32.max_value() and resolver.could_be(bird_of(one), written)
  } by {
    matches.reasons_are_in_fit(one)
    prove any reason in 0..matches.reason_count {
      matches.gives(found, matches.number_in(one), reason)
    }
  }

  prove every bird: Bird {
    every real: Code {
      if resolver.could_be_wearing(bird, real, written) { resolver.has_look(found, bird, real) }
    }
  } by {
    look_is_listed(resolver, found, patterns, written, bird, real)
  }
}

proof fn text_agrees_with_patterns(
  resolver: Resolver,
  bird: Bird,
  patterns: [Pattern],
  written: [u8],
) {
  require sighting.stand_for(patterns, written, resolver.palette)

  spec (worn, confusions) = (resolver.index.birds.worn(bird), resolver.index.confusions)
  claim resolver.could_be(bird, written) == any seen in patterns {
    any reason in 0..matches.reason_count { resolver.index.fits_by(bird, seen, reason) }
  }

  if resolver.index.birds.all.has(bird) {
    forms_are_described(resolver, bird, patterns, written)
    prove every seen in patterns {
      (any reason in 0..matches.reason_count { resolver.index.fits_by(bird, seen, reason) })
        == any form: Code { confusions.is_form(form, worn) and seen.fits(form) }
    } by {
      matches.reasons_are_forms(worn, seen, confusions)
    }
  }
}

proof fn forms_are_described(resolver: Resolver, bird: Bird, patterns: [Pattern], written: [u8]) {
  require sighting.stand_for(patterns, written, resolver.palette),
    resolver.index.birds.all.has(bird)

  spec (worn, confusions) = (resolver.index.birds.worn(bird), resolver.index.confusions)
  claim every form: Code {
    if confusions.is_form(form, worn) {
      sighting.describes(written, form, resolver.palette)
        == any seen in patterns { seen.fits(form) }
    }
  } by {
    prove index.has_colors(code.leg_on(worn, 0), resolver.index.color_count)
      and index.has_colors(code.leg_on(worn, 1), resolver.index.color_count)
    mishaps.forms_have_no_gaps(confusions, form, worn)
  }
}

// The matches' reasons allow for whatever each bird could really be wearing.
pub spec fn Resolver.has_every_look(self, found: [Match], written: [u8]) -> Bool {
  every bird: Bird {
    every real: Code {
      if @could_be_wearing(bird, real, written) { @has_look(found, bird, real) }
    }
  }
}

spec fn Resolver.has_look(self, found: [Match], bird: Bird, real: Code) -> Bool {
  any one in found {
    matches.number_in(one) == bird
      and matches.is_look(real, @index.birds.worn(bird), matches.fit_of(one))
  }
}

proof fn look_is_listed(
  resolver: Resolver,
  found: [Match],
  patterns: [Pattern],
  written: [u8],
  bird: Bird,
  real: Code,
) {
  require sighting.stand_for(patterns, written, resolver.palette),
    resolver.index.are_matches_for(found, patterns)
  require resolver.could_be_wearing(bird, real, written)
  claim resolver.has_look(found, bird, real)

  spec (worn, confusions) = (resolver.index.birds.worn(bird), resolver.index.confusions)
  forms_are_described(resolver, bird, patterns, written)
  prove every one in found {
    every reason in 0..matches.reason_count {
      matches.has_reason(matches.fit_of(one), reason) == matches.has_reason(one, reason)
    }
  }

  prove every form: Code {
    every seen in patterns {
      if seen.fits(form)
          and if real == worn { confusions.is_reading(form, worn) } else { form == real } {
        resolver.has_look(found, bird, real)
      }
    }
  } by {
    matches.form_has_reason(form, worn, seen, confusions)
    prove every reason in 0..matches.reason_count {
      if matches.is_reason(reason, worn, seen, confusions) { matches.gives(found, bird, reason) }
    }
  }

  prove every form: Code {
    confusions.is_form(form, worn)
      == (confusions.is_reading(form, worn) or mishaps.is_after_loss(form, worn))
  } by {
    mishaps.two_kinds_of_form(confusions, form, worn)
  }
}
