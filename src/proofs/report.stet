// Why the index's answer to a sighting's patterns is the answer to its text.
part of report

pub proof fn answer_is_right(
  resolver: Resolver,
  found: [Match],
  patterns: [Pattern],
  written: [u8],
) {
  require sighting.stand_for(patterns, written, resolver.palette),
    resolver.index.is_answer(found, patterns)
  claim resolver.lists_who_fits(found, written)

  unfold resolver.index.is_answer(found, patterns)
  prove every bird: Bird {
    resolver.could_be(bird, written) == any reason in 0..18 { matches.gives(found, bird, reason) }
  } by {
    text_agrees_with_patterns(resolver, bird, patterns, written)
  }

  prove every one in found {
    matches.number_in(one) <= u32.max_value() and resolver.could_be(bird_of(one), written)
  } by {
    matches.reasons_are_in_fit(one)
    prove any reason in 0..18 { matches.gives(found, matches.number_in(one), reason) }
  }
}

proof fn text_agrees_with_patterns(
  resolver: Resolver,
  bird: Bird,
  patterns: [Pattern],
  written: [u8],
) {
  require sighting.stand_for(patterns, written, resolver.palette)

  spec (worn, confusions) = (resolver.index.birds.worn(bird), resolver.index.confusions)
  claim resolver.could_be(bird, written) == any seen in patterns {
    any reason in 0..18 { resolver.index.fits_by(bird, seen, reason) }
  }

  if resolver.index.birds.all.has(bird) {
    forms_are_described(resolver, bird, patterns, written)
    prove every seen in patterns {
      (any reason in 0..18 { resolver.index.fits_by(bird, seen, reason) })
        == any form: Code { confusions.is_form(form, worn) and seen.fits(form) }
    } by {
      matches.reasons_are_forms(worn, seen, confusions)
    }
  }
}

proof fn forms_are_described(resolver: Resolver, bird: Bird, patterns: [Pattern], written: [u8]) {
  require sighting.stand_for(patterns, written, resolver.palette),
    resolver.index.birds.all.has(bird)

  spec (worn, confusions) = (resolver.index.birds.worn(bird), resolver.index.confusions)
  claim every form: Code {
    if confusions.is_form(form, worn) {
      sighting.describes(written, form, resolver.palette)
        == any seen in patterns { seen.fits(form) }
    }
  } by {
    prove index.has_colors(code.leg_on(worn, 0), resolver.index.color_count)
      and index.has_colors(code.leg_on(worn, 1), resolver.index.color_count)
    mishaps.forms_have_no_gaps(confusions, form, worn)
  }
}
