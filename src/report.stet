// Puts the answer to a sighting into words.
import ./advice { Check }
import ./code { Code, Slot, color_at, leg_slots, no_band }
import ./index { Index }
import ./matches
import ./mishaps { Confusions }
import ./palette { Palette }
import ./plan { Plan }
import ./register { Register }
import ./sighting { Pattern }

pub type Resolver { palette: Palette, confusions: Confusions, birds: Register, index: Index }

// The text has no line ending after its last line.
pub data Report { text: Text, bird_count: Size }

pub fn Resolver.new(take study: Plan, take birds: Register) -> Resolver {
  index = Index.new(study.palette.size(), study.confusions, birds.codes)
  Resolver { palette: study.palette, confusions: study.confusions, birds, index }
}

pub fn Resolver.resolve(self, written: Str) -> Report {
  patterns = sighting.parse(written, @palette)
  found = @index.find(patterns)
  var text = "{written} fits {found.size.with_noun("bird", "birds")}"
  for one in found { @write_bird(matches.bird_of(one), patterns, edit text) }

  if found.size > 1 {
    if advice.best_check(@birds.codes, found) is some(check) {
      @write_check(check, edit text)
    } else {
      text.add("\n  no single band would tell them apart")
    }
  }

  Report { text, bird_count: found.size }
}

fn Resolver.write_bird(self, bird: Size, patterns: [Pattern], edit out: Text) {
  worn = @birds.codes[bird]
  out.add("\n  {@birds.names[bird]}  ")
  @palette.write_code(worn, edit out)
  out.add("  ")

  var forms = List<Code>()
  @confusions.list_forms(worn, edit forms)
  forms.retain(form => patterns.any(seen => seen.fits(form)))
  forms.sort()
  forms.dedup()

  // A bird that fits as it is needs no other explanation.
  if forms.has(worn) { forms = [worn] }
  for at, form in forms {
    if at > 0 { out.add(", or ") }
    @write_mishap(worn, form, edit out)
  }
}

fn Resolver.write_mishap(self, worn: Code, form: Code, edit out: Text) {
  match mishaps.explain(worn, form) {
    :intact => out.add("as banded")
    :swapped => out.add("if left and right were swapped")
    :lost(slot) => out.add("if {@band_name(worn, slot)} was lost")
    :misread(slot) => {
      out.add("if {@band_name(worn, slot)} was read as {@palette.name(color_at(form, slot))}")
    }
  }
}

fn Resolver.write_check(self, check: Check, edit out: Text) {
  out.add("\n  check {slot_name(check.slot)}:")
  for outcome in check.outcomes {
    out.add(
      "\n    {if outcome.color == no_band { palette.bare_leg } else { @palette.name(outcome.color) }}:"
    )
    for bird in outcome.birds { out.add(" {@birds.names[bird]}") }
  }
}

fn Resolver.band_name(self, worn: Code, slot: Slot) -> Text {
  "{slot_name(slot)} ({@palette.name(color_at(worn, slot))})"
}

fn slot_name(slot: Slot) -> Text {
  "{if slot < leg_slots { "left" } else { "right" }} band {slot % leg_slots + 1}"
}
