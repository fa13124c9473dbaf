// Puts the answer to a sighting into words.
part proofs/report

import ./advice { Adviser, Outcome }
import ./code { Code, Color, Slot, slot_count }
import ./fading { Fading }
import ./index { Index }
import ./labels { Bird }
import ./matches { Match, bird_of, only }
import ./mishaps
import ./palette { Palette }
import ./plan { Plan }
import ./sheet { Sheet }
import ./sighting { Pattern }
import ./speller { Speller }
import ./wording { Phrases, ending_size, line_break, reason_size }

// How many birds ahead a label is fetched from memory.
pub const fetch_ahead = 32

// Copying a cell or a phrase returns its size in a byte. With room for the most that a byte can
// say, the next copy needs no test of its bounds. A longer label isn't written in the usual way.
const max_copied_size = 255

// Room for all that's written for one bird in the usual way, counting what spills. A line is a
// label, a reason and an ending. An outcome is a heading, a space and a name.
const max_usual_line = max_copied_size + reason_size + ending_size
const max_usual_outcome = max_copied_size + 1 + labels.max_name

pub type Resolver {
  pub readonly palette: Palette,
  pub readonly speller: Speller,
  pub readonly index: Index,
  phrases: Phrases,
}
  claim @speller.words == sighting.words_with_wildcards(@palette)
    and @index.color_count == @palette.size()

// Lists that are kept from one report to the next.
pub type Scratch { adviser: Adviser, forms: List<Explained> = [] }

pub fn Resolver.new_scratch(self) -> Scratch { Scratch { adviser: Adviser.new(@palette.size()) } }

data Explained { form: Code, reason: Int }

pub fn Resolver.new(plan: Plan, register_file: [u8]) -> Resolver {
  // It searches the register's birds, each with its line's code, and allows for the plan's
  // confusions.
  claim if succeeds {
    result.index.birds.are_of(register_file, plan.palette)
      and result.index.confusions == plan.confusions
      and identical(result.palette, plan.palette)
  }

  (birds, wearers) = labels.read(register_file, plan.palette)
  proof index.written_birds_have_colors(birds, register_file, plan.palette)
  Resolver {
    palette: plan.palette,
    speller: Speller.new(plan.palette, sighting.wildcards),
    index: Index.new(plan.palette.size(), plan.confusions, birds, wearers),
    phrases: Phrases.new(plan.palette),
  }
}

// The bird is in the register, and after at most one mishap it could have been written down so.
pub spec fn Resolver.could_be(self, bird: Bird, written: [u8]) -> Bool {
  @index.birds.all.has(bird) and any form: Code {
    @index.confusions.is_form(form, @index.birds.worn(bird))
      and sighting.describes(written, form, @palette)
  }
}

// Every bird that the sighting could be is listed, once and in the register's order, and no other
// is.
pub spec fn Resolver.lists_who_fits(self, found: [Match], written: [u8]) -> Bool {
  matches.is_in_order(found)
    and (every one in found { @could_be(bird_of(one), written) })
    and every bird: Bird {
      if @could_be(bird, written) {
        any one in found { bird_of(one) == bird }
      }
    }
}

// The sighting could be this bird, and a closer look could find these bands on its legs. It
// corrects the observer's slips, but a lost band is still gone, and a faded one may show either
// color.
spec fn Resolver.could_be_wearing(self, bird: Bird, real: Code, written: [u8]) -> Bool {
  worn = @index.birds.worn(bird)
  @index.birds.all.has(bird)
    and if real == worn {
      any form: Code {
        @index.confusions.is_reading(form, worn) and sighting.describes(written, form, @palette)
      }
    } else {
      (mishaps.is_after_loss(real, worn) or @index.confusions.is_after_fading(real, worn))
        and sighting.describes(written, real, @palette)
    }
}

spec fn Resolver.could_show(self, bird: Bird, slot: Slot, color: Color, written: [u8]) -> Bool {
  any real: Code {
    @could_be_wearing(bird, real, written) and code.color_at(real, slot) == color
  }
}

// Writes the report, and returns the number of birds in it.
pub fn Resolver.resolve(self, written: Str, edit scratch: Scratch, edit out: Sheet) -> Size {
  patterns = sighting.parse(written, @palette)
  found = @index.find(patterns)
  proof answer_is_right(self, found, patterns, written)
  @write_report(written, patterns, found, found.size, edit scratch, edit out)
  found.size
}

// The sighting has the first `count` matches. Any others are those of the sightings to come.
pub inline fn Resolver.write_report(
  self,
  written: [u8],
  patterns: [Pattern],
  found: [Match],
  count: Size,
  edit scratch: Scratch,
  edit out: Sheet,
) {
  // Every report is written here, so this holds however its birds were found.
  proved require count <= found.size and @lists_who_fits(found[..count], written)
  proved require @has_every_close_up(found[..count], patterns, written)
  proved require @has_no_other_close_up(found[..count], patterns, written)

  out.add(written)
  if @phrases.counts.get(count) is some(phrase) {
    out.add_phrase(phrase)
  } else {
    out.add(wording.bird_count(count))
  }

  var done: Size = 0
  while done < count {
    out.reserve(max_usual_line)
    (done, out.size) = @write_usual_birds(patterns, found, done, count, edit out.bytes, out.size)
    if done < count and out.bytes.size - out.size >= max_usual_line {
      @write_any_bird(found[done], patterns, edit scratch.forms, edit out)
      done += 1
    }
  }

  if count < 2 {
    out.size -= line_break.size - 1  // No indented line follows.
  } else {
    @write_advice(proof_only(written), patterns, found[..count], edit scratch.adviser, edit out)
  }
}

// Writes the birds' lines until it runs out of room, or comes to one that takes more than copying
// its label and a phrase for its only reason. Returns how far it got in the matches and the output.
inline fn Resolver.write_usual_birds(
  self,
  patterns: [Pattern],
  found: [Match],
  first: Size,
  count: Size,
  edit out: [u8],
  start: Size,
) -> (Size, Size) {
  // With several patterns, it isn't known what color a misread band was read as.
  unusual = if patterns.size > 1 { only(matches.first_lost) - 1 } else { 0 }
  seen = patterns[0].colors
  var at = start
  for done in first..count {
    @index.birds.prefetch(bird_of(found[min(done + fetch_ahead, found.size - 1)]))
    if out.size - at < max_usual_line { return (done, at) }
    bird = bird_of(found[done])
    cell = @index.birds.cell(bird)

    var fit = matches.reasons_to_show(found[done])
    if (fit & (fit - 1)) | (fit & unusual) != 0 {
      fit = matches.without_repeats(fit, cell.worn())
      if (fit & (fit - 1)) | (fit & unusual) != 0 { return (done, at) }
    }

    reason = fit.trailing_zeros()
    read_color = code.color_at(seen & (0 -% u64(reason < matches.first_lost)), reason % slot_count)
    phrase = @phrases.reasons[wording.reason_at(reason, cell.worn())]
    ending = @phrases.endings[read_color]
    if phrase.is_too_long() or ending.is_too_long() { return (done, at) }

    edit line = out[at..][..max_usual_line]
    var size = 0
    if cell.has_whole_text() {
      size = cell.copy_text(edit line)
    } else {
      text = @index.birds.text_of(bird)
      if text.size > max_copied_size { return (done, at) }
      line[..text.size].copy_from(text)
      size = text.size
    }

    size += phrase.copy_to(edit line[size..])
    size += ending.copy_to(edit line[size..])
    at += size
  }

  (count, at)
}

simd fn Resolver.write_any_bird(
  self,
  found: Match,
  patterns: [Pattern],
  edit forms: List<Explained>,
  edit out: Sheet,
) {
  worn = @index.birds.code_of(bird_of(found))
  var fit = matches.without_repeats(matches.reasons_to_show(found), worn)
  forms.clear()
  while fit != 0 {
    reason = fit.trailing_zeros()
    fit &= fit - 1
    if reason >= matches.swapped {
      forms.push(Explained { form: code.with_legs_swapped(worn), reason })
    } else if reason >= matches.first_lost {
      forms.push(Explained { form: code.without_band(worn, reason - matches.first_lost), reason })
    } else {
      for read in @index.confusions.readings_of(code.color_at(worn, reason)) {
        form = code.with_color(worn, reason, read)
        if patterns.any(seen => seen.fits(form)) { forms.push(Explained { form, reason }) }
      }
    }
  }

  forms.sort_with((a, b) => a.form < b.form)
  out.add(@index.birds.text_of(bird_of(found)))
  for at, explained in forms {
    if at == 0 { out.add("  ") } else { out.add(", or ") }
    out.add(@phrases.reason_texts[wording.reason_at(explained.reason, worn)])
    if explained.reason < matches.first_lost {
      out.add(@palette.name(code.color_at(explained.form, explained.reason)))
    }
  }

  out.add(line_break)
}

simd fn Resolver.write_advice(
  self,
  written: ProofOnly<List<u8>>,
  patterns: [Pattern],
  found: [Match],
  edit adviser: Adviser,
  edit out: Sheet,
) {
  proved require @has_every_close_up(found, patterns, written)
  proved require @has_no_other_close_up(found, patterns, written)

  fading = Fading { patterns, confusions: @index.confusions }
  slot = adviser.best_slot(@index.birds, found, fading) else return out.add("{wording.no_check}\n")
  count = adviser.list_outcomes(slot, found, fading, proof_only(@index.birds))
  @write_check(written, slot, adviser.outcomes[..count], edit out)
}

inline fn Resolver.write_check(
  self,
  written: ProofOnly<List<u8>>,
  slot: Slot,
  outcomes: [Outcome],
  edit out: Sheet,
) {
  // The check never rules out the bird that was really seen: it's under the color that it has
  // there.
  proved require every bird: Bird {
    every real: Code {
      if @could_be_wearing(bird, real, written) {
        outcomes.has(Outcome { color: code.color_at(real, slot), bird })
      }
    }
  }

  // No bird is under a color that it couldn't show there.
  proved require every outcome in outcomes {
    @could_show(outcome.bird, slot, outcome.color, written)
  }

  out.add_phrase(@phrases.checks[slot])
  var done: Size = 0
  while done < outcomes.size {
    out.reserve(max_usual_outcome)
    (done, out.size) = @write_usual_outcomes(outcomes, done, edit out.bytes, out.size)
    if done < outcomes.size and out.bytes.size - out.size >= max_usual_outcome {
      if done == 0 or outcomes[done - 1].color != outcomes[done].color {
        out.add(@phrases.heading_texts[outcomes[done].color])
      }

      out.add(" ")
      out.add(@index.birds.name_of(outcomes[done].bird))
      done += 1
    }
  }

  out.add("\n")
}

// Like `write_usual_birds`, this stops when it's out of room or comes to a long name.
inline fn Resolver.write_usual_outcomes(
  self,
  outcomes: [Outcome],
  first: Size,
  edit out: [u8],
  start: Size,
) -> (Size, Size) {
  var at = start, last_color = if first == 0 { -1 } else { Int(outcomes[first - 1].color) }
  for done in first..outcomes.size {
    outcome = outcomes[done]
    (cell, heading) = (@index.birds.cell(outcome.bird), @phrases.headings[outcome.color])
    if out.size - at < max_usual_outcome or not cell.has_short_name() or heading.is_too_long() {
      return (done, at)
    }

    // The heading is always copied, but it's only kept for a color's first bird.
    edit line = out[at..][..max_usual_outcome]
    heading_end = Int(heading.copy_to(edit line)) * Int(outcome.color != last_color)
    line[heading_end] = ' '
    at += heading_end + 1 + cell.copy_name(edit line[heading_end + 1..])
    last_color = outcome.color
  }

  (outcomes.size, at)
}
