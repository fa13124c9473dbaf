// The words of a report, and blocks of them that are made ahead of time.
//
// Each line's ending comes with the next line's indent.
import ./code { Code, Slot, leg_slots }
import ./matches { reason_count }
import ./palette { Palette, bare_leg }
import ./sheet { Phrase, phrase_of }

pub const line_break = "\n  "

pub const reason_size = 48
pub const ending_size = 16

pub data Phrases {
  counts: List<Phrase<32>>,
  // For each color that's worn in the reason's slot, there's one for each reason.
  reason_texts: List<Text>,
  reasons: List<Phrase<reason_size>>,  // The same, each after two spaces.
  // The color that was read, if any, and the line break.
  endings: List<Phrase<ending_size>>,
  checks: List<Phrase<32>>,
  heading_texts: List<Text>,
  headings: List<Phrase<32>>,
}

pub fn Phrases.new(palette: Palette) -> Phrases {
  names: List<Text> = List.filled_by(palette.size() + 1, color => if color == 0 {
    ""
  } else {
    palette.name(u8(color))
  })

  reason_texts =
    names.flat_map(name => List.filled_by(reason_count, reason => reason_text(reason, name)))
  heading_texts = names.map(name => "\n    {if name.is_empty() { bare_leg } else { name[..] }}:")
  Phrases {
    headings: heading_texts.map(text => phrase_of<32>(text)),
    heading_texts,
    counts: List.filled_by(128, count => phrase_of<32>(bird_count(count))),
    reasons: reason_texts.map(text => phrase_of<reason_size>("  {text}")),
    reason_texts,
    endings: names.map(name => phrase_of<ending_size>("{name}{line_break}")),
    checks: List.filled_by(code.slot_count, slot => phrase_of<32>("check {slot_name(slot)}:")),
  }
}

pub fn bird_count(count: Int) -> Text { " fits {count.with_noun("bird", "birds")}{line_break}" }

pub const no_check = "no single band would tell them apart"

pub inline fn reason_at(reason: Int, worn: Code) -> Int {
  Int(code.color_at(worn, reason % code.slot_count)) * reason_count + reason
}

// A misreading's text has to be followed by the color that was read.
fn reason_text(reason: Int, worn_color: Str) -> Text {
  if reason == matches.as_banded { return "as banded" }
  if reason == matches.swapped { return "if left and right were swapped" }
  mishap = if reason >= matches.first_lost { "lost" } else { "read as " }
  "if {slot_name(reason % code.slot_count)} ({worn_color}) was {mishap}"
}

fn slot_name(slot: Slot) -> Text {
  "{if slot < leg_slots { "left" } else { "right" }} band {slot % leg_slots + 1}"
}
