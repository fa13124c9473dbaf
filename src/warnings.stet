// What to know before banding with new codes. None of it changes which codes are issued.
import ./code { Code, Color }
import ./lines
import ./plan { Plan }

pub fn for_issue(plan: Plan, old_file: [u8], new_codes: [Code]) -> List<Text> {
  of_last_line(old_file) + of_fading(plan, new_codes)
}

// What's left of a code that was cut short may read as another, and the whole one is then free.
fn of_last_line(file: [u8]) -> List<Text> {
  if not lines.tail_of(file).may_be_cut_short { return [] }
  line_number = file.count(byte => byte == '\n') + 1
  [
    "the register's line {line_number} had no ending, so the file may have been cut short. "
      + "Check it before banding",
  ]
}

// Bands of one color tend to fade together, and a code only allows for one mishap.
fn of_fading(plan: Plan, new_codes: [Code]) -> List<Text> {
  var warnings = List<Text>()
  for at, name in plan.palette.names {
    color = Color(at + 1)
    if plan.confusions.fades_of(color).is_empty() { continue }
    count = new_codes.count(picked => code.count_of(picked, color) > 1)
    if count > 0 {
      warnings.push(
        "there are several {name} bands in {count} of the new codes. If they fade together, "
          + "the bird may be taken for another. To avoid such codes, add to the plan: once {name}"
      )
    }
  }

  warnings
}
