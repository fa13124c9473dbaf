// What to know before banding with new codes. None of it changes which codes are issued.
import ./code { Code, Color }
import ./plan { Plan }

// Bands of one color tend to fade together, and a code only allows for one mishap.
pub fn of_fading(plan: Plan, new_codes: [Code]) -> List<Text> {
  var warnings = List<Text>()
  for at, name in plan.palette.names {
    color = Color(at + 1)
    if plan.confusions.fades_of(color).is_empty() { continue }
    count = new_codes.count(picked => code.count_of(picked, color) > 1)
    if count > 0 {
      warnings.push(
        "there are several {name} bands in {count} of the new codes. If they fade together, "
          + "the bird may be taken for another. To avoid such codes, add to the plan: once {name}"
      )
    }
  }

  warnings
}
