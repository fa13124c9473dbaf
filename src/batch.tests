import sim
import ./plain_register { Birds }
import ./plain_report
import ./plan as plans { Plan }
import ./random_study { rarely }

// The reports, with each refusal in its place among them.
fn plain_transcript(plan: Plan, birds: Birds, input: [u8]) -> Text {
  var text = ""
  all_lines = input.split('\n').list()
  for at, line in all_lines {
    {
      match lines.words_of(
        if at + 1 < all_lines.size { line.strip_suffix("\r") else line } else { line }
      ) {
        [] => {}
        [written] => text += plain_report.resolve(plan, birds, written)
        else => fail Invalid { message: "expected one sighting, with no spaces in it" }
      }
    } catch e {
      text += "{at + 1}: {e.message}\n"
    }
  }

  text
}

fn transcript(resolver: Resolver, input: [u8], enough: Size) -> Text {
  var answers = Answers.new(0), desk = Desk.new(resolver)
  var text = "", done: Size = 0, line_count = 0
  while done < input.size {
    done = answers.refill(
      resolver,
      concat([input, "/A\nA/A\nA/A\nA/A\nA/A\n"]),
      done,
      input.size,
      enough,
      edit desk,
    )
    output = answers.output.text().utf8() else panic("reports are text")
    expect answers.has_unmatched == output.contains(" fits 0 birds")

    var printed: Size = 0
    for problem in answers.problems {
      text += output[printed..problem.output_size]
      text += "{line_count + problem.line_number}: {problem.invalid.message}\n"
      printed = problem.output_size
    }

    text += output[printed..]
    line_count += answers.line_count
  }

  text
}

test "any lines are answered or refused as the plain version would" (_seed: u8) {
  plan = random_study.any_study()
  file = random_study.any_register(plan, sim.one_of([1, 4, 25]))
  birds = plain_register.parse(file, plan.palette)
  var input = List<u8>()
  for _ in 0..sim.one_of([1, 5, 30]) {
    input.extend(rarely([" ", "\n", "# dawn\n"]))
    input.extend(random_study.any_sighting(plan, birds.codes))
    input.extend("{rarely([" ", "\r", " # pond"])}\n")
  }

  for _ in 0..Sim.below(4) { random_study.damage(edit input) }
  if Sim.below(3) == 0 { input.pop() }
  expect transcript(Resolver.new(plan, file), input, sim.one_of([1, 500, 1 << 20]))
    == plain_transcript(plan, birds, input)
}

test "a batch ends at its limit of lines or of entries, and no line is lost" {
  plan = plans.parse("stock A B C\nbands 2 2\nfade A B")
  file = List.filled_by(60, i => "{i} A,{["A", "B", "C"][i % 3]}/C,B\n").join("")
  input = each("B,B/B,B\n".repeat(max_lines + 2), "*/*\n".repeat(max_entries / 100))
  expect transcript(Resolver.new(plan, file), input, 1 << 20)
    == plain_transcript(plan, plain_register.parse(file, plan.palette), input)
}
