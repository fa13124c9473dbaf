import sim
import ./lines { Invalid }
import ./model { Legs, Noted, Study }
import ./plain_register
import ./plain_report
import ./plan as plans
import ./random_study

fn resolver_for(plan_text: Str, register_text: Str) -> Resolver {
  Resolver.new(plans.parse(plan_text), register_text)
}

// The text has no line ending after its last line.
data Report { text: Text, bird_count: Size }

fn Resolver.report(self, written: Str) -> Report {
  var out = Sheet {}, scratch = @new_scratch()
  bird_count = @resolve(written, edit scratch, edit out)
  text = out.text().utf8()?.strip_suffix("\n") else panic("a report is lines of text")
  Report { text, bird_count }
}

fn resolve(birds: Str, seen: Str) -> Text {
  resolver_for("stock R O G B W\nbands 2 2\nconfuse R O\nfade B W", birds).report(seen).text
}

test "each bird is listed with the mishap that would explain it" {
  expect resolve("A1 R,G/W\nA2 W/R,G\nA3 R,G/B\nA4 R,G/O,W\nA5 R,G/G", "R,G/W") == """
    R,G/W fits 4 birds
      A1  R,G/W  as banded
      A2  W/R,G  if left and right were swapped
      A3  R,G/B  if right band 1 (B) was read as W
      A4  R,G/O,W  if right band 1 (O) was lost
      check left band 1:
        R: A1 A3 A4
        W: A2
    """
}

test "a bird is listed once, however many mishaps could explain it" {
  expect resolve("A1 O,O,G/B", "O,G/B") == """
    O,G/B fits 1 bird
      A1  O,O,G/B  if left band 2 (O) was lost
    """
  expect resolve("A1 O,R/B", "R,*/B") == """
    R,*/B fits 1 bird
      A1  O,R/B  if left band 1 (O) was lost, or if left band 1 (O) was read as R
    """
}

test "a missing band can be the detail that decides" {
  expect resolve("A1 G/B\nA2 G/G,G,B", "G/?").contains("fits 1 bird")
  expect resolve("A1 G/B\nA2 G/B,B,B", "G/B,*")
    .ends_with("band 2:\n    none: A1\n    B: A2\n    W: A2")
}

test "old birds with the same code are all reported" {
  expect resolve("A1 G/B\nA2 G/B", "G/B") == """
    G/B fits 2 birds
      A1  G/B  as banded
      A2  G/B  as banded
      no single band would tell them apart
    """
}

expect resolve("A1 G,G/B,B", "G/B") == "G/B fits 0 birds"
expect resolve("", "*/*") == "*/* fits 0 birds"

test "the report names just the birds that fit" (study: Study, random: Noted) {
  resolver = resolver_for(study.plan_text(), study.register_text())
  forms = study.birds.map(bird => study.forms(bird))
  for noted in study.sightings(random) {
    var expected = List<Text>()
    for at, bird in study.birds {
      if forms[at].any(form => noted.fits(form)) { expected.push("  {at}  {bird.written()}  ") }
    }

    report = resolver.report(noted.written())
    expect report.bird_count == expected.size
    for at, start in expected { expect report.text.lines()[at + 1].starts_with(start) }
  }
}

// This starts from what happened to a bird, and follows the printed check as its observer would.
// Random birds seldom look alike, so another is banded with just what was seen.
test "whatever befell a bird, it's under the color that's found up close" (
  study: Study,
  bird: Legs,
) {
  slot_names = List.filled_by(slot_count, slot => plain_report.slot_name(slot))
  for encounter in Set.of(study.encounters(bird)) {
    birds = "{study.register_text()}real {bird.written()}\nother {encounter.seen.written()}"
    resolver = resolver_for(study.plan_text(), birds)
    for noted in encounter.seen.notings() {
      (_, some(check)) = resolver.report(noted.written()).text.cut_text("  check ") else continue
      slot = slot_names.find_where(name => check.starts_with(name)) else panic("it names a band")
      heading = "    {encounter.up_close.band_in(slot)?.name else "none"}:"
      expect check.lines().any(line => line.starts_with(heading) and line.words().has("real"))
    }
  }
}

test "a report is the plain version's, byte for byte" (_seed: u8) {
  plan = random_study.any_study()
  file = random_study.any_register(plan, sim.one_of([1, 3, 20, 150]))
  birds = plain_register.parse(file, plan.palette)
  resolver = Resolver.new(plan, file)
  for _ in 0..12 {
    written = random_study.any_sighting(plan, birds.codes)
    expected = plain_report.resolve(plan, birds, written) catch problem {
      expect resolver.report(written) fails Invalid { message: problem.message }
      continue
    }

    expect resolver.report(written).text + "\n" == expected
  }
}
