import sim
import ./issuing { issue }
import ./lines { Invalid }
import ./plain_register
import ./random_study { any_name }
import ./register { small_plan }

fn try_rename(file: [u8], old_name: Str, new_name: Str) -> Renamed {
  rename(small_plan().palette, file, old_name, new_name)
}

// The plain version tries the new name wherever the old one's text is. The rename has to succeed
// just when one of those files reads back as the same birds, with the one at `at` renamed.
fn expect_plain_rename(palette: Palette, file: [u8], at: Int, new_name: Str) {
  var wanted = plain_register.parse(file, palette)
  old_name = replace(edit wanted.names[at], new_name)
  var written = ""
  plain_register.write_code(palette, wanted.codes[at], edit written)
  for start in 0..file.size {
    rest = file[start..].strip_prefix(old_name) else continue
    new_file = concat([file[..start], new_name, rest])
    read_back = plain_register.parse(new_file, palette) catch _ { continue }
    if read_back == wanted {
      expect rename(palette, file, old_name, new_name)
        == Renamed { summary: "{new_name} {written}\n".bytes, new_file }
      return
    }
  }

  expect rename(palette, file, old_name, new_name) fails BadName { .. }
}

test "a rename changes the name, and no other byte" {
  before = each("", "\u{feff}", "\u{feff} \t", "# R R/G\r\n\nRR R/B # R\nr B/B\n  ")
  after = each(" R/G", "\tR/G  # R is R\r\nA1 R/G", "  R/G \n\n", " R/G\r")
  name = each("2731-04417", "TX/4471", "#12", "##", "grün", "R/G", "R")
  expect try_rename("{before}R{after}", "R", name)
    == Renamed { summary: "{name} R/G\n".bytes, new_file: "{before}{name}{after}".bytes }
}

test "only a bird's whole name finds it, and the old name is at fault before the new one" {
  name = each("new", "new-1", "New-10", "new-100", "bag", "#", "R/G", "", "new-10 R/G")
  expect try_rename(
    "# bag R/R\nnew-10 R/G # new-1\n",
    name,
    each("A1", "new-10", "a b", name),
  ) fails BadName { message: "there's no bird named '{name}'" }
}

test "another bird's name is refused, however its line is laid out" {
  file = each("\u{feff}A R/R\nB G/G\n", "B G/G\r\n\t A\tR/R # dead\r\n", "B G/G\nA R/R")
  expect try_rename(file, "B", "A") fails BadName { message: "there's already a bird named 'A'" }
}

test "a rename to a name that wouldn't read back is refused" {
  name = each("", "#", "# x", " B", "B\t", "x y", "x R/B\nB", "x\r", "\u{1b}", "\u{202e}x")
  expect try_rename("A R/R\nB G/G\n", "A", name) fails BadName { .. }
}

test "a name can't start with a byte-order mark, wherever its line is" {
  name = each("\u{feff}B", "\u{feff}#", "\u{feff}")
  file = "{each("", "\u{feff}", " ", "\n")}A R/R\nB G/G\n"
  expect try_rename(file, "A", name) fails BadName { .. }
}

test "any register is refused as `issue` refuses it, or has just one name changed" (_seed: u8) {
  plan = random_study.any_plan(sim.one_of([1, 5, 30]), Sim.below(6), 2, 3)
  var file = random_study.any_register(plan, 1 + Sim.below(6)).into_bytes()
  for _ in 0..6 {
    _ = issue(plan, file, 0, "new-") catch Invalid(problem) {
      expect rename(plan.palette, file, "b0", "x") fails Invalid { message: problem.message }
      return
    }

    birds = plain_register.parse(file, plan.palette)
    for at in 0..birds.names.size {
      expect_plain_rename(plan.palette, file, at, any_name(birds.names))
    }

    random_study.damage(edit file)
  }
}
