import ./code

fn may_be_read_as(plan: Plan, worn: Str, read: Str) -> Bool {
  var forms = List<code.Code>()
  plan.confusions.list_forms(plan.palette.parse_code("{worn}/none"), edit forms)
  forms.has(plan.palette.parse_code("{read}/none"))
}

test "only the colors on stock lines are in stock" {
  plan = parse("stock R O\nother M\nstock B\nbands 3 0")
  expect plan.stock.map(color => plan.palette.name(color)) == ["R", "O", "B"]
  expect plan.layout == Layout { left: 3, right: 0 }
}

test "confuse goes every way, and fade only from its first color" {
  plan = parse("stock R O P B W G\nbands 1 1\nconfuse R O P\nfade B W G")
  expect may_be_read_as(plan, each("R", "O", "P"), each("R", "O", "P"))
  expect may_be_read_as(plan, "B", each("W", "G"))
  expect not may_be_read_as(plan, "W", each("B", "G", "R"))
}

test "a mistake is reported with its line" {
  expect parse("stock R\nconfuse R X") fails Invalid {
    message: "line 2: 'X' isn't one of the plan's colors",
  }

  expect parse("stock R\nother R") fails Invalid {
    message: "line 2: the color 'R' is listed twice",
  }

  expect parse("stock R") fails Invalid { message: "the plan needs a line such as: bands 2 2" }
}

test "a malformed line is refused" {
  expect parse(
    "stock R\n{each("bands 0 0", "bands 5 1", "bands -1 2", "bands 2", "bands a b")}"
  ) fails Invalid { .. }
  expect parse(
    "stock R\nbands 1 1\n{each("bands 1 1", "confuse R", "fade", "colors R")}"
  ) fails Invalid { .. }
}
