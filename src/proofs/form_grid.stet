// What it means for the grid to have a form, and why a code's entries lead to all of its forms.
part of form_grid

// This is `code_of`, with a value for any numbers.
pub spec fn FormGrid.code_at(self, left: LegNumber, right: LegNumber) -> Code {
  code.join(@left.entries.get(left)?.leg else 0, @right.entries.get(right)?.leg else 0)
}

// Every form of this code is taken.
pub spec fn FormGrid.holds(self, worn: Code) -> Bool {
  every form: Code {
    if @confusions.is_form(form, worn) { @has(form) }
  }
}

// No form of this code is taken.
pub spec fn FormGrid.is_free(self, worn: Code) -> Bool {
  every form: Code {
    if @confusions.is_form(form, worn) { not @has(form) }
  }
}

// Every form that's taken in the other grid is taken in this one.
pub spec fn FormGrid.includes(self, other: FormGrid) -> Bool {
  every form: Code {
    if other.has(form) { @has(form) }
  }
}

// If no new code can have a stray, every stray counts as taken.
pub spec fn FormGrid.has(self, form: Code) -> Bool {
  if @left.number_of(code.left_leg(form)) is some(left)
      and @right.number_of(code.right_leg(form)) is some(right) {
    @bits.is_set(left, right)
  } else {
    not @has_strays or @strays.has(form)
  }
}

spec fn FormGrid.has_no_stray_of(self, worn: Code) -> Bool {
  every form: Code {
    if @confusions.is_form(form, worn) { not @strays.has(form) }
  }
}

spec fn Bits.is_set(self, row: LegNumber, column: LegNumber) -> Bool {
  @bytes.get(@byte_of(row, column)) is some(byte) and (byte >> (column & 7)) & 1 != 0
}

spec fn Bits.includes(self, other: Bits) -> Bool {
  every row: LegNumber {
    every column: LegNumber {
      if other.is_set(row, column) { @is_set(row, column) }
    }
  }
}

proof fn merged_bits(merged: Bits, a: Bits, b: Bits) {
  require merged.row_bytes == a.row_bytes == b.row_bytes
  require merged.bytes.size == a.bytes.size == b.bytes.size
  require every at, byte in merged.bytes { byte == a.bytes[at] | b.bytes[at] }
  claim merged.includes(a) and merged.includes(b)
}

// The entries for these legs lead to this place in the grid.
spec fn FormGrid.is_near(
  self,
  left: LegNumber,
  right: LegNumber,
  row: LegNumber,
  column: LegNumber,
) -> Bool {
  row == left and column == right
    or @has_equal_legs and row == right and column == left
    or column == right and @left.lists(left, row)
    or row == left and @right.lists(right, column)
}

proof fn form_is_near(grid: FormGrid, left: LegNumber, right: LegNumber, form: Code) {
  require left < grid.left.entries.size, right < grid.right.entries.size
  require grid.confusions.is_form(form, grid.code_at(left, right))
  claim if grid.left.number_of(code.left_leg(form)) is some(row)
      and grid.right.number_of(code.right_leg(form)) is some(column) {
    grid.is_near(left, right, row, column)
  } else {
    grid.has_strays
  }

  spec (on_left, on_right) = (grid.left.entries[left].leg, grid.right.entries[right].leg)
  spec (stock, layout, confusions) = (grid.stock, grid.layout, grid.confusions)
  code.legs_of_join(on_left, on_right)
  mishaps.forms_by_leg(confusions, form, grid.code_at(left, right))
  leg_table.entry_is_numbered(grid.left, stock, layout.left, confusions, left)
  leg_table.entry_is_numbered(grid.right, stock, layout.right, confusions, right)
  leg_table.damage_is_listed(grid.left, stock, layout.left, confusions, left, code.left_leg(form))
  leg_table.damage_is_listed(
    grid.right,
    stock,
    layout.right,
    confusions,
    right,
    code.right_leg(form),
  )
  if layout.left < layout.right {
    leg_table.long_leg_is_stray(grid.left, stock, layout.left, confusions, on_right)
  } else if layout.right < layout.left {
    leg_table.long_leg_is_stray(grid.right, stock, layout.right, confusions, on_left)
  }
}

proof fn holds_if_near_is_set(grid: FormGrid, left: LegNumber, right: LegNumber) {
  require left < grid.left.entries.size, right < grid.right.entries.size, not grid.has_strays
  require grid.bits.is_set(left, right), grid.bits.is_set(right, left)
  require every row: LegNumber {
    if grid.left.lists(left, row) { grid.bits.is_set(row, right) }
  }

  require every column: LegNumber {
    if grid.right.lists(right, column) { grid.bits.is_set(left, column) }
  }

  claim grid.holds(grid.code_at(left, right))

  prove every form: Code {
    if grid.confusions.is_form(form, grid.code_at(left, right)) { grid.has(form) }
  } by {
    form_is_near(grid, left, right, form)
  }
}

proof fn is_free_if_near_is(grid: FormGrid, left: LegNumber, right: LegNumber) {
  require left < grid.left.entries.size, right < grid.right.entries.size
  require not grid.has_strays or grid.has_no_stray_of(grid.code_at(left, right))
  require not grid.bits.is_set(left, right),
    not (grid.has_equal_legs and grid.bits.is_set(right, left))
  require every row: LegNumber {
    if grid.left.lists(left, row) { not grid.bits.is_set(row, right) }
  }

  require every column: LegNumber {
    if grid.right.lists(right, column) { not grid.bits.is_set(left, column) }
  }

  claim grid.is_free(grid.code_at(left, right))
  claim keeps_to(grid.code_at(left, right), grid.stock, grid.layout)

  prove every form: Code {
    if grid.confusions.is_form(form, grid.code_at(left, right)) { not grid.has(form) }
  } by {
    form_is_near(grid, left, right, form)
  }
}
