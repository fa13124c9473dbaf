// Why the templates give just the codes that a scheme allows.
part of templates

pub spec fn give(templates: [Template], worn: Code, stock: [Color]) -> Bool {
  any template in templates { template.gives(worn, stock) }
}

spec fn has_whole_masks(pattern: Pattern) -> Bool {
  pattern.on(0).has_whole_masks() and pattern.on(1).has_whole_masks()
}

spec fn Template.is_valid(self) -> Bool {
  every slot in 0..8 { not @is_open(slot) or color_at(@fixed, slot) == no_band }
}

// The code has the fixed bands, and one of any color in each open slot.
spec fn Template.outlines(self, worn: Code) -> Bool {
  every slot in 0..8 {
    if @is_open(slot) {
      color_at(worn, slot) != no_band
    } else {
      color_at(worn, slot) == color_at(@fixed, slot)
    }
  }
}

spec fn Template.gives_with_metal(self, worn: Code, stock: [Color], metal: Color) -> Bool {
  bands_of(worn, metal) == 1 and every slot in 0..8 {
    spec color = color_at(worn, slot)
    if @is_open(slot) {
      stock.has(color) or color == metal
    } else {
      color == color_at(@fixed, slot)
    }
  }
}

proof fn one_ring_is_placed(
  template: Template,
  slot: Slot,
  worn: Code,
  stock: [Color],
  metal: Color,
) {
  require bands_of(template.fixed, metal) == 0, not stock.has(metal), template.is_open(slot)
  require template.with_color(slot, metal).gives(worn, stock)
  claim template.gives_with_metal(worn, stock, metal)

  prove every at in 0..8 { (color_at(worn, at) == metal) == (at == slot) }
  prove bands_of(worn, metal) == 1
}

proof fn ring_has_a_place(template: Template, worn: Code, stock: [Color], metal: Color) {
  require bands_of(template.fixed, metal) == 0, template.gives_with_metal(worn, stock, metal)
  claim any slot in 0..8 {
    template.is_open(slot) and template.with_color(slot, metal).gives(worn, stock)
  }

  prove every slot in 0..8 {
    if color_at(worn, slot) == metal {
      template.is_open(slot) and template.with_color(slot, metal).gives(worn, stock)
    }
  } by {
    prove color_at(template.fixed, slot) != metal
  }
}
