// Works out where a scheme's fixed bands can go, so that only the other places have to be searched.
part proofs/templates

import ./code { Code, Color, Slot, bands_of, color_at, no_band, slot_count }
import ./plan { Layout }
import ./scheme { Scheme }
import ./sighting { Pattern }

// A slot whose byte is set in `open` takes any stocked color. The others have what's in `fixed`.
pub data Template { fixed: Code, open: u64 }

pub inline fn Template.is_open(self, slot: Slot) -> Bool { color_at(@open, slot) != no_band }

pub inline fn Template.open_count(self) -> Int { @open.count_ones() / 8 }

pub spec fn Template.gives(self, worn: Code, stock: [Color]) -> Bool {
  every slot in 0..8 {
    if @is_open(slot) {
      stock.has(color_at(worn, slot))
    } else {
      color_at(worn, slot) == color_at(@fixed, slot)
    }
  }
}

// They're sorted, so that the order of the plan's patterns makes no difference.
pub fn list(scheme: Scheme, stock: ProofOnly<List<Color>>, layout: Layout) -> List<Template> {
  proved require scheme.is_valid(stock)
  claim every worn: Code {
    scheme.allows(worn, stock, layout) == (scheme.keeps_once(worn) and give(result, worn, stock))
  }

  if scheme.patterns.is_empty() { return list_for(any_code, scheme, stock, layout) }

  var templates = scheme.patterns.flat_map(pattern => list_for(pattern, scheme, stock, layout))
  spec listed = templates
  prove every worn: Code {
    give(listed, worn, stock) == any pattern in scheme.patterns {
      give(list_for(pattern, scheme, stock, layout), worn, stock)
    }
  }

  templates.sort_by(template => template.fixed)
  templates.dedup()
  prove every worn: Code { give(templates, worn, stock) == give(listed, worn, stock) }
  templates
}

const any_code = Pattern { hidden: u64.max_value() }

// Whether the pattern allows any code, given the rest of the plan.
pub fn can_fill(pattern: Pattern, scheme: Scheme, stock: [Color], layout: Layout) -> Bool {
  list_for(pattern, scheme, proof_only(stock), layout).any(template => {
    // This is how many open slots the stock could fill.
    supply = stock.sum(color => {
      if scheme.once.has(color) { 1 - code.count_of(template.fixed, color) } else { slot_count }
    })

    not scheme.repeats_once_color(template.fixed) and template.open_count() <= supply
  })
}

fn list_for(
  pattern: Pattern,
  scheme: Scheme,
  stock: ProofOnly<List<Color>>,
  layout: Layout,
) -> List<Template> {
  claim if scheme.is_valid(stock) and has_whole_masks(pattern) {
    every worn: Code {
      give(result, worn, stock)
        == (layout.fits(worn)
          and scheme.keeps_metal(worn)
          and pattern.fits(worn)
          and scheme.is_stocked_except(worn, pattern.colors, stock))
    }
  }

  template = template_of(pattern, layout) else return []
  if scheme.metal is some(metal) { template.with_metal(metal, stock) } else { [template] }
}

// Returns none if the pattern needs another number of bands on a leg.
fn template_of(pattern: Pattern, layout: Layout) -> Template? {
  claim if has_whole_masks(pattern) {
    every worn: Code {
      (result is some(template) and template.outlines(worn))
        == (layout.fits(worn) and pattern.fits(worn))
    }
  } by bits

  claim if has_whole_masks(pattern) and result is some(template) {
    template.fixed == pattern.colors and template.is_valid()
  } by bits

  banded = layout.banded_slots()
  open = banded & ~pattern.known()
  fits_layout = code.empty_slots(pattern.colors | pattern.unread | open) == ~banded
  if fits_layout { Template { fixed: pattern.colors, open } } else { none }
}

// Returns a template for each place where the metal ring could go.
fn Template.with_metal(self, metal: Color, stock: ProofOnly<List<Color>>) -> List<Template> {
  claim if @is_valid() and metal != no_band and not stock.has(metal) {
    every worn: Code {
      give(result, worn, stock) == @gives_with_metal(worn, stock, metal)
    }
  }

  named = code.count_of(@fixed, metal)
  if named > 0 {
    return if named == 1 { [self] } else { [] }
  }

  var placed = List<Template>()
  for slot in 0..slot_count {
    invariant every worn: Code {
      give(placed, worn, stock) == any done in 0..slot {
        @is_open(done) and @with_color(done, metal).gives(worn, stock)
      }
    }

    if @is_open(slot) { placed.push(@with_color(slot, metal)) }
  }

  prove every worn: Code {
    every slot in 0..8 {
      if not stock.has(metal) and @is_open(slot) and @with_color(slot, metal).gives(worn, stock) {
        @gives_with_metal(worn, stock, metal)
      }
    }
  } by {
    one_ring_is_placed(self, slot, worn, stock, metal)
  }

  prove every worn: Code {
    if @gives_with_metal(worn, stock, metal) {
      any slot in 0..8 {
        @is_open(slot) and @with_color(slot, metal).gives(worn, stock)
      }
    }
  } by {
    ring_has_a_place(self, worn, stock, metal)
  }

  placed
}

pub inline fn Template.with_color(self, slot: Slot, color: Color) -> Template {
  Template { fixed: code.with_color(@fixed, slot, color), open: code.with_color(@open, slot, 0) }
}
