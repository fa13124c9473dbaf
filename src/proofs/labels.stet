// Why the parts' labels, put side by side, are the register's.
part of labels

spec fn code_at(bytes: [u8], at: Int) -> Code {
  if 0 <= at <= bytes.size - 8 { bytes.load_le64(at) } else { 0 }
}

pub spec fn is_rising(birds: [Bird]) -> Bool {
  every at in 1..birds.size { birds[at - 1] < birds[at] }
}

spec fn are_bounds(bounds: [Int]) -> Bool {
  (every bound in bounds { bound >= 0 and bound % cell_size == 0 })
    and every at in 1..bounds.size { bounds[at - 1] <= bounds[at] }
}

spec fn birds_in(parts: [List<Wearer>]) -> List<Bird> {
  if parts.size == 0 { return [] }
  birds_in(parts[..parts.size - 1]) + parts[parts.size - 1].map(wearer => wearer.bird)
}

spec fn is_of_part(
  labeled: Labeled,
  part: [u8],
  palette: Palette,
  start: Int,
  cells: [u8],
) -> Bool {
  opaque
  labeled.name_hashes is none or is_labeled(part, palette, start, cells, labeled.found)
}

spec fn is_labeled(
  part: [u8],
  palette: Palette,
  start: Int,
  cells: [u8],
  wearers: [Wearer],
) -> Bool {
  has_labels(codes_in(part), palette, start, cells, cells.size, wearers)
}

// Each text has a bird, whose code is in the first `used` bytes of cells that begin at `start`.
spec fn has_labels(
  texts: [[u8]],
  palette: Palette,
  start: Int,
  cells: [u8],
  used: Int,
  wearers: [Wearer],
) -> Bool {
  wearers.size == texts.size
    and (every k in 1..wearers.size { wearers[k - 1].bird < wearers[k].bird })
    and every k, wearer in wearers {
      spec at = Int(wearer.bird) * cell_size - start
      0 <= at <= min(used, cells.size) - 8
        and palette.words().spell(code_at(cells, at), texts[k])
        and rows.wears(wearer, code_at(cells, at))
    }
}

proof fn one_more_label(
  texts: [[u8]],
  palette: Palette,
  start: Int,
  before: [u8],
  at: Int,
  wearers: [Wearer],
  text: [u8],
  cells: [u8],
  used: Int,
  wearer: Wearer,
) {
  require has_labels(texts, palette, start, before, at, wearers), before.size == cells.size
  require 0 <= at <= min(used, cells.size) - 8,
    cells[..at] == before[..at],
    at == Int(wearer.bird) * cell_size - start
  require palette.words().spell(code_at(cells, at), text), rows.wears(wearer, code_at(cells, at))
  claim has_labels(texts + [text], palette, start, cells, used, wearers + [wearer])
}

proof fn parts_join_up(
  birds: Labels,
  wearers: [List<Wearer>],
  parts: [[u8]],
  bounds: [Int],
  palette: Palette,
  count: Int,
) {
  require 0 <= count <= parts.size,
    wearers.size == parts.size,
    bounds.size == parts.size + 1,
    are_bounds(bounds)
  require every at, part in parts {
    bounds[at + 1] <= birds.bytes.size
      and is_labeled(
        part,
        palette,
        bounds[at],
        birds.bytes[bounds[at]..bounds[at + 1]],
        wearers[at],
      )
  }

  spec all = birds_in(wearers[..count])
  claim is_rising(all) and every bird in all { Int(bird) * cell_size < bounds[count] }
  claim palette.words().spell_all(all.map(bird => birds.worn(bird)), codes_in_parts(parts[..count]))
  claim every wearer: Wearer {
    rows.is_among(wearer, wearers[..count])
      == (all.has(wearer.bird) and rows.wears(wearer, birds.worn(wearer.bird)))
  }

  if count > 0 {
    spec last = count - 1
    parts_join_up(birds, wearers, parts, bounds, palette, last)
    part_in_place(birds, wearers[last], parts[last], bounds[last], bounds[count], palette)
  }
}

proof fn part_in_place(
  birds: Labels,
  wearers: [Wearer],
  part: [u8],
  start: Int,
  end: Int,
  palette: Palette,
) {
  require 0 <= start <= end <= birds.bytes.size,
    is_labeled(part, palette, start, birds.bytes[start..end], wearers)

  spec own = wearers.map(wearer => wearer.bird)
  claim is_rising(own) and every bird in own { start <= Int(bird) * cell_size < end }
  claim palette.words().spell_all(own.map(bird => birds.worn(bird)), codes_in(part))
  claim every wearer: Wearer {
    wearers.has(wearer) == (own.has(wearer.bird) and rows.wears(wearer, birds.worn(wearer.bird)))
  }

  prove every wearer in wearers {
    birds.worn(wearer.bird)
      == code_at(birds.bytes[start..end], Int(wearer.bird) * cell_size - start)
  }
}
