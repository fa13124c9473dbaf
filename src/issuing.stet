// Adds birds with new codes to a register.
part proofs/issuing

import parallel
import ./code { Code }
import ./comments
import ./lines { is_ended }
import ./notation { Words }
import ./palette { Palette }
import ./picker
import ./plan as plans { Plan }
import ./register { Unchecked, codes_in, codes_in_file, codes_in_parts, likely_line_size }
import ./speller { Speller }
import ./warnings

// The register has this code, for a bird or in a comment.
spec fn has_code(file: [u8], worn: Code, palette: Palette) -> Bool {
  comments.have_code(lines.unmarked(file), worn, palette)
    or any written in codes_in_file(file) { palette.words().spell(worn, written) }
}

// The start of new birds' names. It has to read back as part of one word.
pub type Prefix = Text
  where lines.is_unbroken(it), "can't have a space or a control character",
    lines.invisible_problem(it) is none, "can't have an invisible character"

pub data TooFewCodes { available: Size }

pub data Issued {
  new_lines: List<u8>,
  new_file: List<u8>,
  warnings: List<Text>,
  old_codes: ProofOnly<List<Code>>,
  new_codes: ProofOnly<List<Code>>,
}

// Adds a line to the register for each new code.
pub fn issue(plan: Plan, file: [u8], count: Size, prefix: Prefix) -> Issued {
  // All that was there is kept, byte for byte, and the lines to be printed come after it.
  claim if succeeds {
    result.new_file == file + result.new_lines
      or result.new_file == file + ['\n'] + result.new_lines
  }

  // The old codes are those on the register's lines, and the new ones are those that are printed.
  // The next run finds them all in the new register.
  claim if succeeds {
    plan.palette.words().spell_all(result.old_codes, codes_in_file(file))
      and plan.palette.words().spell_all(result.new_codes, codes_in(result.new_lines))
      and codes_in_file(result.new_file) == codes_in_file(file) + codes_in(result.new_lines)
  }

  // There are as many as were asked for, they keep to the plan, and none can be mistaken for any
  // other.
  claim if succeeds {
    result.new_codes.size == count
      and (every picked in result.new_codes { plan.allows(picked) })
      and plan.confusions.are_apart(result.new_codes, result.old_codes)
  }

  // Nor can one be mistaken for a code in a comment.
  claim if succeeds {
    every worn: Code {
      if comments.have_code(lines.unmarked(file), worn, plan.palette) {
        every picked in result.new_codes { plan.confusions.are_distinguishable(picked, worn) }
      }
    }
  }

  // Under a scheme, it's only short of codes if no more would fit beside the register's and those
  // that were picked.
  claim if fails TooFewCodes and not plan.scheme.is_empty() {
    any picker.pick(_, avoided, _) returned picked {
      (every worn in avoided { has_code(file, worn, plan.palette) })
        and picked.size < count
        and picker.leave_no_room(plan, avoided, picked)
    }
  }

  speller = Speller.new(plan.palette)
  in_use = read_in_use(file, plan.palette, speller, prefix)
  spec old_codes = in_use.on_birds
  codes = picker.pick(plan, in_use.on_birds + in_use.in_comments, count)
  if codes.size < count { fail TooFewCodes { available: codes.size } }

  prove every picked in codes { plan.palette.words().can_write(picked) } by {
    plans.new_code_can_be_written(plan, picked)
  }

  new_lines = lines_for(codes, speller, prefix, in_use.numbered)
  new_file = with_lines_added(file, new_lines)
  Issued {
    new_lines,
    new_file,
    warnings: warnings.for_issue(plan, file, codes),
    old_codes: proof_only(old_codes),
    new_codes: proof_only(codes),
  }
}

fn with_lines_added(file: [u8], new_lines: [u8]) -> List<u8> {
  proved require codes_in_file(new_lines) == codes_in(new_lines)
  claim result == file + new_lines or result == file + ['\n'] + new_lines
  claim codes_in_file(result) == codes_in_file(file) + codes_in(new_lines)

  var new_file = List<u8>()
  new_file.reserve_exact(file.size + 1 + new_lines.size)
  new_file.extend(file)
  if lines.tail_of(file).needs_ending { new_file.push('\n') }
  proof {
    last_line_ends(file)
    file_grows(new_file, new_lines)
  }

  new_file.extend(new_lines)
  new_file
}

// The numbers from `first` to `last`, which all follow the prefix in birds' names.
data Run { first: Int, last: Int }

// What new birds have to avoid, in a register or in a part of one.
data InUse { on_birds: List<Code>, in_comments: List<Code>, numbered: List<Run> }

fn read_in_use(file: [u8], palette: Palette, speller: Speller, prefix: [u8]) -> InUse {
  proved require speller.words == palette.words()
  claim if succeeds {
    palette.words().spell_all(result.on_birds, codes_in_file(file))
  }

  claim if succeeds {
    every worn: Code {
      result.in_comments.has(worn) == comments.have_code(lines.unmarked(file), worn, palette)
    }
  }

  texts = register.split(file)
  unchecked = parallel.map(texts, text => read_part(text, palette, speller, prefix))
  parts = register.check(file, palette, unchecked)
  var on_birds = List<Code>(), in_comments = List<Code>()
  on_birds.reserve_exact(parts.sum(part => part.on_birds.size))
  for at, part in parts {
    invariant palette.words().spell_all(on_birds, codes_in_parts(texts[..at]))
    invariant comments.are_codes_among(
      in_comments,
      texts[..at].flat_map(text => comments.words_in(text)),
      palette,
    )

    on_birds.extend(part.on_birds)
    in_comments.extend(part.in_comments)
  }

  var numbered = parts.flat_map(part => part.numbered)
  numbered.sort_by_int(run => run.first)
  InUse { on_birds, in_comments, numbered }
}

simd fn read_part(
  part: [u8],
  palette: Palette,
  speller: Speller,
  prefix: [u8],
) -> Unchecked<InUse> {
  proved require speller.words == palette.words()
  claim result.name_hashes is none
    or palette.words().spell_all(result.found.on_birds, codes_in(part))
  claim comments.are_codes_among(result.found.in_comments, comments.words_in(part), palette)

  var reader = register.Reader.new(part), on_birds = List<Code>(), numbered = List<Run>()
  on_birds.reserve(part.size / likely_line_size)
  spec var texts = List<List<u8>>()
  loop {
    invariant palette.words().spell_all(on_birds, texts)
      and texts + codes_in(reader.rest) == codes_in(part)

    entry = reader.next(palette, speller) else break
    on_birds.push(entry.worn)
    spec texts = texts + [entry.written]
    if number_in(entry.name, prefix) is some(number) { add_number(edit numbered, number) }
  }

  reader.finish(InUse { on_birds, in_comments: comments.codes_in(part, palette), numbered })
}

inline fn add_number(edit runs: List<Run>, number: Int) {
  if edit runs.last() is some(run) and run.last == number - 1 {
    run.last = number
  } else {
    runs.push(Run { first: number, last: number })
  }
}

// Returns none unless the name is one that `lines_for` could write.
inline fn number_in(name: [u8], prefix: [u8]) -> Int? {
  digits = try name.strip_prefix(prefix)
  if digits.first() == '0' { none } else { digits.parse_digits(10) }
}

// Names each bird with the prefix and the lowest number that's free. The runs have to be sorted.
fn lines_for(codes: [Code], speller: Speller, prefix: [u8], numbered: [Run]) -> List<u8> {
  proved require speller.words.wildcards.is_empty()
  proved require lines.is_unspaced(prefix) and lines.unmarked(prefix) == prefix
  proved require every picked in codes { speller.words.can_write(picked) }
  claim speller.words.spell_all(codes, codes_in(result))
    and codes_in_file(result) == codes_in(result)

  var text = List<u8>(), number = 1, next_run = 0
  text.reserve(codes.size * (prefix.size + likely_line_size + speller.max_code_size()))
  for at, picked in codes {
    // The lines so far read back as their codes.
    invariant speller.words.spell_all(codes[..at], codes_in(text))

    while numbered.get(next_run) is some(run) and run.first == number {
      number = run.last + 1
      next_run += 1
    }

    spec before = text
    text.extend(prefix)
    text.extend_number(number, 10)
    text.push(' ')
    speller.write_line(picked, edit text)
    spec line = prefix + signed_decimal(number) + [' '] + speller.words.written(picked) + ['\n']
    prove text == before + line
    proof {
      new_line(prefix, number, speller.words, picked)
      register.codes_join(before, line)
      file_grows(before, line)
    }

    number += 1
  }

  text
}
