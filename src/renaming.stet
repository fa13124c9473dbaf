// Gives one of a register's birds a new name.
part proofs/renaming

import ./lines { is_ended }
import ./palette { Palette }
import ./register {
  are_distinct, code_on, codes_in, codes_in_file, name_on, names_in, names_in_file,
}

// `summary` is the bird's new name and its code, on a line such as `issue` prints.
pub data Renamed { summary: List<u8>, new_file: List<u8> }

// A name that can't be used, in a register that has no mistakes.
pub data BadName { message: Text }

// Replaces one bird's name, and keeps every other byte.
pub fn rename(palette: Palette, file: [u8], old_name: Str, new_name: Str) -> Renamed {
  // The next run finds no two birds with one name, and the same codes in the same order.
  claim if succeeds { are_distinct(names_in_file(result.new_file)) }
  claim if succeeds { codes_in_file(result.new_file) == codes_in_file(file) }

  // It finds the new name in place of the old one, and the summary has that bird's code.
  claim if succeeds {
    spec (names, codes) = (names_in_file(file), codes_in_file(file))
    any at in 0..min(names.size, codes.size) {
      names[at] == old_name.bytes
        and names_in_file(result.new_file) == names[..at] + [new_name.bytes] + names[at + 1..]
        and result.summary == new_name.bytes + [' '] + codes[at] + ['\n']
    }
  }

  // All that's before and after the name is kept, byte for byte.
  claim if succeeds {
    any at in 0..=file.size - old_name.size {
      file[at..at + old_name.size] == old_name.bytes
        and result.new_file == file[..at] + new_name.bytes + file[at + old_name.size..]
    }
  }

  // A name is only refused for one of these reasons.
  claim if fails BadName(_) {
    not names_in_file(file).has(old_name.bytes)
      or new_name != old_name and names_in_file(file).has(new_name.bytes)
      or not is_name(new_name)
      or new_name.chars.any(char => char.is_unsafe_to_print() or lines.is_invisible(char))
  }

  register.check_line_by_line(file, palette)
  text = lines.without_byte_order_mark(file)
  bird = find_bird(text, palette, old_name)
    else fail BadName { message: "there's no bird named '{old_name}'" }
  check_name(new_name)
  if new_name != old_name and find_bird(text, palette, new_name) is not none {
    fail BadName { message: "there's already a bird named '{new_name}'" }
  }

  indent = bird.line.size - bird.line.trim_start().size
  start = file.size - text.size + bird.line_start + indent
  prove indent == bird.line.word_start(0)
  proof {
    text_renamed(text, bird.line_start, bird.line, old_name, new_name)
    mark_is_kept(file, bird.line_start + indent, old_name.size, new_name)
  }

  Renamed {
    summary: concat([new_name, " ", bird.written, "\n"]),
    new_file: concat([file[..start], new_name, file[start + old_name.size..]]),
  }
}

// A bird's line, and its code as it's written there.
data Found { line_start: Size, line: [u8], written: [u8] }

fn find_bird(text: [u8], palette: Palette, name: [u8]) -> Found? {
  claim if succeeds { (result is not none) == names_in(text).has(name) }
  claim if succeeds and result is some(bird) {
    is_line_at(text, bird.line_start, bird.line)
      and name_on(bird.line) == [name]
      and code_on(bird.line) == [bird.written]
  }

  var line_start: Size = 0
  while line_start < text.size {
    invariant line_start == text.size or line_start < text.size and is_ended(text[..line_start])
    invariant names_in(text).has(name) == names_in(text[line_start..]).has(name)

    rest = text[line_start..]
    line = rest[..rest.find_or_end('\n')]
    proof register.first_name(rest, line.size)
    if line.words().first() == name and register.read_any_line(line, palette) is some(entry) {
      return Found { line_start, line, written: entry.written }
    }

    line_start += min(line.size + 1, rest.size)
  }

  none
}

// Fails unless the name would read back as itself. One that didn't could turn its line into a
// comment, and so drop its bird, or pass for another bird's name.
fn check_name(name: Str) {
  claim if succeeds { is_name(name) and lines.unmarked(name) == name.bytes }

  if lines.invisible_problem(name) is some(problem) {
    fail BadName { message: "{problem}, in the name '{name}'" }
  }

  reason = if name.is_empty() {
    "it's empty"
  } else if not lines.is_unbroken(name) {
    "it has a space or a control character, or isn't UTF-8"
  } else if name == "#" {
    "that starts a comment"
  } else {
    return
  }

  fail BadName { message: "can't name a bird '{name}', since {reason}" }
}
