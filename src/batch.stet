// Answers many lines of sightings, a stage at a time.
//
// Each stage has the memory fetched that the next will need, so that little time is spent waiting.
import ./index { Probe }
import ./lines { Invalid }
import ./matches { Match }
import ./report { Resolver, Scratch }
import ./sheet { Sheet }
import ./sighting { Pattern }

const max_lines = 160
const max_entries = 2048

// How many sightings ahead the index is fetched from memory.
const fetch_ahead = 6

// A line that was refused. Its number counts from the first line that these answers cover.
pub data Problem { line_number: Size, output_size: Size, invalid: Invalid }

// The reports on some lines.
pub type Answers {
  pub readonly output: Sheet,
  pub readonly problems: List<Problem> = [],
  pub readonly line_count: Size = 0,
  pub readonly has_unmatched: Bool = false,  // Whether some sighting fits no bird.
}

pub fn Answers.new(capacity: Size) -> Answers { Answers { output: Sheet.with_capacity(capacity) } }

// About how many bytes these hold.
pub fn Answers.weight(self) -> Size { @output.size + 128 * @problems.size }

// The lists that are used to make answers.
pub type Desk {
  queries: List<Query> = [],
  probes: List<Probe> = [],
  found: List<Match> = [],
  scratch: Scratch,
}

pub fn Desk.new(resolver: Resolver) -> Desk { Desk { scratch: resolver.new_scratch() } }

// A sighting that's from `start` to `end` of the text, and whose matches stop at `found_end`.
data Query { seen: Pattern, start: Size, end: Size, next_line: Size, found_end: Size = 0 }

// Each query's pattern means what its text says.
spec fn are_read_from(queries: [Query], text: [u8], resolver: Resolver) -> Bool {
  every query in queries {
    query.start <= query.end <= text.size
      and sighting.stand_for([query.seen], text[query.start..query.end], resolver.palette)
  }
}

// Replaces the answers with those for the lines from `start` to `end`. It stops early once they
// weigh `enough`, and returns how far it got. Any text after `end` is only looked at, but
// the last lines are read faster if there's some.
pub fn Answers.answer(
  edit self,
  resolver: Resolver,
  text: [u8],
  start: Size,
  end: Size,
  enough: Size,
  edit desk: Desk,
) -> Size {
  (@output.size, @line_count, @has_unmatched) = (0, 0, false)
  @problems.clear()
  var at = start
  while at < end and @weight() < enough {
    read_queries(resolver, text, at, end, edit desk.queries)
    if desk.queries.is_empty() {
      line = text[at..end][..text[at..end].find_or_end('\n')]
      has_ending = at + line.size < end
      bare = if has_ending { line.strip_suffix("\r") else line } else { line }
      @answer_any_line(resolver, bare, edit desk.scratch)
      at = min(at + line.size + 1, end)
    } else {
      find_entries(resolver, edit desk.queries, edit desk.probes, edit desk.found)
      sort_matches(resolver, edit desk.queries, edit desk.found)
      at = @write_reports(resolver, text, edit desk)
    }
  }

  at
}

fn Answers.answer_any_line(edit self, resolver: Resolver, line: [u8], edit scratch: Scratch) {
  @line_count += 1
  {
    match lines.words_of(line) {
      [] => {}
      [written] => if resolver.resolve(written, edit scratch, edit @output) == 0 {
        @has_unmatched = true
      }
      else => fail Invalid { message: "expected one sighting, with no spaces in it" }
    }
  } catch invalid {
    @problems.push(Problem { line_number: @line_count, output_size: @output.size, invalid })
  }
}

// Reads lines for as long as each is just a sighting that has one pattern.
simd fn read_queries(
  resolver: Resolver,
  text: [u8],
  start: Size,
  end: Size,
  edit queries: List<Query>,
) {
  claim are_read_from(queries, text, resolver)

  queries.clear()
  var at = start
  while at < end and queries.size < max_lines {
    invariant are_read_from(queries, text, resolver)

    (symbols, word_end, next_line) = resolver.speller.read_last_word(text, at) else break
    seen = sighting.pattern_of(symbols) else break
    if next_line > end { break }
    proof sighting.symbols_stand_for(seen, symbols, text[at..word_end], resolver.palette)
    queries.push(Query { seen, start: at, end: word_end, next_line })
    at = next_line
  }
}

// If there are a great many entries, this drops the last queries, which are then read again.
simd fn find_entries(
  resolver: Resolver,
  edit queries: List<Query>,
  edit probes: List<Probe>,
  edit found: List<Match>,
) {
  proved require every query in queries { query.seen.is_valid(resolver.index.color_count) }

  found.clear()
  for at in 0..queries.size {
    invariant every query in queries { query.seen.is_valid(resolver.index.color_count) }

    if queries.get(at + fetch_ahead) is some(later) { resolver.index.prefetch(later.seen) }
    resolver.index.add_entries(queries[at].seen, edit probes, edit found)
    queries[at].found_end = found.size
    if found.size >= max_entries { return queries.truncate(at + 1) }
  }
}

simd fn sort_matches(resolver: Resolver, edit queries: [Query], edit found: List<Match>) {
  var start: Size = 0, kept: Size = 0
  for edit query in queries {
    size = query.found_end - start
    if kept != start { found.copy_items(start, kept, size) }
    count = resolver.index.identify(query.seen, edit found[kept..][..size])
    first = kept
    kept += matches.sort_and_merge(edit found[kept..][..count])

    // Writing fetches each label well ahead, which leaves the first few.
    for at in first..min(kept, report.fetch_ahead) {
      resolver.index.birds.prefetch(matches.bird_of(found[at]))
    }

    (start, query.found_end) = (query.found_end, kept)
  }

  found.truncate(kept)
}

// Returns where the next line starts.
simd fn Answers.write_reports(edit self, resolver: Resolver, text: [u8], edit desk: Desk) -> Size {
  var start: Size = 0, next_line: Size = 0
  for query in desk.queries {
    count = query.found_end - start
    written = text[query.start..query.end]
    resolver.write_report(
      written,
      [query.seen],
      desk.found[start..],
      count,
      edit desk.scratch,
      edit @output,
    )
    @has_unmatched |= count == 0
    (start, next_line) = (query.found_end, query.next_line)
  }

  @line_count += desk.queries.size
  next_line
}
