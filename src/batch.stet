// Answers many lines of sightings, a stage at a time.
//
// Each stage has the memory fetched that the next will need, so that little time is spent waiting.
import ./index { Probe }
import ./lines { Invalid }
import ./matches { Match }
import ./report { Resolver, Scratch }
import ./sheet { Sheet }
import ./sighting { Pattern }

const max_lines = 160
const max_entries = 2048

// How many sightings ahead the index is fetched from memory.
const fetch_ahead = 6

// A line that was refused. Its number counts from the first line that these answers cover.
pub data Problem { line_number: Size, output_size: Size, invalid: Invalid }

// The reports on some lines.
pub type Answers {
  pub readonly output: Sheet,
  pub readonly problems: List<Problem> = [],
  pub readonly line_count: Size = 0,
  pub readonly has_unmatched: Bool = false,  // Whether some sighting fits no bird.
}

pub fn Answers.new(capacity: Size) -> Answers { Answers { output: Sheet.with_capacity(capacity) } }

// About how many bytes these hold.
pub fn Answers.weight(self) -> Size { @output.size + 128 * @problems.size }

// The lists that are used to make answers.
pub type Desk {
  queries: List<Query> = [],
  probes: List<Probe> = [],
  found: List<Match> = [],
  scratch: Scratch,
}

pub fn Desk.new(resolver: Resolver) -> Desk { Desk { scratch: resolver.new_scratch() } }

// A sighting that's from `start` to `end` of the text, and whose matches stop at `found_end`.
data Query { seen: Pattern, start: Size, end: Size, next_line: Size, found_end: Size = 0 }

// Each query's pattern means what its text says.
spec fn are_read_from(queries: [Query], text: [u8], resolver: Resolver) -> Bool {
  every query in queries {
    query.start <= query.end <= text.size
      and sighting.stand_for([query.seen], text[query.start..query.end], resolver.palette)
  }
}

// Each query's part of the list begins where the one before it ends.
spec fn start_of(queries: [Query], at: Int) -> Int {
  if 0 < at <= queries.size { queries[at - 1].found_end } else { 0 }
}

// The first `count` queries have parts of the list, which are their entries.
spec fn have_entries(queries: [Query], count: Int, found: [Match], resolver: Resolver) -> Bool {
  every at in 0..min(count, queries.size) {
    start_of(queries, at) <= queries[at].found_end <= found.size
      and resolver.index.are_entries_for(
        found[start_of(queries, at)..queries[at].found_end],
        queries[at].seen,
      )
  }
}

// The same, for their answers.
spec fn have_answers(queries: [Query], count: Int, found: [Match], resolver: Resolver) -> Bool {
  every at in 0..min(count, queries.size) {
    start_of(queries, at) <= queries[at].found_end <= found.size
      and resolver.index.is_answer(found[start_of(queries, at)..queries[at].found_end], [
        queries[at].seen,
      ])
  }
}

// The queries are the first of the others, apart from where their matches end.
spec fn ask_the_same(queries: [Query], others: [Query]) -> Bool {
  queries.size <= others.size
    and every at, query in queries { query == Query { ..others[at], found_end: query.found_end } }
}

// Replaces the answers with those for the lines from `start` to `end`. It stops early once they
// weigh `enough`, and returns how far it got. Any text after `end` is only looked at, but
// the last lines are read faster if there's some.
pub fn Answers.refill(
  edit self,
  resolver: Resolver,
  text: [u8],
  start: Size,
  end: Size,
  enough: Size,
  edit desk: Desk,
) -> Size {
  (@output.size, @line_count, @has_unmatched) = (0, 0, false)
  @problems.clear()
  var at = start
  while at < end and @weight() < enough {
    read_queries(resolver, text, at, end, edit desk.queries)
    if desk.queries.is_empty() {
      line = text[at..end][..text[at..end].find_or_end('\n')]
      has_ending = at + line.size < end
      bare = if has_ending { line.strip_suffix("\r") else line } else { line }
      @add_any_line(resolver, bare, edit desk.scratch)
      at = min(at + line.size + 1, end)
    } else {
      find_entries(resolver, edit desk.queries, edit desk.probes, edit desk.found)
      sort_matches(resolver, edit desk.queries, edit desk.found)
      at = @write_reports(resolver, text, edit desk)
    }
  }

  at
}

fn Answers.add_any_line(edit self, resolver: Resolver, line: [u8], edit scratch: Scratch) {
  @line_count += 1
  {
    match lines.words_of(line) {
      [] => {}
      [written] => if resolver.resolve(written, edit scratch, edit @output) == 0 {
        @has_unmatched = true
      }
      else => fail Invalid { message: "expected one sighting, with no spaces in it" }
    }
  } catch invalid {
    @problems.push(Problem { line_number: @line_count, output_size: @output.size, invalid })
  }
}

// Reads lines for as long as each is just a sighting that has one pattern.
simd fn read_queries(
  resolver: Resolver,
  text: [u8],
  start: Size,
  end: Size,
  edit queries: List<Query>,
) {
  claim are_read_from(queries, text, resolver)

  queries.clear()
  var at = start
  while at < end and queries.size < max_lines {
    (symbols, word_end, next_line) = resolver.speller.read_last_word(text, at) else break
    seen = sighting.pattern_of(symbols) else break
    if next_line > end { break }
    proof sighting.symbols_stand_for(seen, symbols, text[at..word_end], resolver.palette)
    queries.push(Query { seen, start: at, end: word_end, next_line })
    at = next_line
  }
}

// If there are a great many entries, this drops the last queries, which are then read again.
simd fn find_entries(
  resolver: Resolver,
  edit queries: List<Query>,
  edit probes: List<Probe>,
  edit found: List<Match>,
) {
  proved require every query in queries { query.seen.is_valid(resolver.index.color_count) }
  claim ask_the_same(queries, old queries) and have_entries(queries, queries.size, found, resolver)

  found.clear()
  for at in 0..queries.size {
    invariant have_entries(queries, at, found, resolver) and found.size == start_of(queries, at)

    if queries.get(at + fetch_ahead) is some(later) { resolver.index.prefetch(later.seen) }
    spec before = found
    resolver.index.add_entries(queries[at].seen, edit probes, edit found)
    queries[at].found_end = found.size

    prove found[start_of(queries, at)..queries[at].found_end] == found[before.size..]
    if found.size >= max_entries { return queries.truncate(at + 1) }
  }
}

simd fn sort_matches(resolver: Resolver, edit queries: [Query], edit found: List<Match>) {
  proved require have_entries(queries, queries.size, found, resolver)
  claim ask_the_same(queries, old queries) and have_answers(queries, queries.size, found, resolver)

  var start: Size = 0, kept: Size = 0
  for at in 0..queries.size {
    invariant kept == start_of(queries, at) <= start == start_of(old queries, at)
    invariant start <= found.size == old found.size and found[start..] == (old found)[start..]

    // The answers are packed at the front, and never reach the entries that are still to come.
    invariant have_answers(queries, at, found[..kept], resolver)

    (first, end) = (kept, queries[at].found_end)
    kept += settle(resolver, queries[at].seen, start, end, first, edit found)

    // Writing fetches each label well ahead, which leaves the first few.
    for place in first..min(kept, report.fetch_ahead) {
      resolver.index.birds.prefetch(matches.bird_of(found[place]))
    }

    (start, queries[at].found_end) = (end, kept)
  }

  found.truncate(kept)
}

// Turns the entries from `start` to `end` into an answer that begins at `first`, and returns its
// size.
inline fn settle(
  resolver: Resolver,
  seen: Pattern,
  start: Size,
  end: Size,
  first: Size,
  edit found: [Match],
) -> Size {
  proved require first <= start <= end <= found.size
    and resolver.index.are_entries_for(found[start..end], seen)
  claim first + result <= end and resolver.index.is_answer(found[first..first + result], [seen])
  claim found[..first] == (old found)[..first] and found[end..] == (old found)[end..]

  size = end - start
  if first != start { found.copy_items(start, first, size) }
  count = resolver.index.identify(seen, edit found[first..first + size])
  resolver.index.put_in_order(edit found[first..first + count], proof_only([seen]))
}

// Returns where the next line starts.
simd fn Answers.write_reports(edit self, resolver: Resolver, text: [u8], edit desk: Desk) -> Size {
  proved require are_read_from(desk.queries, text, resolver)
  proved require have_answers(desk.queries, desk.queries.size, desk.found, resolver)
  claim @line_count == old @line_count + desk.queries.size

  var start: Size = 0, next_line: Size = 0
  for at, query in desk.queries {
    invariant start == start_of(desk.queries, at)

    count = query.found_end - start
    written = text[query.start..query.end]
    proof report.answer_is_right(
      resolver,
      desk.found[start..query.found_end],
      [query.seen],
      written,
    )
    resolver.write_report(
      written,
      [query.seen],
      desk.found[start..],
      count,
      edit desk.scratch,
      edit @output,
    )
    @has_unmatched |= count == 0
    (start, next_line) = (query.found_end, query.next_line)
  }

  @line_count += desk.queries.size
  next_line
}
