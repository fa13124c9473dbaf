// Lemmas about matches.
part of matches

pub spec fn gives_the_same(a: [Match], b: [Match]) -> Bool {
  every number: Int {
    every reason in 0..reason_count { gives(a, number, reason) == gives(b, number, reason) }
  }
}

pub proof fn gives_joins(a: [Match], b: [Match]) {
  claim every number: Int {
    every reason in 0..reason_count {
      gives(a + b, number, reason) == (gives(a, number, reason) or gives(b, number, reason))
    }
  }
}

pub proof fn reasons_are_in_fit(found: Match) {
  claim every reason in 0..18 {
    has_reason(found, reason) == has_reason(fit_of(found), reason)
  } by bits

  claim (fit_of(found) != 0) == any reason in 0..18 { has_reason(found, reason) } by bits
}

spec fn is_merged(merged: [Match], sorted: [Match]) -> Bool {
  merged.size > 0
    and sorted.size > 0
    and number_in(merged[merged.size - 1]) == number_in(sorted[sorted.size - 1])
    and is_in_order(merged)
    and gives_the_same(merged, sorted)
    and (not all_have_reasons(sorted) or all_have_reasons(merged))
}

proof fn merge_starts(sorted: [Match]) {
  require sorted.size > 0
  claim is_merged([sorted[0]], sorted[..1])

  prove sorted[..1] == [sorted[0]]
}

proof fn merge_goes_on(done: [Match], last: Match, sorted: [Match], at: Int) {
  require 0 < at < sorted.size, sorted[at - 1] <= sorted[at], is_merged(done + [last], sorted[..at])
  claim if number_in(sorted[at]) != number_in(last) {
    is_merged(done + [last] + [sorted[at]], sorted[..at + 1])
  } else {
    is_merged(done + [sorted[at] | last], sorted[..at + 1])
  }

  spec found = sorted[at]
  prove sorted[..at + 1] == sorted[..at] + [found]
  gives_joins(sorted[..at], [found])
  if number_in(found) != number_in(last) {
    gives_joins(done + [last], [found])
  } else {
    gives_joins(done, [last])
    gives_joins(done, [found | last])
    prove number_in(found | last) == number_in(last)
      and (fit_of(last) == 0 or fit_of(found | last) != 0) by bits
    prove every reason in 0..18 {
      has_reason(found | last, reason) == (has_reason(found, reason) or has_reason(last, reason))
    } by bits

    prove every number: Int {
      every reason in 0..reason_count {
        gives([found | last], number, reason)
          == (gives([found], number, reason) or gives([last], number, reason))
      }
    }
  }
}
