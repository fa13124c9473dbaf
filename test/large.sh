#!/bin/sh
# Runs the built program, $PROGRAM, on a study of 100,000 birds. It runs in an empty folder.
set -eu

printf 'stock R O Y G B W K P M L S T U V\nbands 3 3\nconfuse R O P\nfade B W\n' > plan
: > birds

# The second run has to keep clear of the first one's codes.
"$PROGRAM" issue plan birds 50000 > printed
"$PROGRAM" issue plan birds 50000 >> printed
cmp printed birds
test "$(wc -l < birds)" -eq 100000
cut -d ' ' -f 1 birds > names

# Damages every bird's code with a sed script. Each sighting has to fit its own bird and no other.
expect_own_bird() {
  cut -d ' ' -f 2 birds | sed "$1" | "$PROGRAM" resolve plan birds > report
  awk '/^  / { print $1 }' report | cmp names -
}

expect_own_bird ''
expect_own_bird 's|^.,||'
expect_own_bird 's|,.\(,.\)$|\1|'
expect_own_bird 's|\(.*\)/\(.*\)|\2/\1|'
expect_own_bird 's|R|P|'
expect_own_bird 's|B|W|'

"$PROGRAM" resolve plan birds '*/*' > report
test "$(head -n 1 report)" = '*/* fits 100,000 birds'

# With no band made out, the birds under white are those with white or blue on the band to check.
"$PROGRAM" resolve plan birds '?,?,?/?,?,?' > report
field=$(awk '$1 == "check" { print 1 + 3 * ($2 == "right") + $4 }' report)
awk -F '[ ,/]' -v field="$field" '$field == "W" || $field == "B" { print $1 }' birds > pale
grep '^    W:' report | cut -c 8- | tr ' ' '\n' | cmp pale -

# Reports that are far larger than a core's share of the output still come out whole and in order.
mixed='*/* R,R,R/* ?,?,?/R,O,Y */* G,*/*,B,* */R,O'
for _ in 1 2 3; do printf '%s\n' "$mixed" | tr ' ' '\n'; done > seen
xargs "$PROGRAM" resolve plan birds < seen | cksum > one_at_a_time
"$PROGRAM" resolve plan birds < seen | cksum | cmp one_at_a_time -

# This rules out all 7.5 million codes.
code=0
"$PROGRAM" issue plan birds 1000000 2> error || code=$?
test "$code" -eq 1
grep -q 'found room for only' error
cmp printed birds

# With every other bird commented out, there's no more room than there was.
sed 'n; s/^/# /' birds > commented
"$PROGRAM" issue plan commented 1000000 2>&1 | cmp error -

# The first, a middle and the last bird are renamed, and a name at the far end counts as taken.
cp birds renamed
for number in 1 50000 100000; do
  "$PROGRAM" rename plan renamed "new-$number" "TX/$number"
done > output
code=0
"$PROGRAM" rename plan renamed new-2 TX/100000 2> error || code=$?
test "$code" -eq 2
sed -E 's:^new-(1|50000|100000) :TX/\1 :' birds | cmp renamed -
grep '^TX/' renamed | cmp output -

# A mistake far down the register stops every command, though it's in a part that another core reads.
expect_refusal() {
  sed "15000$1" birds > spoiled
  cp spoiled before
  for command in 'issue plan spoiled 1' 'rename plan spoiled new-1 A1' 'resolve plan spoiled R/R'; do
    code=0
    "$PROGRAM" $command > output 2> error || code=$?
    test "$code" -eq 2
    test ! -s output
    test "$(cat error)" = "bandcodes: spoiled: line 15000: $2"
  done
  cmp before spoiled
}

expect_refusal 's|/.|/X|' "'X' isn't one of the plan's colors"
expect_refusal 's|^new-15000|new-90|' "there's already a bird named 'new-90'"
