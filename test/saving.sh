#!/bin/sh
# Issues and renames with the built program, $PROGRAM, on real files. It runs in an empty folder.
set -eu

printf 'stock R O Y G B W K P\nbands 2 2\nconfuse R O\nfade B W\n' > plan
echo 'A17 R,O/G,B' > birds

# Eight people issue codes at once.
for person in a b c d e f g h; do
  "$PROGRAM" issue plan birds 20 --prefix "$person" > "$person.out" &
done
wait

test "$(head -n 1 birds)" = 'A17 R,O/G,B'
test "$(cut -d ' ' -f 2 birds | sort -u | wc -l)" -eq 161
sort ./*.out > printed
tail -n +2 birds | sort | diff printed -

# They each rename a bird at once, and all try to give another the same name. Just one of them can.
cut -d ' ' -f 2 birds > codes
for person in a b c d e f g h; do
  "$PROGRAM" rename plan birds "${person}1" "ring/$person" > "$person.own" &
  "$PROGRAM" rename plan birds "${person}2" '#12' > "$person.same" 2> "$person.error" &
done
wait

cut -d ' ' -f 2 birds | cmp codes -
test "$(grep -c '^ring/' birds)" -eq 8
test "$(grep '^ring/' birds | sort)" = "$(sort ./*.own)"
test "$(grep '^#12 ' birds)" = "$(cat ./*.same)"
test "$(cat ./*.error | grep -c "already a bird named '#12'")" -eq 7

# A name that isn't UTF-8 would leave a register that can't be read.
cp birds before
code=0
"$PROGRAM" rename plan birds A17 "$(printf 'A\377')" 2> error || code=$?
test "$code" -eq 2
cmp before birds

# A warning that can't be written changes nothing.
printf 'stock B\nother W\nbands 1 1\nfade B W\n' > blue
: > fresh
"$PROGRAM" issue blue fresh 1 > output 2> /dev/full
test "$(cat output fresh)" = "$(printf 'new-1 B/B\nnew-1 B/B')"
