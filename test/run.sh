#!/bin/sh
# Tries the built program, $PROGRAM, on real files. It runs in an empty folder.
set -eu

printf 'stock R O Y G B W K P\nbands 2 2\nconfuse R O\nfade B W\n' > plan
echo 'A17 R,O/G,B' > birds

# Eight people issue codes at once.
for person in a b c d e f g h; do
  "$PROGRAM" issue plan birds 20 --prefix "$person" > "$person.out" &
done
wait

test "$(head -n 1 birds)" = 'A17 R,O/G,B'
test "$(cut -d ' ' -f 2 birds | sort -u | wc -l)" -eq 161
sort ./*.out > printed
tail -n +2 birds | sort | diff printed -

# Each sighting is answered before the next is typed.
mkfifo typed answers
timeout 60 "$PROGRAM" resolve plan birds < typed > answers &
exec 3> typed 4< answers
for _ in 1 2 3; do
  echo 'R,O/G,B' >&3
  read -r first <&4
  read -r second <&4
  test "$first: $second" = 'R,O/G,B fits 1 bird: A17  R,O/G,B  as banded'
done
exec 3>&-
wait $!
