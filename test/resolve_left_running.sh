#!/bin/sh
# Changes real files under a `resolve` of $PROGRAM that's left running. It runs in an empty folder.
set -eu

start() {
  rm -f typed answers
  mkfifo typed answers
  timeout 60 "$PROGRAM" resolve "$1" "$2" < typed > answers 2> error &
  resolver=$!
  exec 3> typed 4< answers
}

expect_bird() {
  echo 'R,O/G,B' >&3
  read -r first <&4
  read -r second <&4
  test "$first: $second" = "R,O/G,B fits 1 bird: $1"
}

expect_end() {
  exec 3>&-
  code=0
  wait "$resolver" || code=$?
  test "$code" -eq "$1"
  test "$(cat <&4)$(cat error)" = "$2"
}

# Each sighting is answered before the next is typed.
printf 'stock R O Y G B W K P\nbands 2 2\nconfuse R O\nfade B W\n' > plan
echo 'A17 R,O/G,B' > birds
"$PROGRAM" issue plan birds 160 > output 2> error
start plan birds
for _ in 1 2 3; do expect_bird 'A17  R,O/G,B  as banded'; done
expect_end 0 ''

# This run follows a register through a link, while it's changed in several ways.
printf 'stock R O G B W\nbands 2 2\n' > plan
echo 'A10 R,O/G,B' > birds
ln -s birds link
start plan link
expect_bird 'A10  R,O/G,B  as banded'

# Two renames in a row can leave the file's size and its inode as they were.
for number in $(seq 11 40); do
  "$PROGRAM" rename plan birds "A$((number - 1))" TMP > output
  "$PROGRAM" rename plan birds TMP "A$number" > output
  expect_bird "A$number  R,O/G,B  as banded"
done

# Edits in place can come within a tick of the disk's clock.
for number in $(seq 100 300); do
  echo "$number R,O/G,B" > birds
  expect_bird "$number  R,O/G,B  as banded"
done

# A copy can keep the size and the time of a file that's long been left alone.
sleep 0.1
expect_bird '300  R,O/G,B  as banded'
echo 'C01 R,O/G,B' > other
touch -r birds other
cp -p other birds
expect_bird 'C01  R,O/G,B  as banded'

echo 'D01 R,O/G,B' > other
ln -sf other link
expect_bird 'D01  R,O/G,B  as banded'

rm other
echo 'R,O/G,B' >&3
expect_end 2 'bandcodes: link: no such file or folder'

# A pipe is read once, and what it gave is still used when the other file changes.
mkfifo pipe
timeout 60 cp birds pipe &
start plan pipe
expect_bird 'C01  R,O/G,B  as banded'
printf 'stock W B G O R\nbands 2 2\nconfuse R O\n' > plan
expect_bird 'C01  R,O/G,B  as banded'
expect_end 0 ''

timeout 60 cp plan pipe &
start pipe birds
expect_bird 'C01  R,O/G,B  as banded'
rm pipe
echo 'E01 O,O/G,B' > birds
expect_bird 'E01  O,O/G,B  if left band 1 (O) was read as R'
expect_end 0 ''
