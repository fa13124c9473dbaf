#!/bin/sh
# Runs the built program, $PROGRAM, out of codes under large schemes. It runs in an empty folder.
set -eu

expect_refusal() {
  code=0
  timeout 20 "$PROGRAM" issue plan birds "$1" 2> error || code=$?
  test "$code" -eq 1
}

# Issues every code that there's room for, which has to be at least $1, and lists them in `codes`.
issue_all() {
  expect_refusal 1000000000
  room=$(sed 's/.*room for only \([0-9]*\) .*/\1/' error)
  test "$room" -ge "$1"
  "$PROGRAM" issue plan birds "$room" | cut -d ' ' -f 2 > codes
  test "$(wc -l < codes)" -eq "$room"
  expect_refusal 1
}

expect_all() { test "$(grep -cv "$1" codes)" -eq 0; }
expect_none() { test "$(grep -c "$1" codes)" -eq 0; }

# Damages every bird's code with a sed script. Each sighting has to fit its own bird and no other.
expect_own_bird() {
  cut -d ' ' -f 1 birds > names
  cut -d ' ' -f 2 birds | sed "$1" | "$PROGRAM" resolve plan birds > report
  awk '/^  / { print $1 }' report | cmp names -
}

printf 'stock R O Y G B W K P N L S T U V\nmetal M\nbands 3 3\nfade B W\nonce B\n' > plan
: > birds
issue_all 50000
expect_all '^.,.,./.,.,.$'
expect_all '^[^M]*M[^M]*$'
expect_none 'B.*B'
expect_own_bird 's|M,||; s|,M||'
expect_own_bird 's|B|W|'

# The second year's birds have to stay apart from the first's, even without their year bands.
: > birds
for year in Y Z; do
  printf 'stock a b c d e f g h i j k l m n o p q r s t\nother Y Z\nmetal M\nbands 4 4\n' > plan
  echo "pattern $year,a,?,?/b,*,c,M" >> plan
  issue_all 200  # With two open bands side by side, no order could fit more than 210.
  expect_all "^$year,a,[a-t],[a-t]/b,[a-t],c,M\$"
done
expect_own_bird 's|^.,||'
