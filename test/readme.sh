#!/bin/sh
# Runs README.md's examples with the built program, $PROGRAM. It runs in an empty folder.
set -eu

readme=$(dirname "$0")/../README.md
bandcodes() { "$PROGRAM" "$@"; }

# An sh block is all commands. In a console block they follow a $, and the rest is their output.
awk '
  /^```/ { block = substr($0, 4); next }
  block == "sh" || (block == "console" && sub(/^\$ /, "")) { print > "commands"; next }
  block == "console" { print > "expected" }
' "$readme"

mkdir empty
(cd empty && . ../commands) > printed 2>&1
diff expected printed
