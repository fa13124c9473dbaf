#!/bin/sh
# Times each part of the load that make_load.py wrote: time.sh PROGRAM FOLDER
set -u
program=$(realpath "$1")
cd "$2" || exit

run() {
  /usr/bin/time -q -f "%e s  %M KB  $*" "$program" "$@" > "out.$1"
}

cp older growing
run issue plan growing 90000
run issue plan growing 500
run issue plan growing 1000000
run resolve plan birds < seen
