#!/bin/sh
# Has the built program use drives whose files it can't evict from memory.
set -eu

export CARDCLEAR_PROJECT=film

# Both commands have to clear the card, and warn just once.
expect_warning() {
  for command in copy verdict; do
    "$PROGRAM" "$command" card "$@" --trust-register > out 2> err
    grep -q CLEARED out
    grep -q 'plug them in again and run verdict' err
    test "$(wc -l < err)" -eq 1
  done
}

mkdir card x home
echo 'market scene' > card/C0001.MP4
echo 'wedding' > card/C0002.MP4
"$PROGRAM" scan A001 card > out
"$PROGRAM" register X --disk lacie -d x > out

"$PROGRAM" register Home --disk laptop -d home > out
(export HOME="$PWD/home"; expect_warning -d x -d home)

if [ "$(stat -f -c %T /dev/shm)" = tmpfs ]; then
  in_memory=$(mktemp -d -p /dev/shm)
  trap 'rm -r "$in_memory"' EXIT
  "$PROGRAM" register Memory --disk memory -d "$in_memory" > out
  expect_warning -d x -d "$in_memory"
fi
