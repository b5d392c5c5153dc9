#!/bin/sh
# Kills the built program partway through a long clip, and has it finish a card of many files.
set -eu

export CARDCLEAR_PROJECT=film
drives='-d x -d y --trust-register'
mkdir -p card/FRAMES x y
head -c 700M /dev/urandom > card/C0001.MP4
for frame in $(seq 1000 1999); do echo "$frame" > "card/FRAMES/$frame.DNG"; done

"$PROGRAM" register X --disk lacie -d x > out
"$PROGRAM" register Y --disk seagate -d y > out
"$PROGRAM" scan A001 card > out

"$PROGRAM" copy card $drives > out &
copying=$!
timeout 120 sh -c 'until test -e x/cardclear/partial/*.flushed; do sleep 0.01; done'
kill -9 "$copying"
wait "$copying" || true

"$PROGRAM" copy card $drives > out
grep -q 'resume A001:C0001.MP4' out
grep -q 'CLEARED' out
for volume in x y; do
  diff -r card "$volume"/cardclear/cards/A001-*
  test -z "$(ls "$volume/cardclear/partial")"
done
