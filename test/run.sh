#!/bin/sh
# Tests the output and exit codes of the built program, $PROGRAM. It runs in an empty folder.
set -eu

# Runs a command, saves what it prints in the files out and err, and checks its exit code.
expect_exit() {
  expected_code=$1
  shift
  code=0
  "$@" > out 2> err || code=$?
  if [ "$code" != "$expected_code" ]; then
    echo "$*: expected exit code $expected_code, but got $code: $(cat err)"
    exit 1
  fi
}

expect_text() {
  grep -qF -- "$2" "$1" || { echo "expected '$2' in $1, but got: $(cat "$1")"; exit 1; }
}

describe() {
  find "$@" -printf '%p %s %m %T@ %C@\n' | sort
}

export CARDCLEAR_PROJECT=film
drives='-d x -d y --trust-register'
mkdir -p a/CLIP b/CLIP x y
echo 'market scene' > a/CLIP/C0001.MP4
echo 'wedding begins' > a/CLIP/C0002.MP4
echo 'wedding ends' > b/CLIP/C0001.MP4
echo 'not UTF-8' > "$(printf 'b/\377.XML')"
: > b/.empty
describe a b > cards_before

expect_exit 0 "$PROGRAM" register X --disk lacie -d x
expect_exit 0 "$PROGRAM" register Y --disk seagate -d y
expect_exit 0 "$PROGRAM" scan A001 a
expect_text film/cards.json "$(sha256sum a/CLIP/C0001.MP4 | cut -c1-64)"
expect_exit 0 "$PROGRAM" scan A002 b
expect_exit 0 "$PROGRAM" join A001:C0002.MP4 A002:C0001.MP4

describe x y film > before_plan
expect_exit 0 "$PROGRAM" plan a b $drives
describe x y film | diff before_plan -

expect_exit 1 "$PROGRAM" verdict a $drives
expect_text out 'CLIP/C0002.MP4: no verified copy'
expect_exit 2 "$PROGRAM" copy a b -d x -d y
expect_text err 'same file system'

expect_exit 0 "$PROGRAM" copy a b $drives
cat a/CLIP/C0002.MP4 b/CLIP/C0001.MP4 > wedding
for volume in x y; do
  cat "$volume"/cardclear/takes/*/* | cmp wedding -
done

expect_exit 3 "$PROGRAM" verdict $drives
describe a b | diff cards_before -

mkdir -p c/DCIM c/PRIVATE
echo 'okada ride' > c/DCIM/C1.MP4
echo 'palace scene' > c/PRIVATE/C2.MP4
ln -s c/DCIM shortcut
for part in c/DCIM shortcut; do
  expect_exit 2 "$PROGRAM" scan C "$part"
  expect_text err 'part of a card'
  expect_exit 2 "$PROGRAM" copy "$part" $drives
  expect_text err 'part of a card'
done

mkdir d
echo 'lagoon' > d/A001_01071200_C001.braw
describe c d > more_cards_before
for folder in c/DCIM shortcut d; do
  expect_exit 2 "$PROGRAM" register Z --disk toshiba -d "$folder"
  expect_exit 2 env CARDCLEAR_PROJECT="$folder/film" "$PROGRAM" register X --disk lacie -d x
done
describe c d | diff more_cards_before -

expect_exit 2 "$PROGRAM" scan A003 missing
expect_text err 'no such file or folder'

expect_exit 0 "$PROGRAM" --help
expect_text out usage
