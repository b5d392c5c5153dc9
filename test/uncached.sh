#!/bin/sh
# Counts the bytes that the built program reads from the disk, while all of its files are in memory.
set -eu

case "$(stat -f -c %T .)" in
  ext* | xfs) ;;
  *) echo "this folder's file system may not count its reads" > "$SKIP_FILE"; exit 0 ;;
esac

export CARDCLEAR_PROJECT=film
drives='-d x -d y --trust-register'
clip_bytes=50000000
program=$PROGRAM

# A shell's count includes those of the children that have ended.
bytes_read() { sed -n 's/^read_bytes: //p' "/proc/$$/io"; }

# Runs a command that has to clear the card, by reading it and both of its copies from the disk.
expect_cleared_from_disk() {
  before=$(bytes_read)
  "$program" "$1" card $drives > out 2> err
  count=$(($(bytes_read) - before))
  grep -q CLEARED out
  diff /dev/null err
  if [ "$count" -lt $((3 * clip_bytes)) ]; then
    echo "$1 cleared the card after reading only $count bytes from the disk ($2)"
    exit 1
  fi
}

mkdir card x y
head -c "$clip_bytes" /dev/urandom > card/C0001.MP4
"$PROGRAM" register X --disk lacie -d x > out
"$PROGRAM" register Y --disk seagate -d y > out
"$PROGRAM" scan A001 card > out

expect_cleared_from_disk copy 'new copies'
expect_cleared_from_disk verdict 'just after a copy'
expect_cleared_from_disk copy 'just after a verdict'

for command in verdict copy; do
  rm -r x/* y/*
  for volume in x y; do cp card/C0001.MP4 "$volume/mine.mp4"; done
  expect_cleared_from_disk "$command" 'copies by hand that are still being written'
done

# Runs the program while the clips are mapped into memory, where they can't be evicted. It adopts
# the C code's process, so that its reads are counted too.
beside_a_player() {
  python3 - "$PROGRAM" "$@" <<'END'
import ctypes, mmap, os, subprocess, sys
PR_SET_CHILD_SUBREAPER = 36
ctypes.CDLL(None).prctl(PR_SET_CHILD_SUBREAPER, 1, 0, 0, 0)
flags = mmap.MAP_SHARED | mmap.MAP_POPULATE
clips = [
    mmap.mmap(os.open(path, os.O_RDONLY), 0, flags, mmap.PROT_READ)
    for path in ["card/C0001.MP4", "x/mine.mp4", "y/mine.mp4"]
]
subprocess.run(sys.argv[1:], check=True)
try:
    while True:
        os.wait()
except ChildProcessError:
    pass
END
}

program=beside_a_player
expect_cleared_from_disk verdict 'while a player has them open'
