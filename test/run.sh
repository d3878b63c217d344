#!/bin/sh
# Tests the built program, $PROGRAM, on what a simulated disk doesn't show. It runs in an empty folder.
set -eu

expect_exit() {
  expected_code=$1
  shift
  code=0
  "$PROGRAM" "$@" > stdout 2> stderr || code=$?
  if [ "$code" != "$expected_code" ]; then
    echo "$*: expected exit code $expected_code, but got $code: $(cat stderr)"
    exit 1
  fi
}

expect_text() {
  grep -qF -- "$2" "$1" || { echo "expected '$2' in $1, but got: $(cat "$1")"; exit 1; }
}

mkdir takes
seq 100000 199999 > chapter.raw  # Any bytes are samples. These fill several copy buffers.
head -c 5000 /dev/zero > room.raw
echo start,end,retake > marks.csv
options='--retakes takes --room room.raw --rate 44100'

expect_exit 0 chapter.raw marks.csv $options -o out.raw
cmp chapter.raw out.raw

ln -s chapter.raw link.raw
expect_exit 2 chapter.raw marks.csv $options -o link.raw
expect_text stderr 'one of the inputs'

# An output keeps its mode, a link to it stays a link, and /dev/null takes anything.
chmod 640 out.raw
expect_exit 0 chapter.raw marks.csv $options -o out.raw
[ -n "$(find out.raw -perm 640)" ]
ln -s linked.raw shortcut.raw
expect_exit 0 chapter.raw marks.csv $options -o shortcut.raw
[ -L shortcut.raw ]
cmp chapter.raw linked.raw
expect_exit 0 chapter.raw marks.csv $options -o /dev/null
[ -c /dev/null ]
expect_exit 2 chapter.raw marks.csv $options -o nowhere/out.raw
expect_exit 2 chapter.raw marks.csv $options -o takes
expect_exit 2 chapter.raw marks.csv $options -o new/

# A pipe has no size, and mustn't pass for an empty chapter.
mkfifo pipe.raw
expect_exit 2 pipe.raw marks.csv $options -o out.raw
cmp chapter.raw out.raw

expect_exit 0 --help
expect_text stdout usage
