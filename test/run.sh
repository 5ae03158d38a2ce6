#!/usr/bin/env bash
# Runs the built program, $PROGRAM, in a pipeline.
set -eu

# Adds each of the usual options that isn't given.
tighten() {
  local option
  for option in '--running-time 10' '--slot 8' '--fps 25' '--cues cues.txt' '--cuts cuts.csv'; do
    [[ " $* " == *" ${option% *} "* ]] || set -- "$@" $option
  done
  "$PROGRAM" "$@"
}

echo '0:00 0:04 silence' > cues.txt
head -c 1920000 /dev/zero > in.raw

cat in.raw | tighten > out.raw
test "$(wc -c < out.raw)" -eq 1536000
grep -qx '1,00:00:06:00,00:00:08:00,00:00:06:00,150,50,288000,96000' cuts.csv

expect_exit() {
  expected=$1
  shift
  code=0
  "$@" || code=$?
  test "$code" -eq "$expected" || { echo "$*: exited with $code, not $expected" >&2; exit 1; }
}

# The shell's redirections can't make an output replace the recording, or mix the two outputs.
expect_exit 2 tighten --out in.raw < in.raw
expect_exit 2 tighten --cuts in.raw < in.raw > out.raw
expect_exit 2 tighten in.raw > cuts.csv
expect_exit 2 tighten in.raw --cuts /dev/stdout > out.raw
test "$(wc -c < in.raw)" -eq 1920000

# Nor can a link to a file that isn't there yet.
ln -s new.raw link.csv
expect_exit 2 tighten in.raw --out new.raw --cuts link.csv

expect_exit 0 tighten in.raw --cues /dev/null --cuts /dev/null --out /dev/null
expect_exit 0 tighten in.raw --cues /dev/null > /dev/null
tighten in.raw --cuts /dev/stdout --out /dev/null | grep -q ',96000$'

# Only a regular file that's named is refused for its length. The same audio as a stream is written.
expect_exit 2 tighten in.raw --running-time 9 --out out.raw
expect_exit 4 tighten --running-time 9 --out out.raw < in.raw
expect_exit 4 tighten <(cat in.raw) --running-time 9 --out out.raw

# Any of the four files may be a pipe.
tighten <(cat in.raw) --cues <(cat cues.txt) --cuts >(cat > /dev/null) --out >(wc -c) |
  grep -q 1536000

# The summary can't be sent along with the audio.
code=0
tighten in.raw > out.raw 2>&1 || code=$?
test "$code" -eq 2

# Nor can the edit share a standard stream with the summary or another output.
tighten in.raw --out out.raw --edl - | grep -q '^002 .* 00:00:08:00$'
expect_exit 2 tighten in.raw --edl - > out.raw
expect_exit 2 tighten in.raw --out out.raw --cuts /dev/stdout --edl - > edit.edl
expect_exit 2 tighten in.raw --out out.raw --edl - > edit.edl 2>&1
expect_exit 2 tighten in.raw --out out.raw --edl - > >(cat > /dev/null) 2>&1
expect_exit 2 tighten in.raw --out out.raw --edl /dev/stderr 2> log
expect_exit 2 tighten in.raw --out out.raw --edl log 2> log
expect_exit 0 tighten in.raw --out /dev/null --edl /dev/null 2> /dev/null

# An edit that can't be written exits with 3, even at a closed pipe, and the audio is still saved.
exec 4> >(true)
wait $!
for name in - /dev/stdout /dev/fd/1; do
  rm out.raw
  expect_exit 3 tighten --out out.raw --edl $name < in.raw >&4
  test "$(wc -c < out.raw)" -eq 1536000
done
