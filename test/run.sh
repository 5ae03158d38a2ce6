#!/bin/sh
# Runs the built program, $PROGRAM, in a pipeline.
set -eu

tighten() {
  "$PROGRAM" --running-time 10 --slot 8 --fps 25 --cues cues.txt --cuts cuts.csv "$@"
}

echo '0:00 0:04 silence' > cues.txt
head -c 1920000 /dev/zero > in.raw

cat in.raw | tighten > out.raw
test "$(wc -c < out.raw)" -eq 1536000
grep -qx '1,00:00:06:00,00:00:08:00,00:00:06:00,150,50,288000,96000' cuts.csv
