# tighten

A church's Sunday recording usually runs a little longer than its television slot. `tighten` is a
command that makes it fit by shortening the pauses in its audio. It leaves alone the prayers, hymns
and intentional silences that you mark on a cue sheet. It writes the shorter audio, and a list of
the matching cuts for whoever edits the picture.

## Try it

Run this from the project's top. It builds the program and makes a 19-second recording, which is
four bursts of noise with three silent pauses between them. Then it marks the last pause as part of
a prayer, and fits the recording into 17 seconds. (The noise is at full volume, so don't play it.)

```sh
stet build -o tmp/tighten

second=192000  # These are the bytes in a second of 48 kHz, 16-bit stereo.
for pause in 2 3 2 0; do
  dd if=/dev/urandom bs=$second count=3
  [ $pause = 0 ] || dd if=/dev/zero bs=$second count=$pause
done > tmp/demo.raw 2> /dev/null
echo '0:13 0:17 prayer' > tmp/cues.txt

tmp/tighten tmp/demo.raw --running-time 19 --slot 17 --fps 25 \
  --cues tmp/cues.txt --cuts tmp/cuts.csv --out tmp/short.raw
cat tmp/cuts.csv
```

It prints a summary, on standard error, and then the cut list. The longer pause gives more, and the
one in the prayer gives nothing.

```text
Recording  0:00:19.000
Saved      0:00:02.000  (50 frames in 2 cuts)
Result     0:00:17.000
Slot       0:00:17.000
The result fits the slot.
cut,in,out,join,first_frame,frames,first_sample,samples
1,00:00:03:16,00:00:04:09,00:00:03:16,91,18,174720,34560
2,00:00:08:21,00:00:10:03,00:00:08:03,221,32,424320,61440
```

## Tightening a service

Export the audio as raw samples with no header. It's taken to be 48 kHz, stereo and 16 bits, unless
`--rate`, `--channels` or `--format` says otherwise.

Write a cue sheet, cues.txt, with a line for each passage to protect. Times count from the start of
the recording, and the kind is `prayer`, `hymn`, `music` or `silence`. Write 12:30, or 0:12.30 if
you mean seconds, since 12.30 is refused. The sheet is required, but it may be empty.

    # start  end      kind     title, if you like
    0:00     4:00     hymn     Be Thou My Vision
    10:00    14:42.5  prayer
    14:40    16:00    silence  Remembrance
    55:00    1:01:00  music

Then give the recording's length, the slot and the video's frame rate. This fits 61 minutes into
58:30:

    tmp/tighten service.raw --running-time 1:01:00 --slot 58:30 --fps 29.97 \
      --cues cues.txt --cuts cuts.csv --out broadcast.raw

A pause is sound that's no more than `--margin` (6 dB) above the room's background noise. Each
channel has a room of its own, so hum on one doesn't hide a voice on another. No pause is cut below
`--min-pause` (0.5 seconds). If the summary says "Couldn't save", try a lower minimum or a slightly
higher margin. If a voice is barely louder than the room, lower the margin. Read the
[limits](#limits) before you broadcast a result.

`--help` lists every option. An option that's given twice is refused, so put all the cues on one
sheet.

| Exit code | Meaning |
|-|-|
| 0 | The result fits the slot. |
| 1 | The outputs were written, but the result is still too long. |
| 2 | An option, the cue sheet or the audio couldn't be used. The named outputs are as they were. |
| 3 | An output couldn't be written. |
| 4 | The outputs were written, but a stream ended in a read error or was a second or more short or long, or the audio ended inside a sample. |

### The cut list

Remove the picture's frames from `in` up to, but not including, `out`. Those are in the original
recording, so work from the last cut back. `join` is where the cut falls in the result. Without
`--start-timecode`, everything counts from zero, and at 29.97 and 59.94 the timecode is drop-frame.

### The picture's edit

This gives the editor just a few cuts, in a list that imports and has the camera's timecodes:

    tmp/tighten service.raw --running-time 1:01:00 --slot 1:00:50 --fps 29.97 \
      --cues cues.txt --cuts cuts.csv --out broadcast.raw \
      --max-cuts 4 --edl picture.edl --start-timecode '10:00:00;00'

Quote the semicolon, or the shell ends the command there. Each of the three options works alone too.

`--max-cuts N` lets only the N pauses that can spare the most be cut, and the earlier of equal ones.
They share the excess in proportion. The limit outranks the slot, so if it's too low, the summary
says how much couldn't be saved. If a higher one would fit, it names the least, as in
`It would fit with --max-cuts 7.`

`--edl PATH` also writes the edit as CMX 3600, for an editing program to import. `-` is standard
output, so long as the audio goes elsewhere. It may share a terminal with the summary, but not a
file or a pipe.

    TITLE: TIGHTEN
    FCM: NON-DROP FRAME

    001  AX       V     C        00:00:00:00 00:00:02:10 00:00:00:00 00:00:02:10
    002  AX       V     C        00:00:03:03 00:00:07:00 00:00:02:10 00:00:06:07

Each event is a stretch that's kept, with its in and out in the recording, and then in the result.
An out is the first frame that's not included. The last event ends with the audio's last whole
frame.

`--start-timecode HH:MM:SS:FF` is the camera's timecode at the first frame. In both lists it shifts
the times in the recording, which then wrap to zero at midnight. Times in the result, frame and
sample numbers and the cues still count from zero. At 29.97 and 59.94, write a semicolon before the
frames if the camera counts drop-frame. With a colon, every timecode in both lists is non-drop.

### Fading out

If the recording stops abruptly, add `--fade-out 3` to fade the result's last three seconds evenly
to silence. It may be up to 10 seconds, and the default of 0 is no fade. It counts back from the
real end, after the cuts, and changes neither the length nor any cut.

A passage on the cue sheet isn't faded, since it has to come through sample for sample. The rest of
the fade is the same, so the level steps where such a passage starts or ends. The summary says how
much wasn't faded. To fade a closing hymn, end its cue before the fade starts.

### A file or a stream

Name the recording if you can. A regular file is read twice, first to measure its pauses and then to
cut them, and each reading of an hour of stereo takes about four seconds. Anything else is a stream,
and so is standard input, even after `< service.raw`. A stream is read once, so it can sit in a
pipe. Without `--out`, the audio goes to standard output.

A file that's a second or more from `--running-time` is refused, since a wrong `--rate`,
`--channels` or `--format` puts every cue in the wrong place. A stream's length is only known at its
end, so it's written regardless, and exits with 4.

If a stream fails, as when its connection is reset, the recording ends there. The outputs are
written as if it had been closed, fade-out included. The summary gives the error, and the exit code
is 4 even if the length is right. A file that can't be read is refused, and so is a stream that
fails before its first whole sample.

## Limits

Pauses are found by loudness alone. Below, *digital silence* is -90 dBFS or less. A *mute* is a
fifth of a second or more of it on every channel, other than a blank leader at the start.

### Sound that may be cut

- **Where the room isn't heard, soft speech or music of any length may be cut,** unless it's on the
  cue sheet. Six seconds of soft speech between two hymns can be. A sound that's more than the
  margin above the room is safe if the room was heard in the last unprotected minute. That takes a
  gap of a fifth of a second, in whole frames, wherever it starts. Room inside a cue doesn't count
  as heard, and nor does a mute. A sound is also spared in the ten seconds before a gap that's more
  than the margin below it.
- **A cue that's joined onto a comment is lost,** since it's then part of the comment. One that's
  joined onto a title is refused. So if you join sheets, as with `cat`, end each with a newline.

### Pauses that may be left

- The room only counts as a pause once something much louder has been heard, and cued sound doesn't
  count as that. So the room's pauses before the first loud uncued sound are left. That includes
  dead air before the first word.
- An early mute can hide the next minute's pauses. So can a fade-in, or opening a channel that was
  muted.
- The pauses are left in the ten seconds before a mute, even of one channel, or before a fade-out
  that's already in the recording.
- Loudness can't tell a noise gate from a muted desk, so there's one rule for both. After two mutes
  in one unprotected minute, only digital silence is a pause, until such a minute passes with no
  mute. A single mute doesn't start this rule.
- A ticking room, or too high a `--margin`, can hide all the pauses. A room that hovers at -90 dBFS
  hides many of them.

### Streams

- A stream has to guess at the pauses to come. So it can miss a slot that the file would meet, and
  its early pauses give more than their share.
- It has to trust `--running-time`. If that's too long, more is cut than the slot needs, and if it's
  too short, the slot may be missed.
- It can't know its longest pauses, so `--max-cuts` is refused.
- Its output runs ten seconds behind its input, and up to the fade-out's length more.

### Outputs

- **Ctrl-C saves no named output,** even of a stream. To stop a stream and keep it, close its input.
- **A long cut list that can't be written can cost a stream its audio.** The run exits with 3, and
  the file that `--out` names isn't saved.
- `--cuts log 2>log` loses the summary, since the cut list replaces it.
- From event 1000, the edit's columns shift by a character, since CMX 3600 allows only three digits.

### Formats and speed

- Only WAV's header is refused. Any other, such as AIFF's or Wave64's, is taken for sound.
- Many channels take several times as long as the same bytes of stereo.

## What's proved, and what's tested

The compiler proves some of the program's rules for every possible input. The others are only tested
on examples. The gate for a change is `stet prove --thorough`, and then
`stet test --thorough --scripts`.

### Proved

These hold for every run that finishes. `stet prove --list-claims` prints their exact terms.
- The audio that's written is the whole recording, in order, without the listed cuts. Each byte is
  earlier by just the cuts before it. Only the fade-out and the crossfades may differ. A crossfade
  takes at most 10 ms after a join, and stays inside its pause. An unfinished last sample is
  dropped.
- A fade-out of N samples keeps the result's length, changes nothing before its last N samples, and
  makes no sample louder. An unprotected sample in the fade, with k samples after it, is multiplied
  by k/N on every channel and rounded toward zero.
- Every line of the cue sheet that isn't blank or a comment protects the passage between its first
  two times, or else the sheet is refused. Rounding the times leaves none of the passage out, and no
  cut, crossfade or fade-out touches it.
- The cuts are in order and never overlap. Each starts on a frame and takes whole frames, so the
  sound stays within a sample of the picture. They add up exactly to the difference in length.
- Each cut is inside a pause of its own, and leaves it the minimum length.
- With one frame fewer cut, the slot would be missed. A file goes by its real length. A stream goes
  by that or the stated running time, whichever is longer.
- Without `--max-cuts`, a file meets its slot, or else its pauses give all that they can spare. With
  it, there are never more cuts than the limit, and the slot is met whenever that many pauses can
  spare enough. That a file's two readings find the same spare time is checked on every run.
- A pause that ends the recording gives up what the real length needs, or all that it can spare,
  unless `--max-cuts` leaves it out.
- The picture's edit shows every whole frame that isn't in a listed cut, once and in order, and no
  other. Its events follow each other with no gap, each earlier by just the cuts before it.
- The verdict behind the exit code is never "fits" if the result is longer than the slot, if the
  audio is a second or more from its running time, or if it ended in a read error.
- Once cutting has begun, a read error doesn't stop a stream from being finished, though a failed
  write does. As many bytes go through as were read, and the error is kept for the verdict.

The proofs stop short in these ways:
- A *pause* there is a run of unprotected frames that the program took for quiet. Finding and
  counting the pauses is only tested, so it isn't proved that speech is never cut, or that no pause
  is missed. A pause with over a minute to spare counts as several, even for `--max-cuts`.
- Each stage is proved by itself: turning times into samples, reading the cue sheet, cutting and
  fading, making the edit, and the verdict. Passing one's result to the next is only tested. For a
  file, so is that its second reading is the one that's written, with the fade that was asked for.
- They stop at the numbers, before those become the two lists, the summary and the exit code, and at
  the calls that read and write files.
- They suppose that the recording doesn't change while it's read, and they don't rule out a crash.
  After a read error, they count the bytes, but don't compare them with what was sent.

### Only tested

- A pause is told from speech, on every channel and behind a noise gate, and a file has the same
  pauses as a stream.
- The pauses share the excess in proportion. For a file, the arithmetic of a share is proved to be
  within a frame, but it isn't proved that each pause's cut is that share.
- `--max-cuts` cuts the longest pauses, and the earlier of equal ones, and it refuses a stream.
- A miss advises the least limit that would fit. Finding the fewest cuts that can save a number of
  frames is proved, and so is working out the excess, but putting the two together isn't.
- A stream meets its slot if it has a long pause just before the closing hymn, or a sermon whose
  pauses are spread through it and have twice the spare time that's needed. It can miss a tighter
  slot, or an easy one if most of the spare time comes early.
- A file is told from a stream, and is refused if it has the wrong length or can't be read. Audio
  with no sample is refused too. A refused run leaves the named outputs alone.
- A stream that fails at any byte after its first sample has the same outputs as one that's closed
  there.
- A crossfade mixes the sound on each side of its cut. Its arithmetic is proved to stay between the
  two values that it mixes, but it isn't proved that it's given the right ones.
- The cuts and both lists are the same with a fade-out as without. It delays a stream by no more
  than its length, and the summary gives the right time for what wasn't faded.
- A frame has the right length at each frame rate. The proofs take that length from the code.
- Times and options are read correctly, a good cue sheet is accepted, and nothing else is protected.
  An unclear time, a repeated option or a cue inside a title is refused.
- The two lists have the right text and timecodes, and the edit is given the audio's real length.
  The summary gives the time that couldn't be saved, and the exit code follows the verdict.
- Each named output is saved whole or not at all, through kills, power cuts and a failing disk. No
  output spoils an input or another of the three outputs.

Generated services go through the whole command, with a cue sheet and a running time that may be
up to three seconds out. Their audio is compared with what the written cut list would make of the
input. They run as files and as streams, and so does a 61-minute service that goes through the built
program. Generated services also run with and without a fade-out, and the two results are compared.
All of the sound is synthetic.

### Checked at run time

The program stops with a panic if a cut asks for more than its pause can spare, if the audio isn't
read from its start, if no whole frame follows the edit's last cut, if the fade-out isn't given all
the audio that it covers, or if an index or any arithmetic goes out of range.

## The code

NOTES.md has the rules that a change has to keep. These files are in src/:

| Files | What they do |
|-|-|
| main, options, settings | They read the command line, run the steps and choose the exit code. |
| files/ | These parts of main check, read and save the files. |
| cues, protection | They read the cue sheet, and say which samples it protects. |
| room, stretch, gate, lookahead | They decide whether a frame is quiet. |
| survey, longest, pacing | They decide how much each pause gives. |
| tightener, cuts, fade_out | They cut the audio a frame at a time, and fade its end. |
| report, edl, timecode | They write the summary and the two lists. |
| pcm, timebase, elapsed, extremes | They do the arithmetic on samples, frames, times and levels. |
| rules, proofs/ | They state and prove what a whole run keeps to. |
| end_to_end/ | These tests run the whole command, on the helpers in command.tests. |

Each module's own tests are beside it, and the scripts in test/ try the built program.
