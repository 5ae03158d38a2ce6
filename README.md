# tighten

Shortens the pauses in a church service's audio to meet a broadcast slot. It leaves prayers, hymns
and intentional silence alone, and lists the matching cuts for the picture. It reads a file twice,
or a stream once, and each reading of an hour of stereo takes about four seconds.

## Running it

Build it with `stet build -o tmp/tighten`. Then write a cue sheet, cues.txt, with a line for each
passage to protect. Times count from the start of the recording, and the kind is `prayer`, `hymn`,
`music` or `silence`. Write 12:30, or 0:12.30 if you mean seconds, since 12.30 is refused.

    # start  end      kind     title, if you like
    0:00     4:00     hymn     Be Thou My Vision
    10:00    14:42.5  prayer
    14:40    16:00    silence  Remembrance
    55:00    1:01:00  music

If you join sheets, as with `cat`, end each with a newline. A cue that's joined onto a title is
refused, but **one that's joined onto a comment is lost,** since it's then part of the comment.

To fit a 61-minute recording into 58:30:

    tmp/tighten service.raw --running-time 1:01:00 --slot 58:30 --fps 29.97 \
      --cues cues.txt --cuts cuts.csv --out broadcast.raw

The audio is raw samples with no header: 48 kHz, stereo and 16 bits, unless `--rate`, `--channels`
or `--format` says otherwise. A summary goes to standard error:

    Recording  1:01:00.000
    Saved      0:02:30.017  (4,496 frames in 329 cuts)
    Result     0:58:29.983
    Slot       0:58:30.000
    The result fits the slot.

If it says "Couldn't save" instead, try a lower `--min-pause` (0.5 seconds), or a higher `--margin`
(6 dB), which is how far above the room's noise still counts as a pause. `--help` lists every option.
An option that's given twice is refused, so put all the cues on one sheet.

Pauses are found by loudness alone, so lower `--margin` if a voice is barely louder than the room.
Each channel has a room of its own, so hum on one doesn't hide a voice on another.

**Where the room isn't heard, soft speech or music of any length may be cut,** unless it's on the cue
sheet. Six seconds of soft speech between two hymns can be. A sound that's more than the margin above
the room is safe if the room was heard in the last unprotected minute. That takes a gap of a fifth of
a second, in whole frames, wherever it starts. Room inside a cue doesn't count as heard, and nor does
a mute. A sound is also spared in the ten seconds before a gap that's more than the margin below it.

Loudness can't tell a noise gate from a muted desk, so there's one rule for both. **After two mutes in
one unprotected minute, only digital silence is a pause,** until such a minute passes with no mute. A
mute is a fifth of a second or more of digital silence (-90 dBFS or less) on every channel, other
than a blank leader. A single mute doesn't start this rule.

| Exit code | Meaning |
|-|-|
| 0 | The result fits the slot. |
| 1 | The outputs were written, but the result is still too long. |
| 2 | An option, the cue sheet or the audio couldn't be used. The named outputs are as they were. |
| 3 | An output couldn't be written. |
| 4 | The outputs were written, but a stream ended in a read error or was a second or more short or long, or the audio ended inside a sample. |

## A file or a stream

Name the recording if you can, as above. Anything but a regular file is a stream, and so is standard
input, even after `< service.raw`. A stream is read once, so it can sit in a pipe, but it gives up
this:
- It has to guess at the pauses to come. So it can miss a slot that the file would meet, and its
  early pauses give more than their share.
- It has to trust `--running-time`. If that's too long, more is cut than the slot needs, and if it's
  too short, the slot may be missed.
- It can't know its longest pauses, so `--max-cuts` is refused.
- Its length is only known at the end. A file that's a second or more from `--running-time` is
  refused, since a wrong `--rate`, `--channels` or `--format` puts every cue in the wrong place. A
  stream is written regardless, and exits with 4.

If a stream fails, as when its connection is reset, the recording ends there. Every output is written
as if it had been closed, fade-out included. The summary gives the error, and the exit code is 4 even
if the length is right. A file that can't be read is refused, and so is a stream that fails before
its first whole sample.

## Fading out

If the recording stops abruptly, add `--fade-out 3` to fade the result's last three seconds evenly
to silence. It may be up to 10 seconds, and the default of 0 is no fade. It counts back from the
real end, after the cuts, and changes neither the length nor any cut. A stream's output falls up to
that much further behind its input.

**A passage on the cue sheet isn't faded,** since it has to come through sample for sample. The rest
of the fade is the same, so the level steps where such a passage starts or ends. The summary says
how much wasn't faded. To fade a closing hymn, end its cue before the fade starts.

## The cut list

    cut,in,out,join,first_frame,frames,first_sample,samples
    1,00:04:08;07,00:04:08;21,00:04:08;07,7439,14,11914302,22422
    2,00:04:11;29,00:04:15;24,00:04:11;15,7551,115,12093681,184184

Remove the frames from `in` up to, but not including, `out`. Those are in the original recording,
so work from the last cut back. `join` is where the cut falls in the result. Without
`--start-timecode`, everything counts from zero, and at 29.97 and 59.94 the timecode is drop-frame.

## The picture's edit

To give the editor a few cuts, in a list that imports and has the camera's timecodes:

    tmp/tighten service.raw --running-time 1:01:00 --slot 1:00:50 --fps 29.97 \
      --cues cues.txt --cuts cuts.csv --out broadcast.raw \
      --max-cuts 4 --edl picture.edl --start-timecode '10:00:00;00'

Quote the semicolon, or the shell ends the command there. Each of the three options works alone too.

`--max-cuts N` lets only the N pauses that can spare the most be cut, and the earlier of equal ones.
They share the excess in proportion. The limit outranks the slot, so if it's too low, the summary
says how much couldn't be saved. If a higher one would fit, it names the least, as in
`It would fit with --max-cuts 7.`

`--edl PATH` also writes the edit as CMX 3600, for an editing program to import. `-` is standard
output, so long as the audio goes elsewhere. It may share a terminal with the summary, but not a
file or a pipe.

    TITLE: TIGHTEN
    FCM: NON-DROP FRAME

    001  AX       V     C        00:00:00:00 00:00:02:10 00:00:00:00 00:00:02:10
    002  AX       V     C        00:00:03:03 00:00:07:00 00:00:02:10 00:00:06:07

Each event is a stretch that's kept, with its in and out in the recording, and then in the result.
An out is the first frame that's not included. The last event ends with the audio's last whole
frame.

`--start-timecode HH:MM:SS:FF` is the camera's timecode at the first frame. In both lists it shifts
the times in the recording, which then wrap to zero at midnight. Times in the result, frame and
sample numbers and the cues still count from zero. At 29.97 and 59.94, write a semicolon before the
frames if the camera counts drop-frame. With a colon, every timecode in both lists is non-drop.

## What's proved, and what's tested

Proved of every run that finishes (rules.stet, cuts.stet, longest.stet and edl.stet in src/ have the
exact terms):
- The audio that's written is the whole recording, in order, without the listed cuts. Each byte is
  earlier by just the cuts before it. Only the fade-out and the crossfades may differ. A crossfade
  takes at most 10 ms after a join, and stays inside its pause. An unfinished last sample is dropped.
- A fade-out of N samples keeps the result's length, changes nothing before its last N samples, and
  makes no sample louder. An unprotected sample in the fade, with k samples after it, is multiplied
  by k/N on every channel and rounded toward zero.
- Every line of the cue sheet that isn't blank or a comment protects the passage between its first
  two times, or else the sheet is refused. Rounding the times leaves none of the passage out, and no
  cut, crossfade or fade-out touches it.
- The cuts are in order and never overlap. Each starts on a frame and takes whole frames, so the
  sound stays within a sample of the picture. They add up exactly to the difference in length.
- Each cut is inside a pause of its own, and leaves it the minimum length.
- With one frame fewer cut, the slot would be missed. A file goes by its real length. A stream goes
  by that or the stated running time, whichever is longer.
- Without `--max-cuts`, a file meets its slot, or else its pauses give all that they can spare. With
  it, there are never more cuts than the limit, and the slot is met whenever that many pauses can
  spare enough. That a file's two readings find the same spare time is checked on every run.
- A pause that ends the recording gives up what the real length needs, or all that it can spare,
  unless `--max-cuts` leaves it out.
- The picture's edit shows every whole frame that isn't in a listed cut, once and in order, and no
  other. Its events follow each other with no gap, each earlier by just the cuts before it.
- The verdict behind the exit code is never "fits" if the result is longer than the slot, if the
  audio is a second or more from its running time, or if it ended in a read error.
- Once cutting has begun, a read error doesn't stop a stream from being finished. As many bytes go
  through as were read, and the error is kept for the verdict.

Those proofs have these limits:
- A *pause* there is a run of unprotected frames that the program took for quiet. Finding and
  counting the pauses is only tested, so it isn't proved that speech is never cut, or that no pause
  is missed. A pause with over a minute to spare counts as several, even for `--max-cuts`.
- Each stage is proved by itself: turning times into samples, reading the cue sheet, cutting and
  fading, making the edit, and the verdict. Passing one's result to the next is only tested. For a
  file, so is that its second reading is the one that's written, with the fade that was asked for.
- They stop at the numbers, before those become the two lists, the summary and the exit code, and at
  the calls that read and write files.
- They suppose that the recording doesn't change while it's read, and they don't rule out a crash.
  After a read error, they count the bytes, but don't compare them with what was sent.

Only tested:
- Telling a pause from speech, on every channel and behind a noise gate, and that a file has the
  same pauses as a stream.
- Sharing the excess in proportion. For a file, the arithmetic of a share is proved to be within a
  frame, but that each pause's cut is that share isn't.
- Which pauses `--max-cuts` cuts: the longest, and the earlier of equal ones. That it refuses a
  stream.
- The limit that a miss advises. Finding the fewest cuts that can save a number of frames is
  proved, but working out that number for the summary isn't.
- That a stream meets its slot: by a long pause just before the closing hymn, and by a sermon whose
  pauses are spread through it and have twice the spare time that's needed. It can miss a tighter
  slot, or an easy one if most of the spare time comes early.
- Telling a file from a stream, refusing a file that has the wrong length or can't be read, refusing
  audio with no sample, and that a refused run leaves the named outputs alone.
- That a stream that fails at any byte after its first sample has the same outputs as one that's
  closed there.
- The sound of a crossfade. Its arithmetic is proved to stay between the two values that it mixes,
  but that it's given the right ones isn't.
- That the cuts and both lists are the same with a fade-out as without, how far it delays a stream,
  and the time that the summary says wasn't faded.
- How long a frame is at each frame rate, which the proofs take from the code.
- Reading a time or an option, that a good cue sheet is accepted, and that nothing else is protected.
  That an unclear time, a repeated option or a cue inside a title is refused.
- The text of the two lists, their timecodes with the camera's start, the summary with the time that
  couldn't be saved, and the exit code. That the edit is given the audio's real length.
- Saving the files, through kills, power cuts and a failing disk, and that no output spoils an input
  or another output.

Generated services go through the whole command, with a cue sheet and a running time that may be
up to three seconds out, and their audio is compared with an edit that's made from the written cut
list. They run as files and as streams, and so does a 61-minute service that goes through the built
program. Generated services also run with and without a fade-out, and the two results are compared.
All of the sound is synthetic.

Checked at run time: that a cut asks for no more than its pause can spare, that the audio is read
from its start, that a whole frame follows the edit's last cut, that the fade-out is given all the
audio that it covers, and that no index or arithmetic goes out of range.
