# tighten

Shortens the pauses in a church service's audio to meet a broadcast slot. It leaves prayers, hymns
and intentional silence alone, and lists the matching cuts for the picture. It works in one pass, so
it can sit in a pipe, and an hour of stereo takes a second or two.

## Running it

Build it with `stet build -o tmp/tighten`. Then write a cue sheet, cues.txt, with a line for each
passage to protect. Times count from the start of the recording, and the kind is `prayer`, `hymn`,
`music` or `silence`.

    # start  end      kind     title, if you like
    0:00     4:00     hymn     Be Thou My Vision
    10:00    14:42.5  prayer
    14:40    16:00    silence  Remembrance
    55:00    1:01:00  music

To fit a 61-minute recording into 58:30:

    tmp/tighten --running-time 1:01:00 --slot 58:30 --fps 29.97 \
      --cues cues.txt --cuts cuts.csv < service.raw > broadcast.raw

The audio is raw samples with no header: 48 kHz, stereo and 16 bits, unless `--rate`, `--channels`
or `--format` says otherwise. A summary goes to standard error:

    Recording  1:01:00.000
    Saved      0:02:30.017  (4,496 frames in 329 cuts)
    Result     0:58:29.983
    Slot       0:58:30.000
    The result fits the slot.

If it says "Couldn't save" instead, try a lower `--min-pause` (0.5 seconds), or a higher `--margin`
(6 dB), which is how far above the room's noise still counts as a pause. `--help` lists every option.

Pauses are found by loudness alone. So mark all music, since a soft passage can pass for the room,
and lower `--margin` if a voice is barely louder than the room.

| Exit code | Meaning |
|-|-|
| 0 | The result fits the slot. |
| 1 | Both outputs were written, but the result is still too long. |
| 2 | An option, the cue sheet or the audio couldn't be used. |
| 3 | An output couldn't be written. |
| 4 | Both outputs were written, but the audio ended a second or more early, or inside a sample. |

## The cut list

    cut,in,out,join,first_frame,frames,first_sample,samples
    1,00:04:08;07,00:04:08;21,00:04:08;07,7439,14,11914302,22422
    2,00:04:11;29,00:04:15;24,00:04:11;15,7551,115,12093681,184184

Remove the frames from `in` up to, but not including, `out`. Those are in the original recording,
so work from the last cut back. `join` is where the cut falls in the result. Everything counts from
zero, and at 29.97 and 59.94 the timecode is drop-frame.

## What's proved, and what's tested

Proved of the filter, for every call that returns:
- No cut includes a protected sample, and a frame that has one comes back unchanged. Rounding a
  cue's times to samples leaves none of it out.
- A pause that the filter has found comes back either unchanged or at least the minimum length.
- Every cut starts on a frame, and after each one the sound that's been cut is within a sample of
  the whole frames that have been.
- The samples that go in are as many as those that come out plus those in the cuts.
- No pause is allotted more than the excess that it's told remains, and a crossfade's arithmetic
  stays between the two values that it mixes.
- A result that's longer than the slot is never judged to fit.

Only tested: telling a pause from speech, working out the excess and sharing it in proportion,
keeping unprotected speech intact, splicing at the listed place, reading the options and the cue
sheet, the text of the cut list and the summary, and reading and writing files. The tests use
synthetic sound, including a 61-minute service, and no real recording.

Checked at run time: that a cut asks for no more than its pause can spare, and that no index or
arithmetic goes out of range.
