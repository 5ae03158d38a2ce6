# Notes

## Open questions
None.

## Rules that must always hold
1. A prayer, a hymn or an intentional silence comes through sample for sample, even inside the
   fade-out. A cue that I give is protected, or the run is refused. A comment is never a cue.
2. Only pauses are cut, within the limits that README.md gives, so nothing is cut while any channel
   is more than the margin above its own room. No pause is cut below the minimum length.
3. Every cut is a whole number of video frames, so the picture stays in step with the sound. At
   29.97, where a frame isn't a whole number of samples, that's to within one sample over all the
   cuts.
4. The listed cuts add up exactly to the difference in running time, and the picture's edit keeps
   every whole frame that isn't in one of them, once and in order, and no other.
5. No more is cut than the slot needs. A file goes by its real length. A stream has to trust the
   stated running time until it ends.
6. A file meets its slot whenever its pauses can spare enough, in as many cuts as `--max-cuts`
   allows. There are never more cuts than that, even if the slot is missed.
7. If the result is still too long for the slot, I'm told by how much.
8. The fade-out changes only the result's last N samples, where N is its length, and makes none of
   them louder. It changes neither the result's length nor any cut.
9. A refused run leaves the named outputs as they were.
10. A stream that breaks off keeps all that was read of it, since it may be the only copy. That
    takes a run that isn't interrupted, and that can write its audio and its cut list.

## Other rules

### Finding pauses
- The same audio has the same pauses as a file and as a stream.
- The room is the quietest fifth of a second in the last unprotected minute, starting on any frame.
  A fifth is rounded up to whole frames, and this minute is 300 of them, so 62.5 s at 24 frames a
  second. One that's silent in all but one of several frames isn't the room, since that frame may be
  a mute's edge. Until both the room and something much louder have been heard, only digital silence
  is a pause.
- A frame isn't quiet if a fifth of a second within the next ten seconds is more than the margin
  below it, unless the frame is digital silence.
- Those two tests go for the loudest channel, and for each channel against its own room, unless it's
  digitally silent. Something much louder on any one channel is enough for all their rooms.
- Digital silence on just some of the channels is their room, as it would be behind a noise gate.
- For README.md's rule on two mutes, a mute is measured in whole unprotected frames. Two are in one
  minute if less than a minute lies between them, and the minute with none counts from the last
  one's end. A cue's time and its silence don't count, but its sound ends a mute or a blank leader.

### Cutting and fading
- The excess is rounded up to a frame, so the result may be under the slot by less than a frame. A
  result is never padded.
- Each of a file's pauses gives its share of the excess, in proportion to the frames it can spare,
  rounded down or up. A share may round down to nothing, which leaves fewer cuts than `--max-cuts`.
- A stream's cuts aim to be done before the last eighth of the unprotected time, or its last ten
  seconds if that's more. A stream that outlasts the running time adds to the excess, and the
  summary uses its real length.
- A cut is in the middle of its pause, and its crossfade is linear. At least two frames of a pause
  stay, whatever the minimum is.
- Each part of a pause with over a minute to spare keeps the minimum.
- `--fade-out` is rounded to the nearest sample, half up, to give N. README.md's formula holds even
  if the result has fewer than N samples. Protected samples count toward k, and don't affect the
  exit code.

### The cue sheet
- Cues may overlap, come in any order and run past the end. One that starts at or after the running
  time is refused, as is an unknown kind. The sheet's lines may end in LF, CR LF or CR. A soft line
  break or a page break inside a line is refused.
- A cue's time is refused if it has no colon and exactly two digits after its point. An option may
  have such a time.
- A title is refused if a word that ends in a digit is followed by a time and then a kind, even one
  with a comment joined onto it, as in `prayer# Hymns`. So `John 3:16 prayer` is a good title, and
  `1 John 3 16 prayer` isn't.

### Inputs and outputs
- A regular file is a *file* even if it's named through a link, such as /dev/stdin. It's refused if
  its length or its spare time changes between the two readings, or with `--max-cuts`, that of any
  one pause.
- With `--max-cuts`, a stream is refused before any of it is read. Nothing more is read from a
  stream after its first error.
- Audio with no whole sample is refused. An unfinished last sample is dropped and reported.
- Audio on a standard stream that's a terminal is refused. So is an output that is an input or
  another output, and audio or an edit that goes where standard error does, but any of them may be
  /dev/null. The edit may share a terminal with the summary by any name.
- Each named output is replaced whole or not at all: the audio, then the cut list, then the edit. So
  after exit code 3 or an interruption, new audio may sit beside an old list. A long cut list starts
  to be written before the audio is replaced, so its failure can leave the old audio too. An
  interrupted run may leave a hidden temporary file, which the next run removes.

### The two lists
- The edit has no event if the audio has no whole frame. Where a frame isn't a whole number of
  samples, its end is rounded down to one, as it is for the cuts.
- Each field of `--start-timecode` has two digits, but the frames may have three above 100 frames a
  second. It's refused if a field is missing or out of range, if drop-frame skips that label, or if
  it has a semicolon at any rate but 29.97 and 59.94.
- Only times in the recording wrap at midnight, and only with `--start-timecode`. An event that
  crosses midnight stays one event, whose out reads earlier than its in.
