# Notes

## Open questions
None.

## Rules that must always hold
1. A prayer, a hymn or an intentional silence comes through sample for sample, even inside the
   fade-out. A cue that I give is protected, or the run is refused. A comment is never a cue.
2. No pause is cut below the minimum length.
3. Every cut is a whole number of video frames, so the picture stays in step with the sound. At 29.97,
   where a frame isn't a whole number of samples, that's to within one sample over all the cuts.
4. The listed cuts add up exactly to the difference in running time.
5. Only pauses are cut, within the limits that README.md gives, and by no more than the slot needs. A
   file goes by its real length. A stream has to trust the stated running time until it ends.
6. If the result is still too long for the slot, I'm told by how much.
7. Nothing is cut while any channel is more than the margin above its own room.
8. A file meets its slot whenever its pauses can spare enough, in as many cuts as `--max-cuts` allows.
9. A refused run leaves the named outputs as they were.
10. There are never more cuts than `--max-cuts`, even if the slot is missed.
11. The picture's edit keeps every whole frame that isn't in a listed cut, once and in order, and no
    other.
12. The fade-out changes neither the result's length nor any cut, so the picture stays in step.
13. The fade-out changes nothing before the result's last N samples, where N is its length, and makes
    no sample louder.
14. A stream that breaks off keeps all that was read of it, since it may be the only copy.

## Other rules
- A *file* is a regular file that's named as the audio, even through a link such as /dev/stdin.
  Anything else is a *stream*. The same audio has the same pauses either way.
- Each of a file's pauses gives its share of the excess, in proportion to the frames it can spare,
  rounded down or up. If that's not enough, each gives all it can. A file is refused if its length
  or its spare time changes between the two readings, or with `--max-cuts`, that of any one pause.
- With `--max-cuts`, only that many pauses share the excess: those that can spare the most frames,
  and the earlier of equal ones. A share may round down to nothing, which leaves fewer cuts. A miss
  names the least limit that would fit, if any would. A stream is refused before any of it is read.
- The excess is rounded up to a frame, so the result may be under the slot by less than a frame. A
  file that already fits is unchanged, and so is a stream if its stated running time fits too.
  Neither is ever padded.
- A stream's cuts aim to be done before the last eighth of the unprotected time, or its last ten
  seconds if that's more. So early pauses give somewhat more than late ones.
- A stream that outlasts the running time adds to the excess. A pause that ends it gives up what
  the real length needs, as far as it can. The summary uses the real length.
- A cut is in the middle of its pause, and is joined by a 10 ms linear crossfade inside the pause.
  At least two frames of a pause stay, whatever the minimum is.
- `--fade-out` is rounded to the nearest sample, half up, to give N. Of the result's last N samples,
  one with k after it is multiplied by k/N and rounded toward zero, even if the result has fewer
  than N. Protected samples stay as they are, but count toward k, and the summary says how long they
  last. They don't change the exit code.
- A pause with over a minute to spare is treated as several. Each keeps the minimum, and counts
  toward `--max-cuts`.
- The room is the quietest fifth of a second in the last unprotected minute, starting on any frame.
  A fifth is rounded up to whole frames, and this minute is 300 of them, so 62.5 s at 24 frames a
  second. One that's silent in all but one of several frames isn't the room, since that frame may be
  a mute's edge. Until both the room and something much louder have been heard, only digital silence
  (-90 dBFS or less) is a pause.
- A frame isn't quiet if a fifth of a second within the next ten seconds is more than the margin
  below it, unless it's digital silence. That spares a soft voice that has passed for the room. It
  also leaves the pauses in the ten seconds before a mute or a recorded fade-out, and puts a pipe's
  output that far behind its input.
- Those two tests go for the loudest channel, and for each channel against its own room, unless it's
  digitally silent. Something much louder on any one channel is enough for all their rooms.
- Digital silence on every channel is a mute, and isn't the room. On just some, it's their room, as
  it would be behind a noise gate. So the pauses are left in the ten seconds before one channel is
  muted, and in the minute after it's opened.
- For README.md's rule on two mutes, a mute is measured in whole unprotected frames. Two are in one
  minute if less than a minute lies between them, and the minute with none counts from the last one's
  end. A cue's time and its silence don't count, but its sound ends a mute or a blank leader.
- The pauses in the minute after a fade-in are left, as are many in a room that hovers at -90 dBFS.
- Cues may overlap, come in any order and run past the end. One that starts at or after the running
  time is refused, as is an unknown kind. The sheet is required, but may be empty. Its lines may end
  in LF, CR LF or CR. A soft line break or a page break inside a line is refused.
- A cue's time is refused if it has no colon and exactly two digits after its point, as 12.30 has.
  An option's isn't.
- A title is refused if a word that ends in a digit is followed by a time and then a kind, even one
  with a comment joined onto it, as in `prayer# Hymns`. So `John 3:16 prayer` is a good title, and
  `1 John 3 16 prayer` isn't. A comment is never searched for a cue.
- A WAV file is refused, as is audio on a standard stream that's a terminal. So is an output that
  is an input or another output, and audio or an edit that goes where standard error does, but any
  of them may be /dev/null. The edit may also share a terminal with the summary, by any name. An
  unfinished last sample is dropped and reported.
- Audio with no whole sample is refused. Nothing more is read from a stream after its first error.
- Each named output is replaced whole or not at all: the audio, then the cut list, then the edit. So
  after exit code 3 or an interruption, new audio may sit beside an old list. An interrupted run may
  also leave a hidden temporary file, which the next run removes.
- The edit ends with the audio's last whole frame, and has no event if there's none. Where a frame
  isn't a whole number of samples, its end is rounded down to one, as it is for the cuts.
- Each field of `--start-timecode` has two digits, but the frames may have three above 100 frames a
  second. It's refused if a field is missing or out of range, if drop-frame skips that label, or if
  it has a semicolon at any rate but 29.97 and 59.94.
- Only times in the recording wrap at midnight, and only with `--start-timecode`. An event that
  crosses midnight stays one event, whose out reads earlier than its in.
