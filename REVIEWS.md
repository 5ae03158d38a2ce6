# Reviews

Bugs 2, 3, 6, 7 and 8 have since been fixed, and README.md now gives bug 1 as a limit. The owner has
decided that a protected passage is never faded.

## 2027-01-08, after the fade-out

I ran 250 random services, as files and as streams, with and without `--fade-out`, in all three
formats, with 1 to 3 channels, 7 frame rates and overlapping cues. The faded audio and the "Didn't
fade" time matched a separate model, and the fade changed neither list. I also tried the limits of
`--fade-out`, `--edl -` at a terminal, outputs that clash through links, closed standard streams, a
file cut short in use, the program piped into itself, odd cue sheets, and up to 64 channels. All but
what follows was right. The sound was synthetic.

Unless it says otherwise, each input below is a file of Gaussian noise at the given dBFS, run with
`--rate 8000 --channels 1 --fps 25`. *Room* is -65, *soft speech* is -34 and *loud* is -12.

### Bugs, worst first

1. **A short stretch of soft speech is cut, with exit code 0.**
   - Input: a hymn for 20 s (loud), 2 s of loud speech, 6 s of soft speech, and a hymn for 20 s. The
     cues are `0:00 0:20 hymn` and `0:28 0:48 hymn`, with `--slot 46`.
   - Right: no cut, and exit code 1. There's no pause, and the speech is 31 dB above the room (rules
     5 and 7). README.md warns only of soft speech that runs for *over* ten seconds.
   - Seen: 24.08 to 26.08 s is cut, and "The result fits the slot."
   - Last words are lost too: 3 s at -20, 2 s of room, an uncued 70 s postlude (loud) and 6 s of soft
     speech, with `--slot 79`, loses 77.24 to 78.88 s. A stream does the same. With voiced syllables
     between the two hymns, and 40 to 140 ms of room between words, 5 of 6 tries lost some speech.
2. **Soft speech is cut though the room was heard just before it, with exit code 0.**
   - Input: 2.04 s loud, 0.3 s of room, 15 s of soft speech, 1 s of room and 3 s at -20, with no cues
     and `--slot 19`.
   - Right: only the 1 s pause is cut, and exit code 1, as happens if the first part is 2 s and not
     2.04. By NOTES.md, the room is the quietest fifth of a second in the last minute, and the gap
     is longer than that. So README.md's warning doesn't apply, and rule 7 does.
   - Seen: 3.88 to 6.00 s is cut from the speech.
3. **Joining two cue sheets can lose a prayer, with no warning.**
   - Input: `cat a.txt b.txt`, where a.txt is `0:00 0:10 prayer Opening` with no final newline, and
     b.txt is `0:20 0:30 prayer`. The audio is 3 s at -20 and 1.5 s of room, ten times, with
     `--slot 42`.
   - Right: the sheet is refused, since README.md says that a second cue on a line is. It is refused
     if the title is `Psalm 23`.
   - Seen: the second prayer is cut at 21.52 and 26.08 s, with exit code 0.
4. **A multitrack recording takes five to nine times as long as the same bytes of stereo.**
   - Input: random bytes, with `--channels 32 --format s32le` at 48 kHz, as a mixing desk records.
   - Right: about the time that those bytes take with `--channels 2`, which would be 2 minutes for
     each reading of an hour.
   - Seen: a 10-minute stream at 29.97 took 113 s, against 22 s as stereo. A 1-minute file at 59.94
     took 36 s, against 4 s, so an hour would take 36 minutes. With 8 channels it took 11 s.
5. **A brief mute near the start hides the next minute's pauses.**
   - Input: 0.4 s of room, 0.6 s of zeros, then 3 s at -20 and 1.5 s of room, twelve times, with no
     cues and `--slot 50`.
   - Right: it fits (rule 8), as it does with room in place of the zeros. NOTES.md gives up the ten
     seconds before a mute, and the minute after one channel opens or after a fade-in. It doesn't
     give up the minute after a mute of every channel, which it says isn't the room.
   - Seen: none of the twelve pauses is cut, and "Couldn't save 0:00:04.920", with exit code 1.

### For the owner to decide

I tried each of these. Most are gaps that README.md or NOTES.md names.

- **Should a closing hymn be faded?** One that's cued to the end, as in README.md's own sheet, ends
  at full level despite `--fade-out 3`. A cue for just the last half second makes the fade jump
  from a sixth of the level back to all of it. The summary reports both. Ending the cue "before the
  fade starts" takes a trial run, since a cut in a closing pause moves the fade back into the cue.
- **Is it acceptable that uncued soft music is cut, with exit code 0?** After 70 s of loud organ,
  20 s of soft organ lost 5.2 s.
- **Should a cued silence count as hearing the room?** It doesn't, by NOTES.md, though README.md
  says only "in the last minute". After 10 s of cued room and 2 s of loud speech, 15 s of unbroken
  soft speech lost 1.8 s.
- **Should a long pause be one cut?** With 3 minutes of dead air, `--max-cuts 1` saves just 1:00 of
  the 2:30 that's needed, and advises 3 cuts.
- **Should a stream take more from its early pauses?** A 10-minute stream with all its spare time in
  the first 2 saved 7.5 s of the 18 s that were needed. As a file, it fitted.
- **Should an edit with over 999 events be flagged?** CMX 3600 numbers them in three digits. With
  1,100 cuts, event 1000 and those after it move every column along, with no warning. I had no
  editing program to import it.
- **Should `--cuts log 2>log` be refused, as it is for the edit?** The list replaces the summary, so
  any time that couldn't be saved shows only as the exit code.

## 2027-01-08, a second look

The code hasn't changed, so the bugs above still stand. I ran 300 random files, with silent pauses
and 10 frame rates, against a separate model of `--max-cuts`, the limit that a miss advises, the
shares, the audio, and both lists' timecodes across minutes and midnight. All matched. I also tried
repeated options, sockets, non-blocking pipes, signals, two runs at once, outputs that can't be
written, odd file names, a file replaced or deleted in use, other headers, noise gates, unused
channels, rumble, 768 kHz, and a 7-hour stream (12 s, 29 MB). The sound was synthetic.

The options and levels are as above. *The sermon* is 3 s at -20 and 1.5 s of room, ten times, with
`--running-time 45 --slot 42`. There are no cues unless some are given.

### Bugs, worst first

6. **A second `--cues` drops the first sheet, and its prayer is cut with exit code 0.**
   - Input: the sermon, with `--cues prayers.txt --cues hymns.txt`. The first is `0:00 0:10 prayer`,
     and the second is `0:20 0:30 hymn`.
   - Right: both passages are protected (rule 1), or the run is refused, as a second AUDIO is.
     Neither `--help` nor README.md says that only the last sheet counts.
   - Seen: the prayer is cut at 3.68 and 8.04 s, with no warning. The first sheet needn't even exist.
7. **A stream that breaks off with a read error is thrown away.**
   - Input: the sermon on standard input, from a TCP connection on loopback, with `--out`. The sender
     sends 44 s, waits a second, and resets the connection (`SO_LINGER` of 0, then close).
   - Right: 41 s of audio, the cut list and exit code 4, as when the sender closes normally. NOTES.md:
     "A stream that breaks off later is still written, since it may be the only copy."
   - Seen: exit code 2, with no audio, list or temporary file left. Without `--out`, just 31 s reaches
     standard output, with no cut list.
8. **Behind a noise gate, soft last words are cut, with exit code 0.**
   - Input: 2 s loud and 1 s of soft speech; then 1 s of zeros and 3 s loud, 150 times; then 1 s of
     zeros and 4 s of soft speech. That's 608 s, with `--slot 538`.
   - Right: only zeros are cut (rule 5). The words last under ten seconds and follow straight on from
     a real pause, so README.md's warning doesn't apply. Unlike bug 1, there's a pause every 4 s.
   - Seen: 603.44 to 607.56 s is cut, which takes 3.56 s of the 4 s of speech. The words are spared if
     that one soft second, ten minutes earlier, is loud, or if the gaps are room. In a 28 s version
     with voiced syllables, 10 of 10 tries lost speech, against none with room in the gaps.
9. **Nothing is cut if all the loud passages are cued, as in a carol service.**
   - Input: four 20 s hymns (loud), each cued exactly, with 8 s of room between them, and `--slot 98`.
   - Right: 2 s from each gap (rule 8), as with an empty sheet, or if the first cue ends 0.1 s early.
     NOTES.md asks only that "the room and something much louder have been heard".
   - Seen: no cut, and "Couldn't save 0:00:06.000", with exit code 1, as a file or a stream. A higher
     `--margin` with `--min-pause 0` doesn't help. A 30 s gap between a cued opening hymn and the
     first words is left whole too.
10. **A long cut list that can't be written takes a stream's audio with it.**
    - Input: the sermon 20 times through a pipe, with `--running-time 900 --slot 760 --out o.raw
      --cuts /dev/stdout >/dev/full`. That's 175 cuts, and README.md's example has 329.
    - Right: exit code 3 with o.raw saved, as happens with 88 cuts, or when it's the edit that can't
      be written. By NOTES.md the audio is saved first, and a stream may be the only copy.
    - Seen: exit code 3 after the whole stream was read, and no o.raw. I couldn't try a named list on
      a full disk.

### For the owner to decide

I tried each of these.

- **Should Ctrl-C save a stream?** It's how a recorder in a pipe is stopped by hand. After 45 s of
  input it left no output, only 16 s in the hidden file that the next run removes.
- **Should README.md warn that a higher `--margin` can save less?** It advises one after a miss. With
  speech 25 dB above the room, 6 fitted the slot and 20 found no pause at all.
- **Should dead air before the first word be cut?** By NOTES.md it isn't. A file that opened with
  30 s of room kept all of it, cut every other pause to the minimum, and missed by 7.7 s.
- **Should an uneven room count as a pause?** Low rumble at -55, as from heating, halved what could
  be saved, though `--margin 12` got it back. A faint tick twice a second hid every pause.
- **Should a line that looks like a cue be passed over?** `#1 0:00 0:10 prayer` is a comment, and the
  second passage in `0:00 0:10 prayer and 0:20 0:30` is a title. Both were cut, with exit code 0.
- **Should other headers be refused, as WAV is?** Wave64 exits with 0, and its header goes into the
  result. AIFF says only "Couldn't save".
- **Should one socket be allowed as both standard input and output?** It's refused with "the output
  is the recording itself", though nothing would be overwritten.
