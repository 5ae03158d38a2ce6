# Notes

## Open questions
- At 29.97 frames a second, a frame isn't a whole number of samples, so "whole frames" and "exactly"
  can't both be literal. Here the listed samples add up exactly, and the listed frames agree with
  them to within one sample, however many cuts there are. Is that exact enough?

## Rules that must always hold
1. A prayer, a hymn or an intentional silence comes through sample for sample.
2. No pause is cut below the minimum length.
3. Every cut is a whole number of video frames, so the picture stays in step with the sound.
4. The listed cuts add up exactly to the difference in running time.
5. Only pauses are cut, and by no more than the slot needs.
6. If the result is still too long for the slot, I'm told by how much.
