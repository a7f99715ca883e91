# Notes

## Open questions
None.

## Rules that must always hold
1. Each modulator gives exactly the pulses and the score that it would give alone, in a plain loop,
   even if others go unstable.
2. The lowest score wins, and a modulator that goes unstable never does. Simple thresholding always
   takes part, so the winner is never worse.
3. The pulses that are saved are the winner's, and the preview is the sound of those pulses.
4. My recording is never overwritten, and nor is any ordinary file at a NAME.wav that isn't a
   preview.
5. A damaged recording gets a message instead of a crash.
6. A run that's refused for a recording, for a pack's names or size, or for what's at the name of
   one of its files, creates, changes and removes nothing.
7. After a run that exits with 0, its files hold its results, and no other file has changed.
8. A pack never exceeds `--fit`, and no higher allowed rate would have fitted.
9. With or without `--each`, each packed sound has exactly the pulses, score and preview that it
   gets alone, with the same rate, volume and trim. Its NAME.wav is that preview, byte for byte.
10. A trimmed recording gives exactly the results of one that holds just the kept samples.

## Other rules
- A modulator is unstable if, at the end of any frame of 32 pulses, the input to its comparator is
  over 1,000 times the buzzer's swing, or isn't a number.
- Thresholding is on just where the sound is above zero. It's the first contestant, so it wins ties.
  It always plays at full swing, and that extra loudness counts as part of its error.
- Below about 200,000 pulses a second, a few of the preview's samples can overshoot and are clipped.
  The pulses aren't affected.
- A sound is padded with silence to a multiple of 32 pulses.
- A recording with no samples is refused as empty, and one with a single sample as silent. `file`
  also refuses one that, once trimmed, needs more pulses than the file's header can count. One
  that's both silent and too long is called silent.
- The center, trimming and whether samples are equal all go by the mixed samples before they're
  rounded to 32-bit floats. The arithmetic is in 64-bit floats, so a tie in a recording of integers
  is exact, unless it has millions of samples of 32 bits, or hundreds of millions of 24.
- A bad sample is refused even where trimming would have cut it off, or all the others equal it.
- The dot that starts a file's name isn't an extension, so `.wav` is named `_wav`.
- A streamed recording whose last sample is incomplete gets the message that it would with its true
  size: "its format is missing, or doesn't fit its samples".
- A recording counts as piped if it comes from anything but an ordinary file.
- If any preview can't be followed to compare it with a recording, the run exits with 3 as soon as
  it has read one.
- A pipe or a device at a NAME.wav holds no take, so it's itself replaced, as a link is. A file
  there that can't be read ends the run with 3.
- A folder at one of a run's names is reported before a linked pulses.bin or sounds.h. A pipe or a
  device in place of either also ends the run with 3.
- Runs that save to one folder take turns. One that's cut short, or whose write fails, as on a full
  disk or a read-only pulses.bin, may leave pulses with previews missing, but never its pulses with
  an older version of one of its previews.
