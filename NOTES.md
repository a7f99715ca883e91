# Notes

## Open questions
- Should a recording that's too faint for a 32-bit float be scaled up, or refused? Any mixed sample
  that isn't zero is enough to be accepted. But if all are under about 1e-45, they round to zero,
  and silence is saved.
- Should the program be allowed to read through a link that leads out of the folder? That takes
  `may read anything` in package.stet. Without it, `file` can't tell whether such a link is the
  recording, so it exits with 3 and changes nothing. That goes for a preview.wav too, and for one
  that's a loop of links, though `moo`, `meow` and `chirp` replace those.

## Rules that must always hold
1. Each modulator gives exactly the pulses and the score that it would give alone, in a plain loop.
2. A modulator that goes unstable changes nothing for the others, and never wins.
3. The lowest score wins. Simple thresholding always takes part, so the winner is never worse.
4. The pulses that are saved are the winner's, and the preview is the sound of those pulses.
5. My recording is never overwritten, and a damaged one gets a message instead of a crash.
6. A run that's refused for its recording, or for a linked pulses.bin, creates, changes and removes
   nothing.
7. After a run that exits with 0, pulses.bin and preview.wav hold its results, and no other file has
   changed.

## Other rules
- A modulator is unstable if, at the end of any frame of 32 pulses, the input to its comparator is
  over 1,000 times the buzzer's swing, or isn't a number.
- Thresholding is on just where the sound is above zero. It's the first contestant, so it wins ties.
  It always plays at full swing, and that extra loudness counts as part of its error.
- Below about 200,000 pulses a second, a few of the preview's samples can overshoot and are clipped.
  The pulses aren't affected.
- A sound is padded with silence to a multiple of 32 pulses.
- A recording is refused if it's empty, or needs more pulses than the file's header can count.
  One that's both silent and too long is called silent.
- A streamed recording whose last sample is incomplete gets the message that it would with its true
  size: "its format is missing, or doesn't fit its samples".
- A recording counts as piped if it comes from anything but an ordinary file.
- A link that leads out of the folder isn't followed, so a recording isn't compared with what's
  there. The runtime prints a line about that, above the run's own message.
- Runs that save to one folder take turns. One that's cut short may leave pulses with no preview,
  but never with another run's.
