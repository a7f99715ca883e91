# Notes

## Open questions
- SPEC.md doesn't say how loud the buzzer should be. A one-bit modulator needs headroom, so every
  sound is scaled to peak at half of the buzzer's swing, unless `--volume` says otherwise.
  Thresholding always plays at full swing, and that extra loudness counts as part of its error.
- SPEC.md doesn't say what an unstable modulator scores. Here it's infinity, so one can't win.
  Scored on its error, one that stuck silent would beat those that play a faint or deep sound.

## Rules that must always hold
1. Each modulator gives exactly the pulses and the score that it would give alone, in a plain loop.
2. A modulator that goes unstable changes nothing for the others, and never wins.
3. The lowest score wins. Simple thresholding always takes part, so the winner is never worse.
4. The pulses that are saved are the winner's, and the preview is the sound of those pulses.
5. My recording is never overwritten, and a damaged one gets a message instead of a crash.

## Other rules
- A modulator is unstable if, at the end of any frame of 32 pulses, the input to its comparator is
  over 1,000 times the buzzer's swing, or isn't a number.
- Thresholding is on just where the sound is above zero. It's the first contestant, so it wins ties.
- A sound is padded with silence to a multiple of 32 pulses.
- A recording is refused if it's empty, or needs more pulses than the file's header can count.
- Runs that save to one folder take turns. One that's cut short may leave pulses with no preview,
  but never with another run's.
