# Notes

## Open questions
- SPEC.md doesn't say how loud the buzzer should be. A one-bit modulator needs headroom, so every
  sound is scaled to peak at half of the buzzer's swing, unless `--volume` says otherwise.
  Thresholding always plays at full swing, and that extra loudness counts as part of its error.
- SPEC.md doesn't say what an unstable modulator scores. Here it's infinity, so one can't win.
  Scored on its error, one that stuck silent would beat those that play a faint or deep sound.
- Should a winner that hardly plays the sound get a warning? The lowest score wins, as SPEC.md says,
  and at a low rate and volume, silence can be a smaller error than hiss. At `--rate 100000
  --volume 1`, a stable winner plays a 440 Hz tone at 1% of the level that was asked for.
- Should a recording whose channels cancel get a warning? They're mixed, so it's saved as silence.
- Should a recording that's shorter than its header says be played? It's refused as cut short,
  unless the size is 0xffffffff, which means "to the end". A recorder that writes to a pipe may
  leave some other huge size there. Playing those would let in files that really were cut short.
- Should the preview be quieter? Below about 200,000 pulses a second, a few of its samples can
  overshoot and are clipped: 8 of 105,600 for `moo --rate 100000`. The pulses aren't affected.

## Rules that must always hold
1. Each modulator gives exactly the pulses and the score that it would give alone, in a plain loop.
2. A modulator that goes unstable changes nothing for the others, and never wins.
3. The lowest score wins. Simple thresholding always takes part, so the winner is never worse.
4. The pulses that are saved are the winner's, and the preview is the sound of those pulses.
5. My recording is never overwritten, and a damaged one gets a message instead of a crash.

## Other rules
- A modulator is unstable if, at the end of any frame of 32 pulses, the input to its comparator is
  over 1,000 times the buzzer's swing, or isn't a number.
- Thresholding is on just where the sound is above zero. It's the first contestant, so it wins ties.
- A sound is padded with silence to a multiple of 32 pulses.
- A recording is refused if it's empty, or needs more pulses than the file's header can count.
- A recording that's piped in has no name, so it's replaced if it was one of the folder's two files.
- If pulses.bin is a link within the folder, the pulses replace what it leads to. So if that's
  preview.wav, the preview replaces them. A link that leads out of the folder ends the run with 3.
- Runs that save to one folder take turns. One that's cut short may leave pulses with no preview,
  but never with another run's.
