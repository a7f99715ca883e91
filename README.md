# Animal calls for buzzers

`buzzer` turns a moo, a meow, a chirp or your own recording into on-off pulses for a toy buzzer. It
runs 48 one-bit modulators side by side in vector lanes, prints how audible each one's error is, and
saves the best one's pulses with a preview to listen to.

    stet build -o tmp/buzzer
    tmp/buzzer moo -o tmp/cow
    tmp/buzzer chirp -o tmp/bird --rate 250000 --volume 70
    tmp/buzzer file tmp/cow/preview.wav -o tmp/mine
    tmp/buzzer pack moo chirp takes/dog.wav -o tmp/toy --fit 100000 --clock 16000000 --trim 5 --each

- The sound is `moo`, `meow`, `chirp` or `file WAV`. A WAV file may hold integers of 8 to 32 bits
  or floats of 32 or 64, at 1,000 to 1,000,000 samples a second. Its channels are mixed, and it's
  refused as silent if its samples are then all equal, or all round to zero as 32-bit floats.
- A recording is played with its center taken off every sample, since an offset could hold the
  buzzer on. The center is the mean of the mixed samples, or zero if that's at most 2% of the
  largest sample, ignoring signs. An offset that's smaller than that, or that drifts, stays.
- A recording that's cut short is refused. But a recorder that streams leaves a placeholder for its
  data size, so one of 0x7fff0000 or more that's larger than what remains means "to the end". A
  recording of about 2 GB or more that really was cut short may therefore be accepted.
- Tags after a streamed recording's samples are played as sound, since nothing says where the
  samples end. In any other recording, samples beyond the stated data size are dropped.
- `--rate` is pulses per second, from 100,000 to 1,000,000. It's 384,000 by default. Below about
  200,000, expect a lot of hiss.
- `--volume` is the sound's peak, as a percentage of the buzzer's swing. It's 50 by default. At
  low rates with volumes under about 10, silence can be a smaller error than hiss. The lowest score
  still wins, with no warning, so the winner may hardly play the sound.
- `--trim P`, from 1 to 50, cuts the quiet ends off a recording. It keeps everything from the first
  sample that's at least P percent of the largest to the last, and up to 10 ms on each side. Both
  are measured from the whole recording's center. What's kept is played as a recording of its own,
  so about its own center. The three calls are never trimmed or centered.
- The exit code is 2 for a bad option or recording, and 3 if the results can't be written.

## What it saves
Both files go in the `-o` folder, and replace those of an earlier run. The folder may be reached
through a link, unless that link lies inside it. So `-o link/..` is refused with 3 if it leads back
to the folder that holds the link.

A recording that's one of those two files is refused, and so is one that comes through a pipe and is
byte for byte the same as either. An ordinary file that's only a copy is accepted. A recording
that's altered on its way through a pipe can't be recognized, so its file would be replaced.

If a folder is at either name, even an empty one, or if pulses.bin is a symbolic link, the run says
so, exits with 3 and changes nothing. Refusals with 2 come first.

A linked preview.wav is itself replaced, wherever it leads, unless that's to the recording. But
`file` exits with 3 if preview.wav is a loop of links. The program reads wherever a link leads, and
writes only in the `-o` folder.

**pulses.bin** has the four letters `BUZZ`, the rate and the number of pulses as little-endian
32-bit numbers, and then the pulses, eight to a byte with the highest bit first. 1 is on. A toy can
skip the first 12 bytes and shift the rest out of an SPI pin.

**preview.wav** is those pulses as an ideal buzzer would play them, without the ultrasound. It has
16 bits at 48 kHz, and the buzzer's swing is 70% of its full scale.

Every preview, in a pack too, ends with a mark that players skip. It's a chunk of 12 bytes: the four
letters `buzz`, the number 4, and the CRC-32 of all the file's bytes before that checksum, both as
little-endian 32-bit numbers. A file is recognized as a preview just if it ends that way. So a copy
of a preview is one, but a preview that you've edited or tagged isn't, and nor is one that was saved
before there were marks.

## Packing several sounds
`buzzer pack SOUND... -o FOLDER` fits sounds into a toy's flash. Each is `moo`, `meow`, `chirp` or a
recording's path, so write `./moo` for a file of that name. Each has its own contest, and is scaled
to `--volume` by itself. They share the highest rate, from 100,000 up to `--rate`, that meets these
two options, which other commands refuse:
- `--fit BYTES` is the most that their pulses may take together, from 4 to 16,777,216, which is the
  default. Each sound takes a multiple of 4 bytes.
- `--clock HZ`, from 100,000 to 1,000,000,000, is the chip's clock. The rate has to divide it.

A recording is named after its file, without folders or the last extension, in lower case, and with
one `_` for each run of anything but ASCII letters and digits. So `takes/Big Dog - 2.wav` is
`big_dog_2`. The run prints each sound's name, bytes, error and winner, and then the totals.

**sounds.h** is a C header that can be included twice. It defines `BUZZER_RATE`, and for each sound
`static const unsigned char buzzer_NAME[BYTES] BUZZER_FLASH`, which holds what follows pulses.bin's
header. `BUZZER_FLASH` is nothing unless your firmware defines it first, as `PROGMEM` for example.

**sounds.wav** has the previews in order, with a quarter of a second of silence between them.

**NAME.wav** is saved for each sound with `--each`, which other commands refuse. It's the
preview.wav that the sound gets alone, and one more line lists these files. It replaces an earlier
preview or a symbolic link. Any other ordinary file of that name may be your own take, so the pack
is refused with "NAME.wav isn't a preview". preview.wav and sounds.wav have no such protection, and
are replaced whoever made them. The previews of sounds that aren't in this pack are left alone, and
so are all of them without `--each`. They may therefore be older than sounds.h. With `--each`, the
names `sounds` and `preview` are taken.

What's said above about overwriting, pipes and links goes for every recording in the pack, with
sounds.h in place of pulses.bin, and sounds.wav and each NAME.wav in place of preview.wav. So
`pack toy/dog.wav -o toy --each` is refused, even if dog.wav is a preview. Refusals with 2 come in
this order: a bad option, more than 10,000 sounds, a clock that no rate divides, a repeated name, a
name that's taken, the first recording at fault, sounds that don't fit, and the first NAME.wav that
isn't a preview. Sounds that don't fit are told how many bytes they need at the lowest rate that's
allowed.

## The contest
The contestants are simple thresholding and 47 noise shapers, which vary in order, strength and
notch frequency (src/shaping.stet). A score is the power of the difference between the sound and the
pulses, weighted by the ITU-R 468 hearing curve (src/hearing.stet). 0 dB is a 1 kHz tone at full
swing. A modulator that goes unstable scores infinity.

## How it's fast
src/modulator.stet and src/plain.stet are the plain code, which defines every bit of the results.
The command runs these in their place:
- src/levels.stet brings the sound to the pulse rate a piece at a time, with src/resampling.stet.
  The three calls are synthesized when the program is built.
- src/bank.stet gives a core to each group of 16 modulators (src/lanes.stet), and works out the
  levels on another. It keeps no pulses, but only the levels, at about four bits each
  (src/tape.stet), and the integrators at every so many pulses.
- From those it runs the winner again, on many parts of the sound at once, and src/preview.stet
  filters its pulses.

On four cores with AVX-512, five seconds of sound take about 20 ms and 6.5 MB, and ten minutes take
2.5 s and 240 MB. Most of that time is the modulators', at about 13 cycles a pulse. With only AVX2,
it takes twice as long. A pack that fills 16 MB takes about 1.5 s and 270 MB. Trimming takes up to
about 10 ns for each of the recording's samples. Taking a center off takes about 5 ns, and 4 more
bytes of memory.

## What's proved and what's tested
src/model.stet says what a modulator does, and src/sound_model.stet what the levels and the preview
are. The plain code and the fast code are each proved to follow them. The longer proofs are in
src/proofs/.

Proved, for every input:
- Each modulator gives exactly the pulses and the score that it would alone in a plain loop,
  whatever the others do, and in whatever order the cores finish their work. (*)
- Each contestant has its own setting's score, on the sound at the run's rate and volume, and the
  pulses that come out are the winner's. Running the winner again gives the pulses that were
  scored. (*)
- The winner has the lowest score, and a tie goes to the earlier contestant. Simple thresholding is
  always a contestant, and the winner never scores worse than it.
- Thresholding never goes unstable, however long the sound is. A modulator that does never wins. (*)
  NOTES.md says what counts as unstable. A stable one can win while it hardly plays the sound, as at
  a low rate when one click is much louder than the rest.
- The fast code resamples and scales the sound, and makes the preview, exactly as the plain code
  does.
- A pack's rate is from 100,000 to `--rate` and divides the clock. Its sounds' pulses take at most
  `--fit`, and at no higher allowed rate would they. (*) It has as many sounds as you named, and at
  most 10,000.
- Each packed sound has its own contest's exact scores and winning pulses, at the pack's rate and
  volume, whatever the other sounds are. (*) Writing them into sounds.h and sounds.wav is only
  tested.
- With `--each`, a pack that succeeds has saved a NAME.wav for each sound, which is the preview of
  that sound's winning pulses at the pack's rate. (*) No two sounds have the same name, and none is
  named `sounds` or `preview`. Without `--each`, no NAME.wav is saved or removed.
- pulses.bin has the winner's pulses in the format above, and preview.wav is their preview. (*)
- A run saves or removes nothing but its own outputs. It takes the folder's lock, sees that
  pulses.bin (for a pack, sounds.h) isn't a link, removes the previews that it replaces, saves the
  pulses and then saves the previews. Each step waits for the last to succeed.
- Nothing is saved or removed until the run has seen that there's no folder at any of its names, and
  has found the mark in each ordinary file at a NAME.wav. That it reads the right file for the mark
  is only tested.
- Every preview that's saved has the mark, and adding it changes neither the format nor a sample.
- Nothing is saved until each recording that the run reads has been seen to be none of its outputs,
  and a piped one to differ from them all. Telling a pipe from an ordinary file, and getting the
  files' sizes, bytes and inodes, are only tested.
- Opening a WAV file, trimming it, centering it and reading its samples can't panic, and never give
  a sample that's infinite or not a number.

Where the proofs stop:
- (*) These suppose that the library call that shares the work among the cores only passes jobs and
  their results on. That call, in `run_on_cores` in src/bank.stet, is only tested, on real cores
  too.
- They start from the sounds and the options as the code has read them, and take the outputs' names
  from the code. That a run uses the sounds, the options and the folder that you named, and the
  file names above, is only tested.
- Apart from the one on WAV files, they're about runs that finish. That a good recording is accepted
  and causes no panic, and that the cores leave no job undone, are only tested.
- The plain code and the fast code use the same settings, hearing filter, sinc function and WAV
  writer, so their agreeing says nothing about those.
- They don't cover another program changing the folder during a run. A link or a take that's put
  there in the middle of a save isn't noticed. Nor, always, is a preview that appears at a NAME.wav
  while a pack is reading: if one of the pack's later recordings is a link to it, that recording can
  be overwritten.

Only tested:
- The scores measure what they should: the winner's printed score and its lead match the spectrum of
  the saved pulses, and from 250,000 pulses a second, the hearing filter meets the standard's table.
  At 100,000, it's within 1 dB up to 10 kHz, and overrates higher noise: by 3 dB at 20 kHz.
- Thresholding's score is finite, so the table never calls it unstable. A lane that overflows or
  turns to NaN doesn't stop the run.
- A save that's cut short by a kill, a power loss or a failing disk leaves no part of a file under
  either name, and none of the run's previews beside other pulses. A run keeps the lock until it's
  done, so two runs don't mix their files.
- Each refusal has its own message and exit code, comes in the right order and changes nothing. A
  run that succeeds changes no other file, whatever links are in the folder.
- A recording is played whatever links lead to it, and `-o toy/.` is the same as `-o toy`.
- A file that isn't marked, or was edited since, isn't taken for a preview.
- A recording is refused as silent just if its mixed samples are all equal, or all round to zero.
- A recording is played about the center described above, however large or faint its samples are.
- A recording's samples are read correctly, and are the same in place as decoded. A streamed one's
  are the same as with its true size.
- Trimming keeps just the samples described above, and gives the results of a recording of those.
- sounds.h compiles, and it, sounds.wav and the printed lines match each sound played alone. The
  names, and the bytes that a refused pack says it needs, are right.
- Each NAME.wav is byte for byte the preview.wav that its sound gets alone, and `--each` changes
  nothing in sounds.h, sounds.wav or the other printed lines.
- The calls, the quality of the resampling, the preview's WAV format and the printed table.

Checked on every run: no score is NaN, the hearing filter's weights are finite, every group of
modulators has run the whole sound, there's a score for each setting, every level fits in 16 bits,
and a pack that fits at the lowest rate gets a rate.
