# Animal calls for buzzers

The buzzer in a homemade toy can only be on or off. `buzzer` makes it moo anyway, by turning a moo,
a meow, a chirp or your own recording into a fast train of on-off pulses. It tries 48 ways of doing
that, called modulators, and keeps the one whose error an ear would notice least. It saves those
pulses for your toy, with a preview that you can listen to first.

## From a call to pulses in a toy

### Try one sound
Build the program, and ask it for a moo:

    stet build -o tmp/buzzer
    tmp/buzzer moo -o tmp/cow

It ranks the modulators, with the least audible error first, and names the winner:

    rank  audible error  setting
       1       -46.0 dB  order 3, strength 1.2, notch at 8000 Hz
       2       -45.6 dB  order 3, strength 1.2, notch at 9500 Hz
    ...
    Winner: order 3, strength 1.2, notch at 8000 Hz
    Its error is 48.1 dB below simple thresholding's.
    844,800 pulses at 384,000 a second last 2.20 s.

It also saves two files in tmp/cow. **preview.wav** is what the buzzer should sound like, and
**pulses.bin** holds the pulses, eight to a byte with the highest bit first. A 1 turns the buzzer
on. To play them, a toy can skip the file's first 12 bytes, and shift the rest out of an SPI pin at
the rate that was printed.

The other calls are `meow` and `chirp`. To play a recording, give `file` the path of a WAV file.
Here the moo's preview stands in for one of your own:

    tmp/buzzer file tmp/cow/preview.wav -o tmp/mine --trim 5 --volume 70

### Fit several sounds into a toy
`pack` takes calls and the paths of recordings, and finds the highest rate at which they all fit.
This toy has 100,000 bytes of flash to spare, and a 16 MHz clock:

    tmp/buzzer pack moo chirp -o tmp/toy --fit 100000 --clock 16000000 --each

It prints each sound's name, bytes, error and winner, and then the totals:

    moo: 68,752 bytes, -33.5 dB, order 3, strength 1.3, notch at 8000 Hz
    chirp: 30,628 bytes, -34.7 dB, order 3, strength 1.3, notch at 8000 Hz
    Rate: 250,000 pulses a second
    Flash: 99,380 of 100,000 bytes
    Previews: moo.wav, chirp.wav

The pulses are now in tmp/toy, in a C header called **sounds.h**. Include it in your firmware, and
shift out the array `buzzer_moo` or `buzzer_chirp` at `BUZZER_RATE` bits a second. **sounds.wav**
previews all of the sounds in turn. With `--each`, every sound also gets a preview of its own, which
this page calls its **NAME.wav**.

### Options
- `-o FOLDER` says where to save the files. They replace those of an earlier run.
- `--rate N` sets the pulses per second, from 100,000 to 1,000,000. It's 384,000 by default, and for
  a pack it's the highest to try. Below about 200,000, expect a lot of hiss.
- `--volume N` sets each sound's peak, as a percentage of the buzzer's swing. It's 50 by default.
- `--trim P` cuts off a recording's ends where they're under P percent of its peak. P is from 1 to
  50. The three calls accept it and ignore it.

The rest are only for `pack`, and the other commands refuse them:
- `--fit BYTES` is the most that the pulses may take together. It's from 4 to 16,777,216, which is
  the default.
- `--clock HZ` is the chip's clock, from 100,000 to 1,000,000,000. The rate has to divide it.
- `--each` saves a NAME.wav for each sound.

The program exits with 2 for a bad option or recording, and with 3 if the results can't be written.

## What's proved and what's tested
It's proved, within the limits listed here, that the best modulator wins, that a pack fits, and that
your recordings are compared with a run's files before it saves them. It's only tested that the
scores match what an ear hears, and that recordings are read, trimmed and centered correctly. To
check it all, run `stet prove --thorough` and `stet test --thorough --scripts`.

### Proved for every input
- Each modulator gives exactly the pulses and the score that it would alone in a plain loop,
  whatever the others do, and in whatever order the cores finish their work. (*)
- Each contestant has its own setting's score, on the sound at the run's rate and volume, and the
  pulses that come out are the winner's. Running the winner again gives the pulses that were
  scored. (*)
- The winner has the lowest score, and a tie goes to the earlier contestant. Simple thresholding is
  always a contestant, and the winner never scores worse than it.
- Thresholding never goes unstable, however long the sound is. A modulator that does never wins. (*)
  NOTES.md says what counts as unstable. A stable one can win while it hardly plays the sound, as at
  a low rate when one click is much louder than the rest.
- The fast code resamples and scales the sound, and makes the preview, exactly as the plain code
  does.
- A pack's rate is from 100,000 to `--rate` and divides the clock. Its sounds' pulses take at most
  `--fit`, and at no higher allowed rate would they. (*) It has as many sounds as you named, and at
  most 10,000.
- Each packed sound has its own contest's exact scores and winning pulses, at the pack's rate and
  volume, whatever the other sounds are. (*) Writing them into sounds.h and sounds.wav is only
  tested.
- With `--each`, a pack that succeeds has saved a NAME.wav for each sound, which is the preview of
  that sound's winning pulses at the pack's rate. (*) No two sounds have the same name, and none is
  named `sounds` or `preview`. Without `--each`, no NAME.wav is saved or removed.
- pulses.bin has the winner's pulses in the format below, and preview.wav is their preview. (*)
- A run saves or removes nothing but its own outputs. It takes the folder's lock, sees that
  pulses.bin (for a pack, sounds.h) isn't a link, removes the previews that it replaces, saves the
  pulses and then saves the previews. Each step waits for the last to succeed.
- Nothing is saved or removed until the run has seen that there's no folder at any of its names, and
  has found the mark in each ordinary file at a NAME.wav. That it reads the right file for the mark
  is only tested.
- Every preview that's saved has the mark, and adding it changes neither the format nor a sample.
- Nothing is saved until each recording that the run reads has been seen to be none of its outputs,
  and a piped one to differ from them all. Telling a pipe from an ordinary file, and getting the
  files' sizes, bytes and inodes, are only tested.
- Opening a WAV file, trimming it, centering it and reading its samples can't panic, and never give
  a sample that's infinite or not a number, since each decoded one is checked.

### Where the proofs stop
- (*) These suppose that the library call that shares the work among the cores only passes jobs and
  their results on. That call, in `run_on_cores` in src/bank.stet, is only tested, on real cores
  too.
- They start from the sounds and the options as the code has read them, and take the outputs' names
  from the code. That a run uses the sounds, the options and the folder that you named, and the
  file names above, is only tested.
- Apart from the one on WAV files, they're about runs that finish. That a good recording is accepted
  and causes no panic, and that the cores leave no job undone, are only tested.
- The plain code and the fast code use the same settings, hearing filter, sinc function and WAV
  writer, so their agreeing says nothing about those.
- They don't cover another program changing the folder during a run. A link or a take that's put
  there in the middle of a save isn't noticed. Nor, always, is a preview that appears at a NAME.wav
  while a pack is reading: if one of the pack's later recordings is a link to it, that recording can
  be overwritten.

### Only tested
- The scores measure what they should: the winner's printed score and its lead match the spectrum of
  the saved pulses, and from 250,000 pulses a second, the hearing filter meets the standard's table.
  At 100,000, it's within 1 dB up to 10 kHz, and overrates higher noise: by 3 dB at 20 kHz.
- Thresholding's score is finite, so the table never calls it unstable. A lane that overflows or
  turns to NaN doesn't stop the run.
- A save that's cut short by a kill, a power loss or a failing disk leaves no part of a file under
  either name, and none of the run's previews beside other pulses. A run keeps the lock until it's
  done, so two runs don't mix their files.
- Each refusal has its own message and exit code, comes in the right order and changes nothing. A
  run that succeeds changes no other file, whatever links are in the folder.
- A recording is played whatever links lead to it, and `-o toy/.` is the same as `-o toy`.
- A file that isn't marked, or was edited since, isn't taken for a preview.
- A recording is refused as silent just if its mixed samples are all equal, or all round to zero.
- A recording is played about the center described below, however large or faint its samples are.
- A recording's samples are read correctly, and are the same in place as decoded. A streamed one's
  are the same as with its true size.
- Trimming keeps just the samples described below, and gives the results of a recording of those.
- sounds.h compiles, and it, sounds.wav and the printed lines match each sound played alone. The
  names, and the bytes that a refused pack says it needs, are right.
- Each NAME.wav is byte for byte the preview.wav that its sound gets alone, and `--each` changes
  nothing in sounds.h, sounds.wav or the other printed lines.
- Tests also cover the calls, the quality of the resampling, the preview's WAV format and the
  printed table.

### Checked on every run
The program checks that no score is NaN, the hearing filter's weights are finite, every group of
modulators has run the whole sound, there's a score for each setting, every level fits in 16 bits,
and a pack that fits at the lowest rate gets a rate.

## Edge cases and limits

### Recordings
- A WAV file may hold integers of 8 to 32 bits or floats of 32 or 64, at 1,000 to 1,000,000 samples
  a second. Its channels are mixed. It's refused as silent if its samples are then all equal, or all
  round to zero as 32-bit floats.
- A recording is played with its center taken off every sample, since an offset could hold the
  buzzer on. The center is the mean of the mixed samples, or zero if that's at most 2% of the
  largest sample, ignoring signs. An offset that's smaller than that, or that drifts, stays.
- `--trim P` keeps everything from the first sample that's at least P percent of the largest to the
  last, and up to 10 ms on each side. Both are measured from the whole recording's center. What's
  kept is played as a recording of its own, so about its own center. The three calls are never
  trimmed or centered.
- A recording that's cut short is refused. But a recorder that streams leaves a placeholder for its
  data size, so one of 0x7fff0000 or more that's larger than what remains means "to the end". A
  recording of about 2 GB or more that really was cut short may therefore be accepted.
- Tags or padding after a streamed recording's samples are played as sound, since nothing says where
  the samples end. In any other recording, samples beyond the stated data size are dropped.

### The contest
- The contestants are simple thresholding and 47 noise shapers, which vary in order, strength and
  notch frequency (src/shaping.stet).
- A score is the power of the difference between the sound and the pulses, weighted by the ITU-R 468
  hearing curve (src/hearing.stet). 0 dB is a 1 kHz tone at full swing. A modulator that goes
  unstable scores infinity.
- At low rates with volumes under about 10, silence can be a smaller error than hiss. The lowest
  score still wins, with no warning, so the winner may hardly play the sound.

### Packs
- A pack has at most 10,000 sounds. Each has its own contest, is scaled to `--volume` by itself, and
  takes a multiple of 4 bytes. They share the highest rate, from 100,000 up to `--rate`, that meets
  `--fit` and `--clock`.
- `moo`, `meow` and `chirp` always mean the calls, so write `./moo` for a file of that name.
- A recording is named after its file, without folders or the last extension, in lower case, and
  with one `_` for each run of anything but ASCII letters and digits. So `takes/Big Dog - 2.wav` is
  `big_dog_2`. With `--each`, the names `sounds` and `preview` are taken.
- Refusals with 2 come in this order: a bad option, more than 10,000 sounds, a clock that no rate
  divides, a repeated name, a name that's taken, the first recording at fault, sounds that don't
  fit, and the first NAME.wav that isn't a preview. Sounds that don't fit are told how many bytes
  they need at the lowest rate that's allowed.
- A pack leaves alone the NAME.wav of any sound that isn't in it, and without `--each` it leaves all
  of them alone. They may therefore be older than sounds.h.

### The files' formats
- pulses.bin has the four letters `BUZZ`, the rate and the number of pulses as little-endian 32-bit
  numbers, and then the pulses.
- preview.wav is those pulses as an ideal buzzer would play them, without the ultrasound. It has 16
  bits at 48 kHz, and the buzzer's swing is 70% of its full scale.
- sounds.h can be included twice. It defines `BUZZER_RATE`, and for each sound
  `static const unsigned char buzzer_NAME[BYTES] BUZZER_FLASH`, which holds what follows
  pulses.bin's header. `BUZZER_FLASH` is nothing unless your firmware defines it first, as `PROGMEM`
  for example.
- sounds.wav has the previews in order, with a quarter of a second of silence between them.
- A NAME.wav is the preview.wav that its sound gets alone.
- Every preview ends with a mark that players skip. It's a chunk of 12 bytes: the four letters
  `buzz`, the number 4, and the CRC-32 of all the file's bytes before that checksum, both as
  little-endian 32-bit numbers. A file is recognized as a preview just if it ends that way. So a
  copy of a preview is one, but a preview that you've edited or tagged isn't, and nor is one that
  was saved before there were marks.

### What a run replaces
A run's files are pulses.bin and preview.wav, or for a pack sounds.h, sounds.wav and, with `--each`,
each NAME.wav. The program reads wherever a link leads, and writes only in the `-o` folder.
- A recording that's one of the run's files is refused. So `pack toy/dog.wav -o toy --each` is
  refused, even if dog.wav is a preview. An ordinary file that's only a copy is accepted.
- A recording that comes through a pipe is refused if it's byte for byte the same as one of the
  run's files. One that's altered on its way through a pipe can't be recognized, so its file would
  be replaced.
- A NAME.wav replaces an earlier preview or a symbolic link. Any other ordinary file of that name
  may be your own take, so the pack is refused with "NAME.wav isn't a preview". preview.wav and
  sounds.wav have no such protection, and are replaced whoever made them.
- If a folder is at any of the run's names, even an empty one, or if pulses.bin or sounds.h is a
  symbolic link, the run says so, exits with 3 and changes nothing. Refusals with 2 come first.
- A preview that's a link is itself replaced, wherever it leads, unless that's to a recording of the
  run's. But a run that reads a recording exits with 3 if the preview is a loop of links.
- A preview that's replaced doesn't keep its permissions, though the pulses' file does.
- The `-o` folder may be reached through a link, unless that link lies inside it. So `-o link/..` is
  refused with 3 if it leads back to the folder that holds the link.

### Time and memory
On four cores with AVX-512, five seconds of sound take about 20 ms and 6.5 MB, and ten minutes take
2.5 s and 240 MB. Most of that time is the modulators', at about 13 cycles a pulse. With only AVX2,
it takes twice as long. A pack that fills 16 MB takes about 1.5 s and 270 MB. Trimming takes up to
about 5 ns for each of the recording's samples. Taking a center off takes about 2 ns, and 4 more
bytes of memory. With `--each`, every pipe is compared with every NAME.wav, so thousands of pipes
are slow.

## How the code is laid out
src/main.stet holds the claims about a whole run, and calls on these modules:
- src/options.stet is the command line, and src/outputs.stet names a run's files.
- src/reading.stet gets the sounds. It reads recordings through src/guarding.stet, which refuses any
  that would be overwritten.
- src/recording.stet takes a recording from bytes to samples, with src/wav.stet, src/survey.stet,
  src/trimming.stet and src/centering.stet.
- src/contest.stet picks a sound's winner, and src/pack.stet does so for a pack.
- src/saving.stet is the only module that may change a file. It first asks src/obstacles.stet
  whether anything is in the way.

src/modulator.stet and src/plain.stet are the plain code, which defines every bit of the results.
The command runs these in their place:
- src/levels.stet brings the sound to the pulse rate a piece at a time, with src/resampling.stet.
  The three calls are synthesized when the program is built.
- src/bank.stet gives a core to each group of 16 modulators (src/lanes.stet), and works out the
  levels on another. It keeps no pulses, but only the levels, at about four bits each
  (src/tape.stet), and the integrators at every so many pulses.
- From those it runs the winner again, on many parts of the sound at once, and src/preview.stet
  filters its pulses.

src/model.stet says what a modulator does, and src/sound_model.stet what the levels and the preview
are. The plain code and the fast code are each proved to follow them. The longer proofs are in
src/proofs/. The tests lie beside the modules, and the scripts in test/ try the built program.
