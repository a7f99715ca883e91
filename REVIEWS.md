# Reviews

## 2027-01-07, at ccfac35

### What was tried
- About 3,300 random packs with `--each`, over the six encodings, 1 to 6 channels, odd rates, huge
  and faint floats, and streamed sizes. The rate, the bytes needed and the trimming matched a
  separate model, and each NAME.wav and array in sounds.h matched its sound alone.
- 4,000 damaged WAV files. Each was played or got a message.
- Links, folders and pipes at the outputs' names, `..` in `-o`, names that are very long or not
  UTF-8, piping a preview back in, eight packs into one folder at once, kills and a failed write.
- The largest inputs: 10,000 sounds with `--each` (27 s), the longest pulse file (51 s, 3.3 GB) and
  the longest preview (57 s, 5.1 GB). One sample over the limit was refused.

### Bugs
1. **A good recording is refused if it's reached through a link that leaves the `-o` folder.**
   Nothing is lost. With any good WAV file at ../library/dog.wav:

       ln -s ../library takes
       buzzer file takes/dog.wav -o .

   It should exit with 0, since the recording is readable and is none of the outputs. The same
   command works with `-o out`, and so does `file ../library/dog.wav -o .`. Instead it exits with 2
   and `buzzer: "takes/dog.wav": access is denied`, under a line that says to edit package.stet.
   `pack` does the same, and so does a link to the file itself. NOTES.md says that such a link
   "isn't followed", but only about comparing a recording with the outputs. Neither it nor README.md
   says that a recording is refused for it.

### For the owner to decide
These follow README.md or NOTES.md, but could hurt. Each was seen, and the worst come first.
1. **`--each` replaces a recording that isn't in the pack.** If you have your own moo.wav,
   `pack moo -o . --each` replaces it and exits with 0. `pack "Big Dog.wav" -o . --each` does that
   to big_dog.wav. The ticket only speaks of replacing the preview "from an earlier pack", and rule
   5 is "My recording is never overwritten". Should a file that no pack made be refused?
2. **A recording that's altered in a pipe is replaced.**
   `(cat toy/preview.wav; printf x) | buzzer file /dev/stdin -o toy` exits with 0 and replaces
   preview.wav. A filter such as sox would do the same. With `--each`, that goes for NAME.wav too.
3. **A recording that appears during a pack can be replaced.** late.wav was a link to toy/meow.wav,
   which was copied there while `pack tone.wav slow.wav late.wav meow -o toy --each --trim 5` read
   a 200 MB slow.wav. The pack read it, replaced it and exited with 0. This is unlikely by accident.
4. **The winner can be silent at the default volume.** README.md warns of volumes under about 10,
   but one loud click has the same effect, and `--fit` can lower the rate unasked. Take a 440 Hz
   tone with a peak of 600, and one sample of 32,000. At `--rate 100000` the winner plays none of
   the tone, with a good-looking error of -36.1 dB. At 200,000 it plays it at a fifth of its level,
   and from 250,000 in full. Should there be a warning?
5. **What follows a streamed recording's samples is played as sound.** With a data size of
   0x7fff0000, a 12-byte LIST chunk at the end became a click. That set the peak, so a tone of 2,000
   came out 7 times fainter than with its true size. The byte that pads an odd size did the same to
   a faint 8-bit recording (5 times), and got a 24-bit mono one of 8,001 samples refused as damaged.
6. **A NAME.wav can be out of date.** After a pack with `--each`, one without it at another rate
   leaves moo.wav sounding better than what's now in sounds.h. The ticket asks for this.
7. **Many pipes are slow with `--each`.** 500 named pipes took 2.4 s, and 2,000 took 40 s.

## 2027-01-07, a second review, at bc22168

### What was tried
This looked where the review above didn't, and its findings weren't tried again.
- 1,200 random recordings (tones, noise, clicks, square waves, steady levels), at sample rates from
  1,000 to 1,000,000 and any `--rate` and `--volume`, against a model in C that was written from the
  plain code but hears in 64-bit floats. The winner's pulses matched to the bit, all 48 errors
  matched as printed, and the same modulators were unstable.
- How loudly the winner plays the three calls, at 7 rates and 12 volumes, and how much is clipped.
- 2,500 runs that spelled the recording and `-o` with `.`, `..`, `//` and links. None overwrote its
  recording or changed another file, but they found both bugs below.
- Odd options and file names, sounds.h as C89 and C++, 1 to 64 threads, few file descriptors, hard
  links, a full or closed output, and the folder moved or removed during a run.
- WAV files with extra chunks, a WAV inside one, two end to end, extensible formats and 255
  channels. Slow pipes, a 2 GB pipe, and a minute of subnormal floats (1.1 s, against 0.25 s).
- Not tried: a user who lacks permission, since this ran as root.

### Bugs
Both are minor. The run says that it failed, and nothing is lost.
1. **An `-o` folder that ends in `/.` is refused, by every command.**

       mkdir toy
       buzzer moo -o toy/.

   It should save its files in toy and exit with 0, as it does for `toy`, `toy/./` and `.`, since
   the folder can be written. A script gets such a name from `-o "$PWD/$(dirname dog.wav)"`. Instead
   it exits with 3 and this, which doesn't name the folder:

       buzzer: "(an invalid path, such as one with a name that's empty, . or .., or contains a slash)": the path or the operation is invalid

   With `-o new/.`, it also leaves an empty folder behind.
2. **An `-o` folder can be refused if it ends in a link and `..`.**

       mkdir toy; ln -s toy link
       buzzer moo -o link/..

   It should save its files in the current folder and exit with 0, as `-o toy/..` does. README.md
   says that "the folder may be reached through a link". Instead it exits with 3 and
   `buzzer: "link/..": access is denied`, under lines that say to edit package.stet. So does
   `cd link; buzzer moo -o "$PWD/.."`. But `-o link/../out` works, and so does a link to a deeper
   folder. Unlike the first review's bug, this needs no recording.

### For the owner to decide
These follow README.md or NOTES.md, or neither speaks of them. Each was seen, and the worst come
first.
1. **A recording that's off center can leave the buzzer switched on throughout.** Take a second of
   a 440 Hz tone with a peak of 1,000, in 16 bits at 48,000, with 1,100 added to every sample.
   `pack tone.wav -o toy --fit 16384` exits with 0 and prints "-19.4 dB, simple thresholding", and
   all 16,384 bytes are 0xff. The toy plays nothing, and draws current all the while. `file` does
   the same at `--rate 100000`, though at 150,000 it plays the tone. The hearing filter doesn't
   notice a steady level, so that beats the hiss. Should the offset be taken out first?
2. **A small offset also stops `--trim` from cutting anything.** A half-second call with a peak of
   3,000 and two seconds of quiet on each side gets -45.5 dB from `pack --trim 5 --fit 65536`. With
   300 added to every sample, nothing is cut, the rate falls from 384,000 to 116,508, and it gets
   -14.2 dB. So it goes for a faint 8-bit recording that rests at 127 in place of 128.
3. **Samples beyond the stated data size are dropped without a word.** A half-second recording whose
   header said a tenth of that, as when a recorder dies before updating it, became 0.05 s and exited
   with 0. A stream that ran past its placeholder of 0x7ffff000 lost its end too, but that takes
   over 2 GB.
4. **A recording that's moved to an output's name during a run is lost.** While
   `file mine.wav -o toy` waited for the folder's lock, mine.wav was moved to toy/preview.wav. The
   run replaced it and exited with 0. README.md names this gap, and it's unlikely by accident.
5. **A preview doesn't keep its permissions, though the pulses do.** After `chmod 600 toy/*` and
   another run, pulses.bin was still private, but anyone could read preview.wav. The same happens to
   sounds.wav and each NAME.wav.
