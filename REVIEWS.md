# Reviews

## 2027-01-07, at ccfac35

### What was tried
- About 3,300 random packs with `--each`, over the six encodings, 1 to 6 channels, odd rates, huge
  and faint floats, and streamed sizes. The rate, the bytes needed and the trimming matched a
  separate model, and each NAME.wav and array in sounds.h matched its sound alone.
- 4,000 damaged WAV files. Each was played or got a message.
- Links, folders and pipes at the outputs' names, `..` in `-o`, names that are very long or not
  UTF-8, piping a preview back in, eight packs into one folder at once, kills and a failed write.
- The largest inputs: 10,000 sounds with `--each` (27 s), the longest pulse file (51 s, 3.3 GB) and
  the longest preview (57 s, 5.1 GB). One sample over the limit was refused.

### Bugs
1. **A good recording is refused if it's reached through a link that leaves the `-o` folder.**
   Nothing is lost. With any good WAV file at ../library/dog.wav:

       ln -s ../library takes
       buzzer file takes/dog.wav -o .

   It should exit with 0, since the recording is readable and is none of the outputs. The same
   command works with `-o out`, and so does `file ../library/dog.wav -o .`. Instead it exits with 2
   and `buzzer: "takes/dog.wav": access is denied`, under a line that says to edit package.stet.
   `pack` does the same, and so does a link to the file itself. NOTES.md says that such a link
   "isn't followed", but only about comparing a recording with the outputs. Neither it nor README.md
   says that a recording is refused for it.

### For the owner to decide
These follow README.md or NOTES.md, but could hurt. Each was seen, and the worst come first.
1. **`--each` replaces a recording that isn't in the pack.** If you have your own moo.wav,
   `pack moo -o . --each` replaces it and exits with 0. `pack "Big Dog.wav" -o . --each` does that
   to big_dog.wav. The ticket only speaks of replacing the preview "from an earlier pack", and rule
   5 is "My recording is never overwritten". Should a file that no pack made be refused?
2. **A recording that's altered in a pipe is replaced.**
   `(cat toy/preview.wav; printf x) | buzzer file /dev/stdin -o toy` exits with 0 and replaces
   preview.wav. A filter such as sox would do the same. With `--each`, that goes for NAME.wav too.
3. **A recording that appears during a pack can be replaced.** late.wav was a link to toy/meow.wav,
   which was copied there while `pack tone.wav slow.wav late.wav meow -o toy --each --trim 5` read
   a 200 MB slow.wav. The pack read it, replaced it and exited with 0. This is unlikely by accident.
4. **The winner can be silent at the default volume.** README.md warns of volumes under about 10,
   but one loud click has the same effect, and `--fit` can lower the rate unasked. Take a 440 Hz
   tone with a peak of 600, and one sample of 32,000. At `--rate 100000` the winner plays none of
   the tone, with a good-looking error of -36.1 dB. At 200,000 it plays it at a fifth of its level,
   and from 250,000 in full. Should there be a warning?
5. **What follows a streamed recording's samples is played as sound.** With a data size of
   0x7fff0000, a 12-byte LIST chunk at the end became a click. That set the peak, so a tone of 2,000
   came out 7 times fainter than with its true size. The byte that pads an odd size did the same to
   a faint 8-bit recording (5 times), and got a 24-bit mono one of 8,001 samples refused as damaged.
6. **A NAME.wav can be out of date.** After a pack with `--each`, one without it at another rate
   leaves moo.wav sounding better than what's now in sounds.h. The ticket asks for this.
7. **Many pipes are slow with `--each`.** 500 named pipes took 2.4 s, and 2,000 took 40 s.
