#!/bin/sh
# Runs the built program, $PROGRAM, on a recording that another library wrote.
set -eu

python3 - <<'END'
import math, struct, wave
with wave.open("tone.wav", "wb") as out:
    out.setparams((2, 2, 44100, 0, "NONE", ""))
    out.writeframes(b"".join(struct.pack("<h", int(9000 * math.sin(n / 16))) * 2 for n in range(44100)))
END

"$PROGRAM" file tone.wav -o toy > report
grep -q '^384,000 pulses at 384,000 a second last 1.00 s' report
[ "$(wc -c < toy/pulses.bin)" -eq 48012 ]
[ "$(wc -c < toy/preview.wav)" -eq 96044 ]

# A link to an output is still that output.
ln -s toy/preview.wav link.wav
code=0
"$PROGRAM" file link.wav -o toy 2> message || code=$?
[ "$code" -eq 2 ]
grep -q overwrite message

# Each call has its own length, and is the same every time.
for call in moo:2.20 meow:1.10 chirp:0.98; do
  "$PROGRAM" "${call%:*}" -o first > report
  grep -qF "last ${call#*:} s" report
  "$PROGRAM" "${call%:*}" -o second > report
  cmp first/pulses.bin second/pulses.bin
done
