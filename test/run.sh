#!/bin/sh
# Runs the built program, $PROGRAM, on a recording that another library wrote.
set -eu

python3 - <<'END'
import math, struct, wave
with wave.open("tone.wav", "wb") as out:
    out.setparams((2, 2, 44100, 0, "NONE", ""))
    out.writeframes(b"".join(struct.pack("<h", int(9000 * math.sin(n / 16))) * 2 for n in range(44100)))
END

"$PROGRAM" file tone.wav -o toy > report
grep -q '^384,000 pulses at 384,000 a second last 1.00 s' report
[ "$(wc -c < toy/pulses.bin)" -eq 48012 ]
[ "$(wc -c < toy/preview.wav)" -eq 96056 ]

# Usage: refused CODE MESSAGE ARGUMENT...
refused() {
  expected=$1 message=$2 code=0
  shift 2
  before=$(ls -liAR toy)
  "$PROGRAM" "$@" -o toy > report 2> message || code=$?
  [ "$code" -eq "$expected" ] || { echo "$*: exit code $code, and not $expected"; exit 1; }
  [ "$(tail -n 1 message)" = "buzzer: $message" ]
  [ ! -s report ]
  [ "$(ls -liAR toy)" = "$before" ]
}

# An output is still that output through a link, or a pipe with or without a name.
overwrite="the results would overwrite the recording"
ln -s toy/preview.wav link.wav
refused 2 "$overwrite" file link.wav
cat toy/preview.wav | refused 2 "$overwrite" file /dev/stdin
mkfifo pipe
timeout 60 cp toy/preview.wav pipe &
refused 2 "$overwrite" file pipe

# A copy isn't, even as standard input, and nor is another recording in a pipe.
cp toy/preview.wav copy.wav
"$PROGRAM" file /dev/stdin -o toy < copy.wav > report
cat tone.wav | "$PROGRAM" file /dev/stdin -o toy > report
cmp copy.wav toy/preview.wav

# A linked pulses.bin is refused wherever it leads, but a bad recording comes first.
for target in preview.wav ../copy.wav ../gone /dev/null; do
  ln -sf "$target" toy/pulses.bin
  refused 3 "pulses.bin is a link" moo
  refused 3 "pulses.bin is a link" file tone.wav
  cat tone.wav | refused 3 "pulses.bin is a link" file /dev/stdin
  cat toy/preview.wav | refused 2 "$overwrite" file /dev/stdin
  head -c 100 tone.wav | refused 2 "can't use the recording: it ends too soon" file /dev/stdin
done

# A folder there costs no preview either.
rm toy/pulses.bin
mkdir toy/pulses.bin
refused 3 "\"toy/pulses.bin\": it's a folder" moo
rmdir toy/pulses.bin

# A linked preview.wav is itself replaced.
mv toy/preview.wav kept.wav
ln -s ../kept.wav toy/preview.wav
"$PROGRAM" moo -o toy > report
[ ! -L toy/preview.wav ]
cmp kept.wav copy.wav

# The same goes for a pack's files, and a linked sounds.h waits for every refusal with 2.
"$PROGRAM" pack chirp tone.wav -o toy > report
refused 2 "sounds: $overwrite" pack chirp tone.wav toy/sounds.wav --fit 4
cat toy/sounds.wav | refused 2 "stdin: $overwrite" pack tone.wav /dev/stdin
for target in sounds.wav ../copy.wav ../gone /dev/null; do
  ln -sf "$target" toy/sounds.h
  refused 3 "sounds.h is a link" pack chirp
  refused 3 "sounds.h is a link" pack tone.wav chirp
  refused 2 "the sounds need at least 24,752 bytes" pack tone.wav chirp --fit 24751
  cat toy/sounds.wav | refused 2 "stdin: $overwrite" pack tone.wav /dev/stdin
done

rm toy/sounds.h
ln -sf ../kept.wav toy/sounds.wav
refused 2 "kept: $overwrite" pack kept.wav
"$PROGRAM" pack chirp -o toy > report
[ ! -L toy/sounds.wav ]
cmp kept.wav copy.wav

# With --each, that goes for each sound's own preview too.
"$PROGRAM" pack chirp tone.wav -o toy --each > report
refused 2 "tone: $overwrite" pack chirp toy/tone.wav --each
refused 2 "stdin: $overwrite" pack tone.wav /dev/stdin chirp --each < toy/chirp.wav
cat toy/chirp.wav | refused 2 "stdin: $overwrite" pack tone.wav /dev/stdin chirp --each

# It's noticed even if it appears while the pack waits for an earlier sound.
ln -s toy/meow.wav late.wav
timeout 60 sh -c 'exec > pipe; cp copy.wav toy/meow.wav; cat tone.wav' &
"$PROGRAM" pack tone.wav pipe late.wav meow -o toy --each 2> message && exit 1
[ "$(cat message)" = "buzzer: late: $overwrite" ]
rm toy/meow.wav

ln -sf chirp.wav toy/chirp.wav
refused 3 '"toy/chirp.wav": the path or the operation is invalid' pack tone.wav chirp --each
ln -sf ../kept.wav toy/chirp.wav
refused 2 "kept: $overwrite" pack kept.wav chirp --each
"$PROGRAM" pack chirp -o toy --each > report
[ ! -L toy/chirp.wav ]
cmp kept.wav copy.wav

# A take of my own isn't replaced by a call's preview.
cp tone.wav toy/moo.wav
refused 2 "moo.wav isn't a preview" pack chirp moo --each

# Nor is one that appears while the pack waits for a recording.
rm toy/moo.wav
timeout 60 sh -c 'exec > pipe; echo mine > toy/moo.wav; cat tone.wav' &
"$PROGRAM" pack moo pipe -o toy --each > report 2> message && exit 1
[ "$(cat message)" = "buzzer: moo.wav isn't a preview" ]
[ "$(cat toy/moo.wav)" = mine ]

# Without --each, there's no such preview to read back.
"$PROGRAM" pack meow -o toy > report
refused 2 'meow: "toy/meow.wav": no such file or folder' pack toy/meow.wav

# Each call has its own length, and is the same every time.
for call in moo:2.20 meow:1.10 chirp:0.98; do
  "$PROGRAM" "${call%:*}" -o first > report
  grep -qF "last ${call#*:} s" report
  "$PROGRAM" "${call%:*}" -o second > report
  cmp first/pulses.bin second/pulses.bin
done
