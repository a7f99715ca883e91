#!/usr/bin/env python3
"""Runs whole packs, and compares what a C compiler finds in them with each sound played alone."""
import math, os, struct, subprocess, wave, zlib


def run(*arguments):
    command = [os.environ["PROGRAM"], *map(str, arguments)]
    return subprocess.run(command, capture_output=True, text=True)


def record(path, samples, rate, width=2):
    with wave.open(path, "wb") as out:
        out.setparams((1, width, rate, 0, "NONE", ""))
        out.writeframes(samples)


def contents(path):
    with open(path, "rb") as saved:
        return saved.read()


def samples_of(path):
    with wave.open(path) as saved:
        assert saved.getparams()[:3] == (1, 2, 48_000)
        file = contents(path)
        assert file[4:8] == struct.pack("<I", len(file) - 8)
        mark = struct.pack("<4sII", b"buzz", 4, zlib.crc32(file[:-4]))
        assert file[44 + 2 * saved.getnframes() :] == mark
        return saved.readframes(saved.getnframes())


def compiled(names, *flags):
    """The rate, and then the arrays' bytes."""
    writes = "".join(f"fwrite(buzzer_{name}, 1, sizeof buzzer_{name}, stdout);" for name in names)
    with open("firmware.c", "w") as out:
        out.write('#include <stdio.h>\n#include "toy/sounds.h"\n#include "toy/sounds.h"\n')
        out.write(f'int main(void) {{ printf("%ld ", (long)BUZZER_RATE); {writes} return 0; }}\n')
    strict = ["-std=c89", "-pedantic", "-Wall", "-Werror"]
    subprocess.run(["gcc", *strict, *flags, "firmware.c", "-o", "firmware"], check=True)
    return subprocess.check_output(["./firmware"])


def check(sounds, limits, rate, printed=None, shared=()):
    """`sounds` gives the name of each call or path."""
    result = run("pack", *sounds, "-o", "toy", *limits, *shared)
    assert result.returncode == 0, result.stderr
    assert printed in (None, result.stdout), result.stdout
    assert sorted(os.listdir("toy")) == ["sounds.h", "sounds.wav"]

    each = run("pack", *sounds, "-o", "each", *limits, *shared, "--each")
    files = ", ".join(f"{name}.wav" for name in sounds.values())
    assert (each.returncode, each.stdout) == (0, f"{result.stdout}Previews: {files}\n"), each
    for file in "sounds.h", "sounds.wav":
        assert contents(f"each/{file}") == contents(f"toy/{file}")

    trains, previews, lines = [], [], []
    for sound, name in sounds.items():
        source = [sound] if sound == name else ["file", sound]
        alone = run(*source, "-o", "alone", "--rate", rate, *shared)
        trains.append(contents("alone/pulses.bin")[12:])
        assert contents(f"each/{name}.wav") == contents("alone/preview.wav")
        previews.append(samples_of("alone/preview.wav"))
        _, error, _, winner = alone.stdout.splitlines()[1].split(maxsplit=3)
        lines.append(f"{name}: {len(trains[-1]):,} bytes, {error} dB, {winner}")

    assert result.stdout.splitlines()[:-1] == lines + [f"Rate: {rate:,} pulses a second"]
    assert samples_of("toy/sounds.wav") == bytes(2 * 12_000).join(previews)
    for flags in [], ["-DBUZZER_FLASH=__attribute__((aligned(4)))"]:
        assert compiled(sounds.values(), *flags) == b"%d " % rate + b"".join(trains)


def calls(*names):
    return {name: name for name in names}


check(calls("moo", "meow", "chirp"), [], 384_000, """\
moo: 105,600 bytes, -46.0 dB, order 3, strength 1.2, notch at 8000 Hz
meow: 52,800 bytes, -46.2 dB, order 3, strength 1.3, notch at 9500 Hz
chirp: 47,040 bytes, -47.2 dB, order 3, strength 1.3, notch at 9500 Hz
Rate: 384,000 pulses a second
Flash: 205,440 of 16,777,216 bytes
""")

check(calls("moo", "chirp"), ["--fit", 100_000, "--clock", 16_000_000], 250_000, """\
moo: 68,752 bytes, -33.5 dB, order 3, strength 1.3, notch at 8000 Hz
chirp: 30,628 bytes, -34.7 dB, order 3, strength 1.3, notch at 8000 Hz
Rate: 250,000 pulses a second
Flash: 99,380 of 100,000 bytes
""")

check(calls("chirp", "meow"), ["--fit", 65_536], 252_048, """\
chirp: 30,876 bytes, -33.0 dB, order 2, strength 1.6, notch at 6500 Hz
meow: 34,660 bytes, -32.3 dB, order 2, strength 2.0, notch at 6500 Hz
Rate: 252,048 pulses a second
Flash: 65,536 of 65,536 bytes
""", shared=["--trim", 20, "--volume", 70])

# The previews that these packs left are recordings like any other.
check(calls("meow"), [], 384_000)
check(calls("chirp"), ["--rate", 250_000], 250_000)
assert run("pack", "each/chirp.wav", "each/meow.wav", "-o", "again").stdout == """\
chirp: 47,048 bytes, -47.6 dB, order 3, strength 1.3, notch at 8000 Hz
meow: 52,800 bytes, -46.3 dB, order 3, strength 1.3, notch at 9500 Hz
Rate: 384,000 pulses a second
Flash: 99,848 of 16,777,216 bytes
"""

os.mkdir("takes")
bark = {10: 3967, 100: 4096, 102: 20_480, 104: -16_446, 106: 16_384, 168: 3967}
dog = "takes/Big Dog - 2.wav"
record(dog, b"".join(struct.pack("<h", bark.get(at, 0)) for at in range(256)), 4096)
limits = ["--fit", 50_000, "--clock", 12_000_000, "--rate", 500_000]
check({dog: "big_dog_2", "chirp": "chirp"}, limits, 375_000, """\
big_dog_2: 996 bytes, -48.1 dB, order 3, strength 1.3, notch at 8000 Hz
chirp: 45,940 bytes, -46.6 dB, order 3, strength 1.3, notch at 9500 Hz
Rate: 375,000 pulses a second
Flash: 46,936 of 50,000 bytes
""", shared=["--trim", 20])

# A faint recording is scaled by itself, and a file that's named after a call is still a recording.
record("moo", bytes(128 + round(3 * math.sin(n / 3)) for n in range(4410)), 44_100, width=1)
check({"./moo": "moo", dog: "big_dog_2"}, ["--rate", 123_457], 123_457)

# One that's off center doesn't leave the buzzer on.
hum = [1100 + round(1000 * math.sin(math.tau * 440 * n / 48_000)) for n in range(48_000)]
record("tone.wav", struct.pack("<48000h", *hum), 48_000)
assert run("pack", "tone.wav", "-o", "toy", "--fit", 16_384).returncode == 0
pulses = compiled(["tone"]).split(b" ", 1)[1]
share_on = bin(int.from_bytes(pulses, "big")).count("1") / (8 * len(pulses))
assert abs(share_on - 0.5) < 0.01, share_on

# One that's too long for any pulse file just doesn't fit, unless it's trimmed.
record("long.wav", bytes([255]) + bytes([128]) * 43_000_000, 1000, width=1)
result = run("pack", "long.wav", "-o", "none")
assert result.stderr == "buzzer: the sounds need at least 537,500,016 bytes\n", result.stderr
assert result.returncode == 2 and not os.path.exists("none")
check({"long.wav": "long"}, [], 384_000, shared=["--trim", 1])

# The largest pack fills the flash.
record("drone.wav", bytes([200, 128, 56, 128]) * 35_000, 1000, width=1)
result = run("pack", "drone.wav", "-o", "toy", "--rate", 1_000_000)
totals = ["Rate: 958,698 pulses a second", "Flash: 16,777,216 of 16,777,216 bytes"]
assert result.stdout.splitlines()[1:] == totals, result
with open("toy/sounds.h") as saved:
    assert saved.read().count("0x") == 16_777_216

# The most sounds that a pack may have get their previews, and each is still guarded.
many = [f"takes/{number}.wav" for number in range(10_000)]
for number, path in enumerate(many):
    record(path, struct.pack("<2h", number, -10_000), 48_000)
result = run("pack", *many, "-o", "many", "--each")
assert result.returncode == 0 and len(os.listdir("many")) == 10_002, result.stderr
run("file", many[-1], "-o", "alone")
assert contents("many/9999.wav") == contents("alone/preview.wav")

os.remove(many[-1])
os.link("many/5000.wav", many[-1])
result = run("pack", *many, "-o", "many", "--each")
assert result.stderr == "buzzer: 9999: the results would overwrite the recording\n", result.stderr
assert run("pack", *many, "moo", "-o", "many").stderr == "buzzer: too many sounds\n"
