#!/usr/bin/env python3
"""Runs whole packs, and compares what a C compiler finds in them with each sound played alone.

It also tries the largest packs that are allowed.
"""
import math, os, struct, subprocess, wave, zlib
from harness import OVERWRITE, check, contents, in_16_bits, printed_by, record, refusal, run


def samples_of(path):
    with wave.open(path) as saved:
        assert saved.getparams()[:3] == (1, 2, 48_000)
        file = contents(path)
        assert file[4:8] == struct.pack("<I", len(file) - 8)
        mark = struct.pack("<4sII", b"buzz", 4, zlib.crc32(file[:-4]))
        assert file[44 + 2 * saved.getnframes() :] == mark
        return saved.readframes(saved.getnframes())


def compiled(names, *flags):
    """The rate, and then the arrays' bytes."""
    writes = "".join(f"fwrite(buzzer_{name}, 1, sizeof buzzer_{name}, stdout);" for name in names)
    with open("firmware.c", "w") as out:
        out.write('#include <stdio.h>\n#include "toy/sounds.h"\n#include "toy/sounds.h"\n')
        out.write(f'int main(void) {{ printf("%ld ", (long)BUZZER_RATE); {writes} return 0; }}\n')
    strict = ["-std=c89", "-pedantic", "-Wall", "-Werror"]
    subprocess.run(["gcc", *strict, *flags, "firmware.c", "-o", "firmware"], check=True)
    return subprocess.check_output(["./firmware"])


def text_of(lines):
    return "".join(f"{line}\n" for line in lines)


def expect_pack(sounds, limits, rate, printed=None, shared=()):
    """Packs into toy, and with --each into each. `sounds` gives the name of each call or path.

    The `shared` flags also apply to each sound alone.
    """
    report = printed_by("pack", *sounds, "-o", "toy", *limits, *shared)
    assert printed is None or report == text_of(printed), report
    assert sorted(os.listdir("toy")) == ["sounds.h", "sounds.wav"]

    each = printed_by("pack", *sounds, "-o", "each", *limits, *shared, "--each")
    files = ", ".join(f"{name}.wav" for name in sounds.values())
    assert each == f"{report}Previews: {files}\n", each
    for file in "sounds.h", "sounds.wav":
        assert contents(f"each/{file}") == contents(f"toy/{file}")

    trains, previews, lines = [], [], []
    for sound, name in sounds.items():
        source = [sound] if sound == name else ["file", sound]
        alone = printed_by(*source, "-o", "alone", "--rate", rate, *shared)
        trains.append(contents("alone/pulses.bin")[12:])
        assert contents(f"each/{name}.wav") == contents("alone/preview.wav")
        previews.append(samples_of("alone/preview.wav"))
        _, error, _, winner = alone.splitlines()[1].split(maxsplit=3)
        lines.append(f"{name}: {len(trains[-1]):,} bytes, {error} dB, {winner}")

    assert report.splitlines()[:-1] == lines + [f"Rate: {rate:,} pulses a second"]
    assert samples_of("toy/sounds.wav") == bytes(2 * 12_000).join(previews)
    for flags in [], ["-DBUZZER_FLASH=__attribute__((aligned(4)))"]:
        assert compiled(sounds.values(), *flags) == b"%d " % rate + b"".join(trains)


def calls(*names):
    return {name: name for name in names}


def record_dog():
    os.mkdir("takes")
    path = "takes/Big Dog - 2.wav"
    bark = {10: 3967, 100: 4096, 102: 20_480, 104: -16_446, 106: 16_384, 168: 3967}
    record(path, in_16_bits(bark.get(at, 0) for at in range(256)), 4096)
    return path


@check
def the_calls_get_the_default_rate_when_there_is_room():
    expect_pack(calls("moo", "meow", "chirp"), [], 384_000, [
        "moo: 105,600 bytes, -46.0 dB, order 3, strength 1.2, notch at 8000 Hz",
        "meow: 52,800 bytes, -46.2 dB, order 3, strength 1.3, notch at 9500 Hz",
        "chirp: 47,040 bytes, -47.2 dB, order 3, strength 1.3, notch at 9500 Hz",
        "Rate: 384,000 pulses a second",
        "Flash: 205,440 of 16,777,216 bytes",
    ])


@check
def the_rate_divides_the_clock():
    expect_pack(calls("moo", "chirp"), ["--fit", 100_000, "--clock", 16_000_000], 250_000, [
        "moo: 68,752 bytes, -33.5 dB, order 3, strength 1.3, notch at 8000 Hz",
        "chirp: 30,628 bytes, -34.7 dB, order 3, strength 1.3, notch at 8000 Hz",
        "Rate: 250,000 pulses a second",
        "Flash: 99,380 of 100,000 bytes",
    ])


@check
def calls_fill_the_flash_and_are_not_trimmed():
    expect_pack(calls("chirp", "meow"), ["--fit", 65_536], 252_048, [
        "chirp: 30,876 bytes, -33.0 dB, order 2, strength 1.6, notch at 6500 Hz",
        "meow: 34,660 bytes, -32.3 dB, order 2, strength 2.0, notch at 6500 Hz",
        "Rate: 252,048 pulses a second",
        "Flash: 65,536 of 65,536 bytes",
    ], shared=["--trim", 20, "--volume", 70])


@check
def the_previews_that_packs_leave_are_recordings_like_any_other():
    expect_pack(calls("chirp", "meow"), ["--rate", 100_000], 100_000)
    expect_pack(calls("meow"), [], 384_000)
    expect_pack(calls("chirp"), ["--rate", 250_000], 250_000)
    assert printed_by("pack", "each/chirp.wav", "each/meow.wav", "-o", "again") == text_of([
        "chirp: 47,048 bytes, -47.6 dB, order 3, strength 1.3, notch at 8000 Hz",
        "meow: 52,800 bytes, -46.3 dB, order 3, strength 1.3, notch at 9500 Hz",
        "Rate: 384,000 pulses a second",
        "Flash: 99,848 of 16,777,216 bytes",
    ])


@check
def a_recording_is_trimmed_and_named_after_its_file():
    limits = ["--fit", 50_000, "--clock", 12_000_000, "--rate", 500_000]
    expect_pack({record_dog(): "big_dog_2", "chirp": "chirp"}, limits, 375_000, [
        "big_dog_2: 996 bytes, -48.1 dB, order 3, strength 1.3, notch at 8000 Hz",
        "chirp: 45,940 bytes, -46.6 dB, order 3, strength 1.3, notch at 9500 Hz",
        "Rate: 375,000 pulses a second",
        "Flash: 46,936 of 50,000 bytes",
    ], shared=["--trim", 20])


@check
def a_faint_recording_is_scaled_by_itself_and_may_have_the_name_of_a_call():
    record("moo", bytes(128 + round(3 * math.sin(n / 3)) for n in range(4410)), 44_100, width=1)
    expect_pack({"./moo": "moo", record_dog(): "big_dog_2"}, ["--rate", 123_457], 123_457)


@check
def a_recording_that_is_off_center_does_not_leave_the_buzzer_on():
    hum = [1100 + round(1000 * math.sin(math.tau * 440 * n / 48_000)) for n in range(48_000)]
    record("tone.wav", in_16_bits(hum), 48_000)
    printed_by("pack", "tone.wav", "-o", "toy", "--fit", 16_384)
    pulses = compiled(["tone"]).split(b" ", 1)[1]
    share_on = bin(int.from_bytes(pulses, "big")).count("1") / (8 * len(pulses))
    assert abs(share_on - 0.5) < 0.01, share_on


@check
def a_recording_too_long_for_any_pulse_file_just_does_not_fit_unless_it_is_trimmed():
    record("long.wav", bytes([255]) + bytes([128]) * 43_000_000, 1000, width=1)
    result = run("pack", "long.wav", "-o", "none")
    assert result == refusal(2, "the sounds need at least 537,500,016 bytes"), result
    assert not os.path.exists("none")
    expect_pack({"long.wav": "long"}, [], 384_000, shared=["--trim", 1])


@check
def the_largest_pack_fills_the_flash():
    record("drone.wav", bytes([200, 128, 56, 128]) * 35_000, 1000, width=1)
    report = printed_by("pack", "drone.wav", "-o", "toy", "--rate", 1_000_000)
    totals = ["Rate: 958,698 pulses a second", "Flash: 16,777,216 of 16,777,216 bytes"]
    assert report.splitlines()[1:] == totals, report
    assert contents("toy/sounds.h").count(b"0x") == 16_777_216


@check
def the_most_sounds_that_a_pack_may_have_get_their_previews_and_are_guarded():
    os.mkdir("takes")
    many = [f"takes/{number}.wav" for number in range(10_000)]
    for number, path in enumerate(many):
        record(path, in_16_bits([number, -10_000]), 48_000)
    printed_by("pack", *many, "-o", "many", "--each")
    assert len(os.listdir("many")) == 10_002
    printed_by("file", many[-1], "-o", "alone")
    assert contents("many/9999.wav") == contents("alone/preview.wav")

    os.remove(many[-1])
    os.link("many/5000.wav", many[-1])
    assert run("pack", *many, "-o", "many", "--each") == refusal(2, f"9999: {OVERWRITE}")
    assert run("pack", *many, "moo", "-o", "many") == refusal(2, "too many sounds")
