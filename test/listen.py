#!/usr/bin/env python3
"""Judges the built program's files by README.md's description, with none of its code."""
import cmath, math, os, re, struct, subprocess, wave

RATE, HZ = 384_000, 1000


def run(samples, rate, *flags):
    with wave.open("in.wav", "wb") as out:
        out.setparams((1, 2, rate, 0, "NONE", ""))
        out.writeframes(samples)
    command = [os.environ["PROGRAM"], "file", "in.wav", "-o", "toy", *flags]
    return subprocess.run(command, capture_output=True, text=True)


def tone(count, rate):
    return [math.sin(math.tau * HZ * n / rate) for n in range(count)]


def preview():
    with wave.open("toy/preview.wav") as saved:
        assert saved.getparams()[:3] == (1, 2, 48_000)
        frames = saved.readframes(saved.getnframes())
    return [sample / 32_768 for (sample,) in struct.iter_unpack("<h", frames)]


def rms(samples):
    return math.sqrt(sum(sample * sample for sample in samples) / len(samples))


def saved_pulses():
    with open("toy/pulses.bin", "rb") as saved:
        return [1 if byte & (128 >> bit) else -1 for byte in saved.read()[12:] for bit in range(8)]


def spectrum(samples):
    if len(samples) == 1:
        return samples
    evens, odds = spectrum(samples[::2]), spectrum(samples[1::2])
    turned = [odd * cmath.exp(-1j * math.tau * k / len(samples)) for k, odd in enumerate(odds)]
    return [a + b for a, b in zip(evens, turned)] + [a - b for a, b in zip(evens, turned)]


def hearing(hz):
    """The response of the circuit in ITU-R 468, at any scale."""
    real = 1 - 1.363894795e-7 * hz**2 + 2.043828334e-15 * hz**4 - 4.737338981e-24 * hz**6
    imaginary = 5.559488023e-4 * hz - 2.118150888e-11 * hz**3 + 1.306612257e-19 * hz**5
    return hz / math.hypot(real, imaginary)


def audible_error(levels, pulses):
    """In decibels, by way of the spectrum. The silence that's added lets the filter ring out."""
    errors = [level - pulse for level, pulse in zip(levels, pulses)]
    size = 1 << len(errors).bit_length()
    bins = spectrum(errors + [0] * (size - len(errors)))[: size // 2]
    energy = 2 / size * sum(abs(x * hearing(k * RATE / size)) ** 2 for k, x in enumerate(bins))
    return 10 * math.log10(energy / len(errors) / (hearing(1000) ** 2 / 2))


second = b"".join(struct.pack("<h", round(9000 * x)) for x in tone(44_100, 44_100))
result = run(second * 5, 44_100)
assert result.returncode == 0, result.stderr

# The pulses hold the tone at half of the swing.
with open("toy/pulses.bin", "rb") as saved:
    assert struct.unpack("<4sII", saved.read(12)) == (b"BUZZ", RATE, 5 * RATE)
pulses = saved_pulses()
assert len(pulses) == 5 * RATE
peak = 2 * sum(pulse * x for pulse, x in zip(pulses, tone(len(pulses), RATE))) / len(pulses)
assert abs(peak - 0.5) < 0.001, peak

# The preview is that tone at 70%, with little else.
heard = preview()
assert len(heard) == 5 * 48_000
noise = rms([sample - 0.35 * x for sample, x in zip(heard, tone(len(heard), 48_000))])
assert noise < 0.02, noise

# Thresholding plays a square wave, so its score follows from its harmonics and the ITU-R 468
# table. The weights at 11, 13 and 15 kHz lie between the table's rows.
weights = {3: 9.0, 5: 11.7, 7: 12.0, 9: 10.1, 11: 5.3, 13: -1.8, 15: -8.6}
power = (4 / math.pi - 0.5) ** 2
power += sum((4 / math.pi / n) ** 2 * 10 ** (weight / 10) for n, weight in weights.items())
row = next(line for line in result.stdout.splitlines() if line.endswith("  simple thresholding"))
assert abs(float(row.split()[1]) - 10 * math.log10(power)) < 0.2, row
best = result.stdout.splitlines()[1]
assert float(best.split()[1]) < -40, best

# The printed figures are those of the saved pulses and of thresholding, on a tone that swells and
# fades. It's recorded at the pulse rate, so the levels are known without resampling it. It's a
# hair below 1 kHz, so that it doesn't cross zero right on a pulse.
swell = [x * math.sin(math.pi * n / 64_000) for n, x in enumerate(tone(64_000, RATE + 1))]
recording = b"".join(struct.pack("<h", round(32_767 * x)) for x in swell)
for volume in 10, 50, 90:
    report = run(recording, RATE, "--volume", str(volume)).stdout
    levels = [round(32_767 * volume / 100 * x) / 32_768 for x in swell]
    winner = audible_error(levels, saved_pulses())
    thresholding = audible_error(levels, [1 if level > 0 else -1 for level in levels])
    lead = re.search(r"^Its error is (.*) dB below simple thresholding's", report, re.M)[1]
    assert abs(float(lead) - (thresholding - winner)) < 0.2, (lead, thresholding - winner)
    assert abs(float(report.splitlines()[1].split()[1]) - winner) < 0.2, (report, winner)

# The silence after a click stays quiet.
click = struct.pack("<h", 1)
assert run(click + bytes(16_000), 8000).returncode == 0
assert rms(preview()[100:-100]) < 0.001

# Five seconds work at the highest rate, and more pulses than the header can count are refused.
assert run(second * 5, 44_100, "--rate", "1000000").returncode == 0
assert os.path.getsize("toy/pulses.bin") == 12 + 5_000_000 // 8
result = run(click + bytes(2 * 4_294_967), 1000, "--rate", "1000000")
assert result.returncode == 2 and "too long" in result.stderr, result.stderr

# Only what's left after trimming counts.
result = run(click + bytes(2 * 4_294_967), 1000, "--rate", "1000000", "--trim", "1")
assert "11,008 pulses" in result.stdout, result.stderr
