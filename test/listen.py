#!/usr/bin/env python3
"""Judges the built program's files by README.md's description, with none of its code."""
import math, os, struct, subprocess, wave

RATE, HZ = 384_000, 1000


def run(samples, rate, *flags):
    with wave.open("in.wav", "wb") as out:
        out.setparams((1, 2, rate, 0, "NONE", ""))
        out.writeframes(samples)
    command = [os.environ["PROGRAM"], "file", "in.wav", "-o", "toy", *flags]
    return subprocess.run(command, capture_output=True, text=True)


def tone(count, rate):
    return [math.sin(math.tau * HZ * n / rate) for n in range(count)]


def preview():
    with wave.open("toy/preview.wav") as saved:
        assert saved.getparams()[:3] == (1, 2, 48_000)
        frames = saved.readframes(saved.getnframes())
    return [sample / 32_768 for (sample,) in struct.iter_unpack("<h", frames)]


def rms(samples):
    return math.sqrt(sum(sample * sample for sample in samples) / len(samples))


second = b"".join(struct.pack("<h", round(9000 * x)) for x in tone(44_100, 44_100))
result = run(second * 5, 44_100)
assert result.returncode == 0, result.stderr

# The pulses hold the tone at half of the swing.
with open("toy/pulses.bin", "rb") as saved:
    assert struct.unpack("<4sII", saved.read(12)) == (b"BUZZ", RATE, 5 * RATE)
    pulses = [1 if byte & (128 >> bit) else -1 for byte in saved.read() for bit in range(8)]
assert len(pulses) == 5 * RATE
peak = 2 * sum(pulse * x for pulse, x in zip(pulses, tone(len(pulses), RATE))) / len(pulses)
assert abs(peak - 0.5) < 0.001, peak

# The preview is that tone at 70%, with little else.
heard = preview()
assert len(heard) == 5 * 48_000
noise = rms([sample - 0.35 * x for sample, x in zip(heard, tone(len(heard), 48_000))])
assert noise < 0.02, noise

# Thresholding plays a square wave, so its score follows from its harmonics and the ITU-R 468
# table. The weights at 11, 13 and 15 kHz lie between the table's rows.
weights = {3: 9.0, 5: 11.7, 7: 12.0, 9: 10.1, 11: 5.3, 13: -1.8, 15: -8.6}
power = (4 / math.pi - 0.5) ** 2
power += sum((4 / math.pi / n) ** 2 * 10 ** (weight / 10) for n, weight in weights.items())
row = next(line for line in result.stdout.splitlines() if line.endswith("  simple thresholding"))
assert abs(float(row.split()[1]) - 10 * math.log10(power)) < 0.2, row
best = result.stdout.splitlines()[1]
assert float(best.split()[1]) < -40, best

# Silence stays quiet.
assert run(bytes(16_000), 8000).returncode == 0
assert rms(preview()[100:-100]) < 0.001

# Five seconds work at the highest rate, and more pulses than the header can count are refused.
assert run(second * 5, 44_100, "--rate", "1000000").returncode == 0
assert os.path.getsize("toy/pulses.bin") == 12 + 5_000_000 // 8
result = run(bytes(2 * 4_294_968), 1000, "--rate", "1000000")
assert result.returncode == 2 and "too long" in result.stderr, result.stderr
