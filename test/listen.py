#!/usr/bin/env python3
"""Listens to a sound that's played alone: its pulses, its preview and the printed scores.

It judges them by README.md's description, and also tries the longest recordings.
"""
import cmath, math, os, re, struct, wave
from harness import check, contents, in_16_bits, printed_by, record, refusal, run

RATE, HZ = 384_000, 1000


def play(frames, rate, *flags):
    record("in.wav", frames, rate)
    return printed_by("file", "in.wav", "-o", "toy", *flags)


def tone(count, rate):
    return [math.sin(math.tau * HZ * n / rate) for n in range(count)]


def preview():
    with wave.open("toy/preview.wav") as saved:
        assert saved.getparams()[:3] == (1, 2, 48_000)
        frames = saved.readframes(saved.getnframes())
    return [sample / 32_768 for (sample,) in struct.iter_unpack("<h", frames)]


def rms(samples):
    return math.sqrt(sum(sample * sample for sample in samples) / len(samples))


def saved_pulses():
    train = contents("toy/pulses.bin")[12:]
    return [1 if byte & (128 >> bit) else -1 for byte in train for bit in range(8)]


def spectrum(samples):
    if len(samples) == 1:
        return samples
    evens, odds = spectrum(samples[::2]), spectrum(samples[1::2])
    turned = [odd * cmath.exp(-1j * math.tau * k / len(samples)) for k, odd in enumerate(odds)]
    return [a + b for a, b in zip(evens, turned)] + [a - b for a, b in zip(evens, turned)]


def hearing(hz):
    """The response of the circuit in ITU-R 468, at any scale."""
    real = 1 - 1.363894795e-7 * hz**2 + 2.043828334e-15 * hz**4 - 4.737338981e-24 * hz**6
    imaginary = 5.559488023e-4 * hz - 2.118150888e-11 * hz**3 + 1.306612257e-19 * hz**5
    return hz / math.hypot(real, imaginary)


def audible_error(levels, pulses):
    """In decibels, by way of the spectrum. The silence that's added lets the filter ring out."""
    errors = [level - pulse for level, pulse in zip(levels, pulses)]
    size = 1 << len(errors).bit_length()
    bins = spectrum(errors + [0] * (size - len(errors)))[: size // 2]
    energy = 2 / size * sum(abs(x * hearing(k * RATE / size)) ** 2 for k, x in enumerate(bins))
    return 10 * math.log10(energy / len(errors) / (hearing(1000) ** 2 / 2))


FIVE_SECONDS = in_16_bits(9000 * x for x in tone(44_100, 44_100)) * 5
CLICK = in_16_bits([1])


@check
def the_pulses_hold_a_tone_at_half_of_the_swing():
    play(FIVE_SECONDS, 44_100)
    assert struct.unpack("<4sII", contents("toy/pulses.bin")[:12]) == (b"BUZZ", RATE, 5 * RATE)
    pulses = saved_pulses()
    assert len(pulses) == 5 * RATE
    peak = 2 * sum(pulse * x for pulse, x in zip(pulses, tone(len(pulses), RATE))) / len(pulses)
    assert abs(peak - 0.5) < 0.001, peak


@check
def the_preview_is_the_pulses_tone_at_70_percent_with_little_else():
    play(FIVE_SECONDS, 44_100)
    heard = preview()
    assert len(heard) == 5 * 48_000
    noise = rms([sample - 0.35 * x for sample, x in zip(heard, tone(len(heard), 48_000))])
    assert noise < 0.02, noise


@check
def thresholding_scores_as_a_square_wave_and_the_winner_far_better():
    rows = play(FIVE_SECONDS, 44_100).splitlines()

    # The score follows from the wave's harmonics and the ITU-R 468 table. The weights at 11, 13 and
    # 15 kHz lie between the table's rows.
    weights = {3: 9.0, 5: 11.7, 7: 12.0, 9: 10.1, 11: 5.3, 13: -1.8, 15: -8.6}
    power = (4 / math.pi - 0.5) ** 2
    power += sum((4 / math.pi / n) ** 2 * 10 ** (weight / 10) for n, weight in weights.items())
    row = next(row for row in rows if row.endswith("  simple thresholding"))
    assert abs(float(row.split()[1]) - 10 * math.log10(power)) < 0.2, row
    assert float(rows[1].split()[1]) < -40, rows[1]


@check
def the_printed_figures_are_those_of_the_saved_pulses_and_of_thresholding():
    # The tone swells and fades. It's recorded at the pulse rate, so the levels are known without
    # resampling it. It's a hair below 1 kHz, so that it doesn't cross zero right on a pulse.
    swell = [x * math.sin(math.pi * n / 64_000) for n, x in enumerate(tone(64_000, RATE + 1))]
    for volume in 10, 50, 90:
        report = play(in_16_bits(32_767 * x for x in swell), RATE, "--volume", volume)
        levels = [round(32_767 * volume / 100 * x) / 32_768 for x in swell]
        winner = audible_error(levels, saved_pulses())
        thresholding = audible_error(levels, [1 if level > 0 else -1 for level in levels])
        lead = re.search(r"^Its error is (.*) dB below simple thresholding's", report, re.M)[1]
        assert abs(float(lead) - (thresholding - winner)) < 0.2, (lead, thresholding - winner)
        assert abs(float(report.splitlines()[1].split()[1]) - winner) < 0.2, (report, winner)


@check
def the_silence_after_a_click_stays_quiet():
    play(CLICK + bytes(16_000), 8000)
    assert rms(preview()[100:-100]) < 0.001


@check
def a_second_of_stereo_gives_a_second_of_pulses():
    levels = [int(9000 * math.sin(n / 16)) for n in range(44_100) for _ in ("left", "right")]
    record("stereo.wav", in_16_bits(levels), 44_100, channels=2)
    report = printed_by("file", "stereo.wav", "-o", "toy")
    assert "\n384,000 pulses at 384,000 a second last 1.00 s" in report, report
    assert os.path.getsize("toy/pulses.bin") == 48_012
    assert os.path.getsize("toy/preview.wav") == 96_056


@check
def each_call_has_its_own_length_and_is_the_same_every_time():
    for call, seconds in ("moo", "2.20"), ("meow", "1.10"), ("chirp", "0.98"):
        assert f"last {seconds} s" in printed_by(call, "-o", "first")
        printed_by(call, "-o", "second")
        assert contents("first/pulses.bin") == contents("second/pulses.bin")


@check
def five_seconds_work_at_the_highest_rate():
    play(FIVE_SECONDS, 44_100, "--rate", 1_000_000)
    assert os.path.getsize("toy/pulses.bin") == 12 + 5_000_000 // 8


@check
def more_pulses_than_the_header_can_count_are_refused_unless_they_are_trimmed_off():
    record("long.wav", CLICK + bytes(2 * 4_294_967), 1000)
    command = ["file", "long.wav", "-o", "toy", "--rate", 1_000_000]
    assert run(*command) == refusal(2, "the recording is too long for a pulse file")
    assert "11,008 pulses" in printed_by(*command, "--trim", 1)
