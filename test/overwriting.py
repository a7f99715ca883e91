#!/usr/bin/env python3
"""Sees that no recording, take or other file is lost, with real pipes and links.

That includes files that appear while a pack is waiting for one of its recordings.
"""
import math, os, shutil, threading
from harness import (
    OVERWRITE, check, contents, in_16_bits, printed_by, record, refusal, run, whole_disk,
)

# Where a link in toy may lead, besides a preview.
ELSEWHERE = ["../copy.wav", "../gone", "/dev/null"]


def save(command, **inputs):
    printed_by(*command.split(), "-o", "toy", **inputs)


def start_after(command):
    """Records a second of tone.wav, and leaves the command's files in toy."""
    levels = [int(9000 * math.sin(n / 16)) for n in range(44_100) for _ in ("left", "right")]
    record("tone.wav", in_16_bits(levels), 44_100, channels=2)
    save(command)


def expect_refused(code, message, command, **inputs):
    """Nothing may be changed, or even be replaced by a copy of itself."""
    def state():
        return {path: (held, os.lstat(path).st_ino) for path, held in whole_disk().items()}

    before = state()
    result = run(*command.split(), "-o", "toy", **inputs)
    assert result == refusal(code, message), (command, result)
    assert state() == before, command


def replace_with_link(path, target):
    os.remove(path)
    os.symlink(target, path)


def make_pipe(path, recording, on_open=lambda: None):
    """Makes a named pipe. When a run opens it, this calls `on_open` and sends the recording."""
    def send():
        with open(path, "wb") as pipe:
            on_open()
            pipe.write(recording)

    os.mkfifo(path)
    threading.Thread(target=send, daemon=True).start()


@check
def the_preview_is_recognized_through_a_link_or_a_pipe():
    start_after("file tone.wav")
    os.symlink("toy/preview.wav", "link.wav")
    expect_refused(2, OVERWRITE, "file link.wav")
    expect_refused(2, OVERWRITE, "file /dev/stdin", piped=contents("toy/preview.wav"))
    make_pipe("pipe", contents("toy/preview.wav"))
    expect_refused(2, OVERWRITE, "file pipe")


@check
def a_copy_as_standard_input_is_played_and_so_is_another_recording_in_a_pipe():
    start_after("file tone.wav")
    shutil.copy("toy/preview.wav", "copy.wav")
    with open("copy.wav", "rb") as copy:
        save("file /dev/stdin", stdin=copy)
    save("file /dev/stdin", piped=contents("tone.wav"))
    assert contents("toy/preview.wav") == contents("copy.wav")


@check
def the_preview_of_a_pack_is_recognized_by_name_or_through_a_pipe():
    start_after("pack chirp tone.wav")
    expect_refused(2, f"sounds: {OVERWRITE}", "pack chirp tone.wav toy/sounds.wav --fit 4")
    preview = contents("toy/sounds.wav")
    expect_refused(2, f"stdin: {OVERWRITE}", "pack tone.wav /dev/stdin", piped=preview)


@check
def an_own_preview_is_recognized_by_name_as_standard_input_or_through_a_pipe():
    start_after("pack chirp tone.wav --each")
    expect_refused(2, f"tone: {OVERWRITE}", "pack chirp toy/tone.wav --each")
    command = "pack tone.wav /dev/stdin chirp --each"
    with open("toy/chirp.wav", "rb") as preview:
        expect_refused(2, f"stdin: {OVERWRITE}", command, stdin=preview)
    expect_refused(2, f"stdin: {OVERWRITE}", command, piped=contents("toy/chirp.wav"))


@check
def an_own_preview_is_recognized_if_it_appears_while_the_pack_waits():
    start_after("pack chirp tone.wav --each")
    os.symlink("toy/meow.wav", "late.wav")
    make_pipe("pipe", contents("tone.wav"), lambda: shutil.copy("toy/chirp.wav", "toy/meow.wav"))
    result = run("pack", "tone.wav", "pipe", "late.wav", "meow", "-o", "toy", "--each")
    assert result == refusal(2, f"late: {OVERWRITE}"), result


@check
def without_each_there_is_no_own_preview_to_read_back():
    start_after("pack meow")
    expect_refused(2, 'meow: "toy/meow.wav": no such file or folder', "pack toy/meow.wav")


@check
def a_take_is_not_replaced_by_the_preview_of_a_call():
    start_after("pack chirp --each")
    shutil.copy("tone.wav", "toy/moo.wav")
    expect_refused(2, "moo.wav isn't a preview", "pack chirp moo --each")


@check
def a_take_is_kept_if_it_appears_while_the_pack_waits():
    def write_take():
        with open("toy/moo.wav", "wb") as take:
            take.write(b"mine\n")

    start_after("pack chirp --each")
    make_pipe("pipe", contents("tone.wav"), write_take)
    result = run("pack", "moo", "pipe", "-o", "toy", "--each")
    assert result == refusal(2, "moo.wav isn't a preview"), result
    assert contents("toy/moo.wav") == b"mine\n"


@check
def a_linked_pulses_bin_is_refused_wherever_it_leads_but_a_bad_recording_comes_first():
    start_after("file tone.wav")
    shutil.copy("toy/preview.wav", "copy.wav")
    tone, preview = contents("tone.wav"), contents("toy/preview.wav")
    for target in ["preview.wav", *ELSEWHERE]:
        replace_with_link("toy/pulses.bin", target)
        expect_refused(3, "pulses.bin is a link", "moo")
        expect_refused(3, "pulses.bin is a link", "file tone.wav")
        expect_refused(3, "pulses.bin is a link", "file /dev/stdin", piped=tone)
        expect_refused(2, OVERWRITE, "file /dev/stdin", piped=preview)
        cut_short = "can't use the recording: it ends too soon"
        expect_refused(2, cut_short, "file /dev/stdin", piped=tone[:100])


@check
def a_linked_sounds_h_is_refused_wherever_it_leads_but_refusals_with_2_come_first():
    start_after("pack chirp tone.wav")
    shutil.copy("tone.wav", "copy.wav")
    preview = contents("toy/sounds.wav")
    for target in ["sounds.wav", *ELSEWHERE]:
        replace_with_link("toy/sounds.h", target)
        expect_refused(3, "sounds.h is a link", "pack chirp")
        expect_refused(3, "sounds.h is a link", "pack tone.wav chirp")
        too_large = "the sounds need at least 24,752 bytes"
        expect_refused(2, too_large, "pack tone.wav chirp --fit 24751")
        expect_refused(2, f"stdin: {OVERWRITE}", "pack tone.wav /dev/stdin", piped=preview)


@check
def a_folder_at_pulses_bin_costs_no_preview():
    start_after("file tone.wav")
    os.remove("toy/pulses.bin")
    os.mkdir("toy/pulses.bin")
    expect_refused(3, "\"toy/pulses.bin\": it's a folder", "moo")


@check
def a_linked_preview_is_itself_replaced_unless_it_leads_to_the_recording():
    for command, preview, with_kept, message in [
        ("moo", "toy/preview.wav", "file kept.wav", OVERWRITE),
        ("pack chirp", "toy/sounds.wav", "pack kept.wav", f"kept: {OVERWRITE}"),
        ("pack chirp --each", "toy/chirp.wav", "pack kept.wav chirp --each", f"kept: {OVERWRITE}"),
    ]:
        start_after(command)
        shutil.copy("tone.wav", "kept.wav")
        replace_with_link(preview, "../kept.wav")
        expect_refused(2, message, with_kept)
        save(command)
        assert not os.path.islink(preview)
        assert contents("kept.wav") == contents("tone.wav")


@check
def a_loop_of_links_at_an_own_preview_cannot_be_told_from_a_recording():
    start_after("pack chirp --each")
    replace_with_link("toy/chirp.wav", "chirp.wav")
    message = '"toy/chirp.wav": the path or the operation is invalid'
    expect_refused(3, message, "pack tone.wav chirp --each")
