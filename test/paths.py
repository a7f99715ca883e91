#!/usr/bin/env python3
"""Reaches the same folder, recording or preview in many ways, and expects the same run.

These need the built program, since only that is held to package.stet's limits.
"""
import itertools, os
from harness import OVERWRITE, check, in_16_bits, record, refusal, run, start_afresh, whole_disk


def record_blip(path, level=0):
    record(path, in_16_bits([0, 9000, level, -9000]), 8000)


def start_with_library():
    start_afresh()
    os.mkdir("library")
    record_blip("library/dog.wav")


def outcome(command, folder, prepare):
    """Returns the result of a run in a new folder, and all that's there afterward."""
    start_with_library()
    prepare()
    return run(*command.split(), "-o", folder), whole_disk()


def link_toy():
    os.mkdir("shelf")
    os.symlink("shelf", "toy")


def run_with(links, command, start="."):
    """Returns the result of a run from `start` in a new folder, and the files that it changed."""
    start_with_library()
    os.mkdir("toy")
    record_blip("library/spare.wav", 1)
    for link, target in links.items():
        os.symlink(target.format(top=os.getcwd()), link)
    home, before = os.getcwd(), whole_disk()
    os.chdir(start)
    result = run(*command.split())
    os.chdir(home)
    after = whole_disk()
    assert before.keys() <= after.keys()
    return result, {path: after[path] for path in after if after[path] != before.get(path, "")}


@check
def however_the_folder_is_spelled_a_run_does_the_same():
    endings = {"".join(parts) for parts in itertools.product(["", "/", "/."], repeat=3)}
    spellings = [f"toy{ending}" for ending in sorted(endings)] + ["./toy/.", "library/../toy/."]
    for command, prepare in itertools.product(
        ["chirp", "file library/dog.wav", "pack library/dog.wav --each"],
        [lambda: None, lambda: os.mkdir("toy"), link_toy],
    ):
        expected = outcome(command, "toy", prepare)
        assert expected[0].code == 0, expected[0]
        for folder in spellings:
            actual = outcome(command, folder, prepare)
            assert actual == expected, (command, folder, actual[0])


@check
def however_the_folder_is_spelled_a_failure_has_the_same_message():
    for prepare in lambda: record_blip("toy"), lambda: os.symlink("gone", "toy"):
        expected = outcome("chirp", "toy", prepare)
        assert expected[0].code == 3 and outcome("chirp", "toy/.", prepare) == expected


@check
def a_recording_may_lie_behind_a_link_that_leaves_the_folder():
    start_with_library()
    os.mkdir("work")
    os.chdir("work")
    os.symlink("../library", "takes")
    result = run("file", "takes/dog.wav", "-o", ".")
    assert result.code == 0 and result == run("file", "takes/dog.wav", "-o", "out"), result


@check
def whatever_links_lead_to_a_recording_it_is_played_as_it_is_without_them():
    routes = [
        ({"toy/takes": "../library"}, "toy/takes/dog.wav"),
        ({"toy/takes": "{top}/library"}, "toy/takes/dog.wav"),
        ({"toy/takes": "../library"}, "toy/takes/../library/dog.wav"),
        ({"toy/dog.take": "../library/dog.wav"}, "toy/dog.take"),
        ({"toy/dog.take": "../hop", "hop": "library/dog.wav"}, "toy/dog.take"),
        ({"dog.take": "toy/hop", "toy/hop": "../library/dog.wav"}, "dog.take"),
    ]
    for command in "file {}", "pack chirp {}", "pack chirp {} --each":
        expected = run_with({}, command.format("library/dog.wav") + " -o toy")
        assert expected[0].code == 0, expected[0]
        for (links, path), start in itertools.product(routes, [".", "toy"]):
            back, folder = ("", "toy") if start == "." else ("../", ".")
            actual = run_with(links, f"{command.format(back + path)} -o {folder}", start)
            assert actual == expected, (command, links, start, actual[0])


@check
def only_the_link_at_a_preview_is_replaced_unless_it_leads_to_the_recording():
    targets = "../library/spare.wav", "{top}/library/spare.wav", "../library", "../gone", "/"
    for command, preview, prefix in [
        ("file library/dog.wav -o toy", "toy/preview.wav", ""),
        ("pack library/dog.wav -o toy", "toy/sounds.wav", "dog: "),
        ("pack library/dog.wav -o toy --each", "toy/dog.wav", "dog: "),
        ("pack library/dog.wav chirp -o toy --each", "toy/chirp.wav", "dog: "),
    ]:
        expected = run_with({}, command)
        for target in targets:
            actual = run_with({preview: target}, command)
            assert actual == expected, (command, target, actual[0])

        actual = run_with({preview: "../library/dog.wav"}, command)
        assert actual == (refusal(2, prefix + OVERWRITE), {}), (command, actual[0])
