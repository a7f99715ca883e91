#!/usr/bin/env python3
"""Reaches the same files in many ways. Only the built program is held to package.stet's limits."""
import itertools, os, struct, subprocess, tempfile, wave


def record(path, level):
    with wave.open(path, "wb") as out:
        out.setparams((1, 2, 8000, 0, "NONE", ""))
        out.writeframes(struct.pack("<4h", 0, 9000, level, -9000))


def whole_disk():
    disk = {}
    for folder, folders, files in os.walk("."):
        for path in (os.path.join(folder, name) for name in folders + files):
            if os.path.islink(path):
                disk[path] = os.readlink(path)
            elif os.path.isdir(path):
                disk[path] = None
            else:
                with open(path, "rb") as file:
                    disk[path] = file.read()
    return disk


def run(arguments):
    command = [os.environ["PROGRAM"], *arguments.split()]
    result = subprocess.run(command, capture_output=True, text=True)
    return result.returncode, result.stdout, result.stderr


top = os.getcwd()


def start_afresh():
    os.chdir(tempfile.mkdtemp(dir=top))
    os.mkdir("library")
    record("library/dog.wav", 0)


def outcome(command, folder, prepare):
    start_afresh()
    prepare()
    return run(f"{command} -o {folder}"), whole_disk()


def link_toy():
    os.mkdir("shelf")
    os.symlink("shelf", "toy")


# However the folder is spelled, a run does the same.
endings = {"".join(parts) for parts in itertools.product(["", "/", "/."], repeat=3)}
for command, prepare in itertools.product(
    ["chirp", "file library/dog.wav", "pack library/dog.wav --each"],
    [lambda: None, lambda: os.mkdir("toy"), link_toy],
):
    expected = outcome(command, "toy", prepare)
    assert expected[0][0] == 0, expected[0]
    for folder in [f"toy{ending}" for ending in sorted(endings)] + ["./toy/.", "library/../toy/."]:
        actual = outcome(command, folder, prepare)
        assert actual == expected, (command, folder, actual[0])

# So does one that fails, down to its message.
for prepare in lambda: record("toy", 0), lambda: os.symlink("gone", "toy"):
    expected = outcome("chirp", "toy", prepare)
    assert expected[0][0] == 3 and outcome("chirp", "toy/.", prepare) == expected

# A recording may lie behind a link that leaves the folder.
start_afresh()
os.mkdir("work")
os.chdir("work")
os.symlink("../library", "takes")
result = run("file takes/dog.wav -o .")
assert result[0] == 0 and result == run("file takes/dog.wav -o out"), result
