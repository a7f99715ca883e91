#!/usr/bin/env python3
"""Reaches the same files in many ways. Only the built program is held to package.stet's limits."""
import itertools, os, struct, subprocess, tempfile, wave


def record(path, level):
    with wave.open(path, "wb") as out:
        out.setparams((1, 2, 8000, 0, "NONE", ""))
        out.writeframes(struct.pack("<4h", 0, 9000, level, -9000))


def whole_disk():
    disk = {}
    for folder, folders, files in os.walk("."):
        for path in (os.path.join(folder, name) for name in folders + files):
            if os.path.islink(path):
                disk[path] = os.readlink(path)
            elif os.path.isdir(path):
                disk[path] = None
            else:
                with open(path, "rb") as file:
                    disk[path] = file.read()
    return disk


def run(arguments):
    command = [os.environ["PROGRAM"], *arguments.split()]
    result = subprocess.run(command, capture_output=True, text=True)
    return result.returncode, result.stdout, result.stderr


top = os.getcwd()


def start_afresh():
    os.chdir(tempfile.mkdtemp(dir=top))
    os.mkdir("library")
    record("library/dog.wav", 0)


def outcome(command, folder, prepare):
    start_afresh()
    prepare()
    return run(f"{command} -o {folder}"), whole_disk()


def link_toy():
    os.mkdir("shelf")
    os.symlink("shelf", "toy")


# However the folder is spelled, a run does the same.
endings = {"".join(parts) for parts in itertools.product(["", "/", "/."], repeat=3)}
for command, prepare in itertools.product(
    ["chirp", "file library/dog.wav", "pack library/dog.wav --each"],
    [lambda: None, lambda: os.mkdir("toy"), link_toy],
):
    expected = outcome(command, "toy", prepare)
    assert expected[0][0] == 0, expected[0]
    for folder in [f"toy{ending}" for ending in sorted(endings)] + ["./toy/.", "library/../toy/."]:
        actual = outcome(command, folder, prepare)
        assert actual == expected, (command, folder, actual[0])

# So does one that fails, down to its message.
for prepare in lambda: record("toy", 0), lambda: os.symlink("gone", "toy"):
    expected = outcome("chirp", "toy", prepare)
    assert expected[0][0] == 3 and outcome("chirp", "toy/.", prepare) == expected

# A recording may lie behind a link that leaves the folder.
start_afresh()
os.mkdir("work")
os.chdir("work")
os.symlink("../library", "takes")
result = run("file takes/dog.wav -o .")
assert result[0] == 0 and result == run("file takes/dog.wav -o out"), result


def run_with(links, arguments, start="."):
    """Returns the result of a run in `start`, and the files that it changed."""
    start_afresh()
    os.mkdir("toy")
    record("library/spare.wav", 1)
    for link, target in links.items():
        os.symlink(target.format(top=os.getcwd()), link)
    home, before = os.getcwd(), whole_disk()
    os.chdir(start)
    result = run(arguments)
    os.chdir(home)
    after = whole_disk()
    assert before.keys() <= after.keys()
    return result, {path: after[path] for path in after if after[path] != before.get(path, "")}


# Whatever links lead to a recording, it's played just as it is without them.
routes = [
    ({"toy/takes": "../library"}, "toy/takes/dog.wav"),
    ({"toy/takes": "{top}/library"}, "toy/takes/dog.wav"),
    ({"toy/takes": "../library"}, "toy/takes/../library/dog.wav"),
    ({"toy/dog.take": "../library/dog.wav"}, "toy/dog.take"),
    ({"toy/dog.take": "../hop", "hop": "library/dog.wav"}, "toy/dog.take"),
    ({"dog.take": "toy/hop", "toy/hop": "../library/dog.wav"}, "dog.take"),
]
for command in "file {}", "pack chirp {}", "pack chirp {} --each":
    expected = run_with({}, command.format("library/dog.wav") + " -o toy")
    assert expected[0][0] == 0, expected[0]
    for (links, path), start in itertools.product(routes, [".", "toy"]):
        back, folder = ("", "toy") if start == "." else ("../", ".")
        actual = run_with(links, f"{command.format(back + path)} -o {folder}", start)
        assert actual == expected, (command, links, start, actual[0])

# Wherever a linked preview leads, only the link is replaced, unless it leads to the recording.
for command, preview, prefix in [
    ("file library/dog.wav -o toy", "toy/preview.wav", ""),
    ("pack library/dog.wav -o toy", "toy/sounds.wav", "dog: "),
    ("pack library/dog.wav -o toy --each", "toy/dog.wav", "dog: "),
    ("pack library/dog.wav chirp -o toy --each", "toy/chirp.wav", "dog: "),
]:
    expected = run_with({}, command)
    for target in "../library/spare.wav", "{top}/library/spare.wav", "../library", "../gone", "/":
        actual = run_with({preview: target}, command)
        assert actual == expected, (command, target, actual[0])

    refusal = (2, "", f"buzzer: {prefix}the results would overwrite the recording\n")
    actual = run_with({preview: "../library/dog.wav"}, command)
    assert actual == (refusal, {}), (command, actual[0])
