"""What the scripts share. Like them, it uses none of the program's code."""
import collections, os, stat, subprocess, tempfile, wave

Result = collections.namedtuple("Result", "code stdout stderr")
OVERWRITE = "the results would overwrite the recording"
TOP = os.getcwd()


def start_afresh():
    """Moves to a new, empty folder."""
    os.chdir(tempfile.mkdtemp(dir=TOP))


def check(function):
    """Runs a check at once, in a folder of its own, so that none depends on another."""
    start_afresh()
    function()


def run(*arguments, piped=None, stdin=None):
    """Runs the built program. Its input is either a pipe with these bytes, or an open file."""
    command = [os.environ["PROGRAM"], *map(str, arguments)]
    done = subprocess.run(command, input=piped, stdin=stdin, capture_output=True)
    return Result(done.returncode, done.stdout.decode(), done.stderr.decode())


def printed_by(*arguments, **inputs):
    """The run has to succeed."""
    result = run(*arguments, **inputs)
    assert result.code == 0, (arguments[:9], result)
    return result.stdout


def refusal(code, message):
    return Result(code, "", f"buzzer: {message}\n")


def record(path, frames, rate, width=2, channels=1):
    """Writes a WAV file by Python's library. `frames` has its samples' bytes."""
    with wave.open(path, "wb") as out:
        out.setparams((channels, width, rate, 0, "NONE", ""))
        out.writeframes(frames)


def in_16_bits(levels):
    return b"".join(round(level).to_bytes(2, "little", signed=True) for level in levels)


def contents(path):
    with open(path, "rb") as file:
        return file.read()


def whole_disk():
    """Each path below this folder, with a link's target, a file's bytes, or else None."""
    disk = {}
    for folder, folders, files in os.walk("."):
        for path in (os.path.join(folder, name) for name in folders + files):
            mode = os.lstat(path).st_mode
            if stat.S_ISLNK(mode):
                disk[path] = os.readlink(path)
            else:
                disk[path] = contents(path) if stat.S_ISREG(mode) else None
    return disk
