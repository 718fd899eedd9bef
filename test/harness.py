"""Helpers for the scripts in this folder, which run the built program on real players."""
import base64
import ctypes
import json
import os
import pty
import select
import subprocess
import sys
import tempfile
import time
from concurrent.futures import ThreadPoolExecutor

PROGRAM = os.environ["PROGRAM"]
PYTHON = os.path.realpath(sys.executable)
SCRATCH = os.path.realpath(tempfile.mkdtemp(prefix="scratch-", dir="."))
ENV = {**os.environ, "TMPDIR": SCRATCH}
GREETING = "[takeback] :help lists the commands\n"

# With this for quiet_ms, a reply times out before silence can end it.
ENDLESS_QUIET_MS = 3_600_000

# Root may ignore a file's mode, and a designer may not. So what these scripts start goes without
# CAP_DAC_OVERRIDE, CAP_DAC_READ_SEARCH and CAP_FOWNER. For other users, this changes nothing.
PR_CAPBSET_DROP = 24
for capability in [1, 2, 3]:
    ctypes.CDLL(None).prctl(PR_CAPBSET_DROP, ctypes.c_ulong(capability), 0, 0, 0)


def write(folder, name, text):
    with open(os.path.join(folder, name), "w") as file:
        file.write(text)


def plain_folder(**files):
    """Makes a folder that has these texts in it, by name, and returns its path."""
    folder = os.path.abspath(tempfile.mkdtemp(prefix="folder-", dir="."))
    for name, text in files.items():
        write(folder, name, text)
    return folder


def configure(folder, player, **settings):
    write(folder, "takeback.json", json.dumps({"player": player, **settings}))


def lesson(source, interpreter=("sh",), **settings):
    """Makes a lesson whose player is this script, and returns its folder."""
    folder = plain_folder(player=source)
    configure(folder, [*interpreter, "player"], **settings)
    return folder


def run(*arguments, lines=(), code=0):
    typed = "".join(line + "\n" for line in lines).encode()
    done = subprocess.run([PROGRAM, *arguments], input=typed, capture_output=True, env=ENV)
    output = (done.stdout + done.stderr).decode(errors="replace")
    assert done.returncode == code, f"exit code {done.returncode}:\n{output}"
    return output


def play(folder, *lines):
    return run("play", folder, lines=lines).removeprefix(GREETING)


def attempts(folder):
    return open(f"{folder}/.takeback/attempts.jsonl").read()


def point(number, parent, answer, reply, ending="asks"):
    """Returns a point as it's saved. An opening has None for its parent and its answer."""
    origin = {} if parent is None else {"parent": parent, "answer": answer}
    return {"point": number, **origin, "ending": ending, "reply": base64.b64encode(reply.encode()).decode()}


def save_attempts(folder, lines, torn_line=""):
    os.makedirs(f"{folder}/.takeback", exist_ok=True)
    whole = "".join(json.dumps(line, separators=(",", ":")) + "\n" for line in lines)
    write(folder, ".takeback/attempts.jsonl", whole + torn_line)


def replies(folder):
    """Returns the text of each saved reply, in order of point."""
    return [base64.b64decode(json.loads(line)["reply"]).decode() for line in attempts(folder).splitlines()]


def same(actual, expected):
    assert actual == expected, f"expected:\n{expected!r}\nbut got:\n{actual!r}"


def has(output, expected):
    assert expected in output, f"expected {expected!r} in:\n{output}"


def processes():
    """Returns the ids of the processes that are running in a copy of a lesson."""
    found = []
    for pid in filter(str.isdigit, os.listdir("/proc")):
        try:
            if os.readlink(f"/proc/{pid}/cwd").startswith(SCRATCH):
                found.append(int(pid))
        except OSError:
            pass  # It has exited, or isn't ours.
    return found


def eventually(condition):
    deadline = time.monotonic() + 30
    while not condition():
        assert time.monotonic() < deadline, "it never happened"
        time.sleep(0.02)


def at_once(work, cases, most=None):
    """Does the work for each case in a thread, with no more than `most` running at a time."""
    with ThreadPoolExecutor(most or len(cases)) as pool:
        list(pool.map(work, cases))


class Sitting:
    """The play command on a terminal, as a designer would run it."""

    def __init__(self, folder):
        self.terminal, other_side = pty.openpty()
        self.process = subprocess.Popen(
            [PROGRAM, "play", folder], stdin=other_side, stdout=other_side, stderr=other_side, env=ENV
        )
        os.close(other_side)

    def read_until(self, ending):
        seen = b""
        while not seen.replace(b"\r", b"").endswith(ending.encode()):
            ready, _, _ = select.select([self.terminal], [], [], 30)
            assert ready, f"expected {ending!r} after {seen!r}"
            seen += os.read(self.terminal, 1)
        return seen.decode().replace("\r", "")

    def type(self, line, until):
        os.write(self.terminal, line.encode() + b"\n")
        return self.read_until(until)

    def park(self, points):
        """Waits at the prompt "> " until spares are parked at these points, and returns every copy's processes."""
        eventually(lambda: f"parked at points {points}" in self.type(":spares", until="> "))
        return processes()

    def quit(self):
        os.write(self.terminal, b"\x04")
        same(self.process.wait(30), 0)


def run_tests(names):
    """Runs each test, and checks that it leaves no process and no copy behind."""
    for name, test in list(names.items()):
        if name.startswith("test_"):
            print(name, flush=True)
            test()
            same(processes(), [])
            same(os.listdir(SCRATCH), [])
