#!/usr/bin/env python3
"""A deep branch, a wide tree, long replies and a lesson with many files."""
import resource

from harness import *

ECHO = 'while printf "> "; read line; do echo "You said $line, at $$."; done'


def test_a_deep_branch():
    folder = lesson(ECHO, variable=["at {digits}."])
    has(play(folder, *map(str, range(2000)), ":back"), "you're at point 1999")
    has(run("check", folder), "1 holding, 0 diverging")
    same(len(run("tree", folder).splitlines()), 2001)

    write(folder, "player", ECHO.replace("said", "typed"))
    has(run("diff", folder, code=1), "2000 changed, 0 not reached")
    has(run("accept", folder, "all"), "1 replaced, 0 kept")
    same(len(run("tree", folder).splitlines()), 2001)


def test_many_copies_leak_no_descriptors():
    resource.setrlimit(resource.RLIMIT_NOFILE, (128, 128))
    folder = lesson(ECHO, variable=["at {digits}."])
    play(folder, *[line for answer in range(200) for line in [str(answer), ":back"]])
    has(run("check", folder), "200 holding, 0 diverging")

    write(folder, "player", "echo Hello; " + ECHO)
    has(run("accept", folder, "0"), "200 replaced, 0 kept")


def test_the_longest_replies():
    source = 'while printf "$$\\n"; cat text; read line; do :; done'
    folder = lesson(source, variable=["{digits}", "{text}?", "{word} {word}!"])
    write(folder, "text", "x" * ((1 << 20) - 20))
    has(play(folder, "a", "b", ":back"), "you're at point 1")

    write(folder, "text", "y\n" * ((1 << 19) - 10))
    has(run("check", folder, code=1), "0 holding, 1 diverging")
    has(run("accept", folder, "all"), "1 replaced, 0 kept")


def test_a_prompt_after_a_long_reply_that_comes_in_many_pieces():
    # This takes a few seconds, and would time out if each piece had the whole reply searched again.
    source = """
import os, select
for _ in range(2000):
    os.write(1, b"\\x1b[1mword\\x1b[m line\\n" * 1500); select.select([0], [], [], 0.002)
os.write(1, b"> "); select.select([0], [], [], 600)
"""
    folder = lesson(source, [PYTHON], prompt="> ", quiet_ms=ENDLESS_QUIET_MS, max_reply_bytes=10**8, timeout_seconds=60)
    output = play(folder)
    same((len(output), output[-8:]), (51_000_003, "line\n> \n"))


def test_a_lesson_with_many_files():
    folder = lesson("ls cards | wc -l; read line; read line")
    os.mkdir(f"{folder}/cards")
    for number in range(3000):
        write(folder, f"cards/{number}", "x" * 1000)
    has(play(folder, "a", ":back"), "the opening\n3000\n")


run_tests(globals())
