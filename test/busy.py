#!/usr/bin/env python3
"""A busy machine changes nothing that's recorded."""
from concurrent.futures import ThreadPoolExecutor

from harness import *


def at_once(work, cases):
    with ThreadPoolExecutor(len(cases)) as pool:
        list(pool.map(work, cases))


def start_playing(folder):
    return subprocess.Popen(
        [PROGRAM, "play", folder], stdin=subprocess.PIPE, stdout=subprocess.DEVNULL, bufsize=0, env=ENV
    )


def expect_whole_replies(folder, count, interval):
    """Types answers at a steady pace, to a player that says "got" and the answer, and then "> "."""
    answers = [f"a{number}" for number in range(count)]
    with start_playing(folder) as playing:
        for answer in answers:
            time.sleep(interval)
            playing.stdin.write(f"{answer}\n".encode())
    same(playing.returncode, 0)
    same(replies(folder), ["> "] + [f"{answer}\ngot {answer}\n> " for answer in answers])


def test_a_sound_that_ends_before_the_answer_does_not_empty_its_reply():
    source = 'while printf "> "; sleep 0.02 & read a; do echo "got $a"; done'
    folders = [lesson(source, prompt="> ", spares=0) for _ in range(16)]
    at_once(lambda folder: expect_whole_replies(folder, 50, 0.05), folders)


run_tests(globals())
