#!/usr/bin/env python3
"""A busy machine changes nothing that's recorded, and ends no session."""
import contextlib
import random
import signal

from harness import *


def start_playing(folder):
    return subprocess.Popen(
        [PROGRAM, "play", folder], stdin=subprocess.PIPE, stdout=subprocess.DEVNULL, bufsize=0, env=ENV
    )


@contextlib.contextmanager
def crowding(processor):
    """Keeps one processor busy. Linux shares it out by session, so each loop has its own."""
    command = ["timeout", "60", "taskset", "-c", str(processor), "sh", "-c", "while :; do :; done"]
    loops = [subprocess.Popen(command, start_new_session=True) for _ in range(12)]
    try:
        yield
    finally:
        for loop in loops:
            loop.terminate()
            loop.wait()


def hold_up(process, seconds):
    """Takes the processor from a process for this long, and then lets it run for a moment."""
    process.send_signal(signal.SIGSTOP)
    time.sleep(seconds)
    process.send_signal(signal.SIGCONT)
    time.sleep(random.uniform(0, seconds / 10))


def expect_whole_replies(folder, count, interval=0):
    """Types answers at a steady pace, to a player that says "got" and the answer, and then "> "."""
    answers = [f"a{number}" for number in range(count)]
    with start_playing(folder) as playing:
        for answer in answers:
            time.sleep(interval)
            playing.stdin.write(f"{answer}\n".encode())
    same(playing.returncode, 0)
    same(replies(folder), ["> "] + [f"{answer}\ngot {answer}\n> " for answer in answers])


def test_a_sound_that_ends_before_the_answer_does_not_empty_its_reply():
    source = 'while printf "> "; sleep 0.02 & read a; do echo "got $a"; done'
    folders = [lesson(source, prompt="> ", spares=0) for _ in range(16)]
    at_once(lambda folder: expect_whole_replies(folder, 50, 0.05), folders)


def test_a_reply_is_whole_however_the_player_waits_and_whatever_woke_it_before_the_answer():
    source = """
import os, select, signal, subprocess, threading, tty
pipe, other_end = os.pipe()
for kind in [signal.SIGALRM, signal.SIGCHLD]: signal.signal(kind, lambda *_: None)
def watch(poller):
    for descriptor in [0, pipe]: poller.register(descriptor, select.POLLIN)
    return lambda: [descriptor for descriptor, _ in poller.poll()]
ready = {ready}
def ask():
    while 0 not in ready(): os.read(pipe, 1)
    return os.read(0, 99)
while os.write(1, b"> "):
    {stir}
    os.write(1, b"got " + ask())
"""
    waits = [
        "lambda: [0]",
        "lambda: select.select([0, pipe], [], [])[0]",
        "lambda: select.select([0, pipe], [], [], 600)[0]",
        "watch(select.poll())",
        "watch(select.epoll())",
    ]
    stirs = [
        "signal.setitimer(signal.ITIMER_REAL, 0.02)",
        "sound = subprocess.Popen(['sleep', '0.02'])",
        "threading.Timer(0.02, os.write, [other_end, b'x']).start()",
    ]
    sources = [source.format(ready=ready, stir=stir) for ready in waits for stir in stirs]
    folders = [lesson(each, [PYTHON, "-S"], prompt="> ", spares=0) for each in sources]
    at_once(lambda folder: expect_whole_replies(folder, 60, 0.05), folders)


# A player that's judged by silence, since one thread reads while another replies.
THREADED = """
import os, queue, threading, time
def work(seconds):
    until = time.thread_time() + seconds
    while time.thread_time() < until: pass
answers = queue.Queue()
threading.Thread(target=lambda: [answers.put(line) for line in open(0, "rb")], daemon=True).start()
while os.write(1, b"> "):
    answer = answers.get(timeout=600)
    {}
    os.write(1, b"got " + answer)
"""


def test_the_time_that_a_player_waits_for_a_processor_is_not_silence():
    processor = max(os.sched_getaffinity(0))
    source = THREADED.format(f"os.sched_setaffinity(0, [{processor}]); work(0.02)")
    with crowding(processor):
        expect_whole_replies(lesson(source, [PYTHON, "-S"], quiet_ms=100, spares=0), 5)


def test_a_silent_player_that_is_always_running_is_not_stopped_for_that_wait():
    processor = max(os.sched_getaffinity(0))
    source = f"taskset -c {processor} sh -c 'while :; do :; done' & printf '> '; read a"
    with crowding(processor):
        same(play(lesson(source, quiet_ms=500, timeout_seconds=2)), "> \n")


def test_the_time_that_takeback_waits_for_a_processor_is_not_silence():
    source = THREADED.format("for _ in range(1500): work(0.002); os.write(1, b'.')")
    folder = lesson(source, [PYTHON, "-S"], quiet_ms=100, spares=0)
    with start_playing(folder) as playing:
        playing.stdin.write(b"a\n")
        playing.stdin.close()
        while playing.poll() is None:
            hold_up(playing, 0.11)
    same(replies(folder), ["> ", "a\n" + "." * 1500 + "got a\n> "])


def test_play_goes_on_and_loses_no_line_if_it_is_held_up_while_a_spare_is_on_its_way():
    def sit(folder):
        sitting = Sitting(folder)
        sitting.read_until("> ")
        write(folder, "slow", "")
        sitting.type("a", until="> ")
        for _ in range(100):
            os.write(sitting.terminal, b":spares\n")
            for _ in range(10):
                hold_up(sitting.process, 0.003)
                same(sitting.process.poll(), None)
            has(sitting.read_until("> "), "spare copies are parked")
        sitting.quit()

    source = '[ -e slow ] && sleep 99; while printf "> "; read a; do echo "got $a"; done'
    at_once(sit, [lesson(source) for _ in range(4)])


run_tests(globals())
