#!/usr/bin/env python3
"""Where a reply ends, with real players that wait for input in different ways."""
import signal

from harness import *

# Each player pauses in the middle of a reply, for longer than any silence that could end one.
PAUSING = """
import ctypes, os, select, struct, subprocess, sys, threading, time
libc = ctypes.CDLL(None)
def poll(descriptor, timeout=None):
    poller = select.poll(); poller.register(descriptor, select.POLLIN); poller.poll(timeout)
def epoll(descriptor, timeout=None):
    poller = select.epoll(); poller.register(descriptor, select.EPOLLIN); poller.poll(timeout)
def in_thread(work):
    thread = threading.Thread(target=work); thread.start(); thread.join()
def spin():
    until = time.monotonic() + 0.3
    while time.monotonic() < until: pass
def timer(nanoseconds):
    descriptor = libc.timerfd_create(1, 0)
    libc.timerfd_settime(descriptor, 0, struct.pack("4q", 0, 0, 0, nanoseconds), None)
    return descriptor
def nested(*descriptors):
    poller = select.epoll()
    for descriptor in descriptors: poller.register(descriptor, select.EPOLLIN)
    return poller
pipe, _ = os.pipe()
for turn in range(2):
    os.write(1, b"Hmm, "); {pause}; os.write(1, b"well? ")
    {wait}; os.read(0, 99)
"""
PAUSING_TREE = """\
0 (start) → Hmm, well?
1 "a" → Hmm, well?
2 "b" →  [finished]
"""


def play_pausing(pause, wait, **settings):
    folder = lesson(PAUSING.format(pause=pause, wait=wait), [PYTHON], **settings)
    same(play(folder, "a", "b"), "Hmm, well? a\nHmm, well? b\n[takeback] point 2: the player finished\ntakeback> \n")
    same(run("tree", folder), PAUSING_TREE)


def test_a_pause_does_not_end_a_reply():
    for pause in [
        "time.sleep(0.3)",
        "spin()",
        "select.select([pipe], [], [], 0.3)",
        "poll(pipe, 300)",
        "epoll(pipe, 0.3)",
        "subprocess.check_output(['sleep', '0.3'])",
        "in_thread(lambda: time.sleep(0.3))",
    ]:
        play_pausing(pause, "pass", quiet_ms=1)


def test_a_wait_for_the_terminal_ends_a_reply_without_any_silence():
    for wait in [
        "select.select([0, pipe], [], [])",
        "poll(0)",
        "epoll(0)",
        "poll(os.open('/dev/tty', os.O_RDONLY))",
        "in_thread(lambda: poll(0))",
        "subprocess.run([sys.executable, '-c', 'import select; select.select([0], [], [])'], stdin=open('/dev/tty'), start_new_session=True)",
    ]:
        play_pausing("pass", wait, quiet_ms=ENDLESS_QUIET_MS)


def test_silence_ends_a_reply_if_the_player_has_a_timer_too():
    play_pausing("pass", "poll(0, 60000)")
    play_pausing("threading.Thread(target=time.sleep, args=[60], daemon=True).start()", "pass")


def test_silence_ends_a_reply_if_part_of_the_player_never_rests():
    spinner = "spinner = subprocess.Popen(['sh', '-c', 'while :; do :; done'])"
    started = time.monotonic()
    play_pausing(spinner, "poll(0); spinner.kill()", timeout_seconds=30)
    assert time.monotonic() - started < 30


def test_a_timer_that_is_a_descriptor_does_not_end_a_reply():
    play_pausing("select.select([0, timer(100_000_000)], [], [])", "pass", quiet_ms=ENDLESS_QUIET_MS)


def test_a_wait_for_a_key_by_the_terminals_own_timeout_does_not_end_a_reply():
    source = """\
echo "Listen (any key skips)"
old=$(stty -g); stty -icanon min 0 time 5; dd bs=1 count=1 >/dev/null 2>&1; stty "$old"
printf 'What did you hear? '; read a; echo "You said: $a"
"""
    folder = lesson(source, quiet_ms=1500)
    same(
        play(folder, "bonjour"),
        """\
Listen (any key skips)
What did you hear? bonjour
You said: bonjour
[takeback] point 1: the player finished
takeback> \n""",
    )
    same(
        run("tree", folder),
        '0 (start) → Listen (any key skips) What did you hear?\n1 "bonjour" → You said: bonjour [finished]\n',
    )


def test_silence_or_a_prompt_ends_a_reply_if_the_terminals_timeout_is_longer():
    source = "stty -icanon min 0 time 250; printf 'Key? '; key=$(dd bs=1 count=1 2>/dev/null); echo \"[$key]\""
    for settings in [{}, {"prompt": "? ", "quiet_ms": ENDLESS_QUIET_MS}]:
        has(play(lesson(source, **settings), "x"), "[x]\n[takeback] point 1: the player finished")


def test_a_helper_on_a_terminal_of_its_own_does_not_end_a_reply():
    helper = "helper = subprocess.Popen(['cat'], stdin=os.openpty()[1])"
    play_pausing(f"{helper}; time.sleep(0.3); helper.kill(); helper.wait()", "pass", quiet_ms=1)


def test_a_wait_for_the_terminal_inside_another_wait_ends_a_reply():
    play_pausing("pass", "select.select([nested(0)], [], [])", quiet_ms=ENDLESS_QUIET_MS, timeout_seconds=5)


def test_a_player_is_only_surely_waiting_if_nothing_but_an_answer_can_wake_it():
    # Nothing ever wakes these players, so the two settings show how each of them is judged.
    source = """
import ctypes, os, select, socket
libc = ctypes.CDLL(None)
ends = socket.socketpair()
def epoll(descriptors):
    poller = select.epoll()
    for descriptor in descriptors: poller.register(descriptor, select.EPOLLIN)
    return poller
def poll(descriptors):
    poller = select.poll()
    for descriptor in descriptors: poller.register(descriptor, select.POLLIN)
    return poller
def foreign_tty():
    _, terminal = os.openpty()
    if os.fork(): os.wait()
    os.setsid()
    os.open(os.ttyname(terminal), os.O_RDWR)
    return os.open("/dev/tty", os.O_RDONLY)
watched = [{}]
{}
"""
    waits = [
        "select.select(watched, [], [])",
        "poll(watched).poll()",
        "epoll(watched).poll()",
        "inner = epoll(watched); epoll([inner]).poll()",
    ]
    inside = ["os.pipe()[0]", "os.eventfd(0)", "libc.signalfd(-1, bytes(128), 0)", "os.pidfd_open(os.getpid())"]
    outside = ["libc.timerfd_create(1, 0)", "libc.inotify_init()", "ends[0]", "os.openpty()[0]", "os.openpty()[1]", "foreign_tty()"]
    cases = [(f"0, {other}", ENDLESS_QUIET_MS, other in inside) for other in inside + outside]
    cases += [(f"0, {other}", 1, True) for other in outside]
    cases += [(other, 1, False) for other in inside + outside]

    def judge(case):
        watched, quiet_ms, asks, wait = case
        folder = lesson(source.format(watched, wait), [PYTHON, "-S"], quiet_ms=quiet_ms, timeout_seconds=10 if asks else 1)
        ending = "" if asks else "[takeback] point 0: the player was stopped for taking too long\ntakeback> \n"
        same((case, play(folder)), (case, ending))

    at_once(judge, [(*case, wait) for case in cases for wait in waits], most=8)


def prints_more_after_one_key(folder):
    """Runs a Python player by itself, and presses Enter at its question."""
    ours, theirs = pty.openpty()
    with subprocess.Popen(["setsid", "-c", PYTHON, "-S", "player"], cwd=folder, stdin=theirs, stdout=theirs) as alone:
        os.read(ours, 99)
        os.write(ours, b"\r")
        ready, _, _ = select.select([ours], [], [], 3)
        alone.kill()
    os.close(ours)
    os.close(theirs)
    return bool(ready)


def test_in_any_of_the_terminals_modes_a_wait_ends_a_reply_at_once_just_if_it_does_not_time_out():
    source = """
import os, select, termios
modes = termios.tcgetattr(0)
modes[3] &= ~termios.ECHO
termios.tcsetattr(0, termios.TCSANOW, modes)
os.write(1, b"Key? "); select.select([0], [], [])
if not {is_canonical}: modes[3] &= ~termios.ICANON
modes[6][termios.VMIN], modes[6][termios.VTIME] = {least}, {tenths}
termios.tcsetattr(0, termios.TCSANOW, modes)
{wait}
os.write(1, b"Too late"); select.select([0], [], [])
"""

    def judge(case):
        folder = lesson(source.format(**case), [PYTHON, "-S"], quiet_ms=ENDLESS_QUIET_MS, spares=0)
        play(folder, "")
        said = "Too late" if prints_more_after_one_key(folder) else ""
        same((case, run("tree", folder)), (case, f'0 (start) → Key?\n1 "" → {said}\n'))

    # A read of several keys only times the ones after its first, so that one is left for it.
    cases = [
        {"is_canonical": is_canonical, "least": least, "tenths": tenths, "wait": wait}
        for is_canonical in [False, True]
        for least in [0, 1, 5]
        for tenths in [0, 3]
        for take_key in ["pass" if least > 1 and not is_canonical else "os.read(0, 1)"]
        for wait in [
            f"{take_key}; os.read(0, 9)",
            f"{take_key}; os.readv(os.open('/dev/tty', os.O_RDONLY), [bytearray(9)])",
            "os.read(0, 1); select.select([0], [], [])",
        ]
    ]
    at_once(judge, cases, most=12)


def test_a_child_may_do_the_reading():
    folder = lesson('printf "Name? "; name=$(head -n 1); printf "Hi $name. Age? "; read age')
    same(play(folder, "Ann"), "Name? Ann\nHi Ann. Age? \n")


def test_an_answer_with_no_reply_is_still_a_turn():
    folder = lesson("stty -echo; while read line; do :; done", quiet_ms=ENDLESS_QUIET_MS)
    play(folder, *["x"] * 200)
    same(len(run("tree", folder).splitlines()), 201)


def test_an_answer_that_never_arrives_does_not_pass_for_a_turn():
    # This terminal no longer takes Enter for the end of a line.
    folder = lesson("stty -icrnl; read line", quiet_ms=1, timeout_seconds=2)
    has(play(folder, "x"), "point 1: the player was stopped for taking too long")


def test_the_longest_answer_arrives_whole():
    folder = lesson('stty -echo; while read line; do echo "${#line}"; done')
    output = play(folder, "x" * 4095, "x" * 4096, "::x")
    has(output, "4095\n")
    has(output, "an answer has to be at most 4095 bytes, with no control characters\n2\n")


def test_each_way_of_ending_is_recorded():
    for source, settings, ending in [
        ("exit 3", {}, "exited with code 3"),
        ("kill -9 $$", {}, "was killed by signal 9"),
        ("setsid sleep 99 & sleep 99", {"timeout_seconds": 1}, "was stopped for taking too long"),
        ("yes", {}, "was stopped for printing too much"),
    ]:
        folder = lesson(source, **settings)
        has(play(folder, "hello"), f"the player {ending}\ntakeback> hello\n[takeback] the player has ended")
        has(run("tree", folder), f"[{ending}]")


def test_the_last_words_that_go_through_a_filter_are_heard():
    slowly = 'while read line; do sleep 0.05; echo "$line"; done'
    folder = lesson(f'exec > >({slowly}); read name; echo "Bye, $name."', ["bash"], quiet_ms=1000)
    has(play(folder, "Ann"), "Bye, Ann.\n[takeback] point 1: the player finished")


# Plain `stet test --scripts` makes a development build, which has no .needs file beside it. Its
# runtime warns whenever it has to kill what a player left behind. No other build may do so.
IS_DEVELOPMENT_BUILD = not os.path.exists(f"{PROGRAM}.needs")
LEFTOVERS_WARNING = (
    "Exec: a child started with group: :tree exited, and the processes that it left running were killed. "
    "They may have had more output to write. (said once an hour)\n"
)


def test_whatever_a_player_leaves_behind_may_finish_but_not_stay():
    late = "sh -c 'sleep 0.1; echo Late'"
    for leftover, last_words, is_killed in [
        (f"{late} &", "Late\n", False),
        (f"setsid {late} &", "Late\n", False),
        (f"({late} &) &", "Late\n", False),
        (f"set -m; {late} & set +m", "Late\n", False),
        ("sleep 99 &", "", True),
        ("setsid sleep 99 &", "", True),
        ("exec 3<&0; cat <&3 &", "", True),
    ]:
        warning = LEFTOVERS_WARNING if is_killed and IS_DEVELOPMENT_BUILD else ""
        for ending, words in [("exit 3", "exited with code 3"), ("kill -9 $$", "was killed by signal 9")]:
            output = play(lesson(f"{leftover}\n{ending}", quiet_ms=1000))
            same(output, f"{last_words}[takeback] point 0: the player {words}\ntakeback> \n{warning}")
            same(processes(), [])


def test_a_player_that_cannot_start_is_not_recorded():
    folder = lesson("", ["no-such-player"])
    has(run("play", folder, code=2), "takeback: can't start no-such-player: no such file or folder")
    same(run("tree", folder), "")


def test_a_terminal_shows_each_answer_once():
    for source, interpreter in [
        ('printf "Name? "; read name; printf "Hi $name. Age? "; read age', ["sh"]),
        ('read -e -p "Name? " name; read -e -p "Hi $name. Age? " age', ["bash"]),
    ]:
        sitting = Sitting(lesson(source, interpreter))
        sitting.read_until("Name? ")
        same(sitting.type("Ann", until="Age? ").count("Ann"), 2)
        sitting.quit()


def test_text_that_comes_unasked_is_shown():
    source = 'printf "Name? "; read -t 2 name || { printf "Still there? "; read name; }; printf "Age? "; read age'
    sitting = Sitting(lesson(source, ["bash"], quiet_ms=1))
    sitting.read_until("Name? Still there? ")
    has(sitting.type("Ann", until="takeback.json\nAge? "), "so this turn may not replay")
    sitting.quit()


def test_a_signal_leaves_nothing_behind_but_the_attempts():
    for stop in [signal.SIGINT, signal.SIGTERM, signal.SIGHUP]:
        folder = lesson('printf "Name? "; read name; printf "Thinking"; sleep 99')
        sitting = Sitting(folder)
        sitting.read_until("Name? ")
        has(run("play", folder, code=2), "another session is playing this lesson")
        sitting.type("Ann", until="Thinking")
        sitting.process.send_signal(stop)
        same(sitting.process.wait(30), -stop)
        same(run("tree", folder), "0 (start) → Name?\n")


def test_a_signal_at_the_prompt_ends_the_session_with_no_message():
    for stop in [signal.SIGINT, signal.SIGTERM, signal.SIGHUP]:
        folder = lesson('printf "Name? "; read name')
        pipes = {"stdin": subprocess.PIPE, "stdout": subprocess.PIPE, "stderr": subprocess.PIPE}
        with subprocess.Popen([PROGRAM, "play", folder], env=ENV, **pipes) as playing:
            eventually(lambda: run("tree", folder))
            playing.send_signal(stop)
            same((playing.wait(30), playing.stderr.read()), (-stop, b""))


run_tests(globals())
