#!/usr/bin/env python3
"""Ending a reply at a declared prompt, with real players that keep a timer running."""
from harness import *

TYPO = "printf 'Tea or coffee?\\n> '; read -t 600 a\nprintf 'Milck?\\n> '; read -t 600 b\necho \"Your $a\"\n"
FINISHED = "[takeback] point 1: the player finished\ntakeback> \n"
TOO_SLOW = "the player was stopped for taking too long"


def prompted(source, interpreter=("bash",), **settings):
    """Makes a lesson whose replies would time out before silence could end one."""
    return lesson(source, interpreter, **{"prompt": "> ", "quiet_ms": ENDLESS_QUIET_MS, **settings})


def test_a_prompt_ends_the_replies_of_every_copy():
    folder = prompted(TYPO)
    same(
        play(folder, "tea", "yes", ":back", "no"),
        """\
Tea or coffee?
> tea
Milck?
> yes
Your tea
[takeback] point 2: the player finished
takeback> :back
[takeback] you're at point 1, after "tea"
Milck?
> no
Your tea
[takeback] point 3: the player finished
takeback> \n""",
    )
    same(
        run("check", folder),
        'branch 2 ("tea" "yes") holds\nbranch 3 ("tea" "no") holds\n2 holding, 0 diverging, 0 retaken\n',
    )

    write(folder, "player", TYPO.replace("Milck", "Milk"))
    same(
        run("diff", folder, code=1),
        'point 1, after "tea"\n    tea\n  - Milck?\n  + Milk?\n    > \n1 changed, 0 not reached\n',
    )
    same(
        run("accept", folder, "1"),
        """\
branch 2 ("tea" "yes") is replaced by branch 5
branch 3 ("tea" "no") is replaced by branch 6
2 replaced, 0 kept
""",
    )


def test_sequences_are_skipped_but_still_recorded_and_compared():
    source = "printf '\\033[1mName>\\033[0m \\033[7G'; read -t 600 a\necho \"Hello, $a\"\n"
    folder = prompted(source)
    same(play(folder, "Ana"), "\x1b[1mName>\x1b[0m \x1b[7GAna\nHello, Ana\n" + FINISHED)

    write(folder, "player", source.replace("[1m", "[4m"))
    same(
        run("check", folder, code=1),
        """\
branch 1 ("Ana") diverges at point 0, the opening
  - <1b>[1mName><1b>[0m <1b>[7G
  + <1b>[4mName><1b>[0m <1b>[7G
0 holding, 1 diverging, 0 retaken
""",
    )


def test_a_prompt_with_a_line_break_after_it_ends_nothing():
    source = "echo 'Type after the sign > '; read -t 0.5 early\nprintf 'Ready?\\n> '; read -t 600 a\n"
    output = play(prompted(source + 'echo "early [$early], answer [$a]"\n'), "yes")
    same(output, "Type after the sign > \nReady?\n> yes\nearly [], answer [yes]\n" + FINISHED)


def test_a_prompt_and_its_sequences_may_come_in_pieces():
    source = "for piece in '\\033[' '> ' 'm>' ' \\033' '[7' G; do read -t 0.1; printf \"$piece\"; done; read -t 600"
    same(play(prompted("printf Hi; " + source), "a"), "Hi\x1b[> m> \x1b[7Ga\n" + FINISHED)


def test_a_reset_that_follows_the_prompt_is_always_part_of_the_reply():
    source = """\
import sys, threading, queue
answers = queue.Queue()
threading.Thread(target=lambda: [answers.put(l) for l in sys.stdin], daemon=True).start()
while True:
    print("\\033[1m> ", end="", flush=True)
    print("\\033[0m", end="", flush=True)
    while True:
        try: print("got", answers.get(timeout=1).strip()); break
        except queue.Empty: pass
"""
    folder = prompted(source, [PYTHON])
    prompt = "\x1b[1m> \x1b[0m"
    same(
        play(folder, "a", "b", "c", ":back", "d"),
        f"""\
{prompt}a
got a
{prompt}b
got b
{prompt}c
got c
{prompt}:back
[takeback] you're at point 2, after "b"
got b
{prompt}d
got d
{prompt}
""",
    )

    # On one processor, takeback often gets its turn between the prompt and the reset.
    check = ["taskset", "-c", str(min(os.sched_getaffinity(0))), PROGRAM, "check", folder]
    for _ in range(40):
        same(
            subprocess.run(check, capture_output=True, text=True, env=ENV).stdout,
            'branch 3 ("a" "b" "c") holds\nbranch 4 ("a" "b" "d") holds\n2 holding, 0 diverging, 0 retaken\n',
        )


def test_a_reply_has_all_that_any_part_of_the_player_prints_after_its_prompt_with_no_pause():
    source = """
import os, queue, subprocess, threading, time
def in_thread(work):
    thread = threading.Thread(target=work, daemon=True); thread.start(); return thread
def compute():
    until = time.thread_time() + 0.05
    while time.thread_time() < until: pass
def relay(count):
    if count: in_thread(lambda: relay(count - 1)).join()
def rally(count):
    there, back = queue.Queue(), queue.Queue()
    in_thread(lambda: [back.put(there.get()) for _ in range(count)])
    for _ in range(count): there.put(0); back.get()
def reset(): os.write(1, b"\\x1b[0m")
SHELL = "i=0; while [ $i -lt 20000 ]; do i=$((i + 1)); done; printf '\\033[0m'"
answers = queue.Queue()
in_thread(lambda: [answers.put(line) for line in open(0, "rb")])
while os.write(1, b"\\x1b[1m> "):
    {}
    answers.get(timeout=600)
"""
    for finish in [
        "compute(); reset()",
        "in_thread(lambda: [compute(), reset()])",
        "relay(100); reset()",
        "rally(1000); reset()",
        "subprocess.run(['sh', '-c', SHELL])",
        "subprocess.Popen(['sh', '-c', SHELL + ' | cat | cat'])",
    ]:
        folder = prompted(source.format(finish), [PYTHON, "-S"], spares=0)
        started = time.monotonic()
        play(folder, *"abcd")
        same((finish, replies(folder)), (finish, [echo + "\x1b[1m> \x1b[0m" for echo in ["", "a\n", "b\n", "c\n", "d\n"]]))
        assert time.monotonic() - started < 30, finish


def test_a_part_that_never_rests_holds_a_reply_up_for_no_more_than_the_silence_or_the_time_limit():
    spin = "while :; do :; done & printf '> '; "
    for source, settings in [
        (spin + "read a", {"quiet_ms": 200}),
        (spin + "until read -t 0.01; do /bin/true; done", {"quiet_ms": 2000}),
        (spin + "read a", {"timeout_seconds": 1}),
    ]:
        started = time.monotonic()
        same(play(prompted(source, **settings)), "> \n")
        assert time.monotonic() - started < 15, source


def test_a_reply_without_the_prompt_ends_at_silence_or_a_sure_wait():
    source = "printf 'Name: '; read -t 600 a\nprintf 'Town: '; read b\necho \"$a of $b\"\n"
    same(
        play(lesson(source, ["bash"], prompt="> "), "Ana", "Lyon"),
        "Name: Ana\nTown: Lyon\nAna of Lyon\n[takeback] point 2: the player finished\ntakeback> \n",
    )


def test_no_prompt_is_assumed_unless_it_is_declared():
    has(play(lesson(TYPO, ["bash"], quiet_ms=ENDLESS_QUIET_MS, timeout_seconds=1)), TOO_SLOW)


def test_a_prompt_ends_nothing_until_the_player_listens():
    source = "printf '> '; sleep 0.3; printf 'Wait\\n> '; read -t 600 a; printf '> '; sleep 0.3"
    same(play(prompted(source), "a"), "> Wait\n> a\n> \n" + FINISHED)


def test_a_prompt_does_not_lift_a_limit():
    has(play(prompted("printf '> '; sleep 99", timeout_seconds=1)), TOO_SLOW)
    same(play(prompted("printf 'Hi> '; read -t 600", max_reply_bytes=4)), "Hi> \n")
    for printed in ["Hi > ", "Hi> x"]:
        has(play(prompted(f"printf '{printed}'; read -t 600", max_reply_bytes=4)), "stopped for printing too much")


def test_the_echo_of_an_answer_is_not_a_prompt():
    source = "read -e -t 600 -p '> ' a; read -t 0.3; printf 'Well?\\n> '; read -t 600"
    has(play(prompted(source), "a > "), "Well?\n> ")


def test_nor_is_an_echo_that_has_only_partly_come():
    source = "stty -echo; printf '> '; read -t 600; printf 'a > '; read -t 0.3; printf 'b\\nWell?\\n> '; read -t 600"
    same(play(prompted(source), "a > b"), "> a > b\nWell?\n> \n")

    # The terminal echoes a long answer in pieces, and this player's timer wakes it in between.
    source = """
import os, select
while os.write(1, b"ok\\n> "):
    while not select.select([0], [], [], 0.001)[0]: pass
    os.read(0, 9999)
"""
    answers = ["> " * 2047] * 300
    output = play(prompted(source, [PYTHON]), *answers)
    assert output == "ok\n> " + "".join(f"{answer}\nok\n> " for answer in answers) + "\n"


def test_a_prompt_that_came_unasked_does_not_end_the_next_reply():
    source = """
stty -echo; printf 'Name?\\n> '; read -t 2; printf 'Still there?\\n> '; read -t 600
read -t 0.3; printf 'Age?\\n> '; read -t 600
"""
    folder = prompted(source)
    sitting = Sitting(folder)
    sitting.read_until("Still there?\n> ")
    has(sitting.type("Ann", until="may not replay"), "Age?\n> ")
    sitting.quit()


def test_spares_are_parked_at_a_prompt():
    source = 'while printf "pid $$> "; read -t 600; do :; done'
    sitting = Sitting(prompted(source, variable=["pid {digits}"]))
    sitting.read_until("> ")
    for answer in "abc":
        sitting.type(answer, until="> ")
    running = sitting.park([0, 1, 2])
    assert int(sitting.type(":back", until="> ").split("pid ")[1].removesuffix("> ")) in running
    sitting.quit()


def test_an_edit_to_the_prompt_takes_effect_at_the_next_command():
    folder = prompted("while printf '> '; read -t 600; do :; done")
    sitting = Sitting(folder)
    sitting.read_until("> ")

    def declare(prompt, timeout_seconds):
        configure(folder, ["bash", "player"], prompt=prompt, quiet_ms=ENDLESS_QUIET_MS, timeout_seconds=timeout_seconds)

    declare("? ", 1)
    same(sitting.type("a", until="> "), "a\n> ")
    has(sitting.type(":back", until="what it says now\n> "), TOO_SLOW)
    declare("", 30)
    has(sitting.type(":back", until="\n> "), "takeback.json: \"prompt\": can't be empty")
    declare("> ", 30)
    has(sitting.type(":back", until="\n> "), "you're at point 0")
    sitting.quit()


def test_attempts_that_ended_at_silence_hold_once_a_prompt_is_declared():
    folder = lesson(TYPO, ["bash"])
    play(folder, "tea", "yes")
    configure(folder, ["bash", "player"], prompt="> ", quiet_ms=ENDLESS_QUIET_MS)
    has(run("check", folder), "1 holding, 0 diverging")


def test_a_bad_prompt_is_refused():
    same(
        run("play", lesson("echo '>'; read a\n", ["bash"], prompt=">\n"), code=2),
        "takeback: takeback.json: \"prompt\": can't have a control character in it\n",
    )


def test_a_player_that_never_rests_is_heard_at_its_prompt_until_it_prints_too_much():
    source = """\
while :; do :; done &
printf '> '; read a
printf 'Right\\n> '; read b
printf 'Not right\\n> '; read c
"""
    same(
        play(lesson(source, prompt="> ", max_reply_bytes=12, spares=0), "a >", "b", ":tree"),
        """\
> a >
Right
> b
Not right
[takeback] point 2: the player was stopped for printing too much
takeback> :tree
0 (start) → >
1 "a >" → Right >
2 "b" → Not right [was stopped for printing too much]  ← you are here
takeback> \n""",
    )


run_tests(globals())
