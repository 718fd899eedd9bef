#!/usr/bin/env python3
"""When a branch that an edit has broken stops failing the check."""
import signal

from harness import *

TEA = "echo 'Tea?'; read a\n"
AS_ABOVE = 'branch 3 ("tea" "no") diverges at point 1, as above\n'
CUT_SHORT = """\
diverges at point 1, after "tea"
    tea
  - Milk?
  - [the player asked for an answer]
  + [the player finished]
"""


def tea_lesson():
    """Records branch 2 ("tea" "yes") and branch 3 ("tea" "no")."""
    folder = lesson(TEA + "echo 'Milk?'; read b\necho Thanks\n")
    same(
        play(folder, "tea", "yes", ":back", "no"),
        """\
Tea?
tea
Milk?
yes
Thanks
[takeback] point 2: the player finished
takeback> :back
[takeback] you're at point 1, after "tea"
Milk?
no
Thanks
[takeback] point 3: the player finished
takeback> \n""",
    )
    return folder


def test_an_early_exit_by_mistake_hides_no_branch():
    for lines in [["tea"], [":retake 2"], ["tea", ":retake 2"]]:
        folder = tea_lesson()
        write(folder, "player", TEA + "exit 0\n")
        has(play(folder, *lines), "[takeback] point 4: the player finished\n")
        same(
            run("check", folder, code=1),
            f'branch 2 ("tea" "yes") {CUT_SHORT}{AS_ABOVE}branch 4 ("tea") holds\n1 holding, 2 diverging, 0 retaken\n',
        )


def test_a_change_that_was_meant_passes_branch_by_branch():
    folder = tea_lesson()
    write(folder, "player", TEA + "exit 0\n")
    play(folder, "tea")
    same(
        play(folder, ":retake 1 anyway", ":retake 2 anyway", ":check"),
        f"""\
Tea?
:retake 1 anyway
[takeback] point 1 isn't the end of a branch
:retake 2 anyway
[takeback] starting again, with the answers that led to point 2
Tea?
tea
[takeback] you're at point 4, after "tea"
[takeback] point 4: the player finished
takeback> :check
branch 2 ("tea" "yes") diverges at point 1, and was retaken as branch 4
branch 3 ("tea" "no") {CUT_SHORT}branch 4 ("tea") holds
1 holding, 1 diverging, 1 retaken
takeback> \n""",
    )

    # The consent for branch 2 was to another ending.
    write(folder, "player", TEA + "echo Closed; exit 3\n")
    has(
        play(folder, ":retake 3 anyway", ":check", ":retake 2 anyway", ":retake 4 anyway"),
        """\
[takeback] point 5: the player exited with code 3
takeback> :check
branch 2 ("tea" "yes") diverges at point 1, after "tea"
    tea
  - Milk?
  + Closed
  - [the player asked for an answer]
  + [the player exited with code 3]
branch 3 ("tea" "no") diverges at point 1, and was retaken as branch 5
branch 4 ("tea") diverges at point 4, after "tea"
    tea
  + Closed
  - [the player finished]
  + [the player exited with code 3]
branch 5 ("tea") holds
1 holding, 2 diverging, 1 retaken
""",
    )
    same(
        run("check", folder),
        """\
branch 2 ("tea" "yes") diverges at point 1, and was retaken as branch 5
branch 3 ("tea" "no") diverges at point 1, and was retaken as branch 5
branch 4 ("tea") diverges at point 4, and was retaken as branch 5
branch 5 ("tea") holds
1 holding, 0 diverging, 3 retaken
""",
    )

    # The consents outlast a change of wording, once a branch like theirs holds again.
    write(folder, "player", "echo 'Some tea?'; read a\necho Closed; exit 3\n")
    has(run("check", folder, code=1), "0 holding, 4 diverging, 0 retaken")
    has(
        play(folder, ":retake 5", ":check"),
        """\
branch 2 ("tea" "yes") diverges at point 0, and was retaken as branch 7
branch 3 ("tea" "no") diverges at point 0, and was retaken as branch 7
branch 4 ("tea") diverges at point 0, and was retaken as branch 7
branch 5 ("tea") diverges at point 0, and was retaken as branch 7
branch 7 ("tea") holds
1 holding, 0 diverging, 4 retaken
""",
    )


def test_a_retake_anyway_prints_what_a_retake_does():
    outputs = []
    for command in [":retake 2", ":retake 2 anyway"]:
        folder = tea_lesson()
        write(folder, "player", TEA + "echo Closed; exit 3\n")
        outputs.append(play(folder, command, ":tree").replace(command, ""))
    same(*outputs)


def test_a_retake_anyway_needs_the_end_of_a_branch():
    folder = tea_lesson()
    before = attempts(folder)
    write(folder, "player", TEA + "exit 3\n")
    for command, reply in [
        (":retake 0 anyway", "point 0 isn't the end of a branch"),
        (":retake 4 anyway", "there's no point 4"),
        (":retake anyway", 'expected a number, and not "anyway"'),
    ]:
        same(play(folder, command), f"Tea?\n{command}\n[takeback] {reply}\n")
    same(attempts(folder), before)
    has(play(folder, ":help"), ":retake POINT anyway")


def test_an_interrupted_retake_saves_no_consent():
    for number in [signal.SIGINT, signal.SIGTERM, signal.SIGHUP]:
        folder = tea_lesson()
        before = attempts(folder)
        write(folder, "player", TEA + "echo Closing; sleep 99\n")
        sitting = Sitting(folder)
        sitting.read_until("Tea?\n")
        sitting.type(":retake 2 anyway", until="Closing\n")
        sitting.process.send_signal(number)
        same(sitting.process.wait(30), -number)
        same(attempts(folder), before)


def test_saved_consents_and_replacements_count_unless_they_are_damaged():
    folder = lesson(TEA + "if [ $a = tea ]; then echo Closed; exit 3; fi\necho Bye\n")
    lines = [
        point(0, None, None, "Tea?\n"),
        point(1, 0, "tea", "tea\nMilk?\n"),
        point(2, 1, "yes", "yes\nThanks\n", {"exited": 0}),
        point(3, 0, "tea", "tea\nClosed\n", {"exited": 3}),
        {"branch": 2, "retaken_anyway_as": 3},
        point(4, 0, "no", "no\nBy\n", {"exited": 0}),
        point(5, 0, "no", "no\nBye\n", {"exited": 0}),
        {"marked_branch": 4, "replaced_by": 5},
    ]
    save_attempts(folder, lines, torn_line='{"point":6,"par')
    same(
        run("check", folder),
        """\
branch 2 ("tea" "yes") diverges at point 1, and was retaken as branch 3
branch 3 ("tea") holds
branch 5 ("no") holds
2 holding, 0 diverging, 1 retaken
""",
    )
    same(
        run("tree", folder, "--all"),
        """\
0 (start) → Tea?
├ 1 "tea" → Milk?
│ 2 "yes" → Thanks [finished]
├ 3 "tea" → Closed [exited with code 3]
├ 4 "no" → By [finished]
└ 5 "no" → Bye [finished]
""",
    )

    save_attempts(folder, [*lines, {"marked_branch": 5, "replaced_by": 4}])
    same(
        run("accept", folder, "all", code=2),
        f"takeback: line 9 of {folder}/.takeback/attempts.jsonl is damaged: its replacement is out of place\n",
    )


run_tests(globals())
