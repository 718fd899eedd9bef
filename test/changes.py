#!/usr/bin/env python3
"""Seeing every change after an edit, and accepting it for all branches."""
import glob
import signal

from harness import *

TYPOS = "echo 'Tee or coffee?'; read a\necho 'Milck?'; read b\necho \"Your $a\"\n"
MENDED = TYPOS.replace("Tee", "Tea").replace("Milck", "Milk")
BROKEN = MENDED.replace("read b\n", "read b\nif [ $b = no ]; then echo Oops; exit 3; fi\n")


def cafe():
    """Records branch 2 ("tea" "yes"), branch 3 ("tea" "no") and branch 5 ("coffee" "yes")."""
    folder = lesson(TYPOS)
    same(
        play(folder, "tea", "yes", ":back", "no", ":go 0", "coffee", "yes", ":diff"),
        """\
Tee or coffee?
tea
Milck?
yes
Your tea
[takeback] point 2: the player finished
takeback> :back
[takeback] you're at point 1, after "tea"
Milck?
no
Your tea
[takeback] point 3: the player finished
takeback> :go 0
[takeback] you're at point 0, the opening
Tee or coffee?
coffee
Milck?
yes
Your coffee
[takeback] point 5: the player finished
takeback> :diff
0 changed, 0 not reached
takeback> \n""",
    )
    return folder


def test_a_mended_typo_hides_no_break():
    folder = cafe()
    before = attempts(folder)
    same(run("diff", folder), "0 changed, 0 not reached\n")

    write(folder, "player", BROKEN)
    same(
        run("diff", folder, code=1),
        """\
point 0, the opening
  - Tee or coffee?
  + Tea or coffee?
point 1, after "tea"
    tea
  - Milck?
  + Milk?
point 3, after "no"
    no
  - Your tea
  + Oops
  - [the player finished]
  + [the player exited with code 3]
point 4, after "coffee": as point 1
4 changed, 0 not reached
""",
    )
    same(attempts(folder), before)


def test_a_hole_that_the_player_spells_out_is_a_change():
    source = """\
printf '> '; read a; echo "Helo"
printf '> '; read b; echo "Helo"; echo "Code: 4711"
printf '> '; read c
"""
    folder = lesson(source, variable=["Code: {digits}"])
    same(play(folder, "a", "b"), "> a\nHelo\n> b\nHelo\nCode: 4711\n> \n")

    broken = source.replace("4711", "{digits}")
    write(folder, "player", broken)
    same(
        run("check", folder, code=1),
        """\
branch 2 ("a" "b") diverges at point 2, after "b"
    Helo
  - Code: {digits}
  + Code: {{digits}
    > \n\
0 holding, 1 diverging, 0 retaken
""",
    )

    write(folder, "player", broken.replace("Helo", "Hello"))
    same(
        run("diff", folder, code=1),
        """\
point 1, after "a"
    a
  - Helo
  + Hello
    > \n\
point 2, after "b"
    b
  - Helo
  - Code: {digits}
  + Hello
  + Code: {{digits}
    > \n\
2 changed, 0 not reached
""",
    )
    same(run("accept", folder, "1", code=1), 'branch 2 ("a" "b") is kept: point 2 changed too\n0 replaced, 1 kept\n')


def test_changes_are_accepted_for_all_branches_and_can_be_taken_back():
    folder = cafe()
    write(folder, "player", BROKEN)
    same(
        run("accept", folder, "0", "4", code=1),
        """\
branch 2 ("tea" "yes") is replaced by branch 8
branch 3 ("tea" "no") is kept: point 3 changed too
branch 5 ("coffee" "yes") is replaced by branch 10
2 replaced, 1 kept
""",
    )
    same(
        play(folder, ":accept 0 2", ":accept all", ":tree", ":check"),
        """\
Tea or coffee?
:accept 0 2
[takeback] point 2 hasn't changed
:accept all
branch 3 ("tea" "no") is kept: it needs :retake 3 anyway
0 replaced, 1 kept
:tree
├ 0 (start) → Tee or coffee?
│ 1 "tea" → Milck?
│ 3 "no" → Your tea [finished]
└ 6 (start) → Tea or coffee?  ← you are here
  ├ 7 "tea" → Milk?
  │ 8 "yes" → Your tea [finished]
  └ 9 "coffee" → Milk?
    10 "yes" → Your coffee [finished]
:check
branch 3 ("tea" "no") diverges at point 0, the opening
  - Tee or coffee?
  + Tea or coffee?
branch 8 ("tea" "yes") holds
branch 10 ("coffee" "yes") holds
2 holding, 1 diverging, 0 retaken
""",
    )

    write(folder, "player", MENDED)
    same(
        run("accept", folder, "all"),
        """\
branch 3 ("tea" "no") is replaced by branch 11
1 replaced, 0 kept
""",
    )

    # The typos come back.
    write(folder, "player", TYPOS)
    same(
        run("check", folder, code=1),
        """\
branch 8 ("tea" "yes") diverges at point 6, the opening
  - Tea or coffee?
  + Tee or coffee?
branch 10 ("coffee" "yes") diverges at point 6, as above
branch 11 ("tea" "no") diverges at point 6, as above
0 holding, 3 diverging, 0 retaken
""",
    )
    same(
        play(folder, ":tree", ":accept 6 7", ":tree", ":tree all"),
        """\
Tee or coffee?
:tree
├ 0 (start) → Tee or coffee?  ← you are here
└ 6 (start) → Tea or coffee?
  ├ 7 "tea" → Milk?
  │ ├ 8 "yes" → Your tea [finished]
  │ └ 11 "no" → Your tea [finished]
  └ 9 "coffee" → Milk?
    10 "yes" → Your coffee [finished]
:accept 6 7
branch 8 ("tea" "yes") is replaced by branch 2
branch 10 ("coffee" "yes") is replaced by branch 5
branch 11 ("tea" "no") is replaced by branch 3
3 replaced, 0 kept
:tree
0 (start) → Tee or coffee?  ← you are here
├ 1 "tea" → Milck?
│ ├ 2 "yes" → Your tea [finished]
│ └ 3 "no" → Your tea [finished]
└ 4 "coffee" → Milck?
  5 "yes" → Your coffee [finished]
:tree all
├ 0 (start) → Tee or coffee?  ← you are here
│ ├ 1 "tea" → Milck?
│ │ ├ 2 "yes" → Your tea [finished]
│ │ └ 3 "no" → Your tea [finished]
│ └ 4 "coffee" → Milck?
│   5 "yes" → Your coffee [finished]
└ 6 (start) → Tea or coffee?
  ├ 7 "tea" → Milk?
  │ ├ 8 "yes" → Your tea [finished]
  │ └ 11 "no" → Your tea [finished]
  └ 9 "coffee" → Milk?
    10 "yes" → Your coffee [finished]
""",
    )

    write(folder, "player", TYPOS.replace("read a\n", "read a\nif [ $a = tea ]; then exit 0; fi\n"))
    same(
        play(folder, ":diff", ":accept 1", ":retake 2 anyway", ":accept all", ":check"),
        """\
Tee or coffee?
:diff
point 1, after "tea"
    tea
  - Milck?
  - [the player asked for an answer]
  + [the player finished]
1 changed, 2 not reached
:accept 1
branch 2 ("tea" "yes") is kept: it needs :retake 2 anyway
branch 3 ("tea" "no") is kept: it needs :retake 3 anyway
0 replaced, 2 kept
:retake 2 anyway
[takeback] starting again, with the answers that led to point 2
Tee or coffee?
tea
[takeback] you're at point 12, after "tea"
[takeback] point 12: the player finished
takeback> :accept all
branch 2 ("tea" "yes") is replaced by branch 12
branch 3 ("tea" "no") is kept: it needs :retake 3 anyway
1 replaced, 1 kept
takeback> :check
branch 3 ("tea" "no") diverges at point 1, after "tea"
    tea
  - Milck?
  - [the player asked for an answer]
  + [the player finished]
branch 5 ("coffee" "yes") holds
branch 12 ("tea") holds
2 holding, 1 diverging, 0 retaken
takeback> \n""",
    )


def test_variable_text_does_not_make_one_change_into_two():
    source = 'while echo "Tickit $$?"; read line; do :; done'
    folder = lesson(source, variable=[" {digits}"])
    play(folder, "a", ":back", "b")
    write(folder, "player", source.replace("Tickit", "Ticket"))
    same(
        run("diff", folder, code=1),
        """\
point 0, the opening
  - Tickit {digits}?
  + Ticket {digits}?
point 1, after "a": as point 0
point 2, after "b": as point 0
3 changed, 0 not reached
""",
    )


def test_a_story_that_varies_is_not_recorded():
    folder = cafe()
    before = attempts(folder)
    write(folder, "player", "cat /proc/sys/kernel/random/uuid\n" + TYPOS)
    for choice in ["all", "0"]:
        output = run("accept", folder, choice, code=1)
        same(output.count("is kept: its retake doesn't hold\n"), 3)
    same(attempts(folder), before)


def test_an_accept_that_is_refused_saves_nothing():
    folder = cafe()
    before = attempts(folder)
    write(folder, "player", MENDED)
    same(run("accept", folder, "0", "1", "7", code=2), "takeback: point 7 hasn't changed\n")
    for points in [[], ["all", "0"], ["first"]]:
        run("accept", folder, *points, code=2)

    configure(folder, ["./missing"])
    for command in [["check", folder], ["diff", folder], ["accept", folder, "all"]]:
        run(*command, code=2)
    same(attempts(folder), before)

    unplayed = lesson(MENDED)
    run("accept", unplayed, "all", code=2)
    assert not os.path.exists(f"{unplayed}/.takeback")


def test_a_session_keeps_its_point_and_its_copy_and_shuts_out_another_accept():
    folder = cafe()
    sitting = Sitting(folder)
    sitting.read_until("coffee?\n")
    sitting.type("tea", until="Milck?\n")
    write(folder, "player", MENDED.replace("Your", "Here's your"))
    has(run("accept", folder, "all", code=2), "another session is playing this lesson")
    has(run("diff", folder, code=1), "6 changed, 0 not reached")

    sitting.type(":diff", until="6 changed, 0 not reached\n")
    sitting.type(":accept all", until="3 replaced, 0 kept\n")
    has(run("check", folder), "3 holding, 0 diverging, 0 retaken")
    has(sitting.type("maybe", until="takeback> "), "Your tea\n[takeback] point 12: the player finished")
    sitting.quit()
    has(run("tree", folder), '├ 0 (start) → Tee or coffee?\n│ 1 "tea" → Milck?\n│ 12 "maybe" → Your tea')


def test_an_interrupted_accept_saves_nothing():
    folder = cafe()
    before = attempts(folder)
    write(folder, "player", MENDED + "if [ $a = coffee ]; then touch stuck; sleep 99; fi\n")
    process = subprocess.Popen([PROGRAM, "accept", folder, "all"], env=ENV)
    eventually(lambda: glob.glob(f"{SCRATCH}/*/*/lesson/stuck"))
    process.terminate()
    same(process.wait(30), -signal.SIGTERM)
    same(attempts(folder), before)


def test_two_accepts_at_once_replace_each_branch_once():
    folder = cafe()
    write(folder, "player", MENDED)
    both = [subprocess.Popen([PROGRAM, "accept", folder, "all"], env=ENV) for _ in range(2)]
    assert sorted(process.wait(30) for process in both) in [[0, 0], [0, 2]]
    same(attempts(folder).count("replaced_by"), 3)
    has(run("check", folder), "3 holding, 0 diverging, 0 retaken")


def test_help_describes_the_commands():
    output = play(lesson(MENDED), ":help")
    for words in [":diff ", ":accept POINT...", ":accept all", ":tree all", "A replaced branch"]:
        has(output, words)


def test_changes_that_only_look_alike_are_named_separately():
    folder = lesson("echo 'One?'; read a; printf '\\033Good\\n'\nread b; echo '<1b>Good'\nread c\n")
    save_attempts(folder, [point(0, None, None, "One?\n"), point(1, 0, "a", "a\nGood\n"), point(2, 1, "b", "b\nGood\n")])
    same(
        play(folder, ":diff", ":accept 1", ":accept 2 1"),
        """\
One?
:diff
point 1, after "a"
    a
  - Good
  + <1b>Good
point 2, after "b"
    b
  - Good
  + <1b>Good
2 changed, 0 not reached
:accept 1
branch 2 ("a" "b") is kept: point 2 changed too
0 replaced, 1 kept
:accept 2 1
branch 2 ("a" "b") is replaced by branch 4
1 replaced, 0 kept
""",
    )


def test_a_change_to_an_ending_or_to_the_last_line_break_is_shown():
    source = """\
echo "$HOME"; read a
case $a in
  a) printf Bye;;
  b) echo Bye; kill -9 $$;;
  c) echo Bye; read b; echo Thanks; exit 4;;
  d) exit 0;;
esac
"""
    folder = lesson(source)
    points = [
        point(0, None, None, "<copy>/home\n"),
        point(1, 0, "a", "a\nBye\n", {"exited": 0}),
        point(2, 0, "b", "b\nBye\n", {"exited": 0}),
        point(3, 0, "c", "c\nBye\n"),
        point(4, 3, "x", "x\nThanks\n", "timed_out"),
        point(5, 0, "d", "d\n"),
        point(6, 5, "x", "x\n", "too_long"),
    ]
    save_attempts(folder, points)
    same(
        run("diff", folder, code=1),
        """\
point 1, after "a"
    a
  - Bye
  + Bye
  - [a line break at the end]
  + [no line break at the end]
point 2, after "b"
  - [the player finished]
  + [the player was killed by signal 9]
point 4, after "x"
  - [the player was stopped for taking too long]
  + [the player exited with code 4]
point 5, after "d"
  - [the player asked for an answer]
  + [the player finished]
4 changed, 1 not reached
""",
    )


run_tests(globals())
