#!/usr/bin/env python3
"""Seeing every change after an edit, and accepting it for all branches."""
from harness import *

TYPOS = "echo 'Tee or coffee?'; read a\necho 'Milck?'; read b\necho \"Your $a\"\n"
MENDED = TYPOS.replace("Tee", "Tea").replace("Milck", "Milk")
BROKEN = MENDED.replace("read b\n", "read b\nif [ $b = no ]; then echo Oops; exit 3; fi\n")


def cafe():
    """Records branch 2 ("tea" "yes"), branch 3 ("tea" "no") and branch 5 ("coffee" "yes")."""
    folder = lesson(TYPOS)
    same(
        play(folder, "tea", "yes", ":back", "no", ":go 0", "coffee", "yes", ":diff"),
        """\
Tee or coffee?
tea
Milck?
yes
Your tea
[takeback] point 2: the player finished
takeback> :back
[takeback] you're at point 1, after "tea"
Milck?
no
Your tea
[takeback] point 3: the player finished
takeback> :go 0
[takeback] you're at point 0, the opening
Tee or coffee?
coffee
Milck?
yes
Your coffee
[takeback] point 5: the player finished
takeback> :diff
0 changed, 0 not reached
takeback> \n""",
    )
    return folder


def test_a_mended_typo_hides_no_break():
    folder = cafe()
    before = attempts(folder)
    same(run("diff", folder), "0 changed, 0 not reached\n")

    write(folder, "player", BROKEN)
    same(
        run("diff", folder, code=1),
        """\
point 0, the opening
  - Tee or coffee?
  + Tea or coffee?
point 1, after "tea"
    tea
  - Milck?
  + Milk?
point 3, after "no"
    no
  - Your tea
  + Oops
  - [the player finished]
  + [the player exited with code 3]
point 4, after "coffee": as point 1
4 changed, 0 not reached
""",
    )
    same(attempts(folder), before)


def test_variable_text_does_not_make_one_change_into_two():
    source = 'while echo "Tickit $$?"; read line; do :; done'
    folder = lesson(source, variable=[" {digits}"])
    play(folder, "a", ":back", "b")
    write(folder, "player", source.replace("Tickit", "Ticket"))
    same(
        run("diff", folder, code=1),
        """\
point 0, the opening
  - Tickit {digits}?
  + Ticket {digits}?
point 1, after "a": as point 0
point 2, after "b": as point 0
3 changed, 0 not reached
""",
    )


run_tests(globals())
