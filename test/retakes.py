#!/usr/bin/env python3
"""When a branch that an edit has broken stops failing the check."""
from harness import *

TEA = "echo 'Tea?'; read a\n"
AS_ABOVE = 'branch 3 ("tea" "no") diverges at point 1, as above\n'
CUT_SHORT = """\
diverges at point 1, after "tea"
    tea
  - Milk?
  - [the player asked for an answer]
  + [the player finished]
"""


def tea_lesson():
    """Records branch 2 ("tea" "yes") and branch 3 ("tea" "no")."""
    folder = lesson(TEA + "echo 'Milk?'; read b\necho Thanks\n")
    same(
        play(folder, "tea", "yes", ":back", "no"),
        """\
Tea?
tea
Milk?
yes
Thanks
[takeback] point 2: the player finished
takeback> :back
[takeback] you're at point 1, after "tea"
Milk?
no
Thanks
[takeback] point 3: the player finished
takeback> \n""",
    )
    return folder


def test_an_early_exit_by_mistake_hides_no_branch():
    for lines in [["tea"], [":retake 2"], ["tea", ":retake 2"]]:
        folder = tea_lesson()
        write(folder, "player", TEA + "exit 0\n")
        has(play(folder, *lines), "[takeback] point 4: the player finished\n")
        same(
            run("check", folder, code=1),
            f'branch 2 ("tea" "yes") {CUT_SHORT}{AS_ABOVE}branch 4 ("tea") holds\n1 holding, 2 diverging, 0 retaken\n',
        )


run_tests(globals())
