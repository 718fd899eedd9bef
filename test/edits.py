#!/usr/bin/env python3
"""What happens after a lesson is edited."""
from harness import *

CAFE = """
printf 'Tea or coffee? '; read drink
if [ "$drink" = tea ]; then printf 'Milk? '; else printf 'Sugar? '; fi; read extra
echo "One $drink."
"""


def test_check_shows_which_branches_hold():
    folder = lesson(CAFE)
    play(folder, "tea", "yes", ":back", "no", ":go 0", "coffee", "no")
    has(run("check", folder), "3 holding, 0 diverging, 0 retaken\n")

    before = attempts(folder)
    write(folder, "player", CAFE.replace("Milk", "Lemon"))
    same(
        run("check", folder, code=1),
        """\
branch 2 ("tea" "yes") diverges at point 1, after "tea"
    tea
  - Milk? \n  + Lemon? \nbranch 3 ("tea" "no") diverges at point 1, as above
branch 5 ("coffee" "no") holds
1 holding, 2 diverging, 0 retaken
""",
    )
    same(attempts(folder), before)


def test_a_new_ending_or_a_hang_is_a_divergence():
    folder = lesson(CAFE, timeout_seconds=2)
    play(folder, "tea", "yes")
    write(folder, "player", CAFE + "exit 4")
    has(run("check", folder, code=1), "- [the player finished]\n  + [the player exited with code 4]")
    write(folder, "player", CAFE + "sleep 99")
    has(run("check", folder, code=1), "+ [the player was stopped for taking too long]")


def test_an_edit_during_a_session_can_be_retaken():
    folder = lesson(CAFE)
    sitting = Sitting(folder)
    sitting.read_until("coffee? ")
    sitting.type("tea", until="Milk? ")
    sitting.type("yes", until="takeback> ")

    write(folder, "player", CAFE.replace("Milk", "Lemon"))
    has(sitting.type(":back", until="takeback> "), "the lesson diverges at point 1")
    has(sitting.type(":check", until="takeback> "), "0 holding, 1 diverging, 0 retaken")
    has(sitting.type(":retake", until="takeback> "), "Tea or coffee? tea\nLemon? yes\nOne tea.\n")
    sitting.quit()
    has(run("check", folder), "diverges at point 1, and was retaken as branch 4")


def test_a_retake_stops_where_the_lesson_now_ends():
    folder = lesson(CAFE)
    play(folder, "tea", "yes")
    write(folder, "player", "printf 'Tea or coffee? '; read drink")
    has(play(folder, ":retake 2"), "point 3: the player finished")
    has(run("check", folder, code=1), "1 holding, 1 diverging, 0 retaken")


def test_a_retake_still_counts_if_a_later_answer_fails_the_lesson():
    folder = lesson(CAFE + "exit 1")
    play(folder, "tea")
    write(folder, "player", CAFE.replace("Milk", "Lemon") + "exit 1")
    play(folder, ":retake 1", "yes")
    has(run("check", folder), "diverges at point 1, and was retaken as branch 3")


def test_a_mistake_in_the_settings_does_not_end_a_session():
    folder = lesson(CAFE)
    sitting = Sitting(folder)
    sitting.read_until("coffee? ")
    for settings, complaint in [("{", "takeback.json: "), ('{"player": ["nope"]}', "can't start nope")]:
        write(folder, "takeback.json", settings)
        for command in [":go 0", ":retake", ":check"]:
            has(sitting.type(command, until="coffee? "), complaint)
    sitting.type("tea", until="Milk? ")
    sitting.quit()


def test_a_session_says_whether_it_could_not_read_the_lesson_or_copy_it():
    folder = lesson(CAFE, spares=0)
    sitting = Sitting(folder)
    sitting.read_until("coffee? ")
    for name, complaint in [("takeback.json", "can't read the lesson: "), ("player", "can't copy the lesson: ")]:
        os.chmod(f"{folder}/{name}", 0)
        has(sitting.type(":go 0", until="coffee? "), f'[takeback] {complaint}"{folder}/{name}": ')
        os.chmod(f"{folder}/{name}", 0o600)
    sitting.quit()


def test_checks_can_run_beside_each_other_and_a_session():
    folder = lesson(CAFE)
    sitting = Sitting(folder)
    sitting.read_until("coffee? ")
    sitting.type(":spares", until="coffee? ")  # The opening is shown first, and saved before this is read.
    checks = [subprocess.Popen([PROGRAM, "check", folder], stdout=subprocess.DEVNULL, env=ENV) for _ in range(4)]
    for extra in range(10):
        sitting.type("tea", until="Milk? ")
        sitting.type(str(extra), until="takeback> ")
        sitting.type(":go 0", until="coffee? ")
    same([each.wait() for each in checks], [0] * 4)
    sitting.quit()
    has(run("check", folder), "10 holding, 0 diverging")


run_tests(globals())
