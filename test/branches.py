#!/usr/bin/env python3
"""Going back and branching, with real players."""
import shutil

from harness import *

# Lists the answers so far, as it has saved them in its folder, its home and its temporary folder.
DIARY = """
while printf '%s|%s|%s> ' "$(cat notes)" "$(cat ~/notes 2>&-)" "$(cat "$TMPDIR/notes" 2>&-)"; read line; do
  for folder in . ~ "$TMPDIR"; do printf %s "$line" >> "$folder/notes"; done
done
"""


def diary(**settings):
    folder = lesson(DIARY, **settings)
    write(folder, "notes", "-")
    return folder


def test_each_branch_has_its_own_files():
    folder = diary()
    same(
        play(folder, "a", "b", ":back", "c", ":go 2", "d", ":back 3", ":back", ":go 9"),
        """\
-||> a
-a|a|a> b
-ab|ab|ab> :back
[takeback] you're at point 1, after "a"
-a|a|a> c
-ac|ac|ac> :go 2
[takeback] you're at point 2, after "b"
-ab|ab|ab> d
-abd|abd|abd> :back 3
[takeback] you're at point 0, the opening
-||> :back
[takeback] this branch has 0 answers to take back
-||> :go 9
[takeback] there's no point 9
-||> \n""",
    )
    same(open(f"{folder}/notes").read(), "-")
    has(play(folder, ":go 3", "e"), "-ace|ace|ace> ")


def test_only_declared_text_may_vary():
    source = 'echo "Ticket $$ in $PWD"; printf "Name? "; read name; printf "Age? "; read age'
    has(play(lesson(source, variable=["Ticket {digits}"]), "Ann", ":back"), "you're at point 0")

    output = play(lesson(source), "Ann", ":back", "30")
    has(output, "[takeback] the lesson diverges at point 0, the opening\n  - Ticket ")
    has(output, " in <copy>/lesson\n    Name? \n[takeback] you're still at point 1; :retake 0 records what it says now\nAge? 30\n")


def test_the_example_lesson():
    folder = plain_folder()
    example = os.path.join(os.path.dirname(__file__), "../examples/cafe")
    for name in ["cafe.sh", "takeback.json"]:
        shutil.copy(f"{example}/{name}", folder)
    has(play(folder, "thé", "oui", ":back 2", "café", "non"), "Voilà : un café. Merci !")


def test_an_ending_can_be_taken_back():
    folder = lesson('printf "Name? "; read name; echo Bye')
    has(play(folder, "Ann", ":back", "Bo"), "takeback> :back\n[takeback] you're at point 0, the opening\nName? Bo\nBye\n")


def test_a_kill_loses_no_finished_turn():
    folder = diary()
    sitting = Sitting(folder)
    sitting.read_until("> ")
    sitting.type("a", until="a> ")
    sitting.type(":back", until="-||> ")
    sitting.process.kill()
    sitting.process.wait()
    eventually(lambda: not processes())
    subprocess.run(f"rm -r '{SCRATCH}'/*", shell=True, check=True)  # Only a kill leaves these.
    has(play(folder, ":go 1"), "you're at point 1")


def test_a_command_that_is_refused_or_diverges_leaves_me_where_i_was():
    source = """\
while printf '[%s]> ' "$(cat notes)"; read -r a; do
  [ "$a" = bye ] && exit 3
  printf %s "$a" >> notes
done
"""
    folder = lesson(source)
    write(folder, "notes", "+")
    same(
        play(folder, "a", "::b", ":back 3", ":back 2", "c", ":go 9", ":go x", ":undo", ":go 2", "bye", "more", ":quit", ":back"),
        """\
[+]> a
[+a]> :b
[+a:b]> :back 3
[takeback] this branch has 2 answers to take back
[+a:b]> :back 2
[takeback] you're at point 0, the opening
[+]> c
[+c]> :go 9
[takeback] there's no point 9
[+c]> :go x
[takeback] expected a number, and not "x"
[+c]> :undo
[takeback] that isn't a command; :help lists them
[+c]> :go 2
[takeback] you're at point 2, after ":b"
[+a:b]> bye
[takeback] point 4: the player exited with code 3
takeback> more
[takeback] the player has ended
takeback> :quit
""",
    )

    write(folder, "player", source.replace("exit 3\n", 'exit 3\n  [ "$a" = c ] && a=C\n'))
    same(
        play(folder, "a", ":go 3", "d"),
        """\
[+]> a
[+a]> :go 3
[takeback] the lesson diverges at point 3, after "c"
    c
  - [+c]> \n\
  + [+C]> \n\
[takeback] you're still at point 1; :retake 3 records what it says now
[+a]> d
[+ad]> \n""",
    )


def test_the_attempts_may_be_kept_elsewhere_through_a_link():
    folder, elsewhere = diary(), plain_folder()
    os.symlink(elsewhere, f"{folder}/.takeback")
    play(folder, "a")
    same(os.listdir(elsewhere), ["attempts.jsonl"])
    has(run("check", folder), "1 holding, 0 diverging")


run_tests(globals())
