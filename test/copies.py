#!/usr/bin/env python3
"""A copy has its lesson's files and links, keeps to its own, and is always removed."""
import glob
import random

from harness import *


def test_a_link_into_the_lesson_leads_into_the_copy():
    folder = lesson('while printf "$(cat notes)> "; read line; do printf $line >> link; done')
    write(folder, "notes", "")
    os.symlink(f"{folder}/notes", f"{folder}/link")
    has(play(folder, "a", ":back", "b"), "> b\nb> ")
    same(open(f"{folder}/notes").read(), "")


def test_a_link_follows_another_that_the_player_has_moved():
    folder = lesson("cat today; read line; ln -sfn second level; cat today")
    for level in ["first", "second"]:
        os.mkdir(f"{folder}/{level}")
        write(folder, f"{level}/text", f"The {level} level\n")
    os.symlink("first", f"{folder}/level")
    os.symlink("level/text", f"{folder}/today")
    has(play(folder, "next"), "The first level\nnext\nThe second level\n")


def test_a_link_to_a_file_that_the_player_will_make_leads_into_the_copy():
    for confine in [True, False]:
        source = 'while printf "$(cat link 2>&-)> "; read line; do printf $line >> link; done'
        folder = lesson(source, confine=confine)
        os.symlink(f"{folder}/notes", f"{folder}/link")
        has(play(folder, "a", ":back", "b"), "the opening\n> b\nb> ")
        assert not os.path.exists(f"{folder}/notes")


def test_a_link_to_standard_error_leads_to_the_players_terminal():
    folder = lesson('echo Logged > log; printf "> "; read line')
    os.symlink("/dev/stderr", f"{folder}/log")
    sitting = Sitting(folder)
    sitting.read_until("> ")
    sitting.quit()
    same(run("tree", folder), "0 (start) → Logged >\n")


def test_a_player_cannot_change_files_outside_its_copy():
    folder, outside = plain_folder(), plain_folder(notes="precious")
    configure(folder, ["sh", "player"])
    os.symlink(outside, f"{folder}/shared")
    changes = [
        f"echo more >> {outside}/notes",
        f"echo new > {outside}/new",
        f"echo new > {folder}/new",
        "echo new > ../../new",
        "echo more >> shared/notes",
        f"{PYTHON} -c 'import os; os.truncate(\"shared/notes\", 0)'",
        "ln shared/notes twin",
        "mv shared/notes mine",
        "rm shared/notes",
        "mkdir shared/new",
    ]
    write(folder, "player", "".join(f"({change}) 2>/dev/null || echo refused\n" for change in changes))
    has(play(folder), "refused\n" * len(changes))
    same(os.listdir(outside), ["notes"])
    same(open(f"{outside}/notes").read(), "precious")


def test_a_player_can_do_as_it_likes_inside_its_copy():
    source = "mkdir a && echo x > a/b && mv a/b ~ && ln ~/b c && : > c && rm -r a c && echo done > /dev/tty"
    has(play(lesson(source)), "done\n")


def test_confinement_can_be_turned_off():
    outside = plain_folder()
    play(lesson(f"echo new > {outside}/new", confine=False))
    same(open(f"{outside}/new").read(), "new\n")


def test_a_copy_keeps_modes_and_times():
    folder = plain_folder(player="#!/bin/sh\nstat -c %Y player")
    configure(folder, ["./player"])
    os.chmod(f"{folder}/player", 0o755)
    os.utime(f"{folder}/player", (1234, 1234))
    has(play(folder), "1234\n")


def test_a_copy_keeps_the_modes_and_times_of_folders():
    folder = lesson("stat -c '%a %Y' keys")
    os.mkdir(f"{folder}/keys", 0o700)
    os.utime(f"{folder}/keys", (1234, 1234))
    has(play(folder), "700 1234\n")


def test_two_names_for_one_file_stay_one_file():
    folder = lesson("echo new > one; cat other")
    write(folder, "one", "old\n")
    os.link(f"{folder}/one", f"{folder}/other")
    has(play(folder), "new\n")
    same(open(f"{folder}/other").read(), "old\n")


def test_a_copy_is_listed_just_as_its_lesson_is():
    listing = """
    find . -name .takeback -prune -o -printf '%p %y %m %T@ %l' '(' -type f -printf ' %s %n' -o -true ')' -printf '\\n' | sort
    """
    for seed in range(10):
        draw, folder = random.Random(seed), lesson(listing)
        os.mkdir(f"{folder}/.takeback")
        folders, files, links = [folder], [f"{folder}/player"], []
        for number in range(30):
            path = f"{draw.choice(folders)}/{number}"
            kind, make = draw.choice([
                (folders, os.mkdir),
                (files, lambda path: write("/", path, "x" * number)),
                (files, lambda path: os.link(draw.choice(files), path)),
                (links, lambda path: os.symlink(os.path.relpath(draw.choice(files), os.path.dirname(path)), path)),
            ])
            make(path)
            kind.append(path)
        for path in folders[1:]:
            os.chmod(path, draw.choice([0o500, 0o700, 0o777, 0o1777, 0o2750]))
        for path in files:
            os.chmod(path, draw.choice([0o400, 0o600, 0o666, 0o755]))
        for path in folders + files + links:
            os.utime(path, ns=(0, draw.randrange(10**18)), follow_symlinks=False)

        expected = subprocess.check_output(["sh", "player"], cwd=folder, text=True)
        same(play(folder).split("[takeback]")[0], expected)
        for path in folders:
            os.chmod(path, 0o700)


def test_a_copy_with_a_read_only_folder_is_removed():
    folder = lesson('mkdir ~/cache; touch ~/cache/file; chmod a-w ~/cache; printf "> "; read a; read b')
    same(play(folder, "a", ":back"), "> a\n:back\n[takeback] you're at point 0, the opening\n> \n")


def test_no_mode_keeps_a_copy_from_being_removed_however_it_ends():
    # There's a folder of each mode inside one of each mode, and a link to one that isn't the player's.
    outside = plain_folder(notes="")
    os.chmod(outside, 0o500)
    source = f"""
    for outer in 0 1 2 3 4 5 6 7; do
      for inner in 0 1 2 3 4 5 6 7; do mkdir -p $outer/$inner/last; chmod ${{inner}}00 $outer/$inner; done
      ln -s {outside} $outer/link; chmod ${{outer}}00 $outer
    done
    chmod 0 . ~ "$TMPDIR"; printf "> "; read a; printf "> "; read b
    """
    folder = lesson(source, spares=0)
    for stop in [Sitting.quit, lambda sitting: sitting.process.terminate()]:
        sitting = Sitting(folder)
        sitting.read_until("> ")
        sitting.type("a", until="> ")
        sitting.type(":back", until="> ")
        same(len(glob.glob(f"{SCRATCH}/*/*")), 1)
        stop(sitting)
        sitting.process.wait(30)
        same(os.listdir(SCRATCH), [])
    same(run("check", folder), 'branch 1 ("a") holds\n1 holding, 0 diverging, 0 retaken\n')
    same(os.stat(outside).st_mode & 0o777, 0o500)
    os.chmod(outside, 0o700)


def test_odd_names_and_broken_links_are_copied():
    folder = lesson("ls -1b odd; readlink odd/loop odd/null odd/through")
    os.mkdir(f"{folder}/odd")
    open(folder.encode() + b"/odd/a\xff\nb", "w").close()
    for name, target in [("loop", "loop"), ("null", "/dev/null"), ("through", "../player/x")]:
        os.symlink(target, f"{folder}/odd/{name}")
    has(play(folder), "a\\377\\nb\nloop\nnull\nthrough\nloop\n/dev/null\n../player/x\n")


def test_copies_are_never_made_inside_the_lesson():
    configure(".", ["true"])
    has(run("play", ".", code=2), "TMPDIR is inside the lesson")


run_tests(globals())
