#!/usr/bin/env python3
"""Spare copies of real players."""
from harness import *

# Shows its process's id, and the answers that it has saved.
PLAYER = 'while printf "pid $$ has $(cat notes 2>&-)> "; read line; do printf $line >> notes; done'


def pid_in(output):
    return int(output.split("pid ")[1].split()[0])


def begin(links={}, **settings):
    folder = lesson(PLAYER, variable=["pid {digits}"], **settings)
    for name, target in links.items():
        os.symlink(target, f"{folder}/{name}")
    sitting = Sitting(folder)
    sitting.read_until("> ")
    for answer in "abcd":
        sitting.type(answer, until="> ")
    return folder, sitting


def test_going_back_uses_a_spare_with_its_own_files():
    _, sitting = begin()
    running = sitting.park([1, 2, 3])
    same(len(running), 4)
    assert pid_in(sitting.type(":back 2", until="has ab> ")) in running

    sitting.type("x", until="has abx> ")
    sitting.type("y", until="has abxy> ")
    sitting.type("z", until="has abxyz> ")
    sitting.park([2, 5, 6])
    sitting.type(":go 4", until="has abcd> ")
    sitting.quit()


def test_an_edit_retires_the_spares():
    folder, sitting = begin()
    running = sitting.park([1, 2, 3])
    before = os.stat(f"{folder}/player")
    write(folder, "player", PLAYER.replace("line", "text"))
    os.utime(f"{folder}/player", ns=(before.st_atime_ns, before.st_mtime_ns))
    assert pid_in(sitting.type(":back", until="has abc> ")) not in running
    sitting.quit()


def test_an_edit_that_was_undone_retires_the_spares_that_saw_it():
    folder = lesson(PLAYER, variable=["pid {digits}"])
    sitting = Sitting(folder)
    sitting.read_until("> ")
    write(folder, "draft", "")
    sitting.type("a", until="has a> ")
    running = sitting.park([0])
    os.remove(f"{folder}/draft")
    assert pid_in(sitting.type(":back", until="has > ")) not in running
    sitting.quit()


def test_an_edit_to_a_linked_file_retires_the_spares():
    folder = lesson('word=$(cat words); while printf "$word> "; read line; do :; done')
    os.symlink(f"{plain_folder(words='old')}/words", f"{folder}/words")
    sitting = Sitting(folder)
    sitting.read_until("> ")
    sitting.type("a", until="> ")
    sitting.park([0])
    write(folder, "words", "new")
    has(sitting.type(":back", until="\nold> "), "the lesson diverges at point 0")
    sitting.quit()


def test_an_edit_in_a_linked_folder_retires_the_spares():
    folder = lesson('printf "Tea?> "; read a; printf "$(cat words/q)> "; read b; printf "Sugar?> "; read c')
    words = plain_folder(q="Milk?")
    os.symlink(words, f"{folder}/words")
    sitting = Sitting(folder)
    sitting.read_until("> ")
    sitting.type("tea", until="> ")
    sitting.type("yes", until="> ")
    sitting.park([0, 1])
    write(words, "q", "Lemon?")
    has(sitting.type(":back", until="Milk?> "), "the lesson diverges at point 1")
    has(sitting.read_until("Sugar?> "), "+ Lemon?> \n[takeback] you're still at point 2")
    sitting.quit()


def goes_back_to_a_spare(sitting, points):
    running = sitting.park(points)
    return pid_in(sitting.type(":back", until="> ")) in running


def test_links_that_loop_or_lead_nowhere_cost_no_spares():
    words = plain_folder(notes="")
    for name, target in {"again": ".", "knot": "knot", "later": "nothing", "caf\udce9": "notes"}.items():
        os.symlink(target, f"{words}/{name}")
    os.mkdir(f"{words}/th\udce9")
    write(words, "th\udce9/q", "old")
    _, sitting = begin({"words": words, "here": ".", "knot": "knot"}, spares=1)
    assert goes_back_to_a_spare(sitting, [3])

    sitting.park([2])
    write(words, "th\udce9/q", "new")
    assert not goes_back_to_a_spare(sitting, [2])
    sitting.quit()


def test_an_edit_is_noticed_behind_more_links_than_a_path_may_have():
    folders = [plain_folder(notes="old") for _ in range(50)]
    for folder, following in zip(folders, folders[1:]):
        os.symlink(following, f"{folder}/next")
    _, sitting = begin({"next": folders[0]}, spares=1)
    sitting.park([3])
    write(folders[-1], "notes", "new")
    assert not goes_back_to_a_spare(sitting, [3])
    sitting.quit()


def has_no_spares(sitting):
    time.sleep(0.3)
    return len(sitting.park([])) == 1


def test_a_lesson_has_no_spares_while_its_links_lead_to_too_many_names():
    words = plain_folder()
    for number in range(5000):
        write(words, str(number), "")
    _, sitting = begin({"words": words}, spares=1)
    assert goes_back_to_a_spare(sitting, [3])

    sitting.park([2])
    write(words, "one more", "")
    assert not goes_back_to_a_spare(sitting, [2])
    assert has_no_spares(sitting)

    os.remove(f"{words}/one more")
    sitting.type(":back", until="has a> ")
    assert goes_back_to_a_spare(sitting, [0])
    sitting.quit()


def test_a_link_to_the_whole_disk_or_to_an_unlistable_folder_means_no_spares():
    closed = plain_folder(notes="")
    os.chmod(closed, 0o100)
    for target in ["/", closed]:
        _, sitting = begin({"far": target})
        assert has_no_spares(sitting)
        sitting.type(":back", until="has abc> ")
        sitting.quit()
    os.chmod(closed, 0o700)


def test_spares_can_be_turned_off():
    _, sitting = begin(spares=0)
    assert has_no_spares(sitting)
    sitting.quit()


run_tests(globals())
