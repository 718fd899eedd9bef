#!/usr/bin/env python3
"""The example in README.md runs as it's shown."""
import re

from harness import *

PROJECT = os.path.abspath(os.path.join(os.path.dirname(__file__), ".."))


def shown_commands():
    """Returns each command that's shown after a $, with the lines below it."""
    page = open(f"{PROJECT}/README.md").read()
    found = re.findall(r"^    \$ (.*)\n((?:    (?!\$ ).*\n)*)", page, re.MULTILINE)
    return [(command, re.sub(r"(?m)^    ", "", lines)) for command, lines in found]


def without_times_or_last_spaces(text):
    return re.sub(r"(?m)\d\d:\d\d:\d\d| +$", "", text)


def test_the_example_runs_as_shown():
    build, *commands = shown_commands()
    same((build, len(commands)), (("stet release -o out/takeback", ""), 7))
    folder = plain_folder()
    os.symlink(f"{PROJECT}/examples", f"{folder}/examples")
    os.mkdir(f"{folder}/out")
    os.symlink(PROGRAM, f"{folder}/out/takeback")
    for command, shown in commands:
        typed = "".join(re.findall(r"(?m)^(?:takeback)?> (.*\n)", shown))
        done = subprocess.run(command, shell=True, cwd=folder, input=typed, capture_output=True, text=True, env=ENV)
        same(without_times_or_last_spaces(done.stdout + done.stderr), without_times_or_last_spaces(shown))


run_tests(globals())
