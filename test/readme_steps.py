#!/usr/bin/env python3
"""Follows README.md's commands, with the example as a folder and as a link, and with earlier copies
in the way. Each must print what README.md shows, and no correction may be given twice.
"""
import itertools
import os
import pathlib
import re
import shutil
import subprocess

TOP = pathlib.Path(__file__).resolve().parent.parent
README = (TOP / "README.md").read_text()

# Each step is a command, and the lines that are shown under it.
STEPS = [
    (command, re.sub(r"(?m)^    ", "", shown).strip())
    for command, shown in re.findall(r"(?m)^    \$ (.*)\n((?:    (?!\$ ).*\n|\n)*)", README)
]
PAYMENT = next(i for i, (command, _) in enumerate(STEPS) if "--estimate" in command)
LAST_COPY = max(i for i, (command, _) in enumerate(STEPS) if "cp " in command)
COPIES = set(re.findall(r"tmp/(?!main)[\w-]+", " ".join(command for command, _ in STEPS)))


def contents(folder):
    return {path.name: path.read_bytes() for path in folder.iterdir()}


def run(command, place):
    return subprocess.run(command, shell=True, cwd=place, text=True, stdout=subprocess.PIPE)


for is_link, earlier in itertools.product([False, True], ["none", "folder", "link"]):
    place = pathlib.Path(f"{'link' if is_link else 'folder'}-{earlier}").resolve()
    records = place / ("records" if is_link else "example")
    shutil.copytree(TOP / "example", records)
    if is_link:
        (place / "example").symlink_to(records)
    (place / "tmp").mkdir()
    (place / "tmp/main").symlink_to(os.environ["PROGRAM"])
    for copy in COPIES:
        if earlier == "link":
            (place / copy).symlink_to(records)
        elif earlier == "folder":
            (place / copy).mkdir()
            (place / copy / "contracts.csv").write_text("out of date\n")

    for command, shown in STEPS:
        done = run(command, place)
        assert (done.returncode, done.stdout.strip()) == (0, shown), (place.name, command)
    assert contents(records) == contents(TOP / "example"), place.name

    # The records haven't changed, so the steps for a correction now find that nothing is owed.
    again = "".join(run(command, place).stdout for command, _ in STEPS[LAST_COPY:])
    assert re.findall(r"(?m)^\w+(?: +-?\d+){5} +(-?\d+) ", again) == ["0"] * 3, (place.name, again)

# Money is only ever worked out from copies.
for command, _ in STEPS[PAYMENT:]:
    assert not re.search(r"tmp/main .*example", command), command
