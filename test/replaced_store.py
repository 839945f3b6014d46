#!/usr/bin/env python3
"""Replaces a store under the built program, $PROGRAM, while it's busy and while it's idle."""
import os
import pathlib
import shutil
import subprocess

from program import as_input, run, schedule, start

MOVED = b"boards: the store was moved or replaced\n"


def timetable(day, count):
    return as_input(
        schedule(f"S{train % 1000}", train, f"2027-01-{day:02}T08:00") for train in range(count)
    )


def files_in(folder):
    return {file.name: file.read_bytes() for file in pathlib.Path(folder).iterdir()}


def replace(how):
    if how == "relinked":
        os.symlink("next", "link")
        os.rename("link", "data")
    else:
        os.rename("data", "old")
        os.rename("next", "data")
    # A busy apply may add a file as the folder is emptied.
    while how == "removed" and os.path.exists("old"):
        shutil.rmtree("old", ignore_errors=True)


def check(how, is_busy):
    if how == "relinked":
        run("init", "old")
        os.symlink("old", "data")
    else:
        run("init", "data")
    run("init", "next")
    run("apply", "next", input=timetable(8, 5000))
    tomorrow = files_in("next")

    sender = start(
        "apply", "data", *(["../today"] if is_busy else []),
        stdin=subprocess.PIPE, stdout=subprocess.PIPE, stderr=subprocess.PIPE, bufsize=0,
    )
    if not is_busy:
        sender.stdin.write(timetable(7, 1))

    # This is all of the first batch's changes, so a busy sender has gone on to its second.
    printed = b""
    while printed.count(b"\n") < (20_000 if is_busy else 4):
        printed += sender.stdout.read(1 << 20) or exit("apply stopped early")

    replace(how)
    rest, errors = sender.communicate(None if is_busy else timetable(7, 2))
    assert files_in("data") == tomorrow
    assert sender.returncode == 3 and errors == MOVED, errors
    if how != "removed":
        assert run("changes", "old") == printed + rest
        run("verify", "old")


pathlib.Path("today").write_bytes(timetable(7, 200_000))
for how in ("moved", "relinked", "removed"):
    for is_busy in (True, False):
        os.mkdir(f"{how}-{is_busy}")
        os.chdir(f"{how}-{is_busy}")
        check(how, is_busy)
        os.chdir("..")
