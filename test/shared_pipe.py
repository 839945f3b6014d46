#!/usr/bin/env python3
"""Has several commands of the built program, $PROGRAM, print to one pipe that's read slowly."""
import json
import os
import subprocess
import time

PROGRAM = os.environ["PROGRAM"]


def schedule(station, destination="Z"):
    return json.dumps({
        "op": "schedule", "station": station, "train": 1, "scheduled": "2027-01-07T08:00",
        "platform": "1", "direction": "up", "destination": destination,
    }) + "\n"


def write(name, lines):
    with open(name, "w") as file:
        file.writelines(lines)


def run(*arguments):
    return subprocess.run([PROGRAM, *arguments], check=True, stdout=subprocess.PIPE).stdout


def follow(*commands):
    """Returns the lines that the commands print to one pipe, and their exit codes."""
    reader, writer = os.pipe()
    processes = [
        subprocess.Popen([PROGRAM, *command.split()], stdout=writer, stderr=writer)
        for command in commands
    ]
    os.close(writer)
    pieces = []
    while piece := os.read(reader, 5000):
        pieces.append(piece)
        time.sleep(0.0005)
    os.close(reader)
    return b"".join(pieces).splitlines(keepends=True), [process.wait() for process in processes]


def expect_same_lines(lines, expected):
    strays = set(lines) - set(expected)
    assert not strays, f"{len(strays)} lines weren't whole"
    assert sorted(lines) == sorted(expected)


def two_senders():
    run("init", "two")
    for sender in "ab":
        write(sender, (schedule(f"{sender}{number}") for number in range(2000)))
    lines, codes = follow("apply two a", "apply two b")
    assert codes == [0, 0] and len(lines) == 16_000
    expect_same_lines(lines, run("changes", "two").splitlines(keepends=True))


two_senders()
