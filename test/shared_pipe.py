#!/usr/bin/env python3
"""Has several commands of the built program, $PROGRAM, print to one pipe that's read slowly."""
import collections
import json
import os
import random
import signal
import subprocess
import time

from program import run, schedule, start, write_input

LIMIT = 4096
rng = random.Random(1)


def follow(*commands):
    """Returns the lines that the commands print to one pipe, and their exit codes."""
    reader, writer = os.pipe()
    processes = [start(*command.split(), stdout=writer, stderr=writer) for command in commands]
    os.close(writer)
    pieces = []
    while piece := os.read(reader, 5000):
        pieces.append(piece)
        time.sleep(0.0005)
    os.close(reader)
    return b"".join(pieces).splitlines(keepends=True), [process.wait() for process in processes]


def expect_same_lines(lines, expected):
    strays = set(lines) - set(expected)
    assert not strays, f"{len(strays)} lines weren't whole"
    assert sorted(lines) == sorted(expected)


def two_senders():
    run("init", "two")
    for sender in "ab":
        write_input(sender, (schedule(f"{sender}{number}") for number in range(2000)))
    lines, codes = follow("apply two a", "apply two b")
    assert codes == [0, 0] and len(lines) == 16_000
    expect_same_lines(lines, run("changes", "two").splitlines(keepends=True))


def lines_of_any_length(sender, longest):
    """Each update makes four changes, and the longest of them is often at the limit."""
    for number in range(600):
        length = rng.choice([longest, longest - 1, longest // 2, rng.randint(1, longest), 1, 1])
        yield schedule(f"{sender}{number:03}", destination="x" * length)
        if number % 10 == 0:
            yield []  # This is refused.


def every_kind_of_line():
    # This finds the destination that brings a line to the limit, if its number has four digits.
    write_input("probe", [schedule("a000", destination="x")])
    run("init", "probed")
    longest = LIMIT - len(run("apply", "probed", "probe").splitlines(keepends=True)[-1]) - 2

    for name in "abc":
        write_input(name, lines_of_any_length(name, longest))
    run("init", "earlier")
    refusals = [line for line in follow("apply earlier c")[0] if line.startswith(b"boards:")]
    earlier = run("changes", "earlier").splitlines(keepends=True)
    assert max(map(len, earlier)) == LIMIT and len(refusals) == 60

    lines, codes = follow("changes earlier", "changes earlier")
    assert codes == [0, 0]
    expect_same_lines(lines, earlier * 2)

    run("init", "all")
    lines, codes = follow("apply all a", "changes earlier", "apply all b")
    assert codes == [1, 0, 1]
    saved = run("changes", "all").splitlines(keepends=True)
    expect_same_lines(lines, saved + earlier + refusals * 2)


def beside_longer_lines():
    """A line past the limit may be split by another command's, but no line near it is."""
    run("init", "long")
    sizes = [rng.choice([1, 500, 2000, rng.randint(1, 2 * LIMIT)]) for _ in range(1500)]
    write_input("in", (schedule(f"a{at}", destination="x" * size) for at, size in enumerate(sizes)))
    saved, codes = follow("apply long in")
    assert codes == [0] and [json.loads(line)["number"] for line in saved] == list(range(1, 6001))
    assert follow("changes long") == (saved, [0])

    run("init", "again")
    lines, codes = follow("changes long", "apply again in", "changes long")
    assert codes == [0, 0, 0]
    ends = collections.Counter(line[line.rfind(b'{"number":'):] for line in lines)
    split = [line for line in saved if len(line) <= LIMIT and ends[line] != 3]
    assert not split, f"{len(split)} lines weren't whole"


def readers_that_stop():
    run("init", "stalled")
    write_input("in", (schedule(f"a{number}") for number in range(9000)))
    write_input("one", [schedule("b")])
    for command, exit_code in [("apply stalled in", 3), ("changes stalled", -signal.SIGPIPE)]:
        process = start(*command.split(), stdout=subprocess.PIPE, stderr=subprocess.DEVNULL)
        process.stdout.read(1)
        run("apply", "stalled", "one", timeout=60)
        assert process.poll() is None
        process.stdout.close()
        assert process.wait() == exit_code


every_kind_of_line()
two_senders()
beside_longer_lines()
readers_that_stop()
