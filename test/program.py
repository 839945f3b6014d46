"""What the scripts share: running the built program, $PROGRAM, and writing its input."""
import json
import os
import subprocess

PROGRAM = os.environ["PROGRAM"]


def run(*arguments, input=b"", stdout=subprocess.PIPE, timeout=None):
    """Runs a command that has to succeed, and returns what it printed."""
    return subprocess.run(
        [PROGRAM, *arguments], input=input, stdout=stdout, timeout=timeout, check=True
    ).stdout


def start(*arguments, **options):
    return subprocess.Popen([PROGRAM, *arguments], **options)


def schedule(station, train=1, scheduled="2027-01-07T08:00", **fields):
    return {
        "op": "schedule", "station": station, "train": train, "scheduled": scheduled,
        "platform": "1", "direction": "up", "destination": "Z", **fields,
    }


def as_line(update, ensure_ascii=True):
    return json.dumps(update, ensure_ascii=ensure_ascii).encode() + b"\n"


def as_input(updates):
    return b"".join(map(as_line, updates))


def write_input(name, updates):
    with open(name, "wb") as file:
        file.write(as_input(updates))
