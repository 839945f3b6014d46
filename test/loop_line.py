#!/usr/bin/env python3
"""Times live updates through the built program, $PROGRAM, while another sender works along the
journey of a train that runs round the clock for a year."""
import datetime
import json
import os
import shutil
import subprocess
import time

PROGRAM = os.environ["PROGRAM"]
STOPS = 35_040
LONGEST_WAIT = 2


def line(at, **fields):
    scheduled = datetime.datetime(2027, 1, 7) + datetime.timedelta(minutes=15 * at)
    stop = {"station": f"S{at % 30}", "train": 1, "scheduled": scheduled.isoformat()[:16]}
    return json.dumps({**stop, **fields}) + "\n"


def schedule(at, **fields):
    return line(at, op="schedule", platform="1", direction="up", destination="Z", **fields)


def apply(store, lines):
    subprocess.run(
        [PROGRAM, "apply", store], input="".join(lines).encode(), check=True,
        stdout=subprocess.DEVNULL,
    )


def check(name, lines):
    shutil.copytree("year", name)
    with open("in", "w") as file:
        file.writelines(lines)
    sender = subprocess.Popen(
        [PROGRAM, "apply", name, "in"], stdout=subprocess.DEVNULL, stderr=subprocess.DEVNULL
    )
    try:
        for at in range(3):
            time.sleep(0.2)
            start = time.monotonic()
            apply(name, [schedule(at, train=2)])
            waited = time.monotonic() - start
            assert waited < LONGEST_WAIT, f"{name}: a live update waited {waited:.1f} s"
    finally:
        sender.kill()
        sender.wait()


subprocess.run([PROGRAM, "init", "year"], check=True)
apply("year", map(schedule, range(STOPS)))

closure = [line(at, op="cancel", onward=True, until="S12") for at in range(10, STOPS, 30)]
check("backward", closure[::-1])
