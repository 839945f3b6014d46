#!/usr/bin/env python3
"""Times live updates through the built program, $PROGRAM, while another sender works along the
journey of a train that runs round the clock for a year."""
import datetime
import json
import os
import random
import shutil
import subprocess
import time

PROGRAM = os.environ["PROGRAM"]
STOPS = 35_040
LONGEST_WAIT = 2


def line(at, **fields):
    scheduled = datetime.datetime(2027, 1, 7) + datetime.timedelta(minutes=15 * at)
    stop = {"station": f"S{at % 30}", "train": 1, "scheduled": scheduled.isoformat()[:16]}
    return json.dumps({**stop, **fields}) + "\n"


def schedule(at, **fields):
    return line(at, op="schedule", platform="1", direction="up", destination="Z", **fields)


def apply(store, lines):
    subprocess.run(
        [PROGRAM, "apply", store], input="".join(lines).encode(), check=True,
        stdout=subprocess.DEVNULL,
    )


def longest_wait(lines, is_piped):
    """Returns the longest that a live update waits, while these lines are being applied."""
    shutil.rmtree("db", ignore_errors=True)
    shutil.copytree("year", "db")
    with open("in", "w") as file:
        file.writelines(lines)
    source = subprocess.Popen(["cat", "in" if is_piped else os.devnull], stdout=subprocess.PIPE)
    sender = subprocess.Popen(
        [PROGRAM, "apply", "db", *([] if is_piped else ["in"])],
        stdin=source.stdout, stdout=subprocess.DEVNULL, stderr=subprocess.DEVNULL,
    )
    try:
        waits = []
        for at in range(3):
            time.sleep(0.2)
            start = time.monotonic()
            apply("db", [schedule(at, train=2)])
            waits.append(time.monotonic() - start)
        assert sender.poll() in (None, 0, 1)
        return max(waits)
    finally:
        for process in (sender, source):
            process.kill()
            process.wait()


subprocess.run([PROGRAM, "init", "year"], check=True)
apply("year", map(schedule, range(STOPS)))

closure = [line(at, op="cancel", onward=True, until="S12") for at in range(10, STOPS, 30)]
shuffled = random.Random(1).sample(closure, len(closure))
on_time = line(0, op="delay", minutes=0, onward=True)
workloads = {
    "a closure": closure,
    "a closure, last day first": closure[::-1],
    "a closure in any order": shuffled,
    "delays that change nothing": [on_time] * 1000,
    "refused delays": [line(0, op="delay", minutes=1, onward=True, until="nowhere")] * 1000,
    "delays that find only removed stops": (
        [line(at, op="cancel") for at in range(1, 9000)] + [on_time] * 20_000
    ),
}
waits = {name: longest_wait(lines, False) for name, lines in workloads.items()}
waits["a closure from a pipe"] = longest_wait(shuffled, True)
too_long = {name: round(wait, 1) for name, wait in waits.items() if wait > LONGEST_WAIT}
print(waits)
assert not too_long, f"live updates waited too many seconds: {too_long}"

# However its lines fall into batches, the closure is all made.
apply("year", closure)
[journey] = subprocess.check_output([PROGRAM, "train", "year", "1"]).splitlines()
assert [(row["station"], row["destination"]) for row in json.loads(journey)["departures"]] == [
    (f"S{at % 30}", "S10" if at < STOPS - 20 else "Z")
    for at in range(STOPS) if at % 30 not in (10, 11)
]
