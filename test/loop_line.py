#!/usr/bin/env python3
"""Times live updates through the built program, $PROGRAM, while another sender works along the
journey of a train that runs round the clock for a year."""
import datetime
import json
import os
import random
import shutil
import subprocess
import time

from program import as_input, run, schedule, start, write_input

STOPS = 35_040
LONGEST_WAIT = 2


def stop(at, **fields):
    """Names the train's departure at this position, and adds any other fields of an update."""
    scheduled = datetime.datetime(2027, 1, 7) + datetime.timedelta(minutes=15 * at)
    return {"station": f"S{at % 30}", "train": 1, "scheduled": scheduled.isoformat()[:16], **fields}


def apply(store, updates):
    run("apply", store, input=as_input(updates), stdout=subprocess.DEVNULL)


def longest_wait(updates, is_piped):
    """Returns the longest that a live update waits, while these are being applied."""
    shutil.rmtree("db", ignore_errors=True)
    shutil.copytree("year", "db")
    write_input("in", updates)
    source = subprocess.Popen(["cat", "in" if is_piped else os.devnull], stdout=subprocess.PIPE)
    sender = start(
        "apply", "db", *([] if is_piped else ["in"]),
        stdin=source.stdout, stdout=subprocess.DEVNULL, stderr=subprocess.DEVNULL,
    )
    try:
        waits = []
        for at in range(3):
            time.sleep(0.2)
            sent = time.monotonic()
            apply("db", [schedule(**stop(at, train=2))])
            waits.append(time.monotonic() - sent)
        assert sender.poll() in (None, 0, 1)
        return max(waits)
    finally:
        for process in (sender, source):
            process.kill()
            process.wait()


run("init", "year")
apply("year", (schedule(**stop(at)) for at in range(STOPS)))

closure = [stop(at, op="cancel", onward=True, until="S12") for at in range(10, STOPS, 30)]
shuffled = random.Random(1).sample(closure, len(closure))
on_time = stop(0, op="delay", minutes=0, onward=True)
workloads = {
    "a closure": closure,
    "a closure, last day first": closure[::-1],
    "a closure in any order": shuffled,
    "delays that change nothing": [on_time] * 1000,
    "refused delays": [stop(0, op="delay", minutes=1, onward=True, until="nowhere")] * 1000,
    "delays that find only removed stops": (
        [stop(at, op="cancel") for at in range(1, 9000)] + [on_time] * 20_000
    ),
}
waits = {name: longest_wait(updates, False) for name, updates in workloads.items()}
waits["a closure from a pipe"] = longest_wait(shuffled, True)
too_long = {name: round(wait, 1) for name, wait in waits.items() if wait > LONGEST_WAIT}
print(waits)
assert not too_long, f"live updates waited too many seconds: {too_long}"

# However its lines fall into batches, the closure is all made.
apply("year", closure)
[journey] = run("train", "year", "1").splitlines()
assert [(row["station"], row["destination"]) for row in json.loads(journey)["departures"]] == [
    (f"S{at % 30}", "S10" if at < STOPS - 20 else "Z")
    for at in range(STOPS) if at % 30 not in (10, 11)
]
