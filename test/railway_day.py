#!/usr/bin/env python3
"""Runs a day of a railway through the built program, $PROGRAM, and kills it as it works.

The updates come from three senders in turn, and all are sent again after each kill. Displays that
follow the numbered changes have to end up with what a sorted list gives, once each train has also
had an update along its journey. The changes are then trimmed, with more kills. The number of
stations is the optional argument, and each has 500 departures.
"""
import collections
import json
import os
import random
import subprocess
import sys
import time

from program import as_line, run, schedule, start

STATIONS = int(sys.argv[1]) if len(sys.argv) > 1 else 100
DEPARTURES_PER_STATION = 500
ROWS = 5
KILLS = 6
SENDERS = [{}, {"sender": "時刻表"}, {"sender": "指令"}]
rng = random.Random(1)


def clock(minute):
    return f"2027-01-07T{minute // 60:02}:{minute % 60:02}"


def rank(row):
    hour, minute = row["scheduled"][-5:].split(":")
    return (int(hour) * 60 + int(minute) + row["delay"], row["train"])


def identity(row):
    return {name: row[name] for name in ("station", "train", "scheduled")}


def day(table):
    """Yields the timetable and then the morning's updates, and keeps `table` up to date."""
    for train in rng.sample(range(1, 9999), DEPARTURES_PER_STATION):
        for station in range(STATIONS):
            row = {
                "station": f"駅{station}",
                "train": train,
                "scheduled": clock(rng.randrange(300, 1440)),
                "delay": 0,
                "platform": str(rng.randint(1, 4)),
                "direction": rng.choice(["上り", "下り"]),
                "destination": f"駅{rng.randrange(STATIONS)}",
            }
            table[row["station"]].append(row)
            yield schedule(**row)

    for rows in table.values():
        rows.sort(key=rank)
    for _ in range(STATIONS * DEPARTURES_PER_STATION):
        rows = table[f"駅{rng.randrange(STATIONS)}"]
        position = min(int(rng.expovariate(1 / 15)), len(rows) - 1)
        kind = rng.choices(["delay", "move", "cancel", "depart"], [55, 5, 10, 30])[0]
        if kind == "delay":
            rows[position]["delay"] = rng.choice([0, 1, 2, 3, 5, 10, 30, 120])
            yield {"op": kind, **identity(rows[position]), "minutes": rows[position]["delay"]}
        elif kind == "move":
            rows[position]["platform"] = str(rng.randint(1, 4))
            yield {"op": kind, **identity(rows[position]), "platform": rows[position]["platform"]}
        else:
            yield {"op": kind, **identity(rows.pop(0 if kind == "depart" else position))}


def apply_with_kills(last_seq):
    """Returns the lines that were printed, by their numbers."""
    printed = {}
    for attempt in range(KILLS + 1):
        process = start("apply", "db", "updates", stdout=open("out", "wb"))
        if attempt < KILLS:
            target = last_seq * (attempt + 1) // (KILLS + 2)
            while process.poll() is None and status("last_seq") < target:
                time.sleep(0.01)
            time.sleep(rng.random() * 0.1)
            process.kill()
        assert process.wait() == 0 or (attempt < KILLS and process.returncode == -9)

        for line in open("out", "rb"):
            if line.endswith(b"\n"):
                number = int(line[len(b'{"number":'):line.index(b",")])
                assert number not in printed, f"change {number} was printed twice"
                printed[number] = hash(line)
    return printed


def change_journey(journey):
    """Returns a random update along a journey, and the rows that it should leave."""
    at = rng.randrange(len(journey))
    named = journey[at]
    update = {"op": rng.choice(["delay", "delay", "cancel", "depart"]), **identity(named)}
    if update["op"] == "depart":
        return {**update, "earlier": True}, journey[at + 1:]

    update["onward"] = True
    end = rng.choice([len(journey), rng.randint(at + 1, len(journey))])
    if end < len(journey):
        update["until"] = journey[end]["station"]
    if update["op"] == "delay":
        delayed = [{**row, "delay": 17} for row in journey[at:end]]
        return {**update, "minutes": 17}, journey[:at] + delayed + journey[end:]

    cut_short = {named["destination"]: named["station"]}
    earlier = [
        {**row, "destination": cut_short.get(row["destination"], row["destination"])}
        for row in journey[:at]
    ]
    return update, earlier + journey[end:]


def change_journeys_with_kills(table):
    """Each train calls at every station, which leaves no gap long enough to split its journey."""
    before, after = collections.defaultdict(list), {}
    for rows in table.values():
        for row in rows:
            before[row["train"]].append(row)
        rows.clear()

    with open("journeys", "wb") as file:
        for seq, (train, journey) in enumerate(before.items(), 1):
            journey.sort(key=lambda row: (row["scheduled"], row["station"].encode()))
            update, after[train] = change_journey(journey)
            file.write(as_line({**update, "sender": "運行", "seq": seq}))
            for row in after[train]:
                table[row["station"]].append(row)

    trains = list(before)
    for attempt in range(KILLS + 1):
        process = start("apply", "db", "journeys", stdout=subprocess.DEVNULL)
        if attempt < KILLS:
            time.sleep(0.05 * 1.6**attempt)
            process.kill()
        assert process.wait() == 0 or (attempt < KILLS and process.returncode == -9)

        done = json.loads(run("status", "db", "--sender", "運行"))["last_seq"]
        for at in range(max(done - 5, 0), min(done + 5, len(trains))):
            lines = run("train", "db", str(trains[at])).splitlines()
            rows = [row for line in lines for row in json.loads(line)["departures"]]
            assert rows == (after if at < done else before)[trains[at]]
    assert done == len(trains)


def follow_changes(printed):
    displays = collections.defaultdict(list)
    process = start("changes", "db", stdout=subprocess.PIPE)
    for number, line in enumerate(process.stdout, 1):
        change = json.loads(line)
        assert change["number"] == number
        assert printed.pop(number, hash(line)) == hash(line), f"change {number} was rewritten"
        board = change["board"]
        rows = displays[board["station"], board.get("platform"), board.get("direction")]
        for row in change["removed"]:
            rows.remove(row)
        rows.extend(change["added"])
    assert process.wait() == 0
    assert not printed, "changes that were printed have been lost"
    return {board: sorted(rows, key=rank) for board, rows in displays.items() if rows}


def status(name):
    return json.loads(run("status", "db"))[name]


def trim_with_kills():
    """Trims all but the last changes, while a sender adds more and a follower reads them."""
    through = status("last_change") - 1000
    kept = run("changes", "db", "--after", str(through))
    for attempt in range(KILLS + 1):
        trim = start("trim", "db", "--through", str(through))
        update = schedule("臨時", KILLS - attempt, clock(0), direction="上り", destination="駅0")
        sender = start("apply", "db", stdin=subprocess.PIPE, stdout=subprocess.PIPE)
        if attempt < KILLS:
            time.sleep(0.01 * 1.6**attempt)
            trim.kill()
        printed, _ = sender.communicate(as_line(update))
        assert sender.returncode == 0 and printed.count(b"\n") == 4
        kept += printed
        assert run("changes", "db", "--after", str(through)) == kept
        assert trim.wait() == 0 or (attempt < KILLS and trim.returncode == -9)
        assert status("trimmed_through") <= through
    assert status("trimmed_through") == through
    run("verify", "db")


def fresh_queries(table, count=ROWS):
    groups = collections.defaultdict(list)
    for station, rows in table.items():
        for row in rows:
            for platform in (None, row["platform"]):
                for direction in (None, row["direction"]):
                    groups[station, platform, direction].append(row)
    return {board: sorted(rows, key=rank)[:count] for board, rows in groups.items()}


def files_in_store():
    return {entry.name: (entry.inode(), entry.stat().st_mtime_ns) for entry in os.scandir("db")}


def check_other_screens(table):
    """Asks for each of a station's boards at other lengths, which has to leave the store alone."""
    files = files_in_store()
    for count in (2, 12, 100, DEPARTURES_PER_STATION + 1):
        for board, rows in fresh_queries({"駅0": table["駅0"]}, count).items():
            station, platform, direction = board
            options = ["--rows", str(count), "--json"]
            options += ["--platform", platform] if platform else []
            options += ["--direction", direction] if direction else []
            assert json.loads(run("show", "db", station, *options))["rows"] == rows
    assert files_in_store() == files


def main():
    table = collections.defaultdict(list)
    with open("updates", "wb") as file:
        for position, update in enumerate(day(table)):
            seq, sender = position // len(SENDERS) + 1, SENDERS[position % len(SENDERS)]
            file.write(as_line({**update, **sender, "seq": seq}, ensure_ascii=False))

    run("init", "db", "--rows", str(ROWS))
    printed = apply_with_kills(seq)
    change_journeys_with_kills(table)
    expected = fresh_queries(table)
    assert follow_changes(printed) == expected
    assert json.loads(run("show", "db", "駅0", "--json"))["rows"] == expected["駅0", None, None]
    check_other_screens(table)
    print(run("verify", "db").decode(), run("status", "db").decode(), sep="", end="")
    trim_with_kills()


main()
