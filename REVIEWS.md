# Reviews

The bugs below, and named gap 1, have since been fixed. README.md has the limits that remain.

## 2027-01-07, at ff84445

### Bug: switching stores under a busy `apply` can destroy the store that's switched in

An operator prepares tomorrow's store, and points the link `live` at it while updates are arriving:

    day() { seq $2 | sed 's/.*/{"op":"schedule","station":"A","train":&,"scheduled":"2027-01-'$1'T08:00","platform":"1","direction":"up","destination":"Z"}/'; }
    boards init today; boards init tomorrow; ln -s today live
    day 08 5000 | boards apply tomorrow >/dev/null
    day 07 200000 | boards apply live >/dev/null &
    sleep 0.3; ln -sfn tomorrow live; wait $!; echo exit $?
    boards verify tomorrow
    boards train tomorrow 1 | grep -c 01-08

**The right answer:** `tomorrow` keeps its 5,000 departures, so the last line prints 1. They were
committed and their changes printed, and no update removed them (NOTES.md's rules 5 and 6). `apply`
could fairly stay with the old store, go on in the new one, or stop. Nothing tells the operator to
stop it first.

**What it did,** in 40 runs. It's a race, so run it several times, each in an empty folder.

| Runs | `apply` | The store `tomorrow` |
|-|-|-|
| 8 | Exits with 0, and says nothing. | **All 5,000 departures are gone,** and it holds `today`'s. `verify` prints `ok: 200000 departures on 4 boards`. |
| 7 | Exits with 3: `the store is damaged`. | **It can't be opened.** Its runs are deleted, and only `manifest` is left. |
| 18 | Exits with 3: `no such file or folder`. | Unharmed. |
| 7 | Exits with 0. | Unharmed, and it has the rest of the updates. |

With `flock today ln -sfn tomorrow live`, none of 20 runs lost anything. Nor did I see a loss with
100 updates a second or fewer, or when the folders were swapped by two `mv`s.

### Named gaps, for the owner to decide

README.md names each of these, and each behaves as it says. They could still hurt a user.

1. **Sending again can apply a line that was refused.** Sender `ops` cancels a departure that isn't
   there yet, with `seq` 1, and then sender `plan` schedules it, with `seq` 1. The train is shown.
   Sending the same two lines again, as after a kill, takes it off the board and exits with 0.
2. **A restore isn't detected.** After a backup was put back under an idle `apply`, that one process
   printed changes 5 to 8 twice, for different trains, and exited with 0. Putting back just an older
   `manifest` also dropped a saved update, and `verify` said ok.
3. **Journeys are inferred.** An onward cancel of train 1 at 08:00 also removed a train 1 that left
   another station at 14:00. It left one at 14:01 alone. Neither gave a warning.
4. **A `seq` that's too large silences its sender.** After `seq` 99999, a cancel with `seq` 2 was
   skipped, with a count on standard error and exit code 0.
5. **An old store's run can be swapped.** I made two stores with the build at ca9d69c, and copied
   one's `1.run` over the other's. Even after this version's `apply`, with no lines, `show` gave the
   other store's platforms, and `verify` said ok.
6. **A long screen can't rely on `last_change`.** In a store with one row, a second train appeared
   in `show --rows 2 --json` while `last_change` stayed at 4.

### Tried, with no bug found

- 180,000 random updates in 120 stores, against a model written for this review. They had ties, gaps
  of 360 and 361 minutes, journeys, senders and trims. Every change and refusal matched, as did
  `train` and 9,900 calls of `show --rows`.
- Odd names, control characters, repeated and unknown fields, a 200 MB line, the first and last
  times, the largest `--rows` and `--reserve`, and wrong values for `show --rows`.
- 300 flipped bits and files cut short. `verify` reported them all, and `show` either printed the
  right board or failed with no output.
- Three senders at once, killed and restarted 25 times. No printed change was lost or renumbered.
- The three old stores, a store inside a store, a full output, and `changes` piped into `apply`.
- A million departures, where `show` and `show --rows 12` both took 6 ms. A second writer waited
  about 0.1 s at most during the load. 100,000 cancellations at one station, or a year of onward
  cancellations for ten trains, took under 3 s in either order.

I didn't try power cuts.

### What's called proved

In a scratch copy, each of these slips left its function's own claims proved. README.md now says
that those jobs aren't proved.

- `Batch.run` forgets all its changed boards just before it saves them.
- `Store.commit` saves none of the recent entries, and saves to a file that isn't `manifest`.
- `Store.transact` locks another path than the store's folder.
- `Engine.next_trains` gives `show` its trains in reverse order.

## 2027-01-07, at e986ca4

A second look at the same code. The scripts each run in an empty folder, and share this:

    day() { seq $2 | awk -v d=$1 '{ printf "{\"op\":\"schedule\",\"station\":\"S%d\",\"train\":%d,\"scheduled\":\"2027-01-%sT08:00\",\"platform\":\"1\",\"direction\":\"up\",\"destination\":\"Z\"}\n", $1 % 1000, $1, d }'; }

### Bug 1: a busy `apply` also destroys a store that replaces its own with no link

This widens the bug above. That review saw no loss with two `mv`s, and README.md only warns of
links. But when `apply` reads a file, two `mv`s lose the new store more often than not:

    day 07 200000 >today.jsonl
    boards init data; boards init next; day 08 5000 | boards apply next >/dev/null
    boards apply data today.jsonl >/dev/null &
    sleep 0.7; mv data old; mv next data; wait $!; echo exit $?
    boards verify data; boards train data 1 | grep -c 01-08

**The right answer:** the last line prints 1, since no update removed those 5,000 departures
(NOTES.md's rules 5 and 6).

**What it did:** in 26 of 40 runs, **all 5,000 were gone.** `apply` exited with 0 and said nothing,
and `verify` printed `ok: 200000 departures on 4000 boards`. In another 40, with varied waits, 29
lost them, and one left a store with no runs, which couldn't be opened. With both `mv`s under
`flock data`, none of 30 runs lost them.

Starting afresh does it too. With the same `apply` busy, in place of the `mv`s:

    rm -r data; boards init data; day 08 3 | boards apply data

That printed changes 1 to 12. In 15 of 20 runs, the three departures then vanished, the deleted
store came back, and change 1 was another departure's. The busy `apply` exited with 0, and `verify`
said ok.

### Bug 2: two `apply`s that print to one pipe garble each other's changes

Two senders feed one follower, which reads more slowly than they print:

    boards init data; day 07 2000 >a; day 06 2000 >b
    (boards apply data a & boards apply data b; wait) | while read -r l; do echo "$l"; done >got
    boards changes data >want; grep -cvxFf want got

**The right answer:** 0. Each line should be a saved change, in whatever order the two take turns.
README.md says that any command may run while others do, and doesn't ask for separate outputs.

**What it did:** in each of 10 runs, 45 to 99 of the 16,000 lines were spliced from pieces of
different changes, with no warning. **From 3 to 16 of those were still valid JSON with a `number`,**
so a follower can take them for changes that the store never made. I saw none with a quick reader,
or with both appending to a file.

### Bug 3: a short onward cancel is slow on a train that runs round the clock

A loop line has a year's timetable, and two of its 30 stations close:

    loop() { python3 -c "
    import datetime as d, json
    for i in range($1): print(json.dumps(dict($2, station=f'S{i % 30}', train=1,
      scheduled=(d.datetime(2027, 1, 7) + d.timedelta(minutes=15 * i)).isoformat()[:16])))"; }
    boards init data
    loop 35040 "op='schedule', platform='1', direction='up', destination='Z'" | boards apply data >/dev/null
    loop 10,35040,30 "op='cancel', onward=True, until='S12'" >closure.jsonl
    time boards apply data closure.jsonl >/dev/null

**The right answer:** about a second. README.md says that an update to a journey is about as quick
as the lines that it replaces. The 35,022 plain lines that leave the same departures took 0.6 s.

**What it did:** these 1,168 lines took 22 s, though each alters at most 30 departures. In reverse
order they took 17 s, and another sender's one update waited for 15 s of that.

### Bug 4, a small one: `apply` deletes a user's file that's named like a run

    boards init data; echo notes >data/20270107.run; day 07 1 | boards apply data >/dev/null; ls data

**The right answer:** the file stays, as `notes.run` does. The store never wrote it, and is nowhere
near that number. **What it did:** deleted it, said nothing, and exited with 0. It also deletes
`007.run`, and `apply`'s own input file if that has such a name and is in the store's folder.

### For the owner to decide

- **A new run's mode follows the umask, and not the store's.** A `trim` under `umask 077` turned a
  store that all could read into one whose only run had mode 600. That should shut out screens that
  run as another user, which I couldn't try. The reverse happens too.
- The six named gaps above are still open. I didn't try them again.

### Tried, with no bug found

- 1,596 faults put into the built program's system calls by `strace`: an I/O error, a full disk, an
  interruption or a kill, in `init`, `apply` with a merge, `trim`, `show`, `changes`, `train` and
  `verify`. The store was always as before or as after, and running again left no stray file.
- Boundaries, reserve sizes and refill counts, in `inspect` and `status`, against a new model:
  42,000 random updates, with onward delays on loop lines, and 1,174 refills.
- 120 days of scheduling, departing and trimming. The store stayed at 1.5 MB.
- Two earlier builds, each still running `apply` when this one upgraded the store. Both stopped.
- Backups under `flock` during a load, a copy made of hard links, a slow `changes` during a trim
  and a merge, an input cut short and sent again, and `apply` appending to its own input.
- Odd folder names, names that look like options, closed standard streams, a named pipe, CR LF and
  byte-order marks, numbers past 2^53, and 200,000 refusals read slowly.
- A lone update beside two or three bulk loads. It mostly waited under 2 s, and at worst 7.5 s.
- `show --rows 12` past 200,000 cancelled trains (18 ms), and `verify` of a station with 200,000
  departures on 1,000 boards (5 s).

I didn't try real power cuts or a read-only disk.
