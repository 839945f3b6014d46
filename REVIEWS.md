# Reviews

## 2027-01-07, at ff84445

### Bug: switching stores under a busy `apply` can destroy the store that's switched in

An operator prepares tomorrow's store, and points the link `live` at it while updates are arriving:

    day() { seq $2 | sed 's/.*/{"op":"schedule","station":"A","train":&,"scheduled":"2027-01-'$1'T08:00","platform":"1","direction":"up","destination":"Z"}/'; }
    boards init today; boards init tomorrow; ln -s today live
    day 08 5000 | boards apply tomorrow >/dev/null
    day 07 200000 | boards apply live >/dev/null &
    sleep 0.3; ln -sfn tomorrow live; wait $!; echo exit $?
    boards verify tomorrow
    boards train tomorrow 1 | grep -c 01-08

**The right answer:** `tomorrow` keeps its 5,000 departures, so the last line prints 1. They were
committed and their changes printed, and no update removed them (NOTES.md's rules 5 and 6). `apply`
could fairly stay with the old store, go on in the new one, or stop. Nothing tells the operator to
stop it first.

**What it did,** in 40 runs. It's a race, so run it several times, each in an empty folder.

| Runs | `apply` | The store `tomorrow` |
|-|-|-|
| 8 | Exits with 0, and says nothing. | **All 5,000 departures are gone,** and it holds `today`'s. `verify` prints `ok: 200000 departures on 4 boards`. |
| 7 | Exits with 3: `the store is damaged`. | **It can't be opened.** Its runs are deleted, and only `manifest` is left. |
| 18 | Exits with 3: `no such file or folder`. | Unharmed. |
| 7 | Exits with 0. | Unharmed, and it has the rest of the updates. |

With `flock today ln -sfn tomorrow live`, none of 20 runs lost anything. Nor did I see a loss with
100 updates a second or fewer, or when the folders were swapped by two `mv`s.

### Named gaps, for the owner to decide

README.md names each of these, and each behaves as it says. They could still hurt a user.

1. **Sending again can apply a line that was refused.** Sender `ops` cancels a departure that isn't
   there yet, with `seq` 1, and then sender `plan` schedules it, with `seq` 1. The train is shown.
   Sending the same two lines again, as after a kill, takes it off the board and exits with 0.
2. **A restore isn't detected.** After a backup was put back under an idle `apply`, that one process
   printed changes 5 to 8 twice, for different trains, and exited with 0. Putting back just an older
   `manifest` also dropped a saved update, and `verify` said ok.
3. **Journeys are inferred.** An onward cancel of train 1 at 08:00 also removed a train 1 that left
   another station at 14:00. It left one at 14:01 alone. Neither gave a warning.
4. **A `seq` that's too large silences its sender.** After `seq` 99999, a cancel with `seq` 2 was
   skipped, with a count on standard error and exit code 0.
5. **An old store's run can be swapped.** I made two stores with the build at ca9d69c, and copied
   one's `1.run` over the other's. Even after this version's `apply`, with no lines, `show` gave the
   other store's platforms, and `verify` said ok.
6. **A long screen can't rely on `last_change`.** In a store with one row, a second train appeared
   in `show --rows 2 --json` while `last_change` stayed at 4.

### Tried, with no bug found

- 180,000 random updates in 120 stores, against a model written for this review. They had ties, gaps
  of 360 and 361 minutes, journeys, senders and trims. Every change and refusal matched, as did
  `train` and 9,900 calls of `show --rows`.
- Odd names, control characters, repeated and unknown fields, a 200 MB line, the first and last
  times, the largest `--rows` and `--reserve`, and wrong values for `show --rows`.
- 300 flipped bits and files cut short. `verify` reported them all, and `show` either printed the
  right board or failed with no output.
- Three senders at once, killed and restarted 25 times. No printed change was lost or renumbered.
- The three old stores, a store inside a store, a full output, and `changes` piped into `apply`.
- A million departures, where `show` and `show --rows 12` both took 6 ms. A second writer waited
  about 0.1 s at most during the load. 100,000 cancellations at one station, or a year of onward
  cancellations for ten trains, took under 3 s in either order.

I didn't try power cuts.

### What's called proved

In a scratch copy, each of these slips left its function's own claims proved. README.md now says
that those jobs aren't proved.

- `Batch.run` forgets all its changed boards just before it saves them.
- `Store.commit` saves none of the recent entries, and saves to a file that isn't `manifest`.
- `Store.transact` locks another path than the store's folder.
- `Engine.next_trains` gives `show` its trains in reverse order.
