# Notes

## Open questions about the spec
None.

## Rules that must always hold
1. Every board shows exactly what a fresh sorted query would: the first trains by expected time,
   with ties settled by train number. So does `show --rows N`, however far N is past the reserve.
2. A train that's delayed past a board's boundary doesn't keep its place over trains that the board
   hasn't seen.
3. A board rereads the table only when its reserve can't fill it. That goes for `show --rows N` too.
4. Board changes are numbered 1, 2, 3 and so on with no gaps, and a display that follows them shows
   what the board shows.
5. A board change that anyone has been shown survives a kill or a power cut, with the same number.
6. An update is saved whole or not at all: the table, the index, the journeys, the boards and the
   numbered changes never disagree. No kill, refusal or command running at the same time finds an
   update applied at only some of its stops.
7. A file that's damaged, or isn't the one that the store committed, is reported and never shown as
   a board. A run that an earlier version wrote may lack the second protection until it's rewritten.
8. One sender's numbers never cause another sender's update to be skipped.
9. Sending the same lines again, each with its `seq`, ends as sending them once does, wherever a
   kill falls. A `seq` is saved together with its update, or with the batch that refused it.
10. A whole copy of a store opens anywhere, and so does a store that an earlier version wrote. Its
    departures have journeys without being sent again, and a kill in its first `apply` does no harm.
11. An update to a journey alters exactly the departures that README.md gives for it, and never
    another train's or another journey's.
12. Asking for a board changes nothing in the store, however many rows are asked for.
13. `show` prints the same with the store's own number of rows as it does without `--rows`.
14. No command harms a store that it didn't start on, or a file whose name isn't the store's. None
    that only reads mixes two stores.
15. If no line is over 4,096 bytes, every line that a follower reads from standard output is a saved
    change, however many `apply` and `changes` commands share its pipe.

## Other rules
- A departure is on four boards: its station's, its platform's, its direction's, and the one for its
  platform and direction.
- Train numbers are whole numbers, so 9 comes before 10.
- Only an update takes a train off a board. The engine doesn't know the time of day, and a cancelled
  train isn't shown as cancelled.
- Names are compared byte for byte, so platform "１" isn't platform "1". A name can't be empty, and
  has to be UTF-8, on the command line too.
- A board that has never had a train is empty. Asking for one isn't an error.
- A delay can't be negative, or take a train past the year 9999.
- A line that's wrong in itself, such as one with `until` but no `onward`, is refused whatever its
  `seq`. One that's only wrong for the departures in the store is skipped if its `seq` is used up.
- `"until":null` is the same as leaving it out, and `"until":false` is refused.
- An update doesn't alter a departure that it leaves as it was, so that one reaches no board.
- A `schedule` for an existing departure resets its delay, unless it gives one.
- A line that's malformed, has an unknown field, or names a departure that isn't there is reported
  with its line number and changes no departure. Later lines are still applied. Blank lines are
  ignored.
- A delay that takes the named departure past the year 9999 is wrong in itself. One that only takes
  a later stop past it is wrong for the store, and so uses up its `seq`.
- `apply` stops if it can't print a batch's changes. That batch is saved, and its refused lines are
  still reported.
- A refusal's report needn't survive a kill.
- A sender's series may have gaps. An update that leaves its row as it was still counts as applied.
  Skipped updates are counted on standard error, for all senders together, and don't affect the exit
  code.
- A store never forgets a sender's last `seq`, even in a trim.
- An update makes at most one change for each board, and none for a board whose shown rows stay the
  same. The changes and their numbers don't depend on how updates fall into batches.
- A reserve empties "often" if its board needs a refill within 32 changes of its last one. Only
  changes before the board's boundary count. The reserve then doubles, or grows from 0 to 1, and it
  never shrinks.
- `changes` fails, and doesn't skip ahead, if changes that it should print have been trimmed. It and
  `trim` fail for a number that hasn't been given yet.
- Another sender waits about 2 s at most behind a closure on a loop line, whatever its lines' order.
- A long trim pauses after each 100,000 changes, so that updates can be applied.
- A long trim that's stopped may have deleted only the oldest of its changes. Running it again
  finishes it.
- A trim needn't free disk space at once.
- After restoring a backup, the operator restarts every display from `show --json`. The engine
  needn't detect a restore.
- A store is its folder, whatever leads there. If it's moved and DIR leads to it again by the next
  batch, `apply` goes on. Other files put into the same folder count as a restore.
- An `apply` whose store was replaced exits as usual if its input ends with no more lines.
- `show` needn't report a damaged or foreign block that it doesn't read, and nor need `train`.
- Another copy's manifest whose runs all match counts as a restore of that copy.
- The store's own `--rows` is fixed when it's made. Boards are short, so a large one may be slow.
- `show --rows` takes any whole number from 1, however large.
- What `show` reads past a board's boundary isn't a refill. It isn't counted, and grows no reserve.
