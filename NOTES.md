# Notes

## Open questions about the spec
None.

## Rules that must always hold
1. Every board shows exactly what a fresh sorted query would: the first trains by expected time,
   with ties settled by train number. So a train that's delayed past the boundary doesn't keep its
   place over unseen trains. `show --rows N` prints that query's first N, however far N is past the
   reserve, and with the store's own number it prints just what `show` does.
2. A board rereads the table only when its reserve can't fill it. That goes for `show --rows N` too.
3. Asking for a board changes nothing in the store, however many rows are asked for. What it reads
   past the boundary isn't counted as a refill, and grows no reserve.
4. Board changes are numbered 1, 2, 3 and so on with no gaps, and a display that follows them shows
   what the board shows. One that anyone has been shown survives a kill or a power cut, with the
   same number.
5. If no line is over 4,096 bytes, every line that a follower reads from standard output is a saved
   change, however many `apply` and `changes` commands share its pipe.
6. An update is saved whole or not at all: the table, the index, the journeys, the boards and the
   numbered changes never disagree. No kill, refusal or command running at the same time finds an
   update applied at only some of its stops.
7. An update to a journey alters exactly the departures that README.md gives for it, and never
   another train's or another journey's.
8. Sending the same lines again, each with its `seq`, ends as sending them once does, wherever a
   kill falls. A `seq` is saved together with its update, or with the batch that refused it, and
   never causes another sender's update to be skipped.
9. A file that's damaged, or isn't the one that the store committed, is reported and never shown as
   a board. A run in the first format may lack the second protection until it's rewritten.
10. A whole copy of a store opens anywhere, and so does a store in an earlier format. Its departures
    have journeys without being sent again, and a kill in its first `apply` does no harm.
11. No command harms a store that it didn't start on, or a file whose name isn't the store's. None
    that only reads mixes two stores.

## Other rules
- Names are compared byte for byte, so platform "１" isn't platform "1". A name can't be empty, and
  has to be UTF-8, on the command line too.
- A board that has never had a train is empty. Asking for one isn't an error.
- The store's own `--rows` is fixed when it's made.
- Only changes before a board's boundary count toward the 32 within which a second refill doubles
  its reserve.
- A `schedule` for an existing departure resets its delay, unless it gives one.
- `"until":null` is the same as leaving it out, and `"until":false` is refused.
- A line is wrong in itself if it's malformed, has an unknown field, has `until` but no `onward`, or
  has a delay that's negative or takes the named departure past the year 9999. It's refused whatever
  its `seq`.
- A line is only wrong for the store if its departure or its `until` stop isn't there, or if its
  delay takes just a later stop past the year 9999. It's skipped if its `seq` is used up.
- A refused line is reported with its line number and changes no departure. Later lines are still
  applied. Blank lines are ignored.
- An update doesn't alter a departure that it leaves as it was, so that departure reaches no board.
  The update still counts as applied.
- A sender's series may have gaps. A store never forgets a sender's last `seq`, even in a trim.
- Skipped updates are counted on standard error, for all senders together, and don't affect the exit
  code.
- The changes and their numbers don't depend on how updates fall into batches.
- `apply` stops if it can't print a batch's changes. That batch is saved, and its refused lines are
  still reported.
- `changes` fails if changes that it should print have been trimmed, or if `--after` is a number
  that hasn't been given yet.
- Another sender waits about 2 s at most behind a closure on a loop line, whatever its lines' order.
- A long trim pauses after each 100,000 changes, so that updates can be applied. If it's stopped, it
  may have deleted only the oldest of its changes, and running it again finishes it.
- A store is its folder, whatever leads there. If it's moved and DIR leads to it again by the next
  batch, `apply` goes on. Other files put into the same folder count as a restore.
- An `apply` whose store was replaced exits as usual if its input ends with no more lines.
