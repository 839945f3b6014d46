# Notes

## Open questions about the spec
- **Which boards are there?** "For each station, platform and direction" can mean one board for
  each combination, or a board for each of the three. Both are kept: a departure is on its
  station's board, its platform's, its direction's, and the one for its platform and direction.
- **What is a train number?** It's a whole number, so 9 comes before 10. A number with a letter,
  such as 1234M, is refused, and the sender has to map it to a whole number.
- **When does a train leave a board?** When an update says that it has departed or is cancelled.
  The engine never reads a clock, and a cancelled train isn't shown as cancelled.
- **What is "often"?** A board that needs a refill within 32 changes to its rows of its last refill
  doubles its reserve. The spec doesn't speak of shrinking a reserve, so none ever shrinks.
- **Can two senders both use `seq`?** Not unless they share one series. The one that's behind has
  its updates skipped, with exit code 0, and one mistaken large `seq` does that to everyone for
  good. The alternative is a `seq` for each named sender.
- **Must a refusal survive a kill?** If `apply` is killed, or the disk fails, just after a batch is
  saved, a line that named a missing departure goes unreported, and is skipped if it's sent again.
  The alternative is to store refusals, as changes are stored.
- **Will stores be restored from backups?** A restored store gives its numbers out again, so every
  display has to start again from `show --json`, and nothing tells it to once the store has caught
  up. A run from another copy, with the same name and layout, also passes `verify`. The alternative
  is an identity for each history, in the files and in the changes.
- **How long can a board be?** Any `--rows` is accepted, but boards are taken to be short. A day of
  8,000 updates at one station takes 0.1 s with 5 rows, 0.7 s with 100, and 26 s with 1,000.
- **Should a trim free disk space at once?** It frees it at a later merge, and takes a little more
  until then, so it can't rescue a full disk. The alternative is to rewrite the store at each trim.

## Rules that must always hold
1. Every board shows exactly what a fresh sorted query would: the first trains by expected time,
   with ties settled by train number.
2. A train that's delayed past a board's boundary doesn't keep its place over trains that the board
   hasn't seen.
3. A board rereads the table only when its reserve can't fill it.
4. Board changes are numbered 1, 2, 3 and so on with no gaps, and a display that follows them shows
   what the board shows.
5. A board change that anyone has been shown survives a kill or a power cut, with the same number.
6. An update is saved whole or not at all: the table, the index, the boards and the numbered
   changes never disagree.
7. A damaged file is reported, and never shown as a board.

## Other rules
- Names are compared byte for byte, so platform "１" isn't platform "1". A name can't be empty, and
  has to be UTF-8, on the command line too.
- A board that has never had a train is empty. Asking for one isn't an error.
- A delay can't be negative, or take a train past the year 9999.
- A delay applies to one departure, and not to the train's later stops.
- A `schedule` for an existing departure resets its delay, unless it gives one.
- A line that's malformed, has an unknown field, or names a departure that isn't there is reported
  with its line number and changes nothing. Later lines are still applied. Blank lines are ignored.
- `apply` stops if it can't print a batch's changes. That batch is saved, and its refused lines are
  still reported.
- A store has one `seq` for all senders. It may have gaps, and only an applied update advances it.
  An update that leaves its row as it was still counts as applied. Skipped updates are counted on
  standard error, and don't affect the exit code.
- An update makes at most one change for each board, and none for a board whose shown rows stay the
  same. The changes and their numbers don't depend on how updates fall into batches.
- A reserve of 0 grows to 1. Only changes before a board's boundary count toward "often".
- `changes` fails, and doesn't skip ahead, if changes that it should print have been trimmed. It and
  `trim` fail for a number that hasn't been given yet.
- A long trim pauses after each 100,000 changes, so that updates can be applied.
- A long trim that's stopped may have deleted only the oldest of its changes. Running it again
  finishes it.
- `--rows` is fixed when the store is made.
