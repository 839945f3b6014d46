# boards

This program keeps a railway's departure boards up to date. You send it the timetable, and then
delays and cancellations as they happen. It keeps the next few trains for each station, platform and
direction in a folder of files, called a *store*. Whenever a board's rows change, it prints a
numbered change that the displays can follow.

Each board is stored with a *reserve* of later trains, and a *boundary* beyond which it knows
nothing. The reserve absorbs most updates. A board that runs short *refills* from an index of all
the departures, and one that does so often doubles its reserve.

## Try it

Run these commands in the project's folder. They build the program, make a store whose boards show
two trains and keep one in reserve, send it five trains and a delay, and print a board.

    stet build -o tmp/boards
    tmp/boards init data --rows 2 --reserve 1
    tmp/boards apply data demo/morning.jsonl
    tmp/boards show data 東京

`apply` prints 18 board changes, each as a line of JSON, and `show` prints this table. Train 203 is
12 minutes late, so it ties with train 15, and the lower number goes first.

    Time              Delay  Train  Platform  Direction  Destination
    2027-01-07T08:12            15  17        down       博多
    2027-01-07T08:00    +12    203  14        down       新大阪

Now cancel train 15, and ask for the board again.

    echo '{"op":"cancel","station":"東京","train":15,"scheduled":"2027-01-07T08:12"}' | tmp/boards apply data
    tmp/boards show data 東京

After four more changes, train 633 has moved up from the reserve, without a refill.

    Time              Delay  Train  Platform  Direction  Destination
    2027-01-07T08:00    +12    203  14        down       新大阪
    2027-01-07T08:21           633  14        down       新大阪

You can also look at the board's reserve and boundary, or ask for more trains, as a longer screen
would. Any that the board and its reserve lack come from the index.

    tmp/boards inspect data 東京
    tmp/boards show data 東京 --rows 12

To start again, remove the folder `data`.

## Commands

| Command | What it does |
|-|-|
| `init DIR [--rows 5] [--reserve 4]` | Makes a store in a new or empty folder. |
| `apply DIR [FILE]` | Applies updates as they arrive, and prints their board changes once they're durable. |
| `show DIR STATION [--platform P] [--direction D] [--rows N] [--json]` | Prints a board. With `--rows`, it prints the next N trains, or as many as there are. N is a whole number from 1, however large, and may be below or above the store's own. |
| `train DIR NUMBER` | Prints a line for each of a train's journeys, earliest first, as `{"train":15,"departures":[…]}`. |
| `changes DIR [--after N]` | Prints the stored board changes. |
| `trim DIR --through N` | Deletes the board changes up to N. |
| `inspect DIR STATION [--platform P] [--direction D]` | Prints a board with its reserve and boundary. |
| `status DIR [--sender NAME]` | Prints counts, including the last change and the refills. `last_seq` is that sender's, or 0 if it has none. With no `--sender`, it's the unnamed series'. |
| `verify DIR` | Checks every board and the index against fresh queries, and the journeys against the table, and reads every block. |

Any of them may run while others do. The exit code is 0 for success, 1 if `apply` refused a line, 2
for a wrong command line, and 3 for any other failure, with one exception. If the reader of
`changes` or `train` goes away, as `head` does, that command ends by the signal SIGPIPE, which a
shell reports as 141.

## Updates

An update is a line of JSON. It has an `op`, and names a departure by `station`, `train` (a whole
number) and `scheduled` (the station's local time).

| `op` | Its other fields | What it does |
|-|-|-|
| `schedule` | `platform`, `direction`, `destination`, and optionally `delay` | Adds the departure, or replaces it. |
| `delay` | `minutes`, and optionally `onward` and `until` | Sets the whole delay. 0 clears it. |
| `move` | `platform` | Changes the platform. |
| `cancel` | optionally `onward` and `until` | Removes the departure. |
| `depart` | optionally `earlier` | Removes the departure. |

Give updates a rising `seq`, from 1, to make them safe to send again after a kill. Any update may
also name its `sender`, and each sender has its own series. Those that name none share one. An
update is skipped just when its `seq` isn't above its own sender's last, so one with no `seq` never
is.

A line that's only wrong for the departures in the store is refused, and still uses up its `seq`, so
its sender tries again with a higher one. A line that's wrong in itself uses up nothing.

A sender that has used too large a `seq` recovers by taking a new name. That starts a new series, so
it should only send the updates that haven't been applied or refused.

## Journeys

Take the departures that a train number has now, in order of scheduled time, and then of station
name, byte by byte. A new *journey* begins wherever one is scheduled more than 360 minutes after the
one before. An update can act along the journey of the departure that it names:

    {"op":"delay","station":"名古屋","train":15,"scheduled":"2027-01-07T23:40","minutes":10,"onward":true}

- `delay` with `"onward":true` sets the whole delay of that departure and every later one.
- `cancel` with `"onward":true` removes that departure and every later one. Each earlier one with
  the same destination as the named one gets the named station as its destination.
- Either may add `"until":STATION`. It then stops just before the first later departure from that
  station, and leaves the journey from there on alone.
- `depart` with `"earlier":true` removes that departure and every earlier one.

`false` is the same as leaving out `onward` or `earlier`. A line is refused if it has `until`
without `"onward":true`, if no later departure in the journey is from that station, if its `op`
doesn't take the field, or if it would delay any departure past the year 9999.

Such a line is one update, with one `seq`, and is saved whole or not at all. It makes at most one
change for each board. They're numbered in the order in which the departures that it alters first
reach their boards.

Journeys are only inferred, which has its limits:
- Two runs of one number are one journey if the second starts within 360 minutes of the first's last
  departure. So are two trains on different lines that share a number at about the same time, and
  all the days of a train that runs round the clock. An update then reaches them all.
- A train with more than 360 minutes between two departures, as a sleeper may have, has two
  journeys, and each needs its own update.
- Removing departures from the middle can split a journey, and scheduling one in a gap can join two.
- Delays and midnight play no part. Departures in the same minute go by their stations' names, which
  may not be the order in which the train calls.
- An update only reaches the departures that are there. One that's scheduled later doesn't inherit a
  delay, and scheduling cancelled stops again doesn't bring back the earlier ones' destination.

## Board changes

Each change is a line of JSON, which names its board and has the next number in the store.

    {"number":9,"board":{"station":"東京","platform":"14"},"removed":[…],"added":[…]}

A display drops the `removed` rows, puts in the `added` ones, and sorts by `scheduled` plus `delay`,
then `train`, then `scheduled`. It can start from `show --json`, which gives `last_change`, and
catch up with `changes --after`. Use that after a restart too, since `apply` may be killed between
saving a change and printing it.

Several commands may print to one pipe. Each line from `apply` or `changes` arrives whole if it's at
most 4,096 bytes, with its newline. A longer one may have another command's lines inside it.
Different commands' lines may arrive out of number order, so a follower has to put them in order.
A slow reader holds up only the commands that print to it.

The changes are for the store's own number of rows. A screen that asks `show --rows` for another
number has to ask again, and not follow them. Its later rows can change while `last_change` doesn't.

## How it's stored

The table of departures, its index, the boards, the changes and the senders are all in one
log-structured merge tree (src/storage/). So is a second copy of each row, its *stop*, which is kept
with its train's others in journey order.

The files `N.run`, called *runs*, are sorted and never change. `manifest` lists them and holds the
latest entries, and a batch of updates commits by replacing it. Everything has a checksum. A run's
checksums also depend on its *fingerprint*, a hash of what went into it, which the manifest keeps.
So a run, or a part of one, from another copy of the store is reported as damage.

These names in the folder are the store's, and it may replace or delete a file that has one:
- `manifest`.
- `N.run`, where N has no leading zero, and is from 1 to the number of the store's next run. That's
  one more than its newest run's, so the range grows as the store is used.
- A hidden name for one of those as it's being saved, such as `.manifest.a1f6d4953bacabe4.saving~`.

It leaves any other file alone. A run that a kill left behind is cleared away by the next commit, or
if it was unfinished, when the next run is written. New runs take their mode from the umask of the
command that writes them, which may be a `trim`.

A whole copy of a store opens anywhere. To copy one that's in use, hold its lock, as in
`flock data cp -r data backup`.

A command belongs to the folder that DIR named when it started, and never reads or changes another.
DIR may be a link, though the store's own files may not. If the folder is moved or removed, or the
link is pointed elsewhere, an `apply` or a `trim` may finish the batch in hand there. In place of
its next, however much later, it exits with 3 and says that the store was moved or replaced.

### Older stores

As the program has grown, it has written stores in three formats. It still opens them all, and you
can skip this part if you're making a new store.

| Format | When the program wrote it | What it lacks |
|-|-|-|
| First | Before updates could name a `sender` | Fingerprints and stops |
| Second | After that, but before there was a `train` command | Stops |
| Third | Since then | Nothing |

A store in the first or second format gets its stops in one commit, as its first `apply` starts,
even if there are no lines. Until then, `train` reads the whole table.

## Speed and memory

`apply` commits lines in batches. A batch ends after 10,000 lines, or with the update that brings it
to 10,000 changed rows. It also ends once its `apply` has spent a second on updates to journeys, and
that `apply` then pauses for 0.1 s to let other senders in. So a flood of such updates takes up to a
tenth longer.

In these measurements, the large store has a million departures at 2,000 stations.

| Job | Time | Memory |
|-|-|-|
| Applying updates to the large store, on one core | About 10,000 a second | 150 MB |
| A commit that merges its largest run, which delays updates but not readers | Some seconds | |
| `show` or `train` on the large store | 20 ms | |
| `show --rows 12` | About 1 ms more than `show` | |
| Printing a million trains from one board | 7 s | 500 MB |
| Giving an older store's million departures their stops | 2.5 s | 225 MB |
| A day of 8,000 updates at one station, in a store with 5, 100 or 1,000 rows | 0.1 s, 0.7 s or 26 s | |
| An update to a day's journey | About as long as the plain updates that would do the same | |
| One update that delays 495,000 departures | 5 s | 840 MB |
| A closure of 1,168 onward cancels, on a train that runs round the clock for a year | 6 s | |
| Another sender's longest wait behind that closure | About 1 s | |

## Limits

- A departure is on four boards: its station's, its platform's, its direction's, and the one for its
  platform and direction. There are no other groupings.
- A reserve doubles if its board refills twice within 32 changes. That number is fixed, and a
  reserve never shrinks.
- Train numbers are whole numbers, so 9 comes before 10. One such as 1234M is refused, so the sender
  has to map it.
- The engine doesn't know the time. A train stays on its boards until an update cancels it or says
  that it has departed. A cancelled train is removed, and isn't shown as cancelled.
- If `apply` is killed, or the disk fails, just after a batch is saved, that batch's refused lines
  may go unreported. One that used up its `seq` is skipped if it's sent again, and isn't reported
  then either.
- After restoring a backup, restart every display from `show --json`. The store gives its change
  numbers out again, and doesn't detect that it was restored.
- Boards are meant to be short, as the work for a change grows with the square of `--rows`.
- An update to a journey is held in memory whole.
- An onward cancel reads all the earlier stops of its journey, so its time grows with the journey's
  length.
- Senders aren't served in order. One may wait more than the usual second or so behind several
  closures at once, or behind one update that itself takes seconds.
- `show --rows` holds its trains in memory.
- A trim frees disk space at a later merge, and takes a little more until then. It can't rescue a
  full disk.
- A command reports a run that's been replaced whole, but only finds a bad block if it reads it.
  `verify` reads them all, and compares the stops with the table by a count and a 64-bit hash. The
  checksums have 32 bits, and guard against accidents, not forgery.
- A manifest from another copy is taken for a restore of that copy, if each run that it lists is
  there and is that copy's.
- A store in the first format still works, but its old runs have no fingerprint. Until a merge
  rewrites it, such a run can be swapped for another copy's without being noticed, and the largest
  runs are seldom merged.
- Once this program has made a store, or run `apply` on it, the builds that wrote the first and
  second formats call it damaged. They may after a `trim` too.

## What's proved, and what's tested

An operator relies on the promises below. What's proved holds for every input, but only for one
commit at a time. What's tested has only been tried on many inputs.

| Promise | What's proved | What's only tested |
|-|-|-|
| A board shows the right trains, in the right order. | A board that's right stays right after any change. | Boards are saved and read back unaltered, and the index gives a refill the trains that it asks for. |
| A display that follows the changes stays right. | Each change says just what left and what came, and no number is missed. | Every change is printed and read back unaltered. |
| A change that was printed is never lost. | `apply` prints a change only once its commit has succeeded. | A commit is kept whole through kills, power cuts and disk errors. |
| It's safe to send numbered updates again. | An update is skipped just when its sender has used up its `seq`. | That still holds after a kill, or beside other senders. |
| An update to a journey alters the right departures. | It does just the right thing to each stop that was found. | All the journey's stops are found. |
| A damaged store is never shown as a board. | `show` prints nothing if it meets a wrong checksum. | Damage gives a wrong checksum. |
| Other stores and your own files are left alone. | A command keeps to the folder that it opened, and a commit only deletes files that are named as the store's runs. | A replaced folder is noticed, and only the store's own names are written. |

The rest of this page has the details.

### Proved

Of the boards:
- If a board matches a fresh sorted query of the table, it still does after a change to any row,
  whether or not that change reaches it. So a train that's delayed past the boundary can't keep its
  place over unseen trains. Asking such a board for N rows gives the query's first N, and asking for
  its own number gives the rows that it shows. These are proved of the board's own code, with
  stand-ins for the code that calls it.
- An update writes the table first, and then every board that it affects gets its own share of the
  change. Each board refills from its own part of the index.
- The order is by expected time and then train number, and never leaves two departures tied.
- A refill is planned just when a board is short of rows and has a boundary, so never for a change
  that a spare row can absorb. Applying updates reads the index only for a planned refill.
- A reserve doubles, or grows from 0 to 1, just when its board needs a refill within 32 changes of
  the last one. It never shrinks, and never grows to more than 62.
- `show` reads the index only if the board and its reserve are too short, and then asks just for the
  rows that they lack, from that board's boundary on.

Of updates:
- A batch takes its updates once each, in order, until they run out, it's full, or it has counted a
  second's work on journeys. It starts none after that second.
- A delay or a move changes just its own field, and only a cancellation or a departure removes a
  row.
- An update is skipped just when its `seq` isn't above its own sender's last. Any other that has a
  `seq` advances that sender's series, even if it's refused or changes nothing, and advances no
  other. One that's skipped writes nothing, and one that's refused writes nothing else.
- A row's change replaces that row, its stop and its index entries, and writes nothing else.
- No two records are stored under one key. A board's index entries are together, in the board's
  order, and a train's stops are together, in journey order.

Of journeys:
- `train` splits the stops that it has read at each gap of more than 360 minutes, and nowhere else.
- Of the stops that were found for an update, it alters exactly those given above, in just that way.
  A well-formed line is refused just when its departure is missing, `until` isn't among the later
  stops, or a delay would pass the year 9999. An update without `onward` or `earlier` changes only
  its own row.
- An update makes all of its changes to rows in one commit, one by one and in order.
- Giving an older store its stops touches no row, board, change, sender or count.

Of the board changes:
- An update makes one change for a board if its shown rows differ from before the update, and
  otherwise none. `removed` has exactly the rows that left, and `added` exactly those that came,
  each once. The changes are in the order in which their boards were first reached.
- The numbers go on from the last with no gaps. Each change that takes one goes into its batch's
  commit, along with the last number, each sender's last `seq` and the changed boards that the batch
  has kept. No earlier change is touched.
- `apply` prints only once that commit has succeeded. Each of its writes is at most 4,096 bytes, or
  is one longer line.
- Each step of a trim deletes just the oldest changes, none above its number, and records how far it
  got. It leaves the rows, the boards, the senders and the last number alone. Updates keep that
  record, and `changes` prints nothing for a follower that would miss a trimmed change.

Of the files:
- A file is only written or removed by a commit. Before `apply` or `trim` commits, it takes an
  exclusive lock, passes its check that DIR hasn't been replaced, and reads the latest commit.
- The store's files are only reached through an open folder, and never by a path. A command that has
  begun to read a store doesn't open its folder again.
- A commit succeeds only once it has saved a file, deletes no run before then, and never skips a
  save's syncs.
- A commit only deletes a file that's named as a run from 1 to the store's next, and that's not
  among the runs that the commit uses.
- A reader syncs the folder before it uses a commit. `show` does nothing but read and sync.
- Looking up a row or a board, or reading the index for a refill, fails if it meets a wrong
  checksum. `show` prints nothing if it meets one. Each checksum in a run is tested with that run's
  fingerprint.

### Checked as it runs

The program checks the checksum of every block that it reads, and that a stored board is in order
and inside its boundary. It checks that a refill's rows are in order and begin no earlier than the
boundary. It also checks that the stops found for an update are all its own train's, in order, with
no gap that would end the journey.

### Only tested

The proofs take the first three of these for granted.
- A commit stores all that it's given, and reading gives it back: rows, stops, boards, changes,
  counts and each sender's `seq`.
- A search of the store finds just the rows that were asked for, whether for a refill, for `show` or
  for a journey.
- A batch keeps each board that it has changed until it commits.
- Batches, updates to journeys, an older store's first `apply` and the steps of a trim are saved
  whole or not at all, through kills, power cuts, disk errors and commands that run at the same
  time. Changes keep their numbers through those too, and updates that are sent again are applied
  just once.
- The lock keeps other writers out until a commit is done, and the check of DIR notices a folder
  that was moved or replaced.
- The file that a commit saves is the manifest, and lists the right runs. A commit saves only to the
  store's own names.
- Damaged files are reported, and every command stops at a wrong checksum. Different runs get
  different fingerprints, so a run that's swapped or mixed with another copy's is reported too.
- `apply` counts its time on journeys, pauses, and gives the rest of its lines to the next batch.
- A line that's wrong in itself uses up no `seq`.
- An update to a journey leaves reserves and refills as plain updates would.
- Lines from `apply` and `changes` arrive whole in a shared pipe.
- `trim` refuses a number that hasn't been given yet, and lets updates in between its steps.
- A store in each of the three formats still works, and every row of an older one gets its stop.
- `show`, `inspect`, `train` and `status` pick the board, the number of rows, the train or the
  sender that was named, and `show` prints the board's rows in their order.
- Parsing, printing, line numbers, exit codes and `verify` work as this page says.

The tests compare the store with a map, and the index and the whole engine with a plain sorted list,
on random updates. Failures are tried on a simulated disk. test/railway_day.py also kills the real
program as it applies and trims, and slow/national_day.sh does that with a million departures.

`stet prove --thorough` checks the proofs, and `stet test --thorough --scripts` runs all the tests
but that last one.
