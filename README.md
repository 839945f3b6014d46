# boards

A storage engine for a railway's departure boards. It takes a stream of timetable entries, delays
and cancellations, keeps the next few trains for each station, platform and direction, and emits a
numbered change whenever a board's rows change.

Each board is stored with a *reserve* of later trains, and a *boundary* beyond which it knows
nothing. The reserve absorbs most updates. A board that runs short refills from an index, and one
that does so often doubles its reserve.

## Try it

    stet build -o tmp/boards
    tmp/boards init data --rows 2 --reserve 1
    tmp/boards apply data demo/morning.jsonl
    tmp/boards show data 東京

Train 203 is 12 minutes late, so it ties with train 15, and the lower number goes first:

    Time              Delay  Train  Platform  Direction  Destination
    2027-01-07T08:12            15  17        down       博多
    2027-01-07T08:00    +12    203  14        down       新大阪

Cancel train 15, and see the reserve take its place without a refill:

    echo '{"op":"cancel","station":"東京","train":15,"scheduled":"2027-01-07T08:12"}' | tmp/boards apply data
    tmp/boards inspect data 東京

## Commands

| Command | What it does |
|-|-|
| `init DIR [--rows 5] [--reserve 4]` | Makes a store in a new or empty folder. |
| `apply DIR [FILE]` | Applies updates as they arrive, and prints their board changes once they're durable. |
| `show DIR STATION [--platform P] [--direction D] [--json]` | Prints a board. |
| `changes DIR [--after N]` | Prints the stored board changes. |
| `trim DIR --through N` | Deletes the board changes up to N. |
| `inspect DIR STATION [--platform P] [--direction D]` | Prints a board with its reserve and boundary. |
| `status DIR` | Prints counts, including the last `seq`, the last change and the refills. |
| `verify DIR` | Checks every board and the index against fresh queries, and reads every block. |

Any of them may run while others do. The exit code is 1 if `apply` refused a line, 2 for a wrong
command line, and 3 for any other failure.

## Updates

An update is a line of JSON. It has an `op`, and names a departure by `station`, `train` (a whole
number) and `scheduled` (the station's local time).

| `op` | Its other fields | What it does |
|-|-|-|
| `schedule` | `platform`, `direction`, `destination`, and optionally `delay` | Adds the departure, or replaces it. |
| `delay` | `minutes` | Sets the whole delay. 0 clears it. |
| `move` | `platform` | Changes the platform. |
| `cancel`, `depart` | | Removes the departure. |

Give updates a rising `seq`, from 1, to make them safe to send again after a kill. One whose `seq`
isn't above the store's last is skipped.

## Board changes

    {"number":9,"board":{"station":"東京","platform":"14"},"removed":[…],"added":[…]}

A display drops the `removed` rows, puts in the `added` ones, and sorts by `scheduled` plus `delay`,
then `train`, then `scheduled`. It can start from `show --json`, which gives `last_change`, and
catch up with `changes --after`. Use that after a restart too, since `apply` may be killed between
saving a change and printing it.

## How it's stored

The table, the index, the boards and the changes are all in one log-structured merge tree
(src/storage/). The files `N.run` are sorted and never change. `manifest` lists them and holds the
latest entries, and a batch of updates commits by replacing it. Everything has a checksum.

With a million departures at 2,000 stations, one core applied about 10,000 updates a second in
150 MB of memory, and `show` took 20 ms. A commit that merges the largest run delays updates by some
seconds at that size, though not readers. Boards are meant to be short: the work for a change grows
with the square of `--rows`.

## What's proved, and what's tested

Proved:
- After any change and any refill, a board shows exactly the first rows of its group's sorted query,
  so a train that's delayed past the boundary can't keep its place over unseen trains. This assumes
  that the board is given the change as its group sees it, and that the index returns the rows that
  were asked for. Both of those are only tested.
- The order is by expected time and then train number, and never leaves two departures tied.
- The boards listed as affected by a change are exactly those that cover the train before or after.
- A refill is planned just when a board is short of rows and has a boundary, so never for a change
  that a spare row can absorb. Applying updates scans the index only for a planned refill.
- Each board change is given the next number, and its `removed` and `added` turn the board's old set
  of rows into the new one.
- A commit succeeds only once the manifest is saved, and deletes no run before then.

Checked as it runs: every block's checksum, that a stored board is in order and inside its
boundary, and that a refill's rows are in order and begin no earlier than the boundary.

Only tested:
- Parsing, printing, the index, the store and the growth of reserves. The engine is compared with a
  plain sorted list on random updates, and the store with a map.
- That batches are atomic, and that changes keep their numbers through kills, power cuts, disk
  errors and concurrent commands. These run on a simulated disk, and test/railway_day.py also kills
  the real program. slow/national_day.sh does that with a million departures.
- That damaged files are reported.
