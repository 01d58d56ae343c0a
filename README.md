# Stitcher

An HTTP service that joins repeated dumps of a truck's circular recorder into stretches of history,
using only the bytes that the dumps share. Nobody signs in, so keep it on a private network.

## Running it

    stet build
    tmp/main

It listens on 127.0.0.1:8080 and keeps its data in data/. `HOST`, `PORT` and `DATA` change those.

Register a truck, upload two dumps of its 8-byte recorder in any order, and read the history:

    curl 127.0.0.1:8080/trucks --json '{"name": "T17", "recorder_bytes": 8, "min_overlap": 3}'
    curl '127.0.0.1:8080/trucks/T17/dumps?write_position=7' --data-binary ijklmnoh
    curl '127.0.0.1:8080/trucks/T17/dumps?write_position=2' --data-binary ijcdefgh
    curl 127.0.0.1:8080/trucks/T17/history
    curl 127.0.0.1:8080/trucks/T17/history/2/stretches/1           # cdefghijklmno
    curl 127.0.0.1:8080/trucks/T17/history/2/stretches/1 -r 4-9    # ghijkl
    curl 127.0.0.1:8080/trucks/T17/dumps/1                         # ijklmnoh
    curl 127.0.0.1:8080/trucks/T17/dumps/1/stretch                 # cdefghijklmno

The last is dump 1's link. It follows that dump's stretch as more dumps arrive, so it's the one to paste
into a report.

## Withdrawing a bad dump

Suppose that the first dump is uploaded again with a mistyped position, as dump 3. Nothing says which of
the two is right, so the history falls into three stretches. Preview withdrawing it, and then do so:

    curl '127.0.0.1:8080/trucks/T17/dumps?write_position=6' --data-binary ijklmnoh
    curl 127.0.0.1:8080/trucks/T17/rulings/preview --json '{"withdraw": [3], "reason": "typo"}'
    curl 127.0.0.1:8080/trucks/T17/rulings --json '{"withdraw": [3], "reason": "typo", "if_version": 3}'
    curl 127.0.0.1:8080/trucks/T17/history/4/stretches/1           # cdefghijklmno
    curl 127.0.0.1:8080/trucks/T17/versions

Send the preview's `based_on` as `if_version`, and the ruling is made only if nothing has changed since.

**Withdrawing the sound dump instead can leave a wrong join,** since nothing then contradicts the
mistyped one. To undo a withdrawal, make a ruling with `restore`.

Each new dump and each ruling makes its truck's next version, which is worked out from just the dumps
then in use. A withdrawn dump can still be downloaded, and stays withdrawn if it's uploaded again. A
restored one counts in full, also with dumps that arrived meanwhile.

## When one sound dump undoes most joins

**One sound dump can undo most of the joins of a truck that's dumped while it idles.** It only has to start
on the last byte of a record before idling, if records end in the same byte. Every dump that ends in as much
idle then fits it, and that's a rival to each one's real join. In a season of 60 dumps, one such dump turned
14 stretches into 57. A dump that ends on the first byte after idling can do the same.

The sign is many new stretches whose ends are `uncertain`. To find the dump, count how often each dump's
start, and each one's end, is in a `conflict` join of the latest version. Here that's version 6:

    curl -s '127.0.0.1:8080/trucks/T17/history/6/uncertain-joins?limit=10000' |
      jq -r '.uncertain_joins[] | select(.reason == "conflict")
        | "start of \(.later_start.dump)", "end of \(.earlier_end.dump)"' |
      sort | uniq -c | sort -rn | head

The first line names the likeliest dump, as in `3 start of 6`. In that season it was in 55 of the 100
`conflict` joins. If the reply's `total` is over 10,000, count the other pages too, by `skip`, or count just
a few of the broken stretches' joins, by `stretch`. Then preview withdrawing that dump:

    curl 127.0.0.1:8080/trucks/T17/rulings/preview --json '{"withdraw": [6], "reason": "rival after idle"}'

If the preview has far fewer stretches, send the same body to `rulings`. There may be several such dumps, and
the joins may only come back once all are withdrawn, so try the first few together. Bytes that only a
withdrawn dump has leave the history, but the dump can still be downloaded.

## Routes

| Route | What it does |
|-|-|
| `POST /trucks` | Registers a truck by `name`, `recorder_bytes` and `min_overlap` (64 by default) |
| `GET /trucks` | Lists the trucks |
| `POST /trucks/T/dumps?write_position=P` | Takes a whole dump as the body. P is where the next byte would go. Add `&wrapped=false` if the recorder has never filled, and the bytes from P on stay out of the history. A repeat gets 200 and the first upload's number |
| `GET /trucks/T/dumps` | Lists the dumps, which are numbered as they arrive. As in an upload's reply, each has the `version` that it made, and whether it's `withdrawn` now |
| `GET /trucks/T/dumps/N` | Sends a dump as it arrived |
| `GET /trucks/T/dumps/N/stretch` | Sends the stretch that holds the dump in the latest version, with the etag and file name that its `url` gives. It gets 409 `withdrawn` while the dump is withdrawn |
| `GET /trucks/T/history` | Lists the stretches, with each one's `url` and where its dumps lie, and the dumps that are `withdrawn` |
| `GET /trucks/T/history/V` | The same at version V |
| `GET /trucks/T/history/V/stretches/N` | Sends a stretch |
| `GET /trucks/T/history/V/uncertain-joins` | Lists the joins that weren't made, longest overlap first. It takes `stretch`, `skip` and `limit` (1,000 by default, and 10,000 at most) |
| `POST /trucks/T/rulings` | Takes lists of dumps to `withdraw` and `restore`, a `reason` of 1 to 200 bytes, and optionally `if_version`. It takes effect whole or not at all, and gets 201 and its log entry |
| `POST /trucks/T/rulings/preview` | Takes the same body, and stores nothing. It gets the history that the ruling would give, with `based_on`, the latest version, and without `version` or any `url` |
| `GET /trucks/T/versions` | Lists the log from version 1 up. Each entry has `version`, `at` and `kind`. An `upload` has `dump`, and a `ruling` has `reason`, `withdraw` and `restore` |
| `GET /healthz` | Answers 200 while the service is ready |

Only an upload and a list of uncertain joins take names in their queries. Every route under `/trucks`
refuses any other with 400 `unknown_name`, whose `field` is the first such name, and stores nothing. That
comes before the 404 for an unknown truck.

A ruling or a preview gets the first of these refusals that applies:

1. 400 `unknown_name` for a name in its query or an unknown field, or else 400 `bad_request` for a bad
   body, including one that names no dump, or names one twice.
2. 404 for an unknown truck.
3. 409 `stale_version` if `if_version` isn't the latest.
4. 400 `unknown_dump` for a number that isn't one of the truck's dumps.
5. 409 `no_change` if it withdraws a withdrawn dump, or restores one in use.
6. 403 `over_quota` if it would take the truck past 5,000 restorations, counting each dump each time.

All downloads take a `Range` header. New dumps never change a version, so a download can go on while
they arrive. But a release may change what an old version shows, and a stretch whose bytes change gets
a new etag. So a download that may span an upgrade should send `If-Range`. Offsets count from 0, and an
`end` in JSON is one past the last byte.

A dump's link moves on to each new version. So that two are never mixed, **a range there that starts
after byte 0 has to send the stretch's etag** as `If-Range` or `If-Match`, or it gets 428 `etag_required`.
That includes a range that starts at or past the end, which gets 416 only with the current etag. If the
stretch has changed, `If-Range` gets the whole new one, and `If-Match` gets 412. With `wget -c` or
`curl -C`, use the stretch's own `url`, whose version and number are in the file's name.

Stretches are listed longest first, since nothing says which was recorded first. Each has a `before`
and an `after`:

- `gap`: no other stretch goes on from here. The data was lost, or hasn't been uploaded yet. Or else the
  next dump's overlap is shorter than `min_overlap`, or one of the two is damaged or mistyped.
- `uncertain`: another stretch may go on from here. The join's `reason` is `ambiguous` if the two
  dumps fit in several ways, and `filler` if their one overlap is only a pattern that comes at least
  twice. Otherwise it's `conflict`: they fit in one way, but other dumps contradict it, or one of the
  two was also uploaded with another write position or `wrapped`.
- `recorder_start`: this is the first byte that the recorder wrote.

## Where a join can still be wrong

Filler alone joins nothing. Nor is a dump joined while its bytes are also in use with another write
position or `wrapped`, and nothing is put before one that hadn't wrapped. Those rules have limits:

- Filler only shows once its pattern has come twice. So a truck's required length, `min_overlap`,
  should be at least twice its idle pattern.
- A banner that the recorder writes again and again can still make a wrong join. So can filler with one
  more byte in common, such as the first byte of a record after idling. Neither shows as uncertain.
- So can a lone bad dump that nothing contradicts, such as one that's damaged, or was mistyped and never
  corrected.
- **Forgetting `wrapped=false` puts unwritten memory in the history,** ahead of the recorder's first byte,
  with no warning. Withdraw that dump, and upload it again with `wrapped=false`.
- Sound dumps can be kept apart too: if they have the same bytes and their positions or `wrapped` differ,
  if they also fit by filler at their other ends, or if a chance fit closes a loop, which undoes all of that
  group's joins. These show as `uncertain`. A join can't be confirmed by hand, but a dump can be withdrawn.

## Limits

A recorder may hold 32 MiB, a truck may have 5,000 dumps, withdrawn or not, and there may be 10,000
trucks. A ruling's body may take 1 MiB, which is ample to name every dump.

An upload takes time for each dump that it overlaps: 55 ms for 1 MiB that overlaps four, and about 4 s
for 32 MiB that overlaps ten, or 2 minutes if it overlaps 260. It's given 10 minutes. If the store
ends one of its reads meanwhile, as it may when it compacts its files, only that step is done again. When
more dumps arrive than fit in memory, each may first wait up to 10 minutes for its turn: 300 of 32 MiB, for
300 trucks, took 70 s in all. Dumps that arrive together for one truck are also compared with each other,
so 16 of 32 MiB took 20 s, and the time grows with the square of their number.

Idle adds little to an upload that fits nothing, wherever it is in either dump, if its pattern is at most
half the required length. An upload spends about 2 µs on each stored dump, or 8 µs if the truck pauses after
every record. It may still read one that it nearly fits, as when it starts just before a banner that comes
ahead of the idle in both.

**Dumps that were stored before idle was looked for stay slow.** If one has long idle at or near an end,
each upload with long idle reads it, which takes up to 0.3 s at 32 MiB. A release from before that change
won't start on the data once this one has used it.

A history is worked out for each request, including each download of a stretch. It's given 30 s, but a
download has no time limit. It takes time for each pair of dumps that fit: 25 ms for 5,000 dumps in a row,
and 3 s for 2,000 that each overlap the next 1,000, even if some are damaged. If 5,000 all overlap, or all
begin and end in the same filler, it takes 13 to 25 s and 2 GB. Six of those at once took 8 GB, and all got
504. The last pages of such a truck's 25 million uncertain joins can only be listed by `stretch`. Allow disk
for three times the dumps.

**A slow history can get 503 before its time is up,** and so can a preview, a list of uncertain joins or the
start of a stretch's download. The store compacts its files about a minute after a start, and then about
every 8 hours, and may end one that's still being worked out 10 s later. During a compaction or a large
merge, it may also end one that takes over a second. Nothing is lost, so ask again.

A truck's rulings are read again for each history, ruling, list of dumps and repeated upload. The quotas
allow 15,000, which take 25 ms, and other writes wait while a ruling reads them. With that many, the log
takes 0.15 s, and a history of 5,000 dumps in a row 50 ms. A release from before rulings won't start on
data that has one.

Dumps that were stored before filler was refused can cost more. If a pair's only fit is under twice the
required length, each history reads twice that length of the later dump. That's 0.2 s for 5,000 such
dumps at the default length, but 0.25 s for each one if 16 MiB is required, so about 120 of those would
use up the 30 s. A release from before that rule won't start on the data once this one has used it, so
take a backup before you upgrade.

## What's proved, and what's only tested

The proofs take the store's library on trust. They're about calls that finish, so they don't rule out
a panic, or a request that runs out of time or memory.

Here, two dumps *fit* where the end of one is exactly the start of the other, for at least the required
length. Each dump is saved with *fingerprints*, which are hashes of its ends and notes of where it has
filler or idle there, and with a list of its fits with earlier dumps. Histories are worked out from those.

Proved for every route, and also checked on every change:

- No route changes or removes a stored dump, its fingerprints, its list of fits, or its truck's settings.
- A new dump takes its truck's next number and is the size of its recorder. Its bytes, fingerprints and
  list of fits are saved together or not at all.
- No route changes or removes a ruling, and a new one takes its truck's next version.

Proved of an upload:

- The request's whole body is stored, and reading any part of it from the store gives those bytes.
- Unrolling a dump, or any part of one, puts its recorded bytes in order, from the oldest.
- No route saves a dump until it has been compared with every earlier dump of its truck.
- Each step of the comparison records only true fits and rules out none, if the stored fingerprints are
  right. So one that's finished has every fit and no others.
- Saving a dump with the right fingerprints and fits leaves all the stored ones right.

Proved of a ruling:

- No route saves one that withdraws a dump that isn't in use, restores one that isn't withdrawn, or
  takes its truck past 5,000 restorations.
- It passes its check only if its `if_version`, when given, is the latest. That the route checks and
  saves in one change is only tested.
- Saving it doesn't change which dumps had arrived, or were withdrawn, in any earlier version. The stored
  fingerprints and fits stay right.

Proved of a history, if the stored fingerprints and fits are right:

- A version's history lists each dump then in use once, in exactly one stretch, and no other dump is in
  any. It lists a dump as withdrawn just when the last ruling to name it, up to that version, withdrew it.
- Joins are chosen from all the fits between the dumps in use, and from no others.
- Two dumps count as fitting in one way if, and only if, their bytes fit there and nowhere else. That
  fit counts as filler if, and only if, the bytes that they share are filler.
- A stretch is held together by pairs that fit in just one way, each placed the way that it fits. What
  each pair shares isn't filler, and no other dump in use has the SHA-256 of either.
- A dump that hadn't wrapped is at offset 0 of its stretch.
- A stretch's dumps agree on every byte that they share. Reading a range of it gives one byte for each
  offset, which is what every dump at that offset recorded.
- An end is `uncertain` if, and only if, a dump there fits one in another stretch on that side. A fit
  doesn't count if it would put bytes before the later of the two, and that one hadn't wrapped.
  Otherwise a start is `recorder_start` if a dump there hadn't wrapped, and any other end is a `gap`.
- `GET /trucks/T/dumps/N/stretch` finds a stretch if, and only if, dump N is in use in the latest version.
  It reads only from a stretch that holds that dump.

The proofs say what fits, and not what the truck recorded. Dumps that are strangers can still be joined
by a banner, by filler with one more byte in common, or by a bad dump. And a `gap` needn't be lost data,
since it also shows where an overlap is too short, or a dump is damaged or mistyped.

Only tested:

- That the stored fingerprints, fits and SHA-256 are right. The steps of an upload are proved one by one,
  as above, but no proof joins them up, or says that the fingerprints and SHA-256 are made from the right
  input.
- That each route works from the right version, and passes on what was worked out. So it's only tested
  that a download or a list of uncertain joins uses just that version's dumps, that the latest version
  counts every stored dump, and that a history's JSON has the right version, offsets and ends.
- That a download of a dump or a stretch sends what was read, for the right number, range and etag. Drawn
  ranges start and end at or beside joins, a recorder's seam, and the edges of stored and sent blocks.
- That dumps do get joined. The proofs would let every dump be a stretch of its own. Drawn dumps of up
  to 200 bytes, with filler, repeats, damage and typos, have to be joined wherever a plain model finds
  nothing against it. Only fixed cases say which joins are undone by a loop, by a clash, or by a dump
  that hadn't wrapped and would lie after its stretch's start.
- That a join isn't made if another dump shares as many bytes there, and goes on differently. The drawn
  dumps are checked for that too.
- That idle doesn't slow an upload. Drawn dumps with idle anywhere are checked for how much of each would be
  read, and test/idle_dumps.py times 1 MiB uploads against 200 stored dumps.
- That an upload outlasts a compaction. The compiler checks that its reads and long computations all go
  through the code that tries them again. slow/upload_during_compaction.py, which is run by hand, sends one
  at that moment, and slow/many_uploads.py sends 300 at once.
- That bad dumps don't make a history much slower, for 400 dumps that each overlap hundreds.
- That the order of the uploads makes no difference, and that an old version stays as it was.
- That each version has the stretches, etags, ends and uncertain joins of a truck that was sent only the
  dumps then in use. Drawn dumps and rulings are compared with such a truck at every version.
- That valid rulings are accepted, which refusal a bad one gets, that a preview matches the version
  that follows, the log, and each dump's `version` and `withdrawn`.
- The list, the reasons and the count of uncertain joins, and the order of the stretches.
- That a dump's link gives the same stretch, etag and file name as the latest version's `url`, which
  refusal it gets, and that resuming there needs the etag. Drawn downloads are resumed at every byte,
  after the stretch grows or shrinks. That the link saves nothing is checked by the compiler.
- That a request with an unknown name in its query is refused. The test asks the server for its routes, and
  tries them all.
- That valid uploads are accepted and repeats recognized, uploads and rulings at the same time, and
  crashes, power failures and a full disk. The scripts in test/ run the largest dumps and the full quotas
  through the built program. slow/longest_log.py, which is run by hand, times the longest log.
