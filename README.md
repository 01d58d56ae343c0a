# Stitcher

Each haul truck at a mine has a recorder that overwrites its oldest bytes when it's full. Mechanics upload
copies of its memory, in any order and with no reliable clock. This HTTP service joins those copies into the
truck's history, using only the bytes that they share, and shows where that history is broken.

Nobody signs in, so **keep it on a private network.**

## The words it uses

- A **dump** is a copy of a recorder's whole memory. Its **write position** is where the next byte would
  go, and the recorder has **wrapped** if it has ever been full. Those two say which byte is the oldest.
- Two dumps **fit** where the end of one is exactly the start of the other, for at least the truck's
  required length, `min_overlap`.
- **Filler** is a pattern that comes at least twice in a row, such as a truck writes while it idles.
- Two dumps are **joined** if they fit in just one way, by more than filler, and no other dump contradicts it.
- A **stretch** is an unbroken run of bytes, from one dump or from several that are joined. A truck's
  **history** is all of its stretches.
- A **ruling** withdraws dumps from the history, or restores them. A dump is **in use** unless it's withdrawn.
- Each new dump and each ruling makes the next **version** of the history, from the dumps then in use.

## Stitching a truck's dumps

Build the service and start it:

    stet build
    tmp/main

It listens on 127.0.0.1:8080 and keeps its data in data/. `HOST`, `PORT` and `DATA` change those. The
examples below need curl and jq. Run them in order in another terminal, starting with no data.

Register a truck with an 8-byte recorder, upload two dumps, and list its history:

    curl 127.0.0.1:8080/trucks --json '{"name": "T17", "recorder_bytes": 8, "min_overlap": 3}'
    curl '127.0.0.1:8080/trucks/T17/dumps?write_position=7' --data-binary ijklmnoh
    curl '127.0.0.1:8080/trucks/T17/dumps?write_position=2' --data-binary ijcdefgh
    curl 127.0.0.1:8080/trucks/T17/history

From their oldest bytes, the dumps read `hijklmno` and `cdefghij`. They share `hij`, so version 2 has one
stretch. Download all of it, a range of it, and dump 1 as it arrived:

    curl 127.0.0.1:8080/trucks/T17/history/2/stretches/1           # cdefghijklmno
    curl 127.0.0.1:8080/trucks/T17/history/2/stretches/1 -r 4-9    # ghijkl
    curl 127.0.0.1:8080/trucks/T17/dumps/1                         # ijklmnoh

Each dump also has a **link**, which sends the stretch that holds it in the latest version. That's the URL
to paste into a report:

    curl 127.0.0.1:8080/trucks/T17/dumps/1/stretch                 # cdefghijklmno

If a recorder has never filled, add `&wrapped=false` to its upload. **Forgetting that puts unwritten memory
in the history,** with no warning. To mend it, withdraw the dump and upload it again with `wrapped=false`.

## Reading a history

Stretches are listed longest first, since nothing says which was recorded first. Offsets count from 0, and
an `end` is one past the last byte. Each stretch has a `before` and an `after`:

- `recorder_start` means that this is the first byte that the recorder wrote. Nothing is put before it.
- `gap` means that no other stretch goes on from here. The data may be lost or not yet uploaded. Or the next
  dump's overlap is too short, or one of the two is damaged or mistyped.
- `uncertain` means that another stretch may go on from here. Such an **uncertain join** has a `reason`.
  It's `ambiguous` if the dumps fit in several ways, and `filler` if their one overlap is only filler.
  Otherwise it's `conflict`: other dumps contradict it, or the bytes of one of the two are also in use with
  another write position or `wrapped`.

**A join can be wrong without showing as uncertain.** Any of these can make one:

- An idle pattern that comes only once in the overlap. Set `min_overlap` to at least twice the pattern.
- A banner that the recorder writes again and again, or filler with one more byte in common, such as the
  first byte of a record after idling.
- A damaged or mistyped dump that nothing contradicts.

Sound dumps can also be kept apart, which shows as `uncertain`. That happens if they have the same bytes with
different positions or `wrapped`, if they also fit by filler at their other ends, or if a chance fit closes a
loop, which undoes all of that group's joins. You can't confirm a join by hand, but you can withdraw a dump.

## Withdrawing a bad dump

Suppose that dump 1 is uploaded again with a mistyped position, as dump 3. Nothing says which is right, so
the history falls into three stretches. Preview withdrawing dump 3, do so, and list the versions:

    curl '127.0.0.1:8080/trucks/T17/dumps?write_position=6' --data-binary ijklmnoh
    curl 127.0.0.1:8080/trucks/T17/rulings/preview --json '{"withdraw": [3], "reason": "typo"}'
    curl 127.0.0.1:8080/trucks/T17/rulings --json '{"withdraw": [3], "reason": "typo", "if_version": 3}'
    curl 127.0.0.1:8080/trucks/T17/history/4/stretches/1           # cdefghijklmno
    curl 127.0.0.1:8080/trucks/T17/versions

Send the preview's `based_on` as `if_version`, and the ruling is made only if nothing has changed since.

**Withdrawing the sound dump instead can leave a wrong join,** since nothing then contradicts the mistyped
one. A ruling with `restore` brings a dump back, and it then also joins dumps that arrived meanwhile. Bytes
that only a withdrawn dump has leave the history. The dump can still be downloaded, and it stays withdrawn if
it's uploaded again.

## When one sound dump undoes most joins

**One sound dump can undo most of the joins of a truck that's dumped while it idles.** If records end in the
same byte, it only has to start on the last byte of one before idling. Every dump that ends in as much idle
then fits it, which contradicts their real joins. A dump that ends on the first byte after idling can do the
same. Here records end in `;` and idle is `..`, and the sixth dump turns one stretch into four:

    curl 127.0.0.1:8080/trucks --json '{"name": "T18", "recorder_bytes": 12, "min_overlap": 3}'
    for dump in 'cd;..efgh;..' 'gh;..ijkl;..' 'kl;..mnop;..' 'op;..qrst;..' 'st;..uvwx;..' ';..efgh;..ij'; do
      curl '127.0.0.1:8080/trucks/T18/dumps?write_position=0' --data-binary "$dump"
    done

The sign is many new stretches whose ends are `uncertain`. To find the dump, count how often each dump's
start and end are in a `conflict` join of the latest version:

    curl -s '127.0.0.1:8080/trucks/T18/history/6/uncertain-joins?limit=10000' |
      jq -r '.uncertain_joins[] | select(.reason == "conflict")
        | "start of \(.later_start.dump)", "end of \(.earlier_end.dump)"' |
      sort | uniq -c | sort -rn | head

The first line, `3 start of 6`, names the likeliest dump. If the reply's `total` is over 10,000, count the
other pages too, by `skip`, or just a few broken stretches, by `stretch`. Then preview withdrawing that dump:

    curl 127.0.0.1:8080/trucks/T18/rulings/preview --json '{"withdraw": [6], "reason": "rival after idle"}'

If the preview has far fewer stretches, send the same body to `rulings`. There may be several such dumps, and
the joins may only come back once all are withdrawn, so try the first few together.

## Routes

| Route | What it does |
|-|-|
| `POST /trucks` | Registers a truck by `name`, `recorder_bytes` and `min_overlap`, which is 64 by default |
| `GET /trucks` | Lists the trucks |
| `POST /trucks/T/dumps` | Takes a dump as the body, with `write_position` and `wrapped` in the query. Dumps are numbered as they arrive, and a repeat gets 200 and the first upload's number |
| `GET /trucks/T/dumps` | Lists the dumps, each with the `version` that it made and whether it's `withdrawn` |
| `GET /trucks/T/dumps/N` | Sends a dump as it arrived |
| `GET /trucks/T/dumps/N/stretch` | Is the dump's link. It has the etag and file name of the stretch's own `url`, and gets 409 while the dump is withdrawn |
| `GET /trucks/T/history` | Lists the stretches, with each one's `url` and where its dumps lie, and the dumps that are `withdrawn` |
| `GET /trucks/T/history/V` | Lists the same at version V |
| `GET /trucks/T/history/V/stretches/N` | Sends a stretch |
| `GET /trucks/T/history/V/uncertain-joins` | Lists those, longest overlap first. Its query takes `stretch`, `skip` and `limit`, which is 1,000 by default and 10,000 at most |
| `POST /trucks/T/rulings` | Takes lists of dumps to `withdraw` and `restore`, a `reason` of 1 to 200 bytes, and optionally `if_version`. It gets 201 and its entry in the log of versions |
| `POST /trucks/T/rulings/preview` | Takes the same body, stores nothing, and gets the history that would follow, with `based_on` in place of `version`, and no URLs |
| `GET /trucks/T/versions` | Lists the log. Each `version` has its time, `at`, and its `kind`, which is `upload` with a `dump`, or `ruling` with its `reason` and lists |
| `GET /healthz` | Answers 200 while the service is ready |

Every route under `/trucks` refuses any other name in its query with 400 `unknown_name`, whose `field` is the
first such name. After that, a ruling or a preview gets the first of these refusals that applies:

1. 400 `unknown_name` for an unknown field, or else 400 `bad_request` for a bad body, including one that
   names no dump, or names one twice.
2. 404 for an unknown truck.
3. 409 `stale_version` if `if_version` isn't the latest.
4. 400 `unknown_dump` for a number that isn't one of the truck's dumps.
5. 409 `no_change` if it withdraws a withdrawn dump, or restores one in use.
6. 403 `over_quota` if it would take the truck past its quota of restorations.

Every download takes a `Range` header. New dumps never change a version, but a link moves on to each new one.
So **at a link, a range that starts after byte 0 has to send the stretch's etag** as `If-Range` or
`If-Match`. Without it, the request gets 428 `etag_required`, even for a range at or past the end, which gets
416 only with the current etag. If the stretch has changed, `If-Range` gets the whole new one, and `If-Match`
gets 412. With `wget -c` or `curl -C`, use the stretch's own `url`, whose version and number are in the
file's name.

## Quotas

A recorder may hold 32 MiB, and there may be 10,000 trucks. Each truck may have 5,000 dumps, withdrawn or not,
and 5,000 restorations, counting each dump each time. A ruling's body may take 1 MiB. Allow disk for three
times the dumps.

## How long it takes

An upload is given 10 minutes, and takes time for each dump that it overlaps or nearly fits. Idle adds little
if its pattern is at most half of `min_overlap`. A history is worked out for each request, including each
download of a stretch, and takes time for each pair of dumps that fit. It's given 30 s, but a download has
no time limit. When the server is full, a request may first wait up to 10 minutes for its turn.

| Job | Time |
|-|-|
| Uploading 1 MiB that overlaps four dumps | 55 ms |
| Uploading 32 MiB that overlaps ten dumps, or 260 | 4 s, or 2 minutes |
| Uploading 32 MiB for each of 300 trucks at once | 70 s |
| Uploading 16 dumps of 32 MiB for one truck at once | 20 s, and it grows with the square of their number |
| A history of 5,000 dumps in a row | 25 ms |
| A history of 2,000 dumps that each overlap the next 1,000 | 3 s |
| A history of 5,000 dumps that all overlap, or all begin and end in the same filler | 13 to 25 s, and 2 GB |
| Reading a truck's most rulings, which is 15,000 | 25 ms, and other writes wait while a ruling does so |

Six of the slowest histories at once took 8 GB, and all got 504. The last pages of such a truck's 25 million
uncertain joins can only be listed by `stretch`.

**A slow history can get 503 before its time is up,** and so can a preview, a list of uncertain joins or the
start of a stretch's download. The store compacts its files about a minute after a start, and then about every
8 hours, and may end one that's still running 10 s later. During a compaction or a large merge, it may end one
that takes over a second. Nothing is lost, so ask again. An upload tries again by itself.

## Upgrading

**Take a backup first.** A release from before filler was refused, or before idle was looked for, won't start
on data that this one has used. Nor will one from before rulings, once the data has a ruling.

A release may change what an old version shows, and a stretch whose bytes change gets a new etag. So a
download that may span an upgrade should send `If-Range`.

Dumps that those older releases stored stay slower:

- If one has long idle near an end, each upload with long idle reads it, which takes up to 0.3 s at 32 MiB.
- If one is from before filler was refused, and its start fits another dump by under twice `min_overlap`, each
  history may read twice that length of it. That's 0.2 s for 5,000 dumps at the default length. But it's
  0.25 s for each if 16 MiB is required, so about 120 of those would use up the 30 s.

## What's proved, and what's only tested

`stet prove` checks the proofs, and `stet test --scripts` runs the tests. The proofs take the store's library
on trust, and don't rule out a panic, or a request that runs out of time or memory. They say what fits, and
not what the truck recorded, so the wrong joins above remain possible.

Each dump is saved with a list of its fits with earlier dumps, and with *fingerprints*, which are hashes and
notes of filler at its ends. Histories are worked out from those.

These are proved of every route:

- None changes or removes a truck's settings, a ruling, a dump, its fingerprints or its fits.
- A new dump takes its truck's next number, is the size of its recorder, and is saved with its fingerprints
  and fits or not at all. It isn't saved until it has been compared with every earlier dump of its truck.
- A new ruling takes its truck's next version. It only withdraws dumps in use and restores withdrawn ones,
  within the quota.

These are proved of uploads and rulings:

- An upload's whole body is stored, and reading any part of it from the store gives those bytes. Unrolling
  it puts the recorded bytes in order, from the oldest.
- Each step of a comparison records only true fits and rules out none, if the stored fingerprints are right.
- Saving a ruling, or a dump with the right fingerprints and fits, leaves all the stored ones right.
- A ruling passes its check only if its `if_version`, when given, is the latest. Saving it doesn't change
  which dumps had arrived, or were withdrawn, in any earlier version.

These are proved of a history, if the stored fingerprints and fits are right:

- Each dump in use is in exactly one stretch, once, and no other dump is in any. A dump is listed as withdrawn
  just when the last ruling to name it, up to that version, withdrew it.
- Joins are chosen from all the fits between dumps in use, and no others. Two dumps count as fitting in one
  way just when their bytes do, and that fit counts as filler just when the bytes that they share are.
- A stretch is held together by pairs that fit in just one way, each placed that way. What each pair shares
  isn't filler, and no other dump in use has the SHA-256 of either. A dump that hadn't wrapped is at offset 0.
- A stretch's dumps agree on every byte that they share, and reading a range of it gives just those bytes.
- An end is `uncertain` just when a dump there fits one in another stretch on that side, without putting
  bytes before a dump of the pair that hadn't wrapped. Otherwise a start is `recorder_start` if a dump there
  hadn't wrapped, and any other end is a `gap`.
- A link finds a stretch just when its dump is in use in the latest version, and reads only from a stretch
  that holds that dump.

The rest is only tested, with fixed cases and with dumps that are drawn at random:

- The stored fingerprints, fits and SHA-256 are right. No proof joins up an upload's steps, or says that the
  fingerprints and SHA-256 are made from the right input.
- Dumps do get joined, unless another dump contradicts the join. The proofs would let every dump be a stretch
  of its own. Only fixed cases say which joins are undone by a loop, by dumps that clash, or by a dump that
  hadn't wrapped.
- The order of the uploads makes no difference, an old version stays as it was, and each version is that of a
  truck that was sent only the dumps then in use.
- Each route works from the right version, and sends what was worked out. That covers a history's JSON, the
  uncertain joins, the log, previews, and each download's bytes, range, etag and file name.
- Valid requests are accepted, repeats are recognized, and bad requests get the right refusal. That includes
  an unknown name in any route's query, and resuming at a link without the etag.
- A ruling is checked and saved in one change. Nothing that was acknowledged is lost to requests at the same
  time, a crash, a power failure or a full disk.
- Idle doesn't slow an upload, and bad dumps don't make a history much slower.
- An upload outlasts a compaction. The compiler checks that its reads and long computations all go through
  the code that tries them again, and also that a link saves nothing.

The scripts in test/ take the largest dumps and the full quotas through the built program. Those in slow/ are
run by hand, and try the longest log, 300 uploads at once, and an upload during a compaction.
