# Stitcher

An HTTP service that joins repeated dumps of a truck's circular recorder into stretches of history,
using only the bytes that the dumps share. Nobody signs in, so keep it on a private network.

## Running it

    stet build
    tmp/main

It listens on 127.0.0.1:8080 and keeps its data in data/. `HOST`, `PORT` and `DATA` change those.

Register a truck, upload two dumps of its 8-byte recorder in any order, and read the history:

    curl 127.0.0.1:8080/trucks --json '{"name": "T17", "recorder_bytes": 8, "min_overlap": 3}'
    curl '127.0.0.1:8080/trucks/T17/dumps?write_position=7' --data-binary ijklmnoh
    curl '127.0.0.1:8080/trucks/T17/dumps?write_position=2' --data-binary ijcdefgh
    curl 127.0.0.1:8080/trucks/T17/history
    curl 127.0.0.1:8080/trucks/T17/history/2/stretches/1           # cdefghijklmno
    curl 127.0.0.1:8080/trucks/T17/history/2/stretches/1 -r 4-9    # ghijkl
    curl 127.0.0.1:8080/trucks/T17/dumps/1                         # ijklmnoh

## Routes

| Route | What it does |
|-|-|
| `POST /trucks` | Registers a truck by `name`, `recorder_bytes` and `min_overlap` (64 by default) |
| `GET /trucks` | Lists the trucks |
| `POST /trucks/T/dumps?write_position=P` | Takes a whole dump as the body. P is where the next byte would go. Add `&wrapped=false` if the recorder has never filled, and the bytes from P on stay out of the history. A repeat gets 200 and the first upload's number |
| `GET /trucks/T/dumps` | Lists the dumps, which are numbered as they arrive |
| `GET /trucks/T/dumps/N` | Sends a dump as it arrived |
| `GET /trucks/T/history` | Lists the stretches, with each one's `url` and where its dumps lie |
| `GET /trucks/T/history/V` | The same at version V, which is what the first V dumps give |
| `GET /trucks/T/history/V/stretches/N` | Sends a stretch |
| `GET /trucks/T/history/V/uncertain-joins` | Lists the joins that weren't made, longest overlap first. It takes `stretch`, `skip` and `limit` (1,000 by default, and 10,000 at most) |
| `GET /healthz` | Answers 200 while the service is ready |

Both downloads take a `Range` header. A version never changes, so a download can go on while new
dumps arrive. Offsets count from 0, and an `end` in JSON is one past the last byte.

Stretches are listed longest first, since nothing says which was recorded first. Each has a `before`
and an `after`:

- `gap`: no other stretch goes on from here. The data was lost, or hasn't been uploaded yet.
- `uncertain`: another stretch may go on from here. The join's `reason` is `ambiguous` if the two
  dumps fit in several ways, or `conflict` if they fit in one way that other dumps contradict.
- `recorder_start`: this is the first byte that the recorder wrote.

## Limits

A recorder may hold 32 MiB, a truck may have 5,000 dumps, and there may be 10,000 trucks. An upload
takes time for each dump that it overlaps: 55 ms for 1 MiB that overlaps four, and about 4 s for
32 MiB that overlaps ten. A history of 5,000 dumps takes 25 ms to work out. If every one of those
began and ended in the same filler, it would take 10 s and 2 GB. Allow disk for three times the dumps.

## What's proved, and what's only tested

Proved, taking the store's library on trust:

- No route changes or removes a stored dump, its truck's settings, or what was found when it was
  compared. That's also checked on every change.
- Unrolling puts a dump's recorded bytes in order, from the oldest.
- Given two runs of bytes, the search finds every exact overlap of the required length, and no others.
- Two dumps count as fitting in just one way only if that way was found and no other was, in either
  order.
- A range of a stretch is split among dumps that cover it, with no byte left out or taken twice.

Only tested:

- That the search is given enough of each stored dump, and that a pair with just one fit is always
  recognized. Both are compared with a plain model that slides whole dumps along each other.
- Chaining the pairs into stretches: that each dump's bytes are in its stretch, that forks and loops
  aren't joined, and that the order of the uploads makes no difference.
- The reports of gaps and uncertain joins, and that an old version stays as it was.
- The bytes that the downloads send, uploads at the same time, and crashes, power failures and a full
  disk. The scripts in test/ run the largest dumps and the full quotas through the built program.
