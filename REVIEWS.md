# Reviews

## 2027-01-08, of commit 84c7351

**No bug found.**

### What was tried
All of it ran against the built program.

- 3,000 drawn trucks with filler, banners, damage, typos and withdrawals, against a model written for this
  review. It checked stretches, bytes, ranges, links, previews and pages of uncertain joins, and that
  another order of upload gives the same history.
- Odd queries, JSON, paths, `Range` and `If-` headers, HEAD, a write from another site, and a link
  clicked on another site.
- Ten kills of the server during uploads, repeats, rulings and downloads at once. Nothing acknowledged
  was lost. A store file that's cut short, changed or missing stops the start or gets 500, and no wrong
  bytes were sent.
- 24 uploads of 32 MiB at once, one that overlaps 220 others (130 s), and 80 s downloads during a ruling.
- 5,000 dumps that all overlap, 5,000 that all begin and end in filler, and data from the release before
  filler was refused.

### For the owner to decide
Each of these follows README.md and NOTES.md, but could hurt a user. The worst is first. Unless it says
otherwise, the recorder has 8 bytes, `min_overlap` is 3, and dumps are wrapped and at position 0.

1. **Filler and one more byte join strangers, with no warning.** `abcd...X` and `...Xwxyz` give
   `abcd...Xwxyz`, with no uncertain join. It's the same at the default 64: one dump that ends in 100
   zeros and `7e` is joined to an unrelated one that starts with 80 zeros and `7e`. So the first byte of
   a record after idling is enough, which README.md's warning about banners doesn't suggest. A banner
   (`abcdBOOT`, `BOOTwxyz`) or an idle pattern that comes once does the same. Should an overlap need
   the required length apart from its filler?
2. **Forgetting `wrapped=false` puts unwritten memory in the history.** `abcde...` at 5, and then
   `cdefghij`, give `...abcdefghij`, with no warning. A lone mistyped position is as quiet: `ijklefgh` at
   5, and not 4, gives `fghijkle`. Withdrawing mends both, once someone notices. Should `wrapped` be required?
3. **A resumed download at a link can look complete when it isn't.** Upload `abcdefgh`, `efghijkl` and
   `ijklmnop`, keep the first 10 bytes of link 1, and withdraw 2. `curl -C -` and `wget -c` at the link
   get 416, which both take as success. The file stays `abcdefghij`, which is no version's stretch.
   Should a range past the end get 428 too, when it has no etag?
4. **A `gap` doesn't always mean that data was lost.** `abcdefgh` shows a `gap` and no uncertain join
   with `ghijklmn` (too short an overlap), or with `efXhijkl` (one damaged byte).
5. **One chance fit can undo every join in a stretch.** `BOOTabcd`, `abcdefgh`, `efghijkl` and `ijklBOOT`
   form a loop, and give four stretches. Sound dumps are also kept apart if they fit by filler at their
   other ends (`...abcde`, `bcdef...`), or have the same bytes (`....abcd` at 0 and at 2). All of these
   show as `uncertain`, but an engineer can't confirm a join, and can only withdraw a sound dump.
6. **The heaviest trucks are near the time limit.** With 5,000 dumps that all overlap, or that all begin
   and end in filler, each history or download of a stretch took about 22 s and 2 GB on 4 cores.
   README.md says 12 s for the filler. Six such histories at once all got 504, and used 8 GB. Downloads have no
   time limit, though README.md says 30 s: six at once took up to 54 s, and succeeded.
7. **An upgrade can change what a versioned `url` sends.** With `abcde...`, `...vwxyz` and `wxyz0123`,
   version 3's stretch 1 had 17 bytes before filler was refused, and has 12 now. Only its etag says so.

## 2027-01-08, a second review, of commit c5ab193

**Two bugs found, both in uploads of large dumps.** Neither lost a stored dump or sent wrong bytes.

### Bugs
Both use a 32 MiB recorder and the default `min_overlap`, on 4 cores. Dumps are wrapped and at position 0.
"Data" is random bytes whose first and last aren't zero, and "idle" is zeros.

1. **An upload that overlaps nothing takes minutes, if the truck idles for long.**
   - *Input:* upload 400 dumps, each 16 MiB of new data and then 16 MiB of idle. Then upload one with
     15 MiB of new data and 17 MiB of idle. No two fit, and the history shows only `gap`s.
   - *Right answer:* 201 in a second or two. README.md says that an upload "takes time for each dump that
     it overlaps", and this overlaps none. A dump with no idle took 1.2 s on the same truck.
   - *What it did:* 201 after 124 s. A dump that idled only in its middle (2 MiB of data, 10 of idle and
     20 of data) took 59 s. The time grows with each stored dump that ends in idle. At that rate, such an
     upload would pass its 10 minutes at about 2,000 of the truck's 5,000 dumps, which wasn't run.
   - *To see it sooner:* give a new truck 25 dumps, each 15 MiB of new data and 17 MiB of idle. The second
     takes 1.4 s and the last 10 s. With no idle, none takes over 1.4 s.
2. **A valid upload can fail with 504 if it's still running 70 s after the server started.**
   - *Input:* give a truck about 60 dumps of one recording, each 1,000 bytes after the last, so that one
     more takes about 25 s. Restart. Upload unrelated 32 MiB dumps to another truck, one after another,
     and 53 s after the start, upload one more overlapping dump to the first truck.
   - *Right answer:* 201. README.md says that an upload is given 10 minutes, and the disk was sound.
   - *What it did:* 504 `unsure` after 17 s, with "the data on disk couldn't be read in time". The dump
     wasn't stored, and sending it again worked. The log says "a read failed with a 503, because its state
     was replaced and then went unread for too long, or because a compaction ended it after 10 s".
   - *How often:* bug 1's slow upload, sent right after a start, failed at 70 s on six starts out of six,
     with another truck's dump arriving every 2 to 15 s. Six that were sent together all failed. It passed
     with at most one other upload, or when it was sent later. The 25 s upload passed when the other
     dumps came 5 s apart. No server ran for much over 10 minutes, so it may also come back later.

### For the owner to decide
This follows NOTES.md, and the numbers go on from the first review's.

8. **One sound dump can undo nearly every join of a truck that's dumped while it idles.** It only has to
   start on the last byte of a record before idling, if records end in the same byte. Each dump that ends
   in idle then fits it, and that's a rival to the real joins. With a 12-byte recorder and `min_overlap` 3,
   `cd;..efgh;..`, `gh;..ijkl;..`, `kl;..mnop;..`, `op;..qrst;..` and `st;..uvwx;..` give one stretch.
   Adding `;..efgh;..ij`, from the same recording, gives four. In a simulated truck with 4,990 sound 4 KiB
   dumps and the default 64, four started so by chance, and **no dump was joined at all**. With all four
   withdrawn it had 1,760 stretches, and with one left in, 4,982. The ends show as `uncertain`, but an
   engineer would have to find those four among 8 million uncertain joins. Point 1's question covers
   this too: should an overlap need the required length apart from its filler?

### What else was tried
All of it ran against the built program, and showed no other bug.

- Writes that fail as on a full disk, by a limit on file size. Uploads got 507, downloads went on, and
  uploads worked again once the limit was lifted.
- SIGTERM during 16 large uploads, data reached through a link, and a second server on the same data.
- A stretch of over 4 GiB, whole and by a range at its end, and 32 MiB dumps of 17 kinds of filler byte.
- Up to 128 shuffled uploads to one truck at once, which were all stored. With 300 at once, the server
  library cut some off with 504.
- Chunked and cut-off bodies, HTTP/1.0, other spellings of `wrapped`, repeated names, the largest ruling
  bodies, and a reused idempotency key.

One lone 32 MiB upload failed about a minute after a start, and its reply wasn't kept. It may have been
bug 2. The same run passed when it was repeated.
