# Reviews

## 2027-01-08, of commit 84c7351

**No bug found.**

### What was tried
All of it ran against the built program.

- 3,000 drawn trucks with filler, banners, damage, typos and withdrawals, against a model written for this
  review. It checked stretches, bytes, ranges, links, previews and pages of uncertain joins, and that
  another order of upload gives the same history.
- Odd queries, JSON, paths, `Range` and `If-` headers, HEAD, a write from another site, and a link
  clicked on another site.
- Ten kills of the server during uploads, repeats, rulings and downloads at once. Nothing acknowledged
  was lost. A store file that's cut short, changed or missing stops the start or gets 500, and no wrong
  bytes were sent.
- 24 uploads of 32 MiB at once, one that overlaps 220 others (130 s), and 80 s downloads during a ruling.
- 5,000 dumps that all overlap, 5,000 that all begin and end in filler, and data from the release before
  filler was refused.

### For the owner to decide
Each of these follows README.md and NOTES.md, but could hurt a user. The worst is first. Unless it says
otherwise, the recorder has 8 bytes, `min_overlap` is 3, and dumps are wrapped and at position 0.

1. **Filler and one more byte join strangers, with no warning.** `abcd...X` and `...Xwxyz` give
   `abcd...Xwxyz`, with no uncertain join. It's the same at the default 64: one dump that ends in 100
   zeros and `7e` is joined to an unrelated one that starts with 80 zeros and `7e`. So the first byte of
   a record after idling is enough, which README.md's warning about banners doesn't suggest. A banner
   (`abcdBOOT`, `BOOTwxyz`) or an idle pattern that comes once does the same. Should an overlap need
   the required length apart from its filler?
2. **Forgetting `wrapped=false` puts unwritten memory in the history.** `abcde...` at 5, and then
   `cdefghij`, give `...abcdefghij`, with no warning. A lone mistyped position is as quiet: `ijklefgh` at
   5, and not 4, gives `fghijkle`. Withdrawing mends both, once someone notices. Should `wrapped` be required?
3. **A resumed download at a link can look complete when it isn't.** Upload `abcdefgh`, `efghijkl` and
   `ijklmnop`, keep the first 10 bytes of link 1, and withdraw 2. `curl -C -` and `wget -c` at the link
   get 416, which both take as success. The file stays `abcdefghij`, which is no version's stretch.
   Should a range past the end get 428 too, when it has no etag?
4. **A `gap` doesn't always mean that data was lost.** `abcdefgh` shows a `gap` and no uncertain join
   with `ghijklmn` (too short an overlap), or with `efXhijkl` (one damaged byte).
5. **One chance fit can undo every join in a stretch.** `BOOTabcd`, `abcdefgh`, `efghijkl` and `ijklBOOT`
   form a loop, and give four stretches. Sound dumps are also kept apart if they fit by filler at their
   other ends (`...abcde`, `bcdef...`), or have the same bytes (`....abcd` at 0 and at 2). All of these
   show as `uncertain`, but an engineer can't confirm a join, and can only withdraw a sound dump.
6. **The heaviest trucks are near the time limit.** With 5,000 dumps that all overlap, or that all begin
   and end in filler, each history or download of a stretch took about 22 s and 2 GB on 4 cores.
   README.md says 12 s for the filler. Six such histories at once all got 504, and used 8 GB. Downloads have no
   time limit, though README.md says 30 s: six at once took up to 54 s, and succeeded.
7. **An upgrade can change what a versioned `url` sends.** With `abcde...`, `...vwxyz` and `wxyz0123`,
   version 3's stretch 1 had 17 bytes before filler was refused, and has 12 now. Only its etag says so.
