# Notes

## Open questions about the spec
None.

## Rules that must always hold
1. Every dump that was accepted can be downloaded exactly as it arrived, whatever happens later, and
   whether or not it's withdrawn.
2. Two dumps are joined only if they share an exact overlap of the required length, which fits in
   just one way.
3. A stretch holds each of its dumps, oldest byte first, and the bytes that they share appear once.
4. The same dumps in use give the same history, whatever order they arrive in and whatever any clock
   says. A dump is in use from its arrival, except while it's withdrawn.
5. No break is hidden. In each version, every dump that has arrived is either in exactly one stretch
   or listed as withdrawn, and each end of a stretch says whether data is missing there or a join is
   uncertain.
6. A download by ranges never mixes two versions of a history. A release may change what an old
   version shows, and a stretch whose bytes change gets a new etag. So across a release, this holds
   for a download that sends `If-Range`.
7. No stretch is held together by a dump that was also uploaded with another write position or
   `wrapped`. In each version that has more than one of them in use, each is joined to nothing.
8. No stretch is held together by filler alone. An overlap is filler if it's one pattern repeated at
   least twice: for some p from 1 to half its length, every byte after the first p equals the byte p
   before it. Other joins may still place both dumps in one stretch.
9. A dump that hadn't wrapped is always at offset 0 of its stretch.
10. Each version has the stretches, ends and uncertain joins of a truck that was sent only the dumps
    then in use, in the same order, apart from dump numbers and URLs.
11. Each new dump and each ruling makes its truck's next version, and none changes an earlier version
    or its entry in the log. Dumps keep their own numbering, with no holes.
12. A ruling takes effect whole or not at all, and survives a crash once it's acknowledged. A refusal
    or a preview changes nothing.
13. A dump's link never sends a stretch that doesn't hold that dump.
14. Using a dump's link changes nothing, and makes no version.
15. A download that's resumed at a link without the etag is never told that it's complete.
16. A request with a query name that its route doesn't take is refused, and changes nothing.
17. A valid upload that needs less than its 10 minutes is stored, whenever it's sent, so long as the
    disk is sound and has room.

## Other rules
- Two dumps fit only where the end of one is the start of the other, or the whole of one is.
- If two dumps go on from the same end of a third with different bytes, neither is joined to it. One
  of them can still be in its stretch, through a join to another dump that nothing contradicts.
- In that rule, a dump that fits in several ways is tried at its longest overlap, and counts only
  against an overlap that's no longer. So does a fit that rule 7 or 8 refuses.
- Apart from that, a long overlap doesn't beat a short one. Two dumps that share real data stay apart
  if they also fit by filler at their other ends, until other dumps place them. And a short fit by a
  start-up banner is a rival to any join.
- A write position only unrolls its dump, and never settles a join.
- If joins form a loop, none in that group is made. If they would put different bytes at one offset,
  the dumps that clash are joined to nothing.
- An overlap that would put bytes before a dump that hadn't wrapped isn't a join, contradicts nothing,
  isn't listed or counted as an uncertain join, and makes no end `uncertain`. That's judged from its
  two dumps alone. It still counts as a way, so a pair that also fits otherwise is `ambiguous`, but
  that join's `overlaps` leave it out.
- If the joins that survive every other rule would still put bytes before such a dump, it's joined to
  nothing.
- A later dump can undo a join as well as settle one. Earlier versions still show what they did.
- The required length is set for each truck, and is 64 bytes by default. A shorter overlap doesn't
  count as a way. It shows as a gap, and not as an uncertain join.
- A fit isn't reported as uncertain if both dumps are in one stretch, or if it's at the end of
  neither stretch.
- Uncertain joins with the same longest overlap are listed in the order that their dumps arrived.
- An upload is a repeat if its bytes, write position and `wrapped` are all the same. Its
  idempotency-key header is ignored. A repeat makes no version, and a withdrawn dump stays withdrawn.
- A ruling's idempotency-key header is ignored too, so one that's sent twice running gets 409.
- A ruling or a preview is refused for the first of these that applies: any name in its query, an
  unknown field, any other bad body, an unknown truck, a stale `if_version`, an unknown dump, a dump that
  it wouldn't change, and the quota of restorations.
- An `if_version` of null counts as left out. A list that's null is a bad body, and so is a number
  that doesn't fit in 64 bits. A body of over 1 MiB gets 413 before any other refusal.
- A truck may have 5,000 restorations, counting each dump each time. Withdrawing has no quota, and a
  withdrawn dump still counts toward the truck's 5,000 dumps.
- An upload's `at` in the log is its `received_at`, which is before it was compared. So the log's times
  may be out of order.
- A dump is refused if its size isn't the recorder's, its write position isn't inside it, or the
  recorder has written nothing.
- An unknown name in a query is reported before a bad body, a bad or missing value, or an unknown truck,
  dump or version. A path or a method that no route has, and a body that's too large, come before it.
- On a dump's link, a range from byte 0 counts as the start of a new download, so it needs no etag. A
  later range names the etag in `If-Range`, or alone in `If-Match`. A withdrawn dump's link gets 409
  whatever the headers say.
- An upload that fits no stored dump takes at most about three times as long as one with no idle,
  wherever either dump idles, in any pattern up to half the required length.
- An upload waits out a store that's compacting or slow, and gets 503 only once its 10 minutes are up.
  Other routes get 503 at once if the store ends their read.
- When the server is full, a request waits up to 10 minutes for its turn, and its own time starts then.
- A truck's settings never change, so a recorder of another size needs a new name. A name has 1 to 64
  letters, digits, `-` or `_`, and its case matters.
- There's no sign-in, so anyone who can reach the service may upload and download.
