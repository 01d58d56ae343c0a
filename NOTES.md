# Notes

README.md explains the words that are used here.

## Open questions about the spec
None.

## Rules that must always hold
1. Every dump that was accepted can be downloaded exactly as it arrived, whatever happens later, and
   whether or not it's withdrawn.
2. Two dumps are joined only if they share an exact overlap of the required length, which fits in
   just one way.
3. A stretch holds each of its dumps, oldest byte first, and the bytes that they share appear once.
   A dump that hadn't wrapped is always at offset 0.
4. No stretch is held together by filler alone, though other joins may place both dumps in one. An
   overlap is filler if, for some p from 1 to half its length, every byte after the first p equals the
   byte p before it.
5. While the same bytes are in use with more than one write position or `wrapped`, each of those dumps
   is joined to nothing.
6. A version has the stretches, ends and uncertain joins of a truck that was sent only the dumps then in
   use, apart from dump numbers and URLs. That's so whatever order they arrive in, and whatever any
   clock says.
7. No break is hidden. In each version, every dump that has arrived is either in exactly one stretch
   or listed as withdrawn, and each end of a stretch is marked as a gap, as uncertain or as the
   recorder's start.
8. Each new dump and each ruling makes its truck's next version, and none changes an earlier version or
   its entry in the log. Dumps keep their own numbering, with no holes. A repeat, a preview, a refusal
   or the use of a dump's link changes nothing.
9. A ruling takes effect whole or not at all, and survives a crash once it's acknowledged.
10. A download by ranges never mixes two versions of a history. So one that's resumed at a link without
    the etag is never told that it's complete. Across a release, this holds for a download that sends
    `If-Range`, since a stretch whose bytes change gets a new etag.
11. A dump's link never sends a stretch that doesn't hold that dump.
12. A request with a query name that its route doesn't take is refused.
13. A valid upload that needs less than its 10 minutes is stored, whenever it's sent, so long as the
    disk is sound and has room. It waits out a store that's compacting or slow, and gets 503 only once
    that time is up.

## Other rules
Joins:
- An overlap may be the whole of one dump, but has to be at an end of both. One that's shorter than the
  required length doesn't count as a way to fit.
- A write position only unrolls its dump, and never settles a join.
- If two dumps go on from the same end of a third with different bytes, they're rivals, and neither is
  joined to it. One of them can still be in its stretch, through a join that nothing contradicts.
- A dump that fits in several ways, or whose fit rule 4 or 5 refuses, is tried at its longest overlap,
  and is a rival only to an overlap that's no longer. Apart from that, a long overlap doesn't beat a
  short one, so a short fit by a start-up banner is a rival to any join.
- If joins would put different bytes at one offset, the dumps that clash are joined to nothing.
- An overlap that would put bytes before a dump that hadn't wrapped isn't a join, a rival or an uncertain
  join. That's judged from its two dumps alone. It still counts as a way, so a pair that also fits
  otherwise is `ambiguous`, but that join's `overlaps` leave it out. If the joins that survive every
  other rule would still put bytes before such a dump, it's joined to nothing.
- A fit isn't listed as uncertain if both dumps are in one stretch, or if it's at the end of neither.

Lists:
- Stretches of one length are listed by their first dumps' SHA-256, and uncertain joins with the same
  longest overlap in the order that their dumps arrived. Trucks are listed by the bytes of their names.
- An upload's `at` in the log is its `received_at`, which is before it was compared. So the log's times
  may be out of order.

Requests:
- A truck's settings never change, so a recorder of another size needs a new name. A name has 1 to 64
  letters, digits, `-` or `_`, and its case matters.
- A dump is refused if its size isn't the recorder's, its write position isn't inside it, or the
  recorder has written nothing.
- An upload is a repeat if its bytes, write position and `wrapped` are all the same.
- Uploads and rulings ignore an `Idempotency-Key`, so a ruling that's sent twice running gets 409.
- In a ruling, an `if_version` of null counts as left out. A list that's null is a bad body, and so is a
  number that doesn't fit in 64 bits. Withdrawing has no quota.
- A path or a method that no route has is refused first, then a body that's too large, with 413, and
  then an unknown name in the query. Every other refusal comes after those.
- At a dump's link, `If-Match` counts as sending the etag only if it has that etag alone. A withdrawn
  dump's link gets 409 whatever the headers say.

Time:
- An upload that fits no stored dump takes at most about three times as long as one with no idle,
  wherever either dump idles, in any pattern up to half the required length.
- Any request but an upload gets 503 at once if the store ends its read.
- A request's time limit starts only when its turn comes.
