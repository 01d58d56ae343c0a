# Notes

## Open questions about the spec
- **How long is "the required length"?** It's set for each truck when the truck is registered, and
  is 64 bytes if nothing is said. It should be several of the recorder's records long.
- **Does "just one way" count overlaps that are too short?** It doesn't. Two dumps that fit at 70
  bytes and also at 20 are joined, if 64 are required.
- **May the write positions settle a doubtful join?** Two positions imply how far a recorder has
  moved, but the spec says "using only the bytes they share". So a position only unrolls its dump.
- **Who may upload, and who may download?** The spec names mechanics and engineers, but no sign-in.
  There is none, so the service belongs on the mine's private network.
- **Can a bad dump be withdrawn?** It can't. One that is damaged, or has the wrong write position,
  stays, and may leave the joins next to it uncertain for good.

## Rules that must always hold
1. Every dump that was accepted can be downloaded exactly as it arrived, whatever happens later.
2. Two dumps are joined only if they share an exact overlap of the required length, which fits in
   just one way.
3. A stretch holds each of its dumps, oldest byte first, and the bytes that they share appear once.
4. The same dumps give the same history, whatever order they arrive in and whatever any clock says.
5. No break is hidden: every dump is in exactly one stretch, and each end of a stretch says whether
   data is missing there or a join is uncertain.
6. A download by ranges never mixes two versions of a history.
