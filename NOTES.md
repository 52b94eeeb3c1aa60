# Notes

## Open questions
- **Which checksums do the jobs exchange?** SPEC.md names none. The package has CRC-32C, which is the default, and CRC-32.
- **May a piece be used as soon as it passes its own check?** It isn't safe to. If a bit has already flipped on the side that a split scans, that side passes and the other one fails. That follows from SPEC.md's design, so the examples verify all the pieces before they use any.
- **What's "the smaller side" of a buffer that was joined from several inputs?** Those that lie wholly on one side already have checksums, and scanning them again could only bless damage. So a split scans just the smaller side of the one that it cuts, and nothing if it falls between two.

## Rules that must always hold
1. If my data is undamaged, every checksum that I'm given equals one computed from scratch.
2. One flipped bit fails a check, however I split, join and reblock afterward, as long as I verify all the pieces.
3. Dropping a header or a trailer never hides damage.
4. When a check fails, the input that was damaged is among the suspects.
5. No byte is lost, repeated or moved out of order, and no two pieces share a byte of memory.
6. A split never reads more than its smaller side holds, and a join reads no data.
7. A split, a join or a reblocking that's valid returns, whatever its sizes.
8. The bytes that `to_bytes` gives me are the ones that it checked.

## Other rules
- Inputs may share an id, as headers usually do. Suspects are in ascending order, with no repeats.
- If a check fails though no input is damaged, the fault was in the buffer's own checksum or in the outgoing copy, and all of that buffer's inputs are suspects.
- A drop removes its bytes even if their check fails.
- An empty input with a wrong CRC is damage too. So reblocking pieces that are all empty gives one empty block to verify, and only an empty list gives none.
