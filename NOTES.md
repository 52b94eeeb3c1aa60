# Notes

## Open questions
None.

## Rules that must always hold
1. If my data is undamaged, every checksum that I'm given equals one computed from scratch.
2. One flipped bit fails a check, however I split, join and reblock afterward, as long as I verify all the pieces.
3. Dropping a header or a trailer never hides damage.
4. When a check fails, the input that was damaged is among the suspects. Damage to one input never hides damage to another.
5. No byte is lost, repeated or moved out of order, and no two pieces share a byte of memory.
6. A split never reads more than its smaller side holds, and a join reads no data.
7. A split, a join or a reblocking that's valid returns, whatever its sizes.
8. The bytes that `to_bytes` gives me are the ones that it checked.

## Other rules
- Inputs may share an id, as headers usually do. Suspects are in ascending order, with no repeats.
- A flip in the checksum that's kept for an input counts as damage to that input.
- If a check fails though no input is damaged, the fault was in the buffer's own checksum or in the outgoing copy, and all of that buffer's inputs are suspects.
- An empty input with a wrong CRC is damage too. So reblocking pieces that are all empty gives one empty block to verify, and only an empty list gives none.
- The smaller side that a split scans is that of the one input that it cuts. Inputs that lie wholly on one side already have checksums, so a split between two scans nothing.
- A piece isn't safe to use just because it passes its own check. Verifying all the pieces is the caller's duty, and `Guarded` isn't `must finish`.
