# Notes

## Open questions
- **Should `verify_all` name sound inputs when a stored checksum has flipped?** Rule 4 holds for damaged data and wrong CRCs. But flip the checksum that's kept for input 1, and split that input off: it's named, and so are all the inputs of the other piece, whose own checksum no longer adds up. Leaving those out whenever some input is damaged would change `verify_all`, and hide that piece's failure.
- **Do jobs drop thousands of damaged records in a row, with no split between?** Each of those drops fails for all the earlier ones again, so the time is quadratic. README.md says how to skip them in linear time. Keeping the evidence apart from the segments could avoid it, but every split and join would have to handle that.

## Rules that must always hold
1. If my data is undamaged, every checksum that I'm given equals one computed from scratch.
2. One flipped bit fails a check, however I split, join and reblock afterward, as long as I verify all the pieces.
3. A drop never removes the evidence of a damaged input, whether it passes or fails.
4. After any splitting, joining, reblocking and dropping, verifying all the pieces names every damaged input and no sound one, even if I caught each failed drop and carried on. Damage to one input never hides damage to another.
5. No byte is lost, repeated or moved out of order, and no two pieces share a byte of memory.
6. A split never reads more than its smaller side holds, and a join reads no data.
7. A split, a join or a reblocking that's valid returns, whatever its sizes.
8. The bytes that `to_bytes` gives me are the ones that it checked.

## Other rules
- Inputs may share an id, as headers usually do. Suspects are in ascending order, with no repeats.
- A flip in the checksum that's kept for an input counts as damage to that input.
- If a check fails though no input is damaged, the fault was in the buffer's own checksum or in the outgoing copy, and all of that buffer's inputs are suspects. A drop that fails that way keeps nothing.
- An empty input with a wrong CRC is damage too. So reblocking pieces that are all empty gives one empty block to verify, and only an empty list gives none.
- A failed drop's evidence acts like such an empty input. If a join puts it between two buffers' bytes, a cut just there may hand it to either side, and a drop of all of a buffer's bytes may fail for the evidence at its other end.
- The smaller side that a split scans is that of the one input that it cuts. Inputs that lie wholly on one side already have checksums, so a split between two scans nothing.
- A piece isn't safe to use just because it passes its own check. Verifying all the pieces is the caller's duty, and `Guarded` isn't `must finish`.
