# Notes

## Open questions
- **Which checksums do the jobs exchange?** SPEC.md names none. The package has CRC-32C, which is the default, and CRC-32.
- **May a piece be used as soon as it passes its own check?** It isn't safe to. If a bit has already flipped on the side that a split scans, that side passes and the other one fails. That follows from SPEC.md's design, so the examples verify all the pieces before they use any. Nothing stops a caller from discarding a piece unverified. Declaring `Guarded` as `must finish` could, but then every caller would have to dispose of every piece.
- **Should a drop whose check fails keep its bytes?** Today it removes them, and the evidence with them. Flip a bit so that `1250.00;a long trailer` starts with 9, and `drop_back(14)` fails, but a caller who carries on gets `9250.00;` from `to_bytes`. If a failed drop changed nothing, later checks would fail too, but a loop that logs the failure and carries on would never get past those bytes.
- **Do jobs split one large buffer in the middle, and join it again, many times?** That takes time in proportion to the cuts and inputs on the smaller side. Inserting 40,000 headers that way took 9 s, and twice as many take four times as long. `reblock`, `prepend` and `join` do the same job in linear time. A tree of segments would make both ways fast, but is more code to prove.
- **What's "the smaller side" of a buffer that was joined from several inputs?** Those that lie wholly on one side already have checksums, and scanning them again could only bless damage. So a split scans just the smaller side of the one that it cuts, and nothing if it falls between two.

## Rules that must always hold
1. If my data is undamaged, every checksum that I'm given equals one computed from scratch.
2. One flipped bit fails a check, however I split, join and reblock afterward, as long as I verify all the pieces.
3. Dropping a header or a trailer never hides damage.
4. When a check fails, the input that was damaged is among the suspects. Damage to one input never hides damage to another.
5. No byte is lost, repeated or moved out of order, and no two pieces share a byte of memory.
6. A split never reads more than its smaller side holds, and a join reads no data.
7. A split, a join or a reblocking that's valid returns, whatever its sizes.
8. The bytes that `to_bytes` gives me are the ones that it checked.

## Other rules
- Inputs may share an id, as headers usually do. Suspects are in ascending order, with no repeats.
- A flip in the checksum that's kept for an input counts as damage to that input.
- If a check fails though no input is damaged, the fault was in the buffer's own checksum or in the outgoing copy, and all of that buffer's inputs are suspects.
- An empty input with a wrong CRC is damage too. So reblocking pieces that are all empty gives one empty block to verify, and only an empty list gives none.
