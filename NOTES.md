# Notes

## Open questions
None.

## Rules that must always hold
1. If my data is undamaged, every checksum that I'm given equals one computed from scratch.
2. One flipped bit fails a check, however I split, join and reblock afterward, as long as I verify all the pieces.
3. A drop never removes the evidence of a damaged input, whether it passes or fails.
4. After any splitting, joining, reblocking and dropping, verifying all the pieces names every damaged input and no sound one, even if I caught each failed drop and carried on. Damage to one input never hides damage to another. A flip in a stored checksum may put sound inputs among the suspects too.
5. No byte is lost, repeated or moved out of order, and no two pieces share a byte of memory.
6. A split never reads more than its smaller side holds, and a join reads no data.
7. A split, a join or a reblocking that's valid returns, whatever its sizes.
8. The bytes that `to_bytes` gives me are the ones that it checked.
9. If I add whole inputs to a packer, a block that passes its own check has exactly the bytes that I guarded, wherever and whenever one bit flipped, even in the middle of an add.
10. A packer's blocks hold each accepted record's bytes once and in order, and nothing of a refused one.
11. An add that's accepted reads each of the record's bytes once, reads no waiting bytes, and copies no data. The packer keeps only the inputs that have bytes waiting.
12. A repair never hides a flipped bit. After one flipped bit of data in an input of under 256 MiB, no plain repairs, whatever ids and bytes I give them, leave wrong bytes with every piece passing, even if inputs share an id. Nor does any repair, plain or vouched for, of an input that has an id of its own, from its right bytes.
13. One flipped bit of data in a packer's block can always be put right by a plain repair, if its records were whole inputs.
14. A switch changes no byte, and no byte's input or offset.
15. If I switch a buffer and switch it back, it shows the checksum that it had at first.
16. A switch never hides damage or puts it beyond repair, even if a bit flips in the middle of it. So the rules above hold with switches among the steps.
17. A switch copies no data, and its time grows only in step with the buffer's bytes and parts. Naming the CRC that the buffer already has changes nothing, and reads nothing.
18. Repairing from many inputs at once leaves what repairing from them one at a time would. If each id comes once, its time grows only in step with the buffer and the fresh bytes.

## Other rules
- Inputs may share an id, as headers usually do. Suspects are in ascending order, with no repeats.
- A flip in the checksum that's kept for an input counts as damage to that input.
- If a check fails though no input is damaged, the fault was in the buffer's own checksum or in the outgoing copy, and all of that buffer's inputs are suspects. A drop that fails that way keeps nothing.
- An empty input with a wrong CRC is damage too. So reblocking pieces that are all empty gives one empty block to verify, and only an empty list gives none.
- A failed drop's evidence acts like such an empty input. If a join puts it between two buffers' bytes, a cut just there may hand it to either side, and a drop of all of a buffer's bytes may fail for the evidence at its other end.
- The smaller side that a split scans is that of the one input that it cuts. Inputs that lie wholly on one side already have checksums, so a split between two scans nothing.
- A piece isn't safe to use just because it passes its own check, unless it's a block that a packer made of whole inputs. Verifying all the pieces is the caller's duty, and `Guarded` isn't `must finish`.
- A packer that accepts an empty input forgets it, so no block ever names it.
- A record with the other CRC panics even if it's empty or damaged.
- A repair judges each part alone. So a copy that's too short, too long or wrong elsewhere still repairs each damaged part that it has right, if it's vouched for or that part has one wrong bit. An id that the buffer doesn't have makes the repair just a check.
- If several copies of an input are vouched for and match a damaged part, it takes the first.
- A buffer whose damage no repair can clear, such as a failed drop's evidence, keeps its CRC for as long as it holds that damage.
- Naming the CRC that a buffer already has passes even if the buffer is damaged, so a switch is no substitute for a check.
