# Notes

## Rules that must always hold
1. If my data is undamaged, every checksum that I'm given equals one computed from scratch.
2. Damage is never lost, even if it's one flipped bit. After any splitting, joining, reblocking, dropping and switching, verifying all the pieces names every damaged input and no sound one, even if I caught each failed drop and carried on. Damage to one input never hides damage to another. A flip in a stored checksum may put sound inputs among the suspects too.
3. No byte is lost, repeated or moved out of order, and no two pieces share a byte of memory. So a packer's blocks hold each accepted record's bytes once and in order, and nothing of a refused one.
4. A split, a join or a reblocking that's valid returns, whatever its sizes.
5. The bytes that `to_bytes` gives me are the ones that it checked.
6. If I add whole inputs to a packer, a block that passes its own check has exactly the bytes that I guarded, wherever and whenever one bit flipped, even in the middle of an add. A plain repair can always put right one flipped bit of data in such a block.
7. A repair never hides a flipped bit. After one flipped bit of data in an input of under 256 MiB, no plain repairs, whatever ids and bytes I give them, leave wrong bytes with every piece passing, even if inputs share an id. Nor does any repair, plain or vouched for, of an input that has an id of its own, from its right bytes.
8. Repairing from many inputs at once leaves what repairing from them one at a time would.
9. A switch changes no byte, and no byte's input or offset. It never hides damage or puts it beyond repair, even if a bit flips in the middle of it. If I switch a buffer and switch it back, it shows the checksum that it had at first.
10. Each call's work is limited:
    - A split never reads more than its smaller side holds, and a join reads no data.
    - An add that's accepted reads each of the record's bytes once, reads no waiting bytes, and copies no data. The packer keeps only the inputs that have bytes waiting.
    - A switch copies no data, and its time grows only in step with the buffer's bytes and segments. Naming the CRC that the buffer already has changes nothing, and reads nothing.
    - If each id comes once, the time to repair from many inputs grows only in step with the buffer and the fresh bytes.

## Other rules
- A flip in the checksum that's kept for an input counts as damage to that input.
- If a check fails though no input is damaged, the fault was in the buffer's own checksum or in the outgoing copy, and all of that buffer's inputs are suspects. A drop that fails that way keeps nothing.
- An empty input with a wrong CRC is damage too. So reblocking pieces that are all empty gives one empty block to verify, and only an empty list gives none.
- A failed drop's evidence acts like such an empty input. If a join puts it between two buffers' bytes, a cut just there may hand it to either side, and a drop of all of a buffer's bytes may fail for the evidence at its other end.
- A packer that accepts an empty input forgets it, so no block ever names it.
- Adding a record with the other CRC to a packer panics, even if the record is empty or damaged.
- A copy that's too short, too long or wrong elsewhere still repairs each damaged segment that it has right, if it's vouched for or that segment has one wrong bit. An id that the buffer doesn't have makes the repair just a check.
- If several copies of an input are vouched for and match a damaged segment, it takes the first.
