# Reviews

## 2027-01-08, after the switch was added
I found no wrong answer, lost byte, hidden flip or panic. I found one job that's far too slow.

### Bug: README.md's repair loop takes minutes on a large buffer of small records
- **Input.** Pack sound records of 200 bytes, each with its own id, in blocks of 16 MiB. Give a block to README.md's `write` and `mend`, as printed. While the first `to_bytes` runs, flip one bit of its outgoing copy. (I paused the built program, and wrote to its memory.)
- **Right answer.** The block is saved within a second or so. It was never damaged, and `write` takes 21 ms without the flip.
- **What it did.** It named all 83,887 inputs, as NOTES.md says it will, and saved the right bytes after **210 s**. A block of 4 MiB took 10.5 s, and one of 1 MiB took 0.8 s.
- **The same with no injected flip.** Join a million CRC-32 records of 200 bytes, the size in the switch's ticket, with bit 0 of byte 0 wrong in every 1,000th. `switch_to(:crc32c)` is refused in 0.15 s. README.md says to repair it and switch again, and its `mend` took **72 s** for those 200 KB. With 100 damaged records it took 6 s. It should take about as long as a few checks.

Each call does what README.md's table says. But that loop is the only way it gives to repair several inputs, examples/packing.stet has it too, and "Speed" doesn't warn of it.

### Known gaps, for the owner to decide
- **A damaged piece of a split passes every check of its own.** Adopt `1250.00;a long trailer`, with bit 3 of byte 0 flipped, and split off 8 bytes. That piece passes a switch, a packer and `to_bytes` as `9250.00;`. Only the other piece fails, and nothing makes a caller verify it. SPEC.md allows this, and README.md warns of it.
- **That damage can't be repaired or switched, even once the pieces are joined again.** With the right bytes, `repair` still fails with that input, and so does the switch. The ticket asks for a switch of "any guarded buffer". This is the open question in NOTES.md, and refusing looks like the safe answer to me.
- **`switch_to` is a check for only one of the two CRCs.** That same damaged buffer passes a switch to the CRC that it already has, as the ticket asks. A job that switches every record and takes that for a check would miss the damage in those that needed no switch.

### What I tried
- 32,000 random jobs (1.3 million calls) through a built caller, compared after each call with a Python model that has its own CRCs. They mixed splits, drops, joins, reblockings, packing, repairs and switches, with empty inputs, negative ids, wrong CRCs, sizes out of range and flips in many inputs. Nothing differed.
- 300 real flips in a running program's memory, timed to land in or just after a switch, an add, a reblocking, a drop or a check. Every one was caught, and every one around a switch or an add was then repaired.
- A switch, a split and a drop on 1 GiB and 5 GiB. The CRC-32s match zlib's, and no second copy is made. Switching 1 GiB took 0.2 s, and one and two million records took 0.13 and 0.28 s.
- Both of README.md's examples, in a new project, by `stet add`.
- Dropping 20,000 damaged records in a row takes 18 s, as README.md says. The owner has already accepted that.

## 2027-01-08, a second review of the same code
I found one bug, in which a repair gives wrong bytes with no warning. The slow repair loop above is still open.

### Bug: a repair puts one header in another's place, and every check passes
- **Input.** Two headers share id 0, as NOTES.md says headers usually do. Each ends in its own CRC-32C, low byte first, as an iSCSI header does. In hex, H1 is `48 31 dc b8 ea 51`, and H2 is `48 32 28 4b ba 42`. Join H1 sealed as input 0, `abc` as input 5, and H2 sealed as input 0. Flip bit 0 of byte 9, which is H2's first, so that `verify` fails with [0]. That doesn't say which header, so call `repair(0, H1)` and then `repair(0, H2)`, as case 6 of the repair's ticket does.
- **Right answer.** The buffer ends up as H1, `abc`, H2, or else its checks go on failing. That's rule 12 in NOTES.md, which the ticket says must hold: "If I repair from the right bytes and every piece then passes, they all hold the right bytes."
- **What it did.** Both repairs passed, and `to_bytes` returned **H1, `abc`, H1**. The repair with H2 changed nothing. So one flipped bit that had been caught became five wrong bytes that no check sees, and H1's own CRC is right too.
- **It isn't a 1 in 2^32 chance.** Any bytes that end in their own CRC that way have the same checksum: 48674bc7 for CRC-32C, and 2144df1c for CRC-32. It happens with both, and in a built program too. In a file of 20 blocks with such headers, I flipped each header bit in turn, and repaired from each header in order. 1,520 of the 1,600 files came out wrong, which is all but the flips in the first header.

With an id for each header, the repair is right. The ticket also says that a part takes fresh bytes that match its checksum, so here two of its rules conflict. README.md says that shared ids are only tested, but doesn't warn of this.

### Known gaps, for the owner to decide
- **A repair also takes an amended record of that kind, even under an id of its own.** Pack `1250.00;` followed by its CRC, and flip a waiting bit. If the source has since changed to `1250.99;` followed by its CRC, repairing the block from that passes, and `to_bytes` gives the new amount under the old checksum. The same amendment with no CRC at its end is refused (the ticket's case 4). Those aren't "the right bytes", so rule 12 allows it, but the block no longer has "exactly the bytes that I guarded" (rule 9). README.md's `mend` trusts whatever `fetch` returns.
- **Each `flip_bit` in a user's test copies the whole input.** Flipping a bit in every 4,096-byte block of one 4 MiB input took 4.2 GB of memory. README.md doesn't say so. Only tests can call it.

### What I tried
All but the bug's smallest case and the `flip_bit` copies ran in a new project that got the package by `stet add`. Nothing else went wrong.
- Real flips in the stored checksums of a running release build: each input's, the buffer's own and the waiting bytes', before a check, a copy, a split, a drop, a switch, an add, a reblocking or a repair. All 60 were caught. Another 140, in other copies of those numbers in memory, changed no result.
- Splits, switches, packing and reblocking at every size up to 599, and the `Checksum` algebra around each power of two up to 2^56, against a Python CRC. The answers are the same in a plain build, a release, JavaScript and under valgrind, which found no memory error.
- Pieces of one input, packed, switched and freed on four cores at once.
- A million each of empty inputs, rotations, splits that are put back, lines found by `unverified_chunks`, rejects, and blocks of 1 byte, and a block size of 2^56. Each job took under a second.
- Ten million records through a rolling buffer, a switch and a packer, with every third one repaired. Memory stayed at 14 MB.
- Mixed CRCs, a block size of 0 and too large a total still panic in an optimized build. The extreme Ints give `OutOfRange`.
- A user's tests can call the three fault helpers, and `stet release` passes for the package and for a program that uses it.
