# Reviews

## 2027-01-08, after the switch was added
I found no wrong answer, lost byte, hidden flip or panic. I found one job that's far too slow.

### Bug: README.md's repair loop takes minutes on a large buffer of small records
- **Input.** Pack sound records of 200 bytes, each with its own id, in blocks of 16 MiB. Give a block to README.md's `write` and `mend`, as printed. While the first `to_bytes` runs, flip one bit of its outgoing copy. (I paused the built program, and wrote to its memory.)
- **Right answer.** The block is saved within a second or so. It was never damaged, and `write` takes 21 ms without the flip.
- **What it did.** It named all 83,887 inputs, as NOTES.md says it will, and saved the right bytes after **210 s**. A block of 4 MiB took 10.5 s, and one of 1 MiB took 0.8 s.
- **The same with no injected flip.** Join a million CRC-32 records of 200 bytes, the size in the switch's ticket, with bit 0 of byte 0 wrong in every 1,000th. `switch_to(:crc32c)` is refused in 0.15 s. README.md says to repair it and switch again, and its `mend` took **72 s** for those 200 KB. With 100 damaged records it took 6 s. It should take about as long as a few checks.

Each call does what README.md's table says. But that loop is the only way it gives to repair several inputs, examples/packing.stet has it too, and "Speed" doesn't warn of it.

### Known gaps, for the owner to decide
- **A damaged piece of a split passes every check of its own.** Adopt `1250.00;a long trailer`, with bit 3 of byte 0 flipped, and split off 8 bytes. That piece passes a switch, a packer and `to_bytes` as `9250.00;`. Only the other piece fails, and nothing makes a caller verify it. SPEC.md allows this, and README.md warns of it.
- **That damage can't be repaired or switched, even once the pieces are joined again.** With the right bytes, `repair` still fails with that input, and so does the switch. The ticket asks for a switch of "any guarded buffer". This is the open question in NOTES.md, and refusing looks like the safe answer to me.
- **`switch_to` is a check for only one of the two CRCs.** That same damaged buffer passes a switch to the CRC that it already has, as the ticket asks. A job that switches every record and takes that for a check would miss the damage in those that needed no switch.

### What I tried
- 32,000 random jobs (1.3 million calls) through a built caller, compared after each call with a Python model that has its own CRCs. They mixed splits, drops, joins, reblockings, packing, repairs and switches, with empty inputs, negative ids, wrong CRCs, sizes out of range and flips in many inputs. Nothing differed.
- 300 real flips in a running program's memory, timed to land in or just after a switch, an add, a reblocking, a drop or a check. Every one was caught, and every one around a switch or an add was then repaired.
- A switch, a split and a drop on 1 GiB and 5 GiB. The CRC-32s match zlib's, and no second copy is made. Switching 1 GiB took 0.2 s, and one and two million records took 0.13 and 0.28 s.
- Both of README.md's examples, in a new project, by `stet add`.
- Dropping 20,000 damaged records in a row takes 18 s, as README.md says. The owner has already accepted that.
