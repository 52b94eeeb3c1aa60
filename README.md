# handoff
A Stet package that carries CRC-32C or CRC-32 checksums through splitting, joining and reblocking. Recomputing a checksum at each step would bless whatever had been corrupted since the last one. Here each new checksum is derived from the old ones, so the damage still shows at the next check, which names the input that it came from.

Add it with `stet add PATH/TO/THIS/FOLDER jobs/handoff`, and then:

```stet
import jobs/handoff { Guarded }

fn main() {
  // Each input gets an id of your choice. Adopt bytes that came with a CRC, and seal new ones.
  record = Guarded.adopt(1, "123456789".bytes, 0xe306_9283)
  var blocks = handoff.reblock([record], 4)
  for edit block in blocks { block.prepend(Guarded.seal(0, "H:".bytes)) }

  // Verify all the pieces before you use any of them.
  handoff.verify_all(blocks) catch damage {
    Log.line("fetch these inputs again: {damage.suspects}")
    fail damage
  }

  for block in blocks {
    Console.print("{block.to_bytes().utf8_lossy()} {block.checksum.value.hex(8)}")
  }
}
```

**Verify every piece.** A split scans the smaller side of the input that it cuts, and deduces the other. If a bit had already flipped on the scanned side, that side passes and the *other* one fails. So don't just discard a piece. Use `drop_front` or `drop_back`, which verify what they remove.

**A failed drop keeps the evidence,** so you can log it and carry on. Its bytes are gone, but the buffer's later checks fail and name the damaged inputs, even if it has no bytes left. The evidence stays at the end that you dropped from, and the next bytes that you split off there take it along, so sound records further on still pass. Until then, another drop from that end may fail for it again.

examples/nightly.stet is a whole job, run with and without a fault. Build it with `stet build examples/nightly.stet -o tmp/nightly`.

## Writing blocks as you go
A `Packer` makes blocks that can each be trusted alone, so you can write one and forget it. If a record is damaged, it's refused, and you can adopt a new copy, however bad the damage was. If a bit flips once the record is accepted, only the block that holds it fails, and you can fetch the input again and repair that block. In this job, `fetch`, `crc_of` and `save` are your own:

```stet
import jobs/handoff { Damage, Guarded, Packer }

fn pack(ids: [Int]) {
  var packer = Packer.new(4096)
  for id in ids {
    var record = Guarded.adopt(id, fetch(id), crc_of(id))
    blocks = packer.add(edit record) catch _ {
      record = Guarded.adopt(id, fetch(id), crc_of(id))
      packer.add(edit record)
    }

    for block in take blocks { write(block) }
  }

  if packer.flush() is some(block) { write(block) }
}

fn write(take block: Guarded) {
  bytes = block.to_bytes() catch damage {
    mend(edit block, damage)
    block.to_bytes()
  }

  save(bytes, block.checksum.value)
}

fn mend(edit buffer: Guarded, damage: Damage) {
  buffer.repair_all(damage.suspects.map(id => (id, fetch(id))))
}
```

examples/packing.stet runs that job with a fault.

**Add whole inputs.** A piece of a split is taken on its own check, so its blocks can only be trusted once you've verified its other pieces too.

## Repairing
A *segment* is a run of one input's bytes, with the checksum that's kept for it. A repair judges each damaged segment alone, against the fresh bytes at its offsets. Each call ends with a check of the whole buffer, so give several inputs to `repair_all`, as `mend` does above, and don't call `repair` in a loop.

**A plain repair mends one bit in each segment.** The segment takes the fresh bytes only if they match its checksum, and differ from its own in exactly one bit. So after one flipped bit in an input of under 256 MiB, no copy can put in wrong bytes, even if inputs share an id or the source has changed. In a longer input, CRC-32C can't always tell which bit flipped.

**For heavier damage, you can vouch for the bytes,** as in `buffer.repair(id, bytes, :vouched)`. A damaged segment then takes any bytes that match its checksum. **Only vouch for an input that has an id of its own, and hasn't changed since you guarded it.** Records of one size that end in their own CRC all have the same checksum, so they can't be told apart.

**No repair changes a checksum.** So a copy that's too short repairs nothing where it's short, and a wrong CRC or a flipped checksum stays wrong. **Neither the evidence of a failed drop nor damage that a split moved from another piece is cleared.** For those, discard all of that input's pieces and adopt it again. One flipped bit of data in a packer's block can always be put right by a plain repair, if its records were whole inputs.

## Switching CRCs
To join or pack a buffer that has the other CRC, switch it first, as in `record.switch_to(:crc32c)`. Each byte keeps its input and its offset there, and the input's other pieces keep their CRC.

**A damaged buffer isn't switched,** since a fresh checksum would bless the damage. The call fails with `Damage`, as a check would, and changes nothing. Repair the buffer, as `mend` does, and switch it again. If a failed drop's evidence is in the way, split it off with the bytes next to it, and the rest can be switched. A piece of a split is taken on its own check, so you still have to verify its other pieces.

## Calls
| Call | What it does | Data that it reads |
|-|-|-|
| `Guarded.adopt(id, bytes, crc)` | Guards bytes under the CRC that they came with | None |
| `Guarded.seal(id, bytes)`, `Guarded.empty()` | Guards new bytes, or none | Those bytes |
| `size()`, `checksum` | The size, and the derived checksum | None |
| `append(other)`, `prepend(other)`, `join(pieces)` | Joins buffers, and uses them up | None |
| `split_front(n)`, `split_back(n)` | Removes and returns n bytes | At most the smaller side's size |
| `drop_front(n)`, `drop_back(n)` | Splits off n bytes, verifies them and discards them, but keeps any evidence of damage | The same, and the n bytes, up to three times if it fails |
| `reblock(pieces, block_size)` | Recuts pieces into blocks, of which the last may be short | At most their total size |
| `verify()`, `verify_all(pieces)` | Checks each input's bytes, and fails with `Damage { suspects }` on a mismatch | All of it |
| `to_bytes()` | Copies the bytes out, and verifies the copy | All of it |
| `Packer.new(block_size)`, `waiting_size()` | Makes a packer, and says how many bytes wait in it, which is fewer than a block | None |
| `packer.add(edit record)` | Checks the record, leaves it empty, and returns the blocks that it fills. If it fails with `Damage`, neither the record nor the packer changes | The record, once, or up to twice if it's refused |
| `packer.flush()` | Returns the waiting bytes as a short block, or none. You can go on adding | None |
| `repair(id, bytes)`, `repair(id, bytes, :vouched)` | Mends that input's damaged segments from all of its bytes, and then verifies the buffer. Repaired segments stay so, even if that fails | That input's segments, the fresh bytes for the damaged ones, and what `verify` reads |
| `repair_all(inputs)`, `repair_all(inputs, :vouched)` | Takes a list of `(id, bytes)`, leaves what repairing from each in that order would, and then verifies the buffer once. Ids may come in any order, repeat or be missing | All of it, each damaged segment and its fresh bytes for each copy of its input, and what `verify` reads |
| `switch_to(algorithm)` | Checks the buffer, and puts it under `:crc32c` or `:crc32`. If it fails with `Damage`, nothing changes. If the buffer already has that CRC, it does nothing | All of it, once with each CRC, or up to three times if it's refused. None if it already has that CRC |
| `unverified_front(n)`, `unverified_back(n)`, `unverified_chunks()` | Shows bytes with no check, as for finding where to cut | What you ask for |

- A size that a buffer doesn't have fails with `OutOfRange`, and changes nothing.
- The suspects are the damaged inputs. A flip in a stored checksum may put sound inputs among them too.
- CRC-32C is the default. For CRC-32, pass `:crc32` last to `adopt`, `seal`, `empty`, `join` and `Packer.new`. Mixing the two panics, as does a block size of 0 or a total of over 2^56 bytes.
- If you keep the bytes yourself, `Checksum` has the algebra alone: `of`, `extended`, `followed_by`, `without_prefix` and `without_suffix`. Removing more bytes than a `Checksum` covers panics.
- Your tests can inject a fault with `handoff.flip_bit(edit buffer, offset, bit)`. To have every piece of an input see it, use `handoff.flip_input_bit(edit pieces, id, offset, bit)`. For a byte that waits in a packer, use `handoff.flip_waiting_bit(edit packer, offset, bit)`. Each flip copies the segment that it's in, so cut a large input before you flip many of its bits.

## Speed
Splits, joins, adds and switches copy no data, and a repair copies just the segments that it mends. Pieces share their input's memory, which is freed when the last of them goes. On one core of a Xeon with AVX-512, examples/benchmark.stet took these times for about 1 GB, where one plain scan takes 130 ms:

| Records | Block size | Reblock | Add headers | Join | Verify |
|-|-:|-:|-:|-:|-:|
| 1 of 1 GiB | 4,096 | 220 ms | 43 ms | 30 ms | 140 ms |
| 16,384 of 64 KiB | 32,760 | 89 ms | 5 ms | 6 ms | 140 ms |
| 5 million of 200 bytes | 4,096 | 400 ms | 61 ms | 280 ms | 320 ms |

`to_bytes` took another 0.5 to 0.7 s, and a second gigabyte.

A packer keeps only the inputs that have bytes waiting. Making 5 million records of 200 bytes, packing them in blocks of 4,096 and copying each block out took 1.5 s and 14 MB.

Switching one input of 1 GiB took 0.3 s and no more memory. Switching a join of a million records of 200 bytes took 0.2 s. A switch holds a second list of the buffer's segments until it returns.

Mending a million records of 200 bytes with `repair_all` took 0.3 s when every one was damaged, and mending a sound block of 16 MiB from its 83,887 records took 12 ms. If an id comes more than once, each copy is tried on each of that id's damaged segments.

A split or a join also takes time for each input and earlier cut on its smaller side. So add many headers as the example does, and not by splitting one large buffer and joining it again for each.

A drop also takes time for each earlier fault whose evidence is still at its end. Dropping 20,000 damaged records in a row, with no split between, took 18 s, and twice as many take four times as long. To skip that many, split each one off and append it to a buffer of rejects, which you verify with the other pieces.

## What's proved
These hold for both CRCs and any size. proved.stet and its parts have the laws.

A *series* is any number of these steps, in any order: a split, a join, a reblocking, a drop, a switch, sealing a header, or putting one piece through a new packer. It carries on after a step that fails.

### Checks, splits, joins and drops
- **Sound data stays sound.** After any series on undamaged data, no check fails, and every derived checksum equals one computed from scratch.
- **A flipped bit is caught.** Start with sound pieces, flip any one bit of their data, and run any series. `verify_all` of all the pieces fails, and the only suspect is the input that the bit came from.
- **One damaged input can't hide another.** If any number of inputs don't match their checksums, then after any series `verify_all` of all the pieces names every one, and no sound input. A drop that fails on the way names only damaged inputs.
- **A check passes exactly when every segment matches its checksum,** and then the bytes match the buffer's checksum too. Otherwise it names just the inputs with a mismatch, in ascending order. `to_bytes` checks the very copy that it returns. A piece of a split can pass with wrong bytes, and then another piece fails.
- **A drop never removes evidence,** whether it passes or fails. If just one segment was damaged, the buffer's checksum still doesn't match its bytes. Several damaged segments can cancel out in that checksum, but they still fail a check.
- **No byte is lost, repeated or reordered** by a split, a join or a reblocking. Every block but the last is full, and none is empty unless all the pieces were. A drop removes just the bytes that you name, and the `unverified_` calls show just the buffer's bytes.
- **No two pieces share a byte of memory,** so one flip can't show up twice. The proof traces a byte by its input's id and its offset. So if three inputs share an id, it only says that each offset is held at most three times.

### Packing
- **A packer refuses exactly the records that would fail a check,** with the same suspects, and then nothing changes.
- **Its blocks hold each accepted record's bytes once and in order,** and nothing else. Each block from an add is full, and the packer keeps no input that has no bytes waiting.
- **A flipped bit spoils only its own block.** If a bit flips in a sound record, and you add that record without cutting it, it's refused. If the bit flips while it waits or once it's in a block, just the block that holds it fails, and names its input.

### Repairing
- **A repair changes just that input's damaged segments,** and exactly those whose fresh bytes match their checksums, and are one bit from their own or vouched for. It changes no size or checksum. It fails exactly when a check then would, with the same suspects.
- **Repairing from many inputs at once leaves the same bytes as repairing from each in turn,** and then fails exactly when a check would, with the same suspects.
- **No plain repair lets wrong bytes pass.** Flip any one bit of a sound buffer of under 256 MiB, whose inputs may share ids. Split it anywhere, repair a piece from any id and bytes, and join it again, as often as you like. If it then passes, it holds the bytes that it had at first.
- **A repair from the right bytes hides nothing,** plain or vouched for. Start with sound pieces that hold an input's right bytes, and flip any one bit. Run any series with repairs among its steps, always repairing that input from its right bytes. If all the pieces then pass, they hold its right bytes.
- **One flipped bit can be put right by a plain repair,** if the buffer had the right bytes and passed its check until then, and you repair it before any other step.

The last two are proved for an input with an id of its own.

### Switching
- **A switch changes no byte, and no byte's input or offset.**
- **A switch to the other CRC is refused exactly when a check would fail,** with the same suspects, and then nothing changes. Otherwise the buffer shows the new CRC of its bytes, and switching it back gives the checksum that it had at first.
- **Naming the CRC that a buffer already has changes nothing,** and passes even if the buffer is damaged.

### What a call reads, and that it returns
- **A split scans at most once, and no more bytes than its smaller side holds.** A reblocking scans at most one block's size for each cut.
- **An accepted add scans no byte of the record twice,** and reads nothing else.
- **`repair_all` makes one search for damage and one check, however many inputs it's given.** In between, each input only visits segments that have its id.
- **A join reads no data,** and nor does a switch to the CRC that the buffer already has.
- **A valid call returns,** with no panic and no endless loop, unless memory runs out. That covers guarding, splitting, joining, reblocking, dropping, packing, repairing, switching, verifying, `to_bytes` and the `Checksum` calls. A join is valid if its pieces use one CRC and total at most 2^56 bytes.

### Limits of the proofs
- They flip only bits of data, and only between calls.
- Those about reading would miss an extra read inside segment.stet, which holds the bytes.
- "From scratch" means std's bit-at-a-time definition, and they assume std's claims about its own CRC code.

## What's only tested
- That a user's program can't copy a `Guarded`. The compiler enforces it, and test/unique.sh checks that it does.
- A flip in a checksum that a buffer holds, whether its own or one that's kept for an input.
- Who is blamed for a flip in the outgoing copy. It's proved that a copy which doesn't match is refused.
- That a failed drop names the same suspects as a check of its bytes would, and leaves the evidence at its own end. It's proved that a split hands each fault to just one piece.
- That a split between two inputs scans nothing, and that large jobs like the benchmark's, large switches and repairs from many inputs run in linear time. That a switch copies no data was only measured by hand.
- That no plain repair lets wrong bytes pass when there are drops, packing, switches or reordering among the steps. That it also holds in a buffer of 256 MiB or more, made of smaller inputs, rests on each segment being judged alone.
- That a flip can be put right in an input that shares its id, and that a flip among the waiting bytes can be repaired once its block comes out.
- Generated jobs are also compared with plain lists and a separate CRC: undamaged, with a bit flipped in one piece, with one flipped in the memory that an input's pieces share, with flips in many inputs, and with two wrong CRCs that cancel in a join. They include packing, repairing and switching.

No proof or test flips a bit in the middle of an add or a switch, so these rest on reasoning:
- An add reads each byte once. So a flip during it acts like one before it or one after it, and those are proved.
- It's proved that a switch makes its new checksums first, and checks the old ones last. So either that check sees the flip and the switch is refused, or the next check fails.

Your calls are checked at run time for mixed CRCs, a block size of 0 and too large a total. Nothing checks that you verify every piece.

A CRC doesn't stop forgery, and several faults within one input can cancel out, about once in 2^32 times if they're random. Damage to the package's pointers, sizes, tables or code isn't covered.
