# handoff
This Stet package keeps data under a checksum while a job cuts it into blocks, adds headers and joins it again. A job that recomputes its checksums at each step accepts whatever faulty memory has changed since the last one. This package derives each new checksum from the old ones, so the damage still shows at the next check, which names the input to fetch again. It supports CRC-32C, which is the default, and CRC-32.

These are the words that it uses:
- An **input** is some bytes that you give it, such as a record or a header, with an id that you choose. Inputs may share an id, as headers usually do.
- A **buffer**, of type `Guarded`, holds bytes from any number of inputs. The buffers that a split or a reblocking gives you are its **pieces**.
- A **segment** is a run of one input's bytes in a buffer. Each has a checksum of its own.
- A **check** compares each segment with its checksum. If it fails, it gives a `Damage`, whose **suspects** are the ids of the damaged inputs, each given once, in ascending order.

## Cutting records into blocks
In your project, run `stet add PATH/TO/THIS/FOLDER jobs/handoff`. Save this program as src/main.stet, and run it with `stet run src/main.stet`.

```stet
import jobs/handoff { Guarded }

fn write_blocks(text: Str) {
  // Adopt bytes that came with a CRC, and seal new ones.
  record = Guarded.adopt(1, text.bytes, 0xe306_9283)
  var blocks = handoff.reblock([record], 4)
  for edit block in blocks { block.prepend(Guarded.seal(0, "H:".bytes)) }

  // Verify all the pieces before you use any of them.
  handoff.verify_all(blocks) catch damage {
    Console.print("Fetch these inputs again: {damage.suspects}")
    return
  }

  for block in blocks {
    Console.print("{block.to_bytes().utf8_lossy()} {block.checksum.value.hex(8)}")
  }
}

fn main() {
  write_blocks("123456789")
  write_blocks("923456789")  // One bit of this copy has flipped.
}
```

It prints the sound record's blocks with their checksums, and refuses the damaged record:

```text
H:1234 a6ba801a
H:5678 408fbbff
H:9 2d1e6ece
Fetch these inputs again: [1]
```

**Verify every piece.** A split scans the smaller side of the segment that it cuts, and deduces the other side's checksum. If a bit had already flipped on the scanned side, that side passes and the *other* one fails. So a piece isn't safe just because it passes its own check, and nothing makes you verify the others.

**Don't just discard a piece.** Use `drop_front` or `drop_back`, which verify what they remove. If that fails, the bytes are gone, but the buffer keeps **evidence** of the damage, so you can carry on and its later checks still name the input. The next bytes that you split off that end take the evidence with them. Until then, another drop from that end may fail for it again.

## Writing blocks as you go
A `Packer` makes blocks that can each be trusted alone, so you can write one and forget it. It refuses a damaged record, and you can then adopt a new copy. If a bit flips later, only the block that holds it fails, and you can repair that block. Run this program in the same way.

```stet
import jobs/handoff { Guarded, Packer }

// These stand for the system that holds your records.
const records: List<Text> = ["one;", "1250.00;"]
const crcs: List<u32> = [0x60bf_56bf, 0x2c35_3eda]

fn fetch(id: Int) -> List<u8> { records[id].bytes }

fn write(take block: Guarded) {
  bytes = block.to_bytes() catch damage {
    block.repair_all(damage.suspects.map(id => (id, fetch(id))))
    block.to_bytes()
  }

  Console.print("{bytes.utf8_lossy()} {block.checksum.value.hex(8)}")
}

fn main() {
  var packer = Packer.new(8)
  for id, text in ["one;", "9250.00;"] {  // The second record arrives damaged.
    var record = Guarded.adopt(id, text.bytes, crcs[id])
    blocks = packer.add(edit record) catch _ {
      Console.print("Fetching record {id} again")
      record = Guarded.adopt(id, fetch(id), crcs[id])
      packer.add(edit record)
    }

    for block in take blocks { write(block) }
  }

  if packer.flush() is some(block) { write(block) }
}
```

It prints:

```text
Fetching record 1 again
one;1250 808effc7
.00; d581584f
```

**Add whole inputs.** If you add a piece of a split, you can only trust its blocks once you've verified the other pieces too.

examples/nightly.stet and examples/packing.stet are longer versions of these two jobs.

## Repairing
A repair compares each damaged segment with a fresh copy of its input, and then checks the whole buffer. So give several inputs to `repair_all`, and don't call `repair` in a loop.

**A plain repair mends one bit in each segment.** The segment takes the fresh bytes only if they match its checksum, and differ from its own in exactly one bit. So after one flipped bit in an input of under 256 MiB, no copy can put in wrong bytes. In a longer input, CRC-32C can't always tell which bit flipped.

**Only vouch for an input that has an id of its own, and hasn't changed since you guarded it.** You vouch by passing `:vouched`, and a segment with any amount of damage then takes any bytes that match its checksum. Other bytes can match too. For example, records of one size that end in their own CRC all have the same checksum.

**Some damage can't be repaired.** No repair changes a size or a checksum, so a wrong one stays wrong. Nor does a repair clear a failed drop's evidence, or damage that a split moved from another piece. In those cases, discard all of that input's pieces and adopt it again.

## Switching CRCs
To join or pack a buffer that has the other CRC, switch it first, as in `record.switch_to(:crc32c)`. A damaged buffer is refused, and stays as it was. Repair it, or split off any evidence with the bytes next to it, and try again.

**A switch is no substitute for a check.** It does nothing if the buffer already has that CRC. If you switch a piece of a split, you still have to verify the other pieces.

## Calls
`stet doc handoff.stet`, in this folder, gives the full signatures.

| Call | What it does |
|-|-|
| `Guarded.adopt(id, bytes, crc)` | Guards bytes under the CRC that they came with, without reading them |
| `Guarded.seal(id, bytes)`, `Guarded.empty()` | Guards new bytes, or none |
| `size()`, `checksum` | Gives the size, or the derived checksum |
| `append(other)`, `prepend(other)`, `join(pieces)` | Joins buffers, and uses them up |
| `split_front(n)`, `split_back(n)` | Removes and returns n bytes |
| `drop_front(n)`, `drop_back(n)` | Removes n bytes, verifies them and discards them |
| `reblock(pieces, block_size)` | Recuts pieces into blocks, of which the last may be short |
| `verify()`, `verify_all(pieces)` | Checks all the bytes |
| `to_bytes()` | Copies the bytes out, and checks the copy |
| `unverified_front(n)`, `unverified_back(n)`, `unverified_chunks()` | Shows bytes with no check, as for finding where to cut |
| `Packer.new(block_size)`, `waiting_size()` | Makes a packer, or says how many bytes wait in it, which is fewer than a block |
| `packer.add(edit record)` | Checks the record, leaves it empty, and returns the blocks that it fills |
| `packer.flush()` | Returns any waiting bytes as a short block, after which you can go on adding |
| `repair(id, bytes)`, `repair_all(inputs)` | Repairs from one whole input, or from a list of `(id, bytes)` whose ids may repeat. What it mends stays mended, even if its check fails |
| `switch_to(algorithm)` | Puts the buffer under `:crc32c` or `:crc32` |

- A size that a buffer doesn't have fails with `OutOfRange`, and changes nothing.
- For CRC-32, pass `:crc32` last to `adopt`, `seal`, `empty`, `join` and `Packer.new`. Mixing the two CRCs panics, as does a block size of 0 or a total of over 2^56 bytes.
- If you keep the bytes yourself, `Checksum` has the algebra alone: `of`, `extended`, `followed_by`, `without_prefix` and `without_suffix`. Removing more bytes than it covers panics.
- Your tests can inject faults with `flip_bit`, `flip_input_bit` and `flip_waiting_bit`, from handoff.fakes. Each flip copies the segment that it's in, so cut a large input before you flip many of its bits.

## Limits
- A CRC doesn't stop forgery, and several random faults in one input cancel out about once in 2^32 times. Damage to the package's pointers, sizes, tables or code isn't covered.
- A flip in a stored checksum, or in the copy that `to_bytes` makes, may put sound inputs among the suspects.
- Splits, joins, adds and switches copy no data, and a repair copies just the segments that it mends. Pieces share their input's memory, which is freed when the last of them goes. Reblocking 1 GiB takes a fraction of a second on one core, and examples/benchmark.stet times each stage.
- A split or a join takes time for each segment on its smaller side. So add many headers as the first example does, and not by splitting and rejoining one large buffer for each.
- A drop takes time for all the evidence at its end, so dropping 20,000 damaged records in a row took 18 s. To skip that many, split each one off and append it to a buffer of rejects, which you verify with the other pieces.
- `repair_all` tries each copy of a repeated id on each of that id's damaged segments.

## What's proved
`stet prove` proves these for both CRCs. A *series* is any number of splits, joins, reblockings, drops, switches, sealed headers and passes through a new packer, in any order, even if some fail.

- **Sound data stays sound.** After any series on undamaged data, no check fails, and every checksum equals one computed from scratch.
- **Damage is never lost.** Flip any one bit of sound data, or start with any number of inputs that don't match their checksums. After any series, `verify_all` of all the pieces names exactly the damaged inputs. A drop that fails on the way names only damaged ones.
- **A check passes exactly when every segment matches its checksum.** `to_bytes` checks the very copy that it returns.
- **No byte is lost, repeated or reordered** by a split, a join or a reblocking, and every block of a reblocking but the last is full. A drop removes just the bytes that you name. No two pieces share a byte of memory, though the proof can't tell apart inputs that share an id.
- **A packer refuses exactly the records that would fail a check,** and then nothing changes. Its blocks hold the other records' bytes once and in order. A bit that flips while it waits in the packer fails only its own block.
- **A repair changes just the segments that "Repairing" describes,** and `repair_all` leaves the same bytes as repairing from each input in turn.
- **No plain repair lets wrong bytes pass** after one flipped bit in a sound buffer of under 256 MiB, however you split it, repair the pieces and rejoin them in order.
- **One flipped bit in an input's right bytes can be put right** by a plain repair from those bytes, if the buffer was sound and you repair it before any other step. If you repair it during any series instead, plain or vouched for, it never has wrong bytes while every piece passes. Both are proved for an input with an id of its own.
- **A switch changes no byte, and no byte's input or offset.** A switch to the other CRC is refused exactly when a check would fail, and switching back gives the first checksum.
- **Reading is limited.** A join reads no data, a split scans no more than its smaller side holds, and an accepted add scans no byte twice. `repair_all` makes one search for damage and one check.
- **A valid call returns,** with no panic and no endless loop, unless memory runs out. That covers guarding, splitting, joining, reblocking, dropping, packing, repairing, switching, verifying, `to_bytes` and the `Checksum` calls.

The proofs flip only bits of data, and only between calls. Those about reading would miss an extra read inside the `segment` module, which holds the bytes. They assume std's claims about its own CRC code. The laws about series are in proved.stet, proved_packer.stet and proved_repair.stet, and the other claims are on the calls.

## What's only tested
`stet test --scripts` runs generated jobs beside plain lists and a separate CRC, and runs both programs above. It also tests these, which aren't proved:
- A flip in a stored checksum is caught, and one in the outgoing copy makes all of the buffer's inputs suspects.
- A failed drop names the same suspects as a check of its bytes would, and leaves the evidence at its own end.
- No plain repair lets wrong bytes pass when there are drops, packing, switches or reordering among the steps.
- A flipped bit can be repaired in an input that shares its id, or after it waited in a packer.
- A split between two inputs scans nothing, and large jobs finish in seconds.
- A program that copies a `Guarded` doesn't compile.

Three things are neither proved nor tested:
- A bit that flips in the middle of an add or a switch should still be caught, since an add reads each byte once, and a switch checks the old checksums last.
- Plain repairs should be as safe in a buffer of 256 MiB or more that's made of smaller inputs, since each segment is judged alone.
- That a switch copies no data was only measured by hand.
