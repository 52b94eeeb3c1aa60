# handoff
A Stet package that carries CRC-32C or CRC-32 checksums through splitting, joining and reblocking. Recomputing a checksum at each step would bless whatever had been corrupted since the last one. Here each new checksum is derived from the old ones, so the damage still shows at the next check, which names the input that it came from.

Add it with `stet add PATH/TO/THIS/FOLDER jobs/handoff`, and then:

```stet
import jobs/handoff { Guarded }

fn main() {
  // Each input gets an id of your choice. Adopt bytes that came with a CRC, and seal new ones.
  record = Guarded.adopt(1, "123456789".bytes, 0xe306_9283)
  var blocks = handoff.reblock([record], 4)
  for edit block in blocks { block.prepend(Guarded.seal(0, "H:".bytes)) }

  // Verify all the pieces before you use any of them.
  handoff.verify_all(blocks) catch damage {
    Log.line("fetch these inputs again: {damage.suspects}")
    fail damage
  }

  for block in blocks {
    Console.print("{block.to_bytes().utf8_lossy()} {block.checksum.value.hex(8)}")
  }
}
```

**Verify every piece.** A split scans the smaller side of the input that it cuts, and deduces the other. If a bit had already flipped on the scanned side, that side passes and the *other* one fails. So don't just discard a piece. Use `drop_front` or `drop_back`, which verify what they remove.

examples/nightly.stet is a whole job, run with and without a fault. Build it with `stet build examples/nightly.stet -o tmp/nightly`.

## Calls
| Call | What it does | Data that it reads |
|-|-|-|
| `Guarded.adopt(id, bytes, crc)` | Guards bytes under the CRC that they came with | None |
| `Guarded.seal(id, bytes)`, `Guarded.empty()` | Guards new bytes, or none | Those bytes |
| `size()`, `checksum` | The size, and the derived checksum | None |
| `append(other)`, `prepend(other)`, `join(pieces)` | Joins buffers, and uses them up | None |
| `split_front(n)`, `split_back(n)` | Removes and returns n bytes | At most the smaller side's size |
| `drop_front(n)`, `drop_back(n)` | Splits off n bytes, verifies them and discards them | The same, and the n bytes |
| `reblock(pieces, block_size)` | Recuts pieces into blocks, of which the last may be short | At most their total size |
| `verify()`, `verify_all(pieces)` | Fails with `Damage { suspects }` on a mismatch | All of it |
| `to_bytes()` | Copies the bytes out, and verifies the copy | All of it |
| `unverified_front(n)`, `unverified_back(n)`, `unverified_chunks()` | Shows bytes with no check, as for finding where to cut | What you ask for |

- A size that a buffer doesn't have fails with `OutOfRange`, and changes nothing.
- CRC-32C is the default. For CRC-32, pass `:crc32` last to `adopt`, `seal`, `empty` and `join`. Mixing the two panics, as does a block size of 0.
- If you keep the bytes yourself, `Checksum` has the algebra alone: `of`, `extended`, `followed_by`, `without_prefix` and `without_suffix`.
- Your tests can inject a fault with `handoff.flip_bit(edit buffer, offset, bit)`.

## Speed
Splits and joins copy no data. Pieces share their input's memory, which is freed when the last of them goes. On one core of a Xeon with AVX-512, examples/benchmark.stet took these times for about 1 GB, where one plain scan takes 65 ms:

| Records | Block size | Reblock | Add headers | Join | Verify |
|-|-:|-:|-:|-:|-:|
| 1 of 1 GiB | 4,096 | 120 ms | 18 ms | 19 ms | 73 ms |
| 16,384 of 64 KiB | 32,760 | 49 ms | 3 ms | 4 ms | 77 ms |
| 5 million of 200 bytes | 4,096 | 300 ms | 36 ms | 220 ms | 210 ms |

`to_bytes` took another 0.3 to 1.1 s, and a second gigabyte.

## What's proved
These hold for both CRCs and any size, for calls that return. "From scratch" means std's bit-at-a-time definition.
- For undamaged data, every derived checksum equals one computed from scratch, after any series of splits, joins and reblockings.
- Changing one byte of a sound buffer, as a flipped bit does, makes one fault. After any such series, `verify_all` of all the pieces then fails, and suspects just that input. A drop either fails or leaves the fault in the buffer.
- Splitting, joining and reblocking keep every byte in order, and every block but the last is full.
- A check passes exactly when the bytes match the checksum.

proved.stet has the laws about a series of calls.

## What's only tested
- The `unverified_` calls, the order of the suspects, the suspects that `verify_all` gives for several faults, and a flip in a buffer's own checksum.
- That a split scans the smaller side, and that large jobs run in linear time.
- Generated jobs, with and without a flipped bit, are also compared with plain lists and a separate CRC.

A CRC doesn't stop forgery, and several faults can cancel out, about once in 2^32 times if they're random. Damage to the package's pointers, tables or code isn't covered.
