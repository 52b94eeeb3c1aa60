// Packs records into blocks that can each be trusted alone.
//
// A split deduces one side's checksum, so damage on the other side shows in the wrong piece. An add
// deduces nothing. It scans each block's share of a record, and accepts the record only if those
// same checksums add up to the ones that guarded it. So a bit that flips before its byte is read
// has the record refused, and one that flips afterward fails its own block.

part of handoff

// Fewer bytes than a block are left waiting between adds, and it keeps no input that has none.
pub unique type Packer { pub readonly block_size: Size, waiting: Guarded }
  claim @waiting.size() < @block_size and @waiting.has_no_empty_segment()

pub fn Packer.new(block_size: Size, algorithm: Algorithm = :crc32c) -> Packer {
  require block_size >= 1

  claim never panics
  claim terminates
  claim result.block_size == block_size and result.algorithm() == algorithm
  claim result.contents() == [] and result.addresses() == [] and result.faults() == []

  Packer { block_size, waiting: Guarded.empty(algorithm) }
}

pub fn Packer.algorithm(self) -> Algorithm { @waiting.checksum.algorithm }

pub fn Packer.waiting_size(self) -> Size {
  claim result == @contents().size and result < @block_size

  @waiting.size()
}

// Checks a record, takes its bytes, and returns the blocks that it fills. The record is left empty.
// One that would fail its own check is refused with the same suspects, and then nothing changes.
pub fn Packer.add(edit self, edit record: Guarded) -> List<Guarded> fails Damage {
  require record.checksum.algorithm == @algorithm()

  claim never panics
  claim terminates
  claim succeeds == ((old record).faults() == [])
  claim if fails Damage(damage) { damage.names((old record).faults()) }
  claim if fails { identical(self, old self) and identical(record, old record) }
  claim @block_size == old @block_size and @algorithm() == (old self).algorithm()
  claim if succeeds {
    all_contents(result) + @contents() == (old self).contents() + (old record).contents()
      and all_addresses(result) + @addresses() == (old self).addresses() + (old record).addresses()
      and record.size() == 0
      and record.faults() == []
  }

  claim if succeeds {
    every block in result {
      block.size() == @block_size and block.checksum.algorithm == @algorithm()
    }
  }

  // Damage to the waiting bytes goes with them into the first block, and nowhere else.
  claim if succeeds and result.is_empty() { @faults() == (old self).faults() }
  claim if succeeds and not result.is_empty() {
    result[0].faults() == (old self).faults()
      and @faults() == []
      and every index in 1..result.size { result[index].faults() == [] }
  }

  // Unless it refuses the record, all that it reads is one pass over that.
  claim never uses Segment.bytes except [Cutter.check_and_cut, Guarded.suspects]
  claim if succeeds { Guarded.suspects never called }
  claim Cutter.check_and_cut.calls.size <= 1
  claim before Cutter.check_and_cut(_, checked) { identical(checked, old record) }

  var cutter = Cutter.new(@block_size - @waiting.size(), @block_size, @algorithm())
  if not cutter.check_and_cut(record) { fail Damage.of(record.suspects()) }
  record = Guarded.empty(@algorithm())

  var blocks = take cutter.full
  if blocks.is_empty() {
    @waiting.append(take cutter.rest)
  } else {
    spec cut = blocks
    blocks[0].prepend(replace(edit @waiting, take cutter.rest))
    proof first_block_apart(cut)
    proof first_block_apart(blocks)
    prove identical(blocks[1..], cut[1..])
  }

  blocks
}

// Returns the waiting bytes as a short block, or none if no bytes wait.
pub fn Packer.flush(edit self) -> Guarded? {
  claim never panics
  claim terminates
  claim (result is none) == ((old self).contents() == [])
  claim if result is some(block) {
    block.contents() == (old self).contents()
      and block.addresses() == (old self).addresses()
      and block.faults() == (old self).faults()
      and block.checksum.algorithm == @algorithm()
  } else {
    (old self).faults() == []
  }

  claim @contents() == [] and @addresses() == [] and @faults() == []
  claim @block_size == old @block_size and @algorithm() == (old self).algorithm()
  claim never uses Segment.bytes

  if @waiting.size() == 0 { return none }
  replace(edit @waiting, Guarded.empty(@algorithm()))
}

// The bytes that an add has read so far, cut where the blocks will end. They're kept apart from the
// packer until the whole record has passed. The first block is short by the bytes that wait in the
// packer.
type Cutter { first_size: Size, block_size: Size, full: List<Guarded>, rest: Guarded }
  claim @block_size >= 1 and @rest.size() < if @full.is_empty() { @first_size } else { @block_size }
  claim @rest.faults() == [] and @rest.has_no_empty_segment()
  claim every index, block in @full {
    block.size() == (if index == 0 { @first_size } else { @block_size })
      and block.faults() == []
      and block.checksum.algorithm == @rest.checksum.algorithm
  }

fn Cutter.new(first_size: Size, block_size: Size, algorithm: Algorithm) -> Cutter {
  require 1 <= first_size <= block_size

  Cutter { first_size, block_size, full: [], rest: Guarded.empty(algorithm) }
}

// How many more bytes the next block needs.
fn Cutter.room(self) -> Size {
  (if @full.is_empty() { @first_size } else { @block_size }) - @rest.size()
}

// Checks the record by the same scans that give the blocks their checksums. Checking first and
// scanning again would bless a bit that flipped in between.
fn Cutter.check_and_cut(edit self, record: Guarded) -> Bool {
  require record.checksum.algorithm == @rest.checksum.algorithm

  claim never panics
  claim terminates
  claim result == (record.faults() == [])
  claim if result { @continues(old self, record.contents(), record.addresses()) }

  // It reads each of the record's segments at most once, and nothing else.
  claim never uses Segment.bytes except [Cutter.add_segment]
  claim before Cutter.add_segment(_, segment) {
    Cutter.add_segment.calls.size < record.segments.size
      and identical(segment, record.segments[Cutter.add_segment.calls.size])
  }

  record.passes_check((index, segment, _) => {
    spec done = record.segments.items()[..index]

    invariant faults_of(done) == [] and @continues(old self, bytes_of(done), addresses_of(done))

    @add_segment(segment) == segment.checksum
  })
}

// Adds a segment's bytes to the blocks, and returns the checksum of what it read.
fn Cutter.add_segment(edit self, segment: Segment) -> Checksum {
  require segment.checksum.algorithm == @rest.checksum.algorithm

  claim never panics
  claim terminates
  claim result.describes(segment.bytes()) and result.algorithm == segment.checksum.algorithm
  claim @continues(old self, segment.bytes(), segment.addresses())

  // Each scan is of this segment, and starts after the earlier ones end.
  claim never uses Segment.bytes except [Segment.scanned_slice]
  claim before Segment.scanned_slice(source, at, _) {
    identical(source, segment) and scans_end_by(at)
  }

  var scanned = Checksum.empty(segment.checksum.algorithm)
  while scanned.size < segment.size() {
    decreases segment.size() - scanned.size
    invariant scanned.size <= segment.size() and scanned.algorithm == segment.checksum.algorithm
    invariant scanned.describes(segment.bytes()[..scanned.size])
    invariant @continues(
      old self,
      segment.bytes()[..scanned.size],
      segment.addresses()[..scanned.size],
    )
    invariant scans_end_by(scanned.size)

    slice = segment.scanned_slice(scanned.size, min(@room(), segment.size() - scanned.size))
    scanned = scanned.followed_by(slice.checksum)
    @push(slice)
  }

  scanned
}

fn Cutter.push(edit self, take slice: Segment) {
  require 1 <= slice.size() <= @room(), slice.checksum.algorithm == @rest.checksum.algorithm
  proved require slice.faults() == []

  claim never panics
  claim @continues(old self, (old slice).bytes(), (old slice).addresses())

  fills_block = slice.size() == @room()
  @rest.append(Guarded.of(slice))
  if fills_block {
    @full.push(replace(edit @rest, Guarded.empty(@rest.checksum.algorithm)))
  }
}

// The claims above are written in these terms. A packer's are those of its waiting bytes.

pub spec fn Packer.contents(self) -> [u8] { @waiting.contents() }

pub spec fn Packer.addresses(self) -> [Address] { @waiting.addresses() }

pub spec fn Packer.faults(self) -> [Int] { @waiting.faults() }

// Whether this call's scans so far have all ended at or before this offset.
spec fn scans_end_by(end: Int) -> Bool {
  every Segment.scanned_slice(_, at, size) returned _ { at + size <= end }
}

spec fn Guarded.has_no_empty_segment(self) -> Bool {
  every segment in @segments.items() { segment.size() > 0 }
}

// Whether this is the earlier cutter with just these bytes added.
spec fn Cutter.continues(self, earlier: Cutter, bytes: [u8], addresses: [Address]) -> Bool {
  @first_size == earlier.first_size
    and @block_size == earlier.block_size
    and @rest.checksum.algorithm == earlier.rest.checksum.algorithm
    and all_contents(@full) + @rest.contents()
      == all_contents(earlier.full) + earlier.rest.contents() + bytes
    and all_addresses(@full) + @rest.addresses()
      == all_addresses(earlier.full) + earlier.rest.addresses() + addresses
}

proof fn first_block_apart(blocks: [Guarded]) {
  require blocks.size > 0

  claim all_contents(blocks) == blocks[0].contents() + all_contents(blocks[1..])
  claim all_addresses(blocks) == blocks[0].addresses() + all_addresses(blocks[1..])
}
