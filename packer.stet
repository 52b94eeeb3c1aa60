// Packs records into blocks that can each be trusted alone.
//
// A split deduces one side's checksum, so damage on the other side shows in the wrong piece. An add
// deduces nothing. It scans each block's part of a record, and accepts the record only if those
// same checksums add up to the ones that guarded it. So a bit that flips before its byte is read
// has the record refused, and one that flips afterward fails its own block.

part of handoff

// Fewer bytes than a block are left waiting between adds.
pub unique type Packer { pub readonly block_size: Size, waiting: Guarded }
  claim @waiting.size() < @block_size

pub fn Packer.new(block_size: Size, algorithm: Algorithm = :crc32c) -> Packer {
  require block_size >= 1

  Packer { block_size, waiting: Guarded.empty(algorithm) }
}

pub fn Packer.algorithm(self) -> Algorithm { @waiting.checksum.algorithm }

pub fn Packer.waiting_size(self) -> Size { @waiting.size() }

// Checks a record, takes its bytes, and returns the blocks that it fills. The record is left empty.
// One that would fail its own check is refused with the same suspects, and then nothing changes.
pub fn Packer.add(edit self, edit record: Guarded) -> List<Guarded> fails Damage {
  require record.checksum.algorithm == @algorithm()

  var cutter = Cutter.new(@block_size - @waiting.size(), @block_size, @algorithm())
  if not cutter.check_and_cut(record) { fail Damage.of(record.suspects()) }
  record = Guarded.empty(@algorithm())

  var blocks = take cutter.full
  if blocks.is_empty() {
    @waiting.append(take cutter.rest)
  } else {
    blocks[0].prepend(replace(edit @waiting, take cutter.rest))
  }

  blocks
}

// Returns the waiting bytes as a short block, or none if no bytes wait.
pub fn Packer.flush(edit self) -> Guarded? {
  if @waiting.size() == 0 { return none }
  replace(edit @waiting, Guarded.empty(@algorithm()))
}

// The bytes that an add has read so far, cut where the blocks will end. They're kept apart from the
// packer until the whole record has passed. The first piece leaves room for the waiting bytes.
type Cutter { first_size: Size, block_size: Size, full: List<Guarded>, rest: Guarded }

fn Cutter.new(first_size: Size, block_size: Size, algorithm: Algorithm) -> Cutter {
  Cutter { first_size, block_size, full: [], rest: Guarded.empty(algorithm) }
}

// How many more bytes the next piece needs.
fn Cutter.room(self) -> Size {
  (if @full.is_empty() { @first_size } else { @block_size }) - @rest.size()
}

// Makes the check that `is_intact` makes, from the same scans that give the pieces their checksums.
// Checking first and scanning again would bless a bit that flipped in between.
fn Cutter.check_and_cut(edit self, record: Guarded) -> Bool {
  var scanned = Checksum.empty(record.checksum.algorithm)
  for segment in record.segments {
    if @cut(segment) != segment.checksum { return false }
    scanned = scanned.followed_by(segment.checksum)
  }

  scanned == record.checksum
}

// Adds a segment's bytes to the pieces, and returns the checksum of what it read.
fn Cutter.cut(edit self, segment: Segment) -> Checksum {
  var scanned = Checksum.empty(segment.checksum.algorithm)
  while scanned.size < segment.size() {
    part = segment.scanned_part(scanned.size, min(@room(), segment.size() - scanned.size))
    scanned = scanned.followed_by(part.checksum)
    @push(part)
  }

  scanned
}

fn Cutter.push(edit self, take part: Segment) {
  empty = Guarded.empty(part.checksum.algorithm)
  @rest.append(Guarded.of(part))
  if @room() == 0 { @full.push(replace(edit @rest, empty)) }
}
