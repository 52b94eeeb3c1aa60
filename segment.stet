// A run of bytes from one input, with a checksum of its own. A guarded buffer is a row of these, so
// rearranging buffers copies no data, and damage can be traced to the input that it's in.

import ./checksum { Checksum }

pub data Segment {
  input_id: Int,
  storage: Frozen<List<u8>>,  // All of the input's bytes, which its segments share.
  start: Size,
  checksum: Checksum,
} where start + checksum.size <= storage.size

pub fn Segment.size(self) -> Size { @checksum.size }

pub fn Segment.bytes(self) -> [u8] { @storage.value[@start..@start + @size()] }

pub fn Segment.is_intact(self) -> Bool { Checksum.of(@bytes(), @checksum.algorithm) == @checksum }

// Cuts the segment in two. It scans the smaller side, and deduces the other's checksum from the old
// one, so damage on either side leaves the deduced side failing.
pub fn Segment.split(self, at: Size) -> (Segment, Segment) {
  require at <= @size()

  (front, back) = if at <= @size() - at {
    scanned = Checksum.of(@bytes()[..at], @checksum.algorithm)
    (scanned, @checksum.without_prefix(scanned))
  } else {
    scanned = Checksum.of(@bytes()[at..], @checksum.algorithm)
    (@checksum.without_suffix(scanned), scanned)
  }

  (Segment { ..self, checksum: front }, Segment { ..self, start: @start + at, checksum: back })
}
