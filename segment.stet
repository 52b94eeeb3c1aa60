// A run of bytes from one input, with a checksum of its own. A guarded buffer is a row of these, so
// rearranging buffers copies no data, and damage can be traced to the input that it's in.

import ./checksum { Checksum }

pub data Segment {
  input_id: Int,
  storage: Frozen<List<u8>>,  // All of the input's bytes, which its segments share.
  start: Size,
  checksum: Checksum,
} where start + checksum.size <= storage.size

pub fn Segment.size(self) -> Size { @checksum.size }

pub fn Segment.bytes(self) -> [u8] { @storage.value[@start..@start + @size()] }

pub fn Segment.is_intact(self) -> Bool { Checksum.of(@bytes(), @checksum.algorithm) == @checksum }
