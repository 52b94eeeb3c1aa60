// Helpers for the tests that see the package as a caller does.
import handoff { Algorithm, Guarded }
import ../plain { from_scratch }

pub fn adopted(input_id: Int, text: Str, algorithm: Algorithm = :crc32c) -> Guarded {
  Guarded.adopt(input_id, text.bytes, from_scratch(text, algorithm).value, algorithm)
}

pub fn text_of(buffer: Guarded) -> Text { buffer.unverified_front(buffer.size()).utf8_lossy() }
