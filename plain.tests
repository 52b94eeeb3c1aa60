// The tests' reference: a CRC that's computed a bit at a time, and shares no code with the package.
import ./checksum { Algorithm, Checksum }

pub fn from_scratch(bytes: [u8], algorithm: Algorithm) -> Checksum {
  polynomial: u32 = match algorithm {
    :crc32c => 0x1edc_6f41
    :crc32 => 0x04c1_1db7
  }

  var register: u32 = 0xffff_ffff
  for byte in bytes {
    for bit in 0..8 {
      carries = (register >> 31) != u32((byte >> bit) & 1)
      register = (register <<% 1) ^ if carries { polynomial } else { 0 }
    }
  }

  Checksum { value: ~register.reverse_bits(), size: bytes.size, algorithm }
}

// These are the published check values.
expect from_scratch("123456789", :crc32c).value == 0xe306_9283
expect from_scratch("123456789", :crc32).value == 0xcbf4_3926
