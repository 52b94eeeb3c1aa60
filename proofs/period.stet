// Why two flipped bits can't cancel out in under 256 MiB. A flip adds a power of x to the CRC, and
// those powers only repeat after 2^31 - 1 bits for CRC-32C, and 2^32 - 1 for CRC-32.

part of checksum

// The fewest bytes that a remainder can be shifted by, and come out the same.
type Period { modulus: Modulus, size: Size }
  claim has_period(@modulus, @size)

// A proof can't run loops this long, so the build checks these.
const crc32c_period = Period.checked(crc32c_forward, (1 << 31) - 1)
const crc32_period = Period.checked(crc32_forward, (1 << 32) - 1)

fn Period.checked(shifter: Shifter, size: Size) -> Period {
  if not is_period(shifter, size) { panic("that isn't the CRC's period") }
  Period { modulus: shifter.modulus, size }
}

// Whether shifting by this many bytes changes nothing, and none of its divisors does the same.
fn is_period(shifter: Shifter, period: Size) -> Bool {
  require shifter.direction is :forward, period < 1 << 32

  claim if result { has_period(shifter.modulus, period) }

  for factor in 1..1 << 16 {
    invariant every done in 1..factor { is_ruled_out(shifter.modulus, period, done) }

    if period % factor != 0 { continue }
    if factor < period and shifter.shift(one, factor) == one { return false }
    if factor > 1 and shifter.shift(one, period / factor) == one { return false }
  }

  prove every divisor in 1..period {
    if period % divisor == 0 { after_zeros(one, divisor, shifter.modulus) != one }
  } by {
    a_divisor_or_its_partner_is_small(period, divisor)
    prove is_ruled_out(shifter.modulus, period, min(divisor, period / divisor))
  }

  shifter.shift(one, period) == one
}

spec fn is_ruled_out(modulus: u32, period: Int, factor: Int) -> Bool {
  if factor >= 1 and period % factor == 0 {
    (factor >= period or after_zeros(one, factor, modulus) != one)
      and (factor == 1 or after_zeros(one, period / factor, modulus) != one)
  } else {
    true
  }
}

spec fn has_period(modulus: u32, period: Int) -> Bool {
  after_zeros(one, period, modulus) == one and every divisor in 1..period {
    if period % divisor == 0 { after_zeros(one, divisor, modulus) != one }
  }
}

proof fn a_divisor_or_its_partner_is_small(number: Int, divisor: Int) {
  require 1 <= divisor < number < 1 << 32, number % divisor == 0

  spec partner = number / divisor

  claim partner > 1 and number % partner == 0 and number / partner == divisor
  claim min(divisor, partner) < 1 << 16
}

// A shift that changes nothing can be made any number of times.
proof fn repeats_change_nothing(modulus: u32, bits: Int, count: Int) {
  require bits >= 0, count >= 0, Crc.shift_bits(one, modulus, bits) == one
  decreases count

  claim Crc.shift_bits(one, modulus, count * bits) == one

  if count == 0 { return }
  repeats_change_nothing(modulus, bits, count - 1)
  crc.shift_bits_add(one, modulus, (count - 1) * bits, bits)
}

// If a shorter shift changed nothing, nor would its remainder, and so on down to a divisor.
proof fn nothing_repeats_sooner(modulus: u32, period: Int, size: Int) {
  require has_period(modulus, period), 1 <= size < period
  decreases size

  claim after_zeros(one, size, modulus) != one

  if period % size == 0 or after_zeros(one, size, modulus) != one { return }
  repeats_change_nothing(modulus, 8 * size, period / size)
  crc.shift_bits_add(one, modulus, period / size * (8 * size), 8 * (period % size))
  nothing_repeats_sooner(modulus, period, period % size)
}

proof fn powers_differ(algorithm: Algorithm, low: Int, high: Int) {
  require 0 <= low < high < low + (1 << 31) - 1

  spec modulus = algorithm.modulus()

  claim Crc.shift_bits(one, modulus, low) != Crc.shift_bits(one, modulus, high)

  period = if algorithm is :crc32c { crc32c_period } else { crc32_period }
  nothing_repeats_sooner(modulus, period.size, high - low)
  crc.shift_bits_add(one, modulus, high - low, low)
  shift_loses_nothing(Crc.shift_bits(one, modulus, high - low), one, modulus, low)
  if Crc.shift_bits(one, modulus, high - low) == one {
    repeats_change_nothing(modulus, high - low, 8)
  }
}

proof fn a_flip_adds_a_power(bytes: [u8], at: Int, bit: Int, modulus: u32, size: Int) {
  require 0 <= at < bytes.size, 0 <= bit < 8, 0 <= size <= bytes.size
  decreases size

  spec changed = with_flip(bytes, at, bit)

  claim Crc.register_after(0xffff_ffff, modulus, changed, size)
    == Crc.register_after(0xffff_ffff, modulus, bytes, size)
      ^ if size <= at { 0 } else { Crc.shift_bits(one, modulus, 31 - bit + 8 * (size - at)) }

  if size == 0 { return }
  a_flip_adds_a_power(bytes, at, bit, modulus, size - 1)
  if size <= at { return }

  exponent = 31 - bit + 8 * (size - 1 - at)
  power = Crc.shift_bits(one, modulus, exponent)
  fed = Crc.register_after(0xffff_ffff, modulus, bytes, size - 1) ^ u32(bytes[size - 1])
  small_power(31 - bit, modulus)
  earlier = Crc.register_after(0xffff_ffff, modulus, bytes, size - 1)
  byte = bytes[size - 1]
  prove earlier ^ u32(byte ^ (u8(1) << bit)) == fed ^ (u32(1) << bit) by bits
  prove (earlier ^ power) ^ u32(byte) == fed ^ power by bits
  crc.shift_bits_xor(fed, power, modulus, 8)
  crc.shift_bits_add(one, modulus, exponent, 8)
}

proof fn the_same_bit_flipped(
  checksum: Checksum,
  bytes: [u8],
  at: Int,
  bit: Int,
  other_at: Int,
  other_bit: Int,
) {
  require checksum.size < 1 << 28
  require 0 <= at < bytes.size, 0 <= bit < 8, 0 <= other_at < bytes.size, 0 <= other_bit < 8
  require checksum.describes(with_flip(bytes, at, bit))
  require checksum.describes(with_flip(bytes, other_at, other_bit))

  claim at == other_at and bit == other_bit

  modulus = checksum.algorithm.modulus()
  first = 31 - bit + 8 * (bytes.size - at)
  second = 31 - other_bit + 8 * (bytes.size - other_at)
  a_flip_adds_a_power(bytes, at, bit, modulus, bytes.size)
  a_flip_adds_a_power(bytes, other_at, other_bit, modulus, bytes.size)
  register = Crc.register_after(0xffff_ffff, modulus, bytes, bytes.size)
  (left, right) = (Crc.shift_bits(one, modulus, first), Crc.shift_bits(one, modulus, second))
  prove ~(register ^ left) != ~(register ^ right) or left == right by bits
  if first != second {
    powers_differ(checksum.algorithm, min(first, second), max(first, second))
  }
}

// Only one flip can make some bytes match a checksum.
pub proof fn only_one_flip_matches(checksum: Checksum, bytes: [u8], first: [u8], second: [u8]) {
  require checksum.size < 1 << 28, checksum.describes(first), checksum.describes(second)
  require is_one_flip_from(first, bytes), is_one_flip_from(second, bytes)

  claim first == second

  prove every at in 0..bytes.size, bit in 0..8, other_at in 0..bytes.size, other_bit in 0..8 {
    if first == with_flip(bytes, at, bit) and second == with_flip(bytes, other_at, other_bit) {
      first == second
    }
  } by {
    the_same_bit_flipped(checksum, bytes, at, bit, other_at, other_bit)
  }
}
