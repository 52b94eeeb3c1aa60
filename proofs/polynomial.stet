// Why a Shifter's table moves a remainder as far as feeding in zero bytes would.

part of polynomial

// The number of bytes that a 1 in this place stands for.
spec fn weight(place: Int) -> Int {
  claim result >= 1

  if place <= 0 { 1 } else { radix * weight(place - 1) }
}

// The xor of the lanes that the remainder's lowest `count` bits select.
spec fn masked_xor(remainder: u32, factor: Factor, count: Int) -> u32 {
  require 0 <= count <= 32
  decreases count

  if count == 0 { return 0 }
  lane = if (remainder & (u32(1) << (count - 1))) != 0 { factor[count - 1] } else { 0 }
  masked_xor(remainder, factor, count - 1) ^ lane
}

// Whether each lane is the last one times its own power of x.
spec fn is_factor(factor: Factor, modulus: u32) -> Bool {
  every bit in 0..32 { factor[bit] == Crc.shift_bits(factor[31], modulus, 31 - bit) }
}

spec fn is_factor_for(factor: Factor, size: Int, modulus: u32, direction: Direction) -> Bool {
  is_factor(factor, modulus) and moves(one, factor[31], size, modulus, direction)
}

spec fn is_factor_table(factors: [Factor], modulus: u32, direction: Direction) -> Bool {
  every index, factor in factors {
    is_factor_for(factor, index % radix * weight(index / radix), modulus, direction)
  }
}

spec fn low_bits(remainder: u32, count: Int) -> u32 {
  require 0 <= count <= 32

  remainder & u32.wrap((u64(1) << count) - 1)
}

pub proof fn small_power(exponent: Int, modulus: u32) {
  require 0 <= exponent < 32
  decreases exponent

  claim Crc.shift_bits(one, modulus, exponent) == u32(1) << (31 - exponent)

  if exponent > 0 { small_power(exponent - 1, modulus) }
}

// If a factor is x^up / x^down, then so is the effect of multiplying by it.
proof fn product_is_linear(
  remainder: u32,
  factor: Factor,
  count: Int,
  up: Int,
  down: Int,
  modulus: u32,
) {
  require 0 <= count <= 32, up >= 0, down >= 0, is_factor(factor, modulus)
  require Crc.shift_bits(factor[31], modulus, down) == Crc.shift_bits(one, modulus, up)
  decreases count

  claim Crc.shift_bits(masked_xor(remainder, factor, count), modulus, down)
    == Crc.shift_bits(low_bits(remainder, count), modulus, up)

  if count == 0 {
    crc.shift_bits_zero(modulus, up)
    crc.shift_bits_zero(modulus, down)
    return
  }

  bit = count - 1
  mask = u32(1) << bit
  product_is_linear(remainder, factor, bit, up, down, modulus)
  prove Crc.shift_bits(factor[bit], modulus, down) == Crc.shift_bits(mask, modulus, up) by {
    small_power(31 - bit, modulus)
    shifts_commute(factor[31], 31 - bit, down, modulus)
    shifts_commute(one, 31 - bit, up, modulus)
  }

  prove low_bits(remainder, count)
    == if (remainder & mask) != 0 {
      low_bits(remainder, bit) ^ mask
    } else {
      low_bits(remainder, bit)
    } by bits

  crc.shift_bits_xor(masked_xor(remainder, factor, bit), factor[bit], modulus, down)
  crc.shift_bits_xor(low_bits(remainder, bit), mask, modulus, up)
}

proof fn shifts_commute(remainder: u32, first: Int, second: Int, modulus: u32) {
  require first >= 0, second >= 0

  claim Crc.shift_bits(Crc.shift_bits(remainder, modulus, first), modulus, second)
    == Crc.shift_bits(Crc.shift_bits(remainder, modulus, second), modulus, first)
}

proof fn multiplying_moves(
  start: u32,
  middle: u32,
  done: Int,
  factor: Factor,
  more: Int,
  modulus: u32,
  direction: Direction,
) {
  require done >= 0, more >= 0, moves(start, middle, done, modulus, direction)
  require is_factor_for(factor, more, modulus, direction)

  claim moves(start, masked_xor(middle, factor, 32), done + more, modulus, direction)

  if direction is :forward {
    product_is_linear(middle, factor, 32, 8 * more, 0, modulus)
    crc.shift_bits_add(start, modulus, 8 * done, 8 * more)
  } else {
    product_is_linear(middle, factor, 32, 0, 8 * more, modulus)
    crc.shift_bits_add(masked_xor(middle, factor, 32), modulus, 8 * more, 8 * done)
  }
}

// One pass of `Shifter.shift`, which has `rest` left to go in units of this place.
proof fn digit_moves(shifter: Shifter, start: u32, middle: u32, size: Int, rest: Int, place: Int) {
  require 0 <= place < places, rest >= 0, rest * weight(place) <= size
  require moves(start, middle, size - rest * weight(place), shifter.modulus, shifter.direction)

  spec digit = rest % radix
  spec factor = shifter.factors[place * radix + digit]
  spec end = if digit == 0 { middle } else { masked_xor(middle, factor, 32) }
  spec done = size - rest / radix * weight(place + 1)

  claim done >= 0 and moves(start, end, done, shifter.modulus, shifter.direction)

  multiplying_moves(
    start,
    middle,
    size - rest * weight(place),
    factor,
    digit * weight(place),
    shifter.modulus,
    shifter.direction,
  )
}
