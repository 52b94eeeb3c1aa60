// Multiplies and divides by powers of x, modulo a CRC's polynomial. Appending a zero byte to a
// message multiplies its remainder by x^8, so this moves a checksum past any number of bytes
// without reading them.
//
// A u32 holds a remainder with its bits reversed, as the CRC's register does: bit 31 is the
// coefficient of x^0, and bit 0 is that of x^31.

part proofs/polynomial

import crc { Crc }

pub const one: u32 = 0x8000_0000

// A byte count is read as ten digits in base 64, which covers every Size.
const radix = 64
const places = 10

// A CRC's polynomial, without its x^32. It has a constant term, so x has an inverse.
pub type Modulus = u32 where it >= one

// Going forward multiplies by x^8 for each byte, and going backward divides.
pub type Direction = forward | backward

// A fixed factor, stored as its product with each bit of a remainder. Multiplying by it is then a
// masked xor of 32 lanes, with nothing left to reduce.
type Factor = [u32; 32]

// The factor for each digit in each place of a byte count. It takes 80 KiB.
pub type Shifter {
  pub readonly modulus: Modulus,
  pub readonly direction: Direction,
  factors: List<Factor>,
} where factors.size == places * radix
  claim is_factor_table(@factors, @modulus, @direction)

pub fn Shifter.new(modulus: Modulus, direction: Direction) -> Shifter {
  claim result.modulus == modulus and result.direction == direction

  var factors = List<Factor>(), unit = one_byte(modulus, direction)
  for place in 0..places {
    invariant factors.size == place * radix and is_factor_table(factors, modulus, direction)

    step = factor_of(unit, modulus)
    var power = one
    for digit in 0..radix {
      // The table is right as far as it goes.
      invariant factors.size == place * radix + digit
        and is_factor_table(factors, modulus, direction)

      // `power` is the factor that this digit stands for.
      invariant moves(one, power, digit * weight(place), modulus, direction)

      proof multiplying_moves(
        one,
        power,
        digit * weight(place),
        step,
        weight(place),
        modulus,
        direction,
      )
      factors.push(factor_of(power, modulus))
      power = multiply(power, step)
    }

    unit = power
  }

  Shifter { modulus, direction, factors }
}

// Moves a remainder by `size` bytes, with one multiplication for each digit that isn't 0.
pub simd fn Shifter.shift(self, remainder: u32, size: Size) -> u32 {
  claim moves(remainder, result, size, @modulus, @direction)

  var shifted = remainder, rest = size
  for place in 0..places {
    // The digits below this place are done.
    invariant moves(remainder, shifted, size - rest * weight(place), @modulus, @direction)

    if rest == 0 { break }
    digit = rest % radix
    proof digit_moves(self, remainder, shifted, size, rest, place)
    if digit != 0 { shifted = multiply(shifted, @factors[place * radix + digit]) }
    rest /= radix
  }

  shifted
}

inline fn multiply(remainder: u32, factor: Factor) -> u32 {
  claim result == masked_xor(remainder, factor, 32)

  var product: u32 = 0
  for bit in 0..32 {
    product ^= if (remainder & (u32(1) << bit)) != 0 { factor[bit] } else { 0 }
  }

  product
}

fn factor_of(remainder: u32, modulus: Modulus) -> Factor {
  claim is_factor(result, modulus) and result[31] == remainder

  var factor = [remainder; 32]
  for bit in reverse 0..31 { factor[bit] = times_x(factor[bit + 1], modulus) }

  factor
}

// Returns x^8 or its inverse.
fn one_byte(modulus: Modulus, direction: Direction) -> u32 {
  claim moves(one, result, 1, modulus, direction)

  var power = one
  for bits in 0..8 {
    invariant match direction {
      :forward => Crc.shift_bits(one, modulus, bits) == power
      :backward => Crc.shift_bits(power, modulus, bits) == one
    }

    power = match direction {
      :forward => times_x(power, modulus)
      :backward => over_x(power, modulus)
    }

    proof crc.shift_bits_add(power, modulus, 1, bits)
  }

  power
}

fn times_x(remainder: u32, modulus: Modulus) -> u32 {
  claim result == Crc.shift_one_bit(remainder, modulus)

  if (remainder & 1) == 0 { remainder >> 1 } else { (remainder >> 1) ^ modulus }
}

fn over_x(remainder: u32, modulus: Modulus) -> u32 {
  claim Crc.shift_one_bit(result, modulus) == remainder

  if remainder < one { remainder << 1 } else { ((remainder ^ modulus) << 1) | 1 }
}

// The CRC's register after `size` zero bytes are fed in, a bit at a time.
pub spec fn after_zeros(remainder: u32, size: Int, modulus: u32) -> u32 {
  Crc.shift_bits(remainder, modulus, 8 * size)
}

// Whether a move of `size` bytes takes the remainder `start` to `end`.
pub spec fn moves(start: u32, end: u32, size: Int, modulus: u32, direction: Direction) -> Bool {
  match direction {
    :forward => after_zeros(start, size, modulus) == end
    :backward => after_zeros(end, size, modulus) == start
  }
}
