// Multiplies and divides by powers of x, modulo a CRC's polynomial. Appending a zero byte to a
// message multiplies its remainder by x^8, so this moves a checksum past any number of bytes
// without reading them.
//
// A u32 holds a remainder with its bits reversed, as the CRC's register does: bit 31 is the
// coefficient of x^0, and bit 0 is that of x^31.

const one: u32 = 0x8000_0000

// A byte count is read as ten digits in base 64, which covers every Size.
const radix = 64
const places = 10

// A CRC's polynomial, without its x^32. It has a constant term, so x has an inverse.
pub type Modulus = u32 where it >= one

// Going forward multiplies by x^8 for each byte, and going backward divides.
pub type Direction = forward | backward

// A fixed factor, stored as its product with each bit of a remainder. Multiplying by it is then a
// masked xor of 32 lanes, with nothing left to reduce.
type Factor = [u32; 32]

// The factor for each digit in each place of a byte count. It takes 80 KiB.
pub type Shifter { factors: List<Factor> } where factors.size == places * radix

pub fn Shifter.new(modulus: Modulus, direction: Direction) -> Shifter {
  var factors = List<Factor>(), unit = one_byte(modulus, direction)
  for _ in 0..places {
    step = factor_of(unit, modulus)
    var power = one
    for _ in 0..radix {
      factors.push(factor_of(power, modulus))
      power = multiply(power, step)
    }

    unit = power
  }

  Shifter { factors }
}

// Moves a remainder by `size` bytes, with one multiplication for each digit that isn't 0.
pub simd fn Shifter.shift(self, remainder: u32, size: Size) -> u32 {
  var shifted = remainder, rest = size
  for place in 0..places {
    if rest == 0 { break }
    digit = rest % radix
    if digit != 0 { shifted = multiply(shifted, @factors[place * radix + digit]) }
    rest /= radix
  }

  shifted
}

inline fn multiply(remainder: u32, factor: Factor) -> u32 {
  var product: u32 = 0
  for bit in 0..32 {
    product ^= if (remainder & (u32(1) << bit)) != 0 { factor[bit] } else { 0 }
  }

  product
}

fn factor_of(remainder: u32, modulus: Modulus) -> Factor {
  var factor = [remainder; 32]
  for bit in reverse 0..31 { factor[bit] = times_x(factor[bit + 1], modulus) }
  factor
}

// Returns x^8 or its inverse.
fn one_byte(modulus: Modulus, direction: Direction) -> u32 {
  var power = one
  for _ in 0..8 {
    power = match direction {
      :forward => times_x(power, modulus)
      :backward => over_x(power, modulus)
    }
  }

  power
}

fn times_x(remainder: u32, modulus: Modulus) -> u32 {
  if (remainder & 1) == 0 { remainder >> 1 } else { (remainder >> 1) ^ modulus }
}

fn over_x(remainder: u32, modulus: Modulus) -> u32 {
  if remainder < one { remainder << 1 } else { ((remainder ^ modulus) << 1) | 1 }
}
