import random
import sim
import tasks
import ./plain { from_scratch }

fn expect_derivations(front: [u8], back: [u8], algorithm: Algorithm) {
  prefix = from_scratch(front, algorithm)
  suffix = from_scratch(back, algorithm)
  whole = from_scratch(concat([front, back]), algorithm)

  expect Checksum.of(front, algorithm) == prefix
  expect prefix.extended(back) == whole
  expect prefix.followed_by(suffix) == whole
  expect whole.without_prefix(prefix) == suffix
  expect whole.without_suffix(suffix) == prefix
}

test "a derived checksum equals one from scratch" (
  front: List<u8>,
  back: List<u8>,
  algorithm: Algorithm,
) {
  expect_derivations(front, back, algorithm)
}

test "a derived checksum is right for data whose size needs several digits" {
  var rng = random.new(1)
  back = List.filled_by(each(0, 63, 64, 4095, 4096, 270_001), _ => u8(rng.below(256)))
  expect_derivations("header", back, each(Algorithm.all))
}

test "terabytes can be joined and taken apart" (first: u32, second: u32, algorithm: Algorithm) {
  prefix = Checksum { value: first, size: 7_654_321_987_654, algorithm }
  suffix = Checksum { value: second, size: (1 << 56) - prefix.size, algorithm }
  whole = prefix.followed_by(suffix)
  expect whole.without_prefix(prefix) == suffix and whole.without_suffix(suffix) == prefix
}

test "a checksum can lose all of its bytes from either end, and losing more panics" {
  (whole, longer) = (Checksum.of("one;"), Checksum.of("one;t"))
  expect whole.without_prefix(whole) == Checksum { value: 0, size: 0 }
  expect whole.without_suffix(whole) == Checksum { value: 0, size: 0 }

  sim.allow_panics(2)
  expect tasks.isolated(() => whole.without_prefix(longer)) fails tasks.StopReport(_)
  expect tasks.isolated(() => whole.without_suffix(longer)) fails tasks.StopReport(_)
}
