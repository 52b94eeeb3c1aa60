// The laws about repairs. Each is about one input, which has an id of its own and whose right bytes
// are `right`. They hold for any such input, and so for all of them.

part of proved

// Flip any bit of that input in a sound buffer, such as a packer's block. A repair then passes, and
// puts the bit right.
pub fn a_flipped_bit_can_be_repaired(
  edit block: Guarded,
  offset: Size,
  bit: Int,
  input_id: Int,
  right: [u8],
) fails Damage {
  require offset < block.size(), 0 <= bit < 8
  proved require block.faults() == [] and block.addresses()[offset].input_id == input_id
  proved require are_right(block.contents(), block.addresses(), input_id, right)

  claim never panics
  claim terminates
  claim succeeds and block.addresses() == (old block).addresses()
  claim are_right(block.contents(), block.addresses(), input_id, right)

  proof no_wrong_byte(block.contents(), block.addresses(), input_id, right)
  proof handoff.a_right_buffer_fits(block, input_id, right)
  flip_one(edit block, offset, bit, input_id, right)
  spec flipped = block
  block.repair(input_id, right)
  proof handoff.a_repair_only_mends(block, flipped, input_id, right, input_id, right)
  proof no_wrong_byte(block.contents(), block.addresses(), input_id, right)
}

fn flip_one(edit piece: Guarded, offset: Size, bit: Int, input_id: Int, right: [u8]) {
  require offset < piece.size(), 0 <= bit < 8
  proved require piece.faults() == []

  claim piece.wrong_bytes(input_id, right)
    <= (old piece).wrong_bytes(input_id, right) + if piece.faults().has(input_id) { 1 } else { 0 }
  claim piece.addresses() == (old piece).addresses()
  claim piece.faults() == [(old piece).addresses()[offset].input_id]
  claim if (old piece).fits(input_id, right) { piece.fits(input_id, right) }

  spec before = piece
  piece.flip_bit(offset, bit)
  proof one_change_counts_once(
    before.contents(),
    before.addresses(),
    offset,
    piece.contents()[offset],
    input_id,
    right,
  )
}
