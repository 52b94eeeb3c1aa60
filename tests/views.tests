// What a caller sees who reads bytes without a check.
import handoff { OutOfRange, join }
import ./buffers { adopted, joined_sentence, sentence }

test "either end can be read without a check" {
  size = each(0..=sentence.size)
  buffer = joined_sentence()
  expect buffer.unverified_front(size) == sentence.bytes.first_items(size)
  expect buffer.unverified_back(size) == sentence.bytes.last_items(size)
}

expect joined_sentence().unverified_front(17) fails OutOfRange { wanted: 17, available: 16 }
expect joined_sentence().unverified_back(-1) fails OutOfRange { wanted: -1, available: 16 }

test "the chunks are the bytes in order, and none is empty" {
  var buffer = join([joined_sentence(), adopted(4, ""), adopted(5, "!")]), seen = ""
  buffer.drop_front(2)
  for chunk in buffer.unverified_chunks() { seen.add("[{chunk.utf8_lossy()}]") }
  expect seen == "[e,][three,][eleven][!]"
}
