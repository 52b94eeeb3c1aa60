// Times each stage of a job on a large batch, and checks its checksum against one from scratch.
import handoff { Checksum, Guarded }

fn report(stage: Str, edit started: MonotonicTime) {
  Console.print("{stage.pad_end(14)}{(Clock.monotonic() - started).ms()} ms")
  started = Clock.monotonic()
}

fn make_record(id: Int, size: Size) -> Guarded {
  Guarded.seal(id, List.filled_by(size, at => u8.wrap((id + at) *% 2_654_435_761 / 4096)))
}

fn run_job(record_count: Size, record_size: Size, block_size: Size) {
  records = List.filled_by(record_count, id => make_record(id, record_size))
  var started = Clock.monotonic()

  var blocks = handoff.reblock(records, block_size)
  report("reblock", edit started)

  for edit block in blocks {
    block.prepend(Guarded.seal(-1, copy block.checksum.value.be_bytes()[..]))
  }

  report("add headers", edit started)

  var file = handoff.join(blocks)
  report("join", edit started)

  file.verify()
  report("verify", edit started)

  bytes = file.to_bytes()
  report("to_bytes", edit started)

  if Checksum.of(bytes) != file.checksum { panic("the derived checksum is wrong") }
  report("a plain scan", edit started)

  var bodies = Guarded.empty()
  while file.size() > 0 {
    file.drop_front(4)
    bodies.append(file.split_front(min(block_size, file.size())))
  }

  report("drop headers", edit started)
  bodies.verify()
}

fn parse_size(argument: [u8]) -> Size? {
  size = try Size.of(try argument.to_int())
  if size >= 1 { size } else { none }
}

fn main() -> u8 {
  sizes = Env.args().map(argument => parse_size(argument))
  [some(record_count), some(record_size), some(block_size)] = sizes else {
    Log.line("usage: benchmark RECORD_COUNT RECORD_SIZE BLOCK_SIZE")
    return 2
  }

  run_job(record_count, record_size, block_size)
  0
}
