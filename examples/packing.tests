import handoff { flip_bit }
import system { FakeStdout }

test "the job replaces a damaged claim, and writes every block" {
  var stdout = FakeStdout.new()
  with Console = edit stdout { expect main() == 0 }
  expect stdout.out.utf8_lossy() == """
    Fetching claim 1 again
    e0f1a309 Okafor,hail,1250.00;Lindqvist,fl
    b1e3dafa ood,18400.00;Marsh,theft,640.50;
    f0045f90 Ito,fire,7300.00;

    """
}

test "the job recovers from a refused record, however badly it's damaged" (damaged: List<u8>) {
  var stdout = FakeStdout.new(), packer = Packer.new(claims[1].size)
  with Console = edit stdout {
    expect handoff.join(add(edit packer, 1, damaged)).to_bytes() == fetch(1)
  }
}

test "a block with two damaged claims is repaired before it's written" {
  var stdout = FakeStdout.new()
  var block = handoff.join([Guarded.seal(0, fetch(0)), Guarded.seal(1, fetch(1))])
  block.drop_back(13)
  for offset in [12, 20] { flip_bit(edit block, offset, 3) }
  with Console = edit stdout { write(block) }
  expect stdout.out.utf8_lossy() == """
    Fetching these claims again: [0, 1]
    e0f1a309 Okafor,hail,1250.00;Lindqvist,fl

    """
}
