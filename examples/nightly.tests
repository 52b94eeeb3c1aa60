import system { FakeStdout }

test "the job writes sound claims, and names a damaged one" {
  var stdout = FakeStdout.new()
  with Console = edit stdout { main() }
  expect stdout.out.utf8_lossy() == """
    Wrote 90 bytes with CRC-32C 0fe77acf:
    [32 e0f1a309]Okafor,hail,1250.00;Lindqvist,fl[32 b1e3dafa]ood,18400.00;Marsh,theft,640.50;
    Nothing was written. Fetch these claims again: [102]

    """
}
