import system { FakeLog, FakeStdout }

test "the probe is found on both strands, and N counts as a mismatch" {
  var stdout = FakeStdout.new()
  code = with Console = edit stdout, Log = FakeLog.new() { main() }
  expect code == 0
  expect stdout.out.utf8_lossy() == """
    47 bases, of which 7 are unknown
    a repeat is marked at 18..26
    GATTACAGG at 2 on the forward strand, with 0 wrong
    GATNACAGG at 38 on the forward strand, with 1 wrong
    CCTGTTATC at 27 on the reverse strand, with 1 wrong
    skipped the windows at 8..18
    skipped the windows at 32..42
    ACAGG occurs 2 times
    ACACA occurs 2 times
    CACAC occurs 2 times

    """
}
