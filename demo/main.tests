import system { FakeLog, FakeStdout }

test "the tour prints the known answers" {
  var stdout = FakeStdout.new()
  code = with Console = edit stdout, Log = FakeLog.new() { main() }
  expect code == 0
  expect stdout.out.utf8_lossy().trim_end() == """
    g = 3*2^402653211 - 1
    g * g = 9*2^805306422 - 3*2^402653212 + 1
    t = 2^2^2^65536, which has 2^2^65536 + 1 bits
    t + g = 2^2^2^65536 + 3*2^402653211 - 1
    t + g - t == g is true
    (t + 1) * (t - 1) = 2^2^(2^65536 + 1) - 1
    step 1: 24
    step 2: 402653184
    step 3: 3*2^402653211
    step 4: 3*2^(3*2^402653211 + 402653211)
    the operation would exceed the node budget (max_nodes: 100)
    the last square that fitted: 2^2^65538 + 2^(3*2^65536 + 2) + 3*2^(2^65537 + 1) + 2^(2^65536 + 2) + 1
    """
}
