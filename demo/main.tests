import system { FakeLog, FakeStdout }

test "five definitions are accepted, and five mistakes are explained" {
  var stdout = FakeStdout.new()
  code = with Console = edit stdout, Log = FakeLog.new() { main() }
  expect code == 0
  expect stdout.out.utf8_lossy() == """
    square ( number -- number ) needs 1, reaches 2
    abs ( number -- number ) needs 1, reaches 3
    grow ( number -- number ) needs 1, reaches 3
    maybe-swap ( 'a 'a flag -- 'a 'a ) needs 3, reaches 3
    * (step 2) needs number at stack position 1, but finds flag
    * (step 1) has to change the depth by 0, but changes it by -1
    is-zero (step 0) has to leave number at stack position 0, but leaves flag
    flat-abs ( number -- number ) needs 1, reaches 3
    condition (line 0) needs 1 item, but finds 0
    the routine's end expects a change in depth of 0, but line 5 brings 1

    """
}
