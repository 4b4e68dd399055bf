import system { FakeLog, FakeStdout }

test "the demo lists each anagram and each configuration once" {
  var stdout = FakeStdout.new()
  code = with Console = edit stdout, Log = FakeLog.new() { main() }
  expect code == 0
  expect stdout.out.utf8_lossy() == """
    noon has 6 anagrams:
      nnoo
      nono
      noon
      onno
      onon
      oonn
    worker 0 tests linux debug ipv4
    worker 0 tests linux debug ipv6
    worker 0 tests linux release ipv4
    worker 1 tests linux release ipv6
    worker 1 tests macos debug ipv4
    worker 1 tests macos debug ipv6
    worker 2 tests macos release ipv4
    worker 2 tests macos release ipv6

    """
}
