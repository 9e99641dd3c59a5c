import system { FakeLog, FakeStdout }

test "the trace becomes a short outline, with its errors in view" {
  var stdout = FakeStdout.new()
  with Console = edit stdout, Log = FakeLog.new() { main() }
  expect stdout.out.utf8_lossy() == """
    2904 events:
    main (at 0 ms)
    load_config (at 3 ms)
    600 times:
    | resolve (at 6 ms)
    | expand (at 9 ms)
    | lookup (at 12 ms)
    ERROR include cycle in base.conf (at 5406 ms)
    300 times:
    | resolve (at 5409 ms)
    | expand (at 5412 ms)
    | lookup (at 5415 ms)
    40 times:
    | flush_log (at 8109 ms)
    | 4 times:
    | | retry (at 8112 ms)
    ERROR stack overflow (at 8709 ms)

    The first `expand` line stands for 600 calls, up to 5400 ms.

    """
}
