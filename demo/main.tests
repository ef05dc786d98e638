import system { FakeLog, FakeStdout }

test "the demo finds the stale standbys, and passes the mended store" {
  var stdout = FakeStdout.new()
  with Console = edit stdout, Log = FakeLog.new() { expect main() == 0 }
  expect stdout.out.utf8() == """
    With standby gateways that only know three replicas:
      []: saved
      [lose client>east]: saved
      [lose client>east, crash r1 at step 0]: not saved
    Weakness: [lose client>east, crash r1 at step 0]

    With standby gateways that know all five:
      []: saved
      [lose client>east]: saved
      [lose client>east, lose client>west]: saved
    No 2 faults can cut every known route.

    """
}
