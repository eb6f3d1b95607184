import system { FakeLog, FakeStdout }

test "the demo prints its findings and repairs" {
  var stdout = FakeStdout.new()
  code = with Console = edit stdout, Log = FakeLog.new() { main() }
  expect code == 0
  expect stdout.out.utf8_lossy().trim_end() == """
    Findings
      department("Events"): no version is valid from 2026-08-01 through 2026-08-31
      assignment("Bo"): records 6 and 7 overlap from 2026-10-01 onward
      assignment("Ann"): record 5 refers to department("Print"), which doesn't exist from 2026-07-01 through 2026-12-31
      assignment("Cy"): record 8 refers to department("Events"), which doesn't exist from 2026-08-01 through 2026-08-31
    Repairs
      assignment("Ann"): trim record 5 to run from 2026-01-01 through 2026-06-30
        because department("Print") is missing from 2026-07-01 through 2026-12-31
      assignment("Bo"): trim record 6 to run from 2026-01-01 through 2026-09-30
        because another version takes over from 2026-10-01 onward
      assignment("Cy"): split record 8 to run from 2026-01-01 through 2026-07-31 and from 2026-09-01 through 2026-12-31
        because department("Events") is missing from 2026-08-01 through 2026-08-31
    Left for a person to settle
      department("Events"): no version is valid from 2026-08-01 through 2026-08-31
    """
}
