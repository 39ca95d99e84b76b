import system { FakeLog, FakeStdout }

test "the panel redraws only what changed" {
  var stdout = FakeStdout.new()
  code = with Console = edit stdout, Log = FakeLog.new() { main() }
  expect code == 0
  expect stdout.out.utf8_lossy().trim_end() == """
    tanks[0] is \{level: 10, is_open: false}
    Some padding and an unused tank change.
      nothing to redraw
    The first tank rises by 0.25.
      nothing to redraw
    It rises by 0.25 again.
      tanks[0].level changed: 10 -> 10.5
    The count and the tag change, and nothing else.
      mode replaced: manual_rpm(900) -> auto_target(900)
      tanks[1].level added: inactive -> 3
    A damaged block arrives.
      skipped, because tanks has a count of 200, but room for 4
    """
}
