import system { FakeLog, FakeStdout }

test "the harrier is only on the wider list" {
  var stdout = FakeStdout.new()
  code = with Console = edit stdout, Log = FakeLog.new() { main() }
  expect code == 0
  expect stdout.out.utf8_lossy() == """
    The marsh in May
      2026-05-02  Robin (sighting 3)
      2026-05-09  Swift (sighting 5)
    New at the marsh since April
      2026-05-09  Swift (sighting 5)
    Everywhere in May
      2026-05-02  Robin (sighting 3)
      2026-05-06  Hen harrier (site withheld)
      2026-05-09  Swift (sighting 5)
      2026-05-20  Wren (sighting 7)

    """
}
