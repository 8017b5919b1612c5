import system { FakeLog, FakeStdout }

test "the demo reports the crowded group, and compares each pair once" {
  var stdout = FakeStdout.new()
  code = with Console = edit stdout, Log = FakeLog.new() { main() }
  expect code == 0
  expect stdout.out.utf8_lossy().lines() == [
    `Too many for "same town": Cy Young, Di Moss, Ed Park`,
    "Piece 1",
    "  Ann Lee / Lee, Ann: same email",
    "  Bo Diaz / Robert Diaz: same town",
    "  Ann Lee / Bo Diaz: near by name",
    "Piece 2",
    "  Bo Diaz / Cy Young: near by name",
    "  Cy Young / Di Moss: near by name",
    "  Di Moss / Ed Park: near by name",
    "Piece 3",
    "  Ed Park / Ed Parks: near by name",
    "  Lee, Ann / Ed Parks: near by name",
    "  Lee, Ann / Robert Diaz: near by name",
  ]
}
