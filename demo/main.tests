import system { FakeStdout }

test "the message arrives whole" {
  var stdout = FakeStdout.new()
  code = with Console = edit stdout { main() }
  expect code == 0
  expect stdout.out.utf8_lossy().contains("Received: Quiet wires make good neighbors.\n")
}
