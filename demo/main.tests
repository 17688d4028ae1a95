import system { FakeStdout }

test "the dye stays out of the pond until the tide joins it to the bay, and the flood loses none" {
  var stdout = FakeStdout.new()
  code = with Console = edit stdout { main() }
  expect code == 0
  printed = stdout.out.utf8_lossy()
  lines = printed.lines()
  expect lines.filter(line => line.contains("wet cells")) == [
    "Low tide: 111 wet cells, holding 300.0 of dye",
    "High tide: 179 wet cells, holding 300.0 of dye",
    "Low tide: 111 wet cells, holding 191.9 of dye",
  ]

  expect lines.filter(line => line.starts_with("#".repeat(25)) and not line.ends_with("###")) == [
    "#########################   ##",
    "#########################...##",
    "#########################...##",
  ]
}
