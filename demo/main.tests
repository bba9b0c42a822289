import system { FakeLog, FakeStdout }

test "the page has the grand total, and one cell of zero among the empty ones" {
  var stdout = FakeStdout.new()
  with Console = edit stdout, Log = FakeLog.new() { main() }
  page = stdout.out.utf8_lossy()
  expect page.contains(`<td headers="sales-r8c0 sales-r0c8" class="total">7,151.60</td>`)
  expect page.contains(`<td headers="sales-r5c0 sales-r5c1 sales-r0c5 sales-r1c5">0.00</td>`)
  expect page.contains(`<td headers="sales-r5c0 sales-r5c1 sales-r0c5 sales-r1c6"></td>`)
}
