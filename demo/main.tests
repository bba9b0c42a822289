import system { FakeLog, FakeStdout }

fn printed_page() -> Text {
  var stdout = FakeStdout.new()
  with Console = edit stdout, Log = FakeLog.new() { main() }
  stdout.out.utf8_lossy()
}

test "the page has the grand total, and one cell of zero among the empty ones" {
  page = printed_page()
  expect page.contains(`<td headers="sales-r8c0 sales-r0c8" class="total">7,151.60</td>`)
  expect page.contains(`<td headers="sales-r5c0 sales-r5c1 sales-r0c5 sales-r1c5">0.00</td>`)
  expect page.contains(`<td headers="sales-r5c0 sales-r5c1 sales-r0c5 sales-r1c6"></td>`)
}

test "the page has Bergen's share of North in 2025" {
  expect printed_page()
    .contains(`<td headers="measures-r2c0 measures-r2c1 measures-r0c2 measures-r1c4">11.1%</td>`)
}
