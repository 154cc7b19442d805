import system { FakeLog, FakeStdout }

test "the demo is refused, then rejected, and then deletes what it previewed" {
  var stdout = FakeStdout.new()
  code = with Console = edit stdout, Log = FakeLog.new() { main() }
  expect code == 0
  expect stdout.out.utf8_lossy().lines() == [
    "Refused: can't delete customers #1: it cascades to orders #1 (placed by: customers #1), "
      + "then it's blocked by invoices #1 (bills: orders #1)",
    "Rejected: the plan is stale, since the catalog has changed",
    "",
    "The new plan:",
    "delete customers #1",
    "delete invoices #1",
    "delete orders #1 (placed by: customers #1)",
    "delete lines #1 (part of: orders #1)",
    "delete lines #2 (part of: orders #1)",
    "delete lines #3 (part of: orders #1)",
    "clear the link of customers #2 (referred by: customers #1)",
    "",
    "That cancels: tea, jam, toast",
    "Customers left: 1, orders left: 0",
    "Bob has a referrer: false",
  ]
}
