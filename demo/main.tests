import system { FakeLog, FakeStdout }

test "the demo prints only the labels that change" {
  var stdout = FakeStdout.new()
  code = with Console = edit stdout, Log = FakeLog.new() { main() }
  expect code == 0
  expect stdout.out.utf8_lossy().lines() == [
    "Thu 09:00: the first refresh",
    "  Paracetamol  Thu 11:00 from the shelf, if ordered by Thu 09:45",
    "  Insulin      Thu 15:00 from the shelf, if ordered by Thu 13:45",
    "  Salbutamol   Thu 19:00 from the shelf, if ordered by Thu 16:00",
    "Thu 09:50: it's too late to pack for the 10:00 courier",
    "  Paracetamol  Thu 15:00 from the shelf, if ordered by Thu 13:45",
    "Thu 11:00: the branch's last insulin is reserved",
    "  Insulin      Fri 12:00 from the warehouse, if ordered by Fri 04:30",
    "Thu 16:05: the salbutamol is late",
    "  Paracetamol  Thu 19:00 from the shelf, if ordered by Thu 17:45",
    "  Salbutamol   unavailable",
    "Thu 16:30: the salbutamol is booked in",
    "  Salbutamol   Thu 19:00 from the shelf, if ordered by Thu 17:45",
  ]
}
