import system { FakeLog, FakeStdout }

test "the first customer's largest orders come first, and each record is decoded once" {
  var stdout = FakeStdout.new()
  code = with Console = edit stdout, Log = FakeLog.new() { main() }
  expect code == 0
  expect stdout.out.utf8_lossy().lines() == [
    `{"id":6500,"customer":"customer-000","cents":99763}`,
    `{"id":5000,"customer":"customer-000","cents":92124}`,
    `{"id":3500,"customer":"customer-000","cents":84485}`,
    "sorted 10000 records with 10000 fetches",
  ]
}
