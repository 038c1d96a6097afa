// Helpers that only .tests files use. Those that the scripts share are in test/.
import runtime
import sim
import tasks

pub fn keys_of(count: Int, key: fn(Int) -> Text) -> List<List<u8>> {
  List.filled_by(count, record => key(record).into_bytes())
}

// Returns 70 keys that only differ in their last byte, which is 0 and 1 by turns. It's just past
// the longest prefix that's skipped and a word more, so abbreviation is abandoned.
pub fn unskippable_keys() -> List<List<u8>> {
  prefix = List.filled(524_295, u8('p'))
  List.filled_by(70, record => prefix + [u8(record % 2)])
}

// Expects a call to panic, as it should for a caller's mistake.
pub fn expect_refused(call: concurrent fn()) {
  sim.allow_panics(1)
  tasks.isolated(() => call()) catch tasks.StopReport(report) {
    expect report.reason is :panic
    return
  }

  expect false
}

// Returns the work that a call takes, as the test runner counts it. It's the same on any machine.
pub fn steps_of(work: fn()) -> Int {
  at_start = steps_so_far()
  work()
  steps_so_far() - at_start
}

fn steps_so_far() -> Int {
  runtime.read(:test_steps) else panic("a test counts its steps")
}
