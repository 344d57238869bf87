// What the scripts that compare costs have in common.
import unix { Process }

// Unlike the clock, this doesn't run while other scripts have the processor.
pub fn cpu_time() -> Int { Process.read_clock(:thread) }

pub fn expect_within(factor: Int, what: Str, cost: Int, usual: Int) {
  if cost > factor * usual {
    Log.line("{what} costs {cost / usual} times as much as usual")
    panic("a load is far too slow")
  }
}
