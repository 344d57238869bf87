// Every search and removal passes over a run of neighboring crowds, so those have to stay short.
// Simulations space their keys evenly, and no spacing may bunch them up.

const crowds = 1024

// Returns the longest run in a table that's as full as the crowds let it get.
fn longest_run(key_for: fn(Int) -> Key) -> Int {
  var entries = Entries<Int>(8 * crowds)
  for i in 0..crowds {
    key = key_for(i)
    followers = Followers { list: [Follower { gap: 1, value: 0 }] }
    entries.put(entries.find(key), Entry { key, followers })
  }

  var longest = 0, run = 0
  for entry in entries.list {
    run = if entry.is_crowd() { run + 1 } else { 0 }
    longest = max(longest, run)
  }

  longest
}

// If the keys are scattered at random, fewer than one table in 10^13 has a run that's longer.
const short_run = 32

test "times are scattered, whatever their period" (start: Int, period: Int) {
  if period % (1 << 53) == 0 { return }  // Such times would wrap around and repeat.
  expect longest_run(i => Key(start +% i *% period, 0, 0)) <= short_run
}

test "times are scattered if their period is a round number" {
  set_time_limit(120s)
  period = each(1..100) * 10.pow(each(0..14))
  expect longest_run(i => Key(i * period, 0, 0)) <= short_run
}

test "times are scattered if their period is a round number in binary" {
  set_time_limit(120s)
  period = (1 + 2 * each(0..50)) << each(0..47)
  expect longest_run(i => Key(i * period, 0, 0)) <= short_run
}

test "an instant's phases and rounds are scattered" {
  (time, gap) = (each(0, 1_000_000_000), each(1..=64))
  expect longest_run(i => Key(time, 0, Phase(i * gap))) <= short_run
  expect longest_run(i => Key(time, Round(i * gap), 0)) <= short_run
}
