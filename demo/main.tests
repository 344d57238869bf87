import system { FakeLog, FakeStdout }

test "the morning runs in order, and carries on after its loop" {
  var stdout = FakeStdout.new()
  code = with Console = edit stdout, Log = FakeLog.new() { main() }
  expect code == 0
  expect stdout.out.utf8_lossy() == """
    08:10 round 0  train 2 arrives
    08:10 round 0  passengers change from train 2
    08:10 round 0  train 1 departs
    08:15 round 0  train 3 will be 25 minutes late
    08:25 round 0  train 4 is withdrawn
    08:30 round 0  train 5 gives way to train 6
    08:30 round 1  train 6 gives way to train 5
    08:30 round 2  train 5 gives way to train 6
    08:30 round 3  train 6 gives way to train 5
    08:30 stopped  time 510 didn't settle in 4 rounds, with 1 event circulating
                   give_way(5, 6)
    08:45 round 0  train 3 arrives
    08:45 round 0  passengers change from train 3
    08:47 round 0  train 3 departs
    0 events in 8 buckets of 128 ticks (8 empty, 0 in the fullest), after 0 resizes and 1 retune

    """
}
