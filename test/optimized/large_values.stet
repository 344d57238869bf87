// Keeps up to 4,000 large values pending, in a program that imports only the package. It can't read
// its own peak of memory, so test/large_values.sh does.
import calendar_queue { CalendarQueue }

const ints_in_a_value = 32

fn main() {
  var queue = CalendarQueue<[Int; ints_in_a_value]>(), most = 0
  for step in 1..=2000 {
    for _ in 0..2 {
      queue.schedule_after(1000, [step; ints_in_a_value], phase: 1)
    }

    for _ in 0..2000 { queue.schedule_after(1, [step; ints_in_a_value]) }
    most = max(most, queue.size())
    while queue.peek() is some(next) and next.time <= step { _ = queue.pop() }
  }

  if (queue.now(), queue.size(), most) != (2000, 1998, 4000) { panic("the steps ended wrongly") }
}
