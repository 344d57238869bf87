#!/bin/sh
# Adds the package to a new project for each program below, and releases and runs it. A release
# proves the package again for the program's type of value, which takes a few minutes each time.
set -e
package=$(pwd)
work=$(mktemp -d)
trap 'rm -rf "$work"' EXIT

# The arguments are a name and what the program should print. Its text is on standard input.
expect_release() {
  cat > "$work/main.stet"
  stet new "$work/$1" tool empty > /dev/null
  cd "$work/$1"
  stet add "$package" sim/calendar_queue > /dev/null
  cp ../main.stet src/main.stet
  stet release
  printed=$(out/main)
  if [ "$printed" != "$2" ]; then
    echo "$1 printed $printed" >&2
    exit 1
  fi
}

expect_release ring "ring at 15" << 'END'
import sim/calendar_queue { CalendarQueue }

fn ring(time: Int) -> Text { "ring at {time}" }

fn main() {
  var queue = CalendarQueue<fn(Int) -> Text>()
  queue.schedule(10, ring, tag: 1)
  queue.shift(1, 5)
  while queue.pop() is some(event) { Console.print((event.value)(event.time)) }
}
END

expect_release arithmetic "-12
38" << 'END'
import sim/calendar_queue { CalendarQueue }

fn double(time: Int) -> Int { 2 * time }

fn negate(time: Int) -> Int { -time }

fn main() {
  var queue = CalendarQueue<fn(Int) -> Int>()
  queue.schedule(10, double, tag: 1)
  queue.schedule(20, negate, tag: 2)
  queue.schedule(30, double, tag: 3)
  queue.move(2, 12)
  queue.pause(1)
  queue.shift(1, 5)
  queue.cancel(3)
  queue.advance_to(4)
  queue.resume(1)
  while queue.pop() is some(event) { Console.print("{(event.value)(event.time)}") }
}
END
