import calendar_queue { CalendarQueue, Stalled }

// Pops every event, and describes each as "value@time.round".
pub fn drain(edit queue: CalendarQueue<Text>) -> Text {
  var seen = List<Text>()
  while queue.pop() is some(event) { seen.push("{event.value}@{event.time}.{event.round}") }
  seen.join(" ")
}

pub fn next_stall(edit queue: CalendarQueue<Text>) -> Stalled<Text> {
  _ = queue.pop() catch stall { return stall }
  panic("the queue didn't stall")
}

// Describes each circulating event as "value.round".
pub fn listing(stall: Stalled<Text>) -> Text {
  stall.circulating.map(event => "{event.value}.{event.round}").join(" ")
}
