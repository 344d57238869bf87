import calendar_queue { CalendarQueue }

// Pops every event, and describes each as "value@time.round".
pub fn drain(edit queue: CalendarQueue<Text>) -> Text {
  var seen = List<Text>()
  while queue.pop() is some(event) { seen.push("{event.value}@{event.time}.{event.round}") }
  seen.join(" ")
}
