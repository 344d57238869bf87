import calendar_queue { CalendarQueue, Event, Stalled }

// Describes each event as "value@time.round".
pub fn described(events: [Event<Text>]) -> Text {
  events.map(event => "{event.value}@{event.time}.{event.round}").join(" ")
}

pub fn pop_all(edit queue: CalendarQueue<Text>) -> List<Event<Text>> {
  var events = List<Event<Text>>()
  while queue.pop() is some(event) { events.push(event) }
  events
}

// Pops every event, and describes them.
pub fn drain(edit queue: CalendarQueue<Text>) -> Text { described(pop_all(edit queue)) }

pub fn next_stall(edit queue: CalendarQueue<Text>) -> Stalled<Text> {
  _ = queue.pop() catch stall { return stall }
  panic("the queue didn't stall")
}

// Describes each circulating event as "value.round".
pub fn listing(stall: Stalled<Text>) -> Text {
  stall.circulating.map(event => "{event.value}.{event.round}").join(" ")
}
