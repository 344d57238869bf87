// The tags whose clocks are stopped, and the events that they hold. Those are kept out of the
// calendar, so that they cost the pending events nothing.
import ./events { Event, Tag }
import ./moves { Change, Request }
import ./present { Present }
import ./room { counted }

// One tag's stopped clock. A held event has round 0, and its time is on that clock.
pub type Pause<T: Owned> {
  pub readonly since: Int,
  pub readonly depth: Int,  // How many calls of `resume` it takes to start the clock again.
  // These are only sorted when they're all needed, so that adding one takes constant time.
  pub readonly events: List<Event<T>>,
}

pub type Pauses<T: Owned> {
  by_tag: Map<Tag, Pause<T>>,
  pub readonly event_count: Int,
  room: Size = 0,  // The most tags that the map has had since it was last shrunk.
}

pub fn Pauses.new() -> Pauses<T> { Pauses { by_tag: Map(), event_count: 0 } }

// A queue that has no pause doesn't hash the tag.
pub inline fn Pauses.has(self, tag: Tag) -> Bool { not @by_tag.is_empty() and @by_tag.has(tag) }

pub fn Pauses.get(self, tag: Tag) -> read Pause<T>? { @by_tag.get(tag) }

pub fn Pauses.tags(self) -> List<Tag> { @by_tag.keys().sorted() }

// Stops a tag's clock, and holds the events that it had pending.
pub fn Pauses.begin(edit self, tag: Tag, now: Int, take events: List<Event<T>>) {
  for edit event in events { event.round = 0 }
  @event_count = counted(@event_count, events.size)
  @by_tag[tag] = Pause { since: now, depth: 1, events }
}

// Begins or ends a pause inside another.
pub fn Pauses.nest(edit self, tag: Tag, change: Int) {
  edit pause = @by_tag[tag]
  pause.depth = counted(pause.depth, change)
}

// Ends a tag's only pause, and returns its events in order.
pub fn Pauses.end(edit self, tag: Tag) -> List<Event<T>> {
  @room = max(@room, @by_tag.size)
  pause = @by_tag.swap_remove(tag) else never
  if @room > 4 * @by_tag.size + 64 {
    @by_tag.shrink_to_fit()
    @room = @by_tag.size
  }

  @event_count -= pause.events.size
  in_order(pause.events)
}

// Holds a new event, whose time is on the running clock.
pub fn Pauses.hold(edit self, tag: Tag, take event: Event<T>, now: Int) {
  edit pause = @by_tag[tag]
  event.time = translated(event.time, now, pause.since) else never
  pause.events.push(event)
  @event_count = counted(@event_count, 1)
}

// Gives a paused tag's events new times on its stopped clock, and new arrivals from `arrival` on.
pub fn Pauses.reschedule(edit self, tag: Tag, change: Change, arrival: Int) {
  edit pause = @by_tag[tag]
  request = Request { tag, change, present: Present { time: pause.since }, arrival }
  var moved = List<Event<T>>()
  moved.reserve(pause.events.size)
  for index, event in take in_order(pause.events.take()) {
    moved.push(request.applied_to(event, index))
  }

  pause.events = moved
}

// Removes a paused tag's events, and returns them in order.
pub fn Pauses.remove_events(edit self, tag: Tag) -> List<Event<T>> {
  events = in_order(@by_tag[tag].events.take())
  @event_count -= events.size
  events
}

// Returns copies of the held events, in order.
pub fn Pause.listed<T: Owned + Copy>(self) -> List<Event<T>> { in_order(@events) }

// Returns the earliest and the latest of the held events' times, if there are any.
pub fn Pause.span(self) -> (Int, Int)? {
  first = try @events.min_by(event => event.time)
  last = try @events.max_by(event => event.time)
  (first.time, last.time)
}

// Whether every held event's time would fit, if the clock started again now.
pub fn Pause.can_end(self, now: Int) -> Bool {
  @events.all(event => translated(event.time, @since, now) is not none)
}

// Returns the time that's as far after `to` as `time` is after `from`, if it fits. That distance
// needn't fit in an Int.
pub fn translated(time: Int, from: Int, to: Int) -> Int? {
  Int.of(i128(time) - i128(from) + i128(to))
}

fn in_order<T: Owned>(take events: List<Event<T>>) -> List<Event<T>> {
  events.sort_with((a, b) => (a.time, a.phase, a.arrival) < (b.time, b.phase, b.arrival))
  events
}
