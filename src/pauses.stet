// The tags whose clocks are stopped, and the events that they hold. Those are kept out of the
// calendar, so that they cost the pending events nothing.
import ./events { Event, Tag, are_in_order, arranged, have_own_arrivals, includes, with_event }
import ./moves { Change, Request }
import ./overflow { counted }
import ./present { Present }
import ./spare_room { is_too_much_room }

// The spare room that the map may always keep. A queue has only one, so it can afford enough that a
// few dozen pauses come and go without resizing it.
const room_allowance = 64

// One tag's stopped clock. A held event has round 0, and its time is on that clock.
pub type Pause<T: Owned> {
  pub readonly since: Int,
  pub readonly depth: Int,  // How many calls of `resume` it takes to start the clock again.
  // These are only sorted when they're all needed, so that adding one takes constant time.
  pub readonly events: List<Event<T>>,
}
  claim @depth >= 1 and have_own_arrivals(@events)
  claim every event in @events { event.round == 0 and event.time >= @since }

pub type Pauses<T: Owned> {
  by_tag: Map<Tag, Pause<T>>,
  pub readonly event_count: Int,
  room: Size = 0,  // The most tags that the map has had since it was last shrunk.
}
  claim @event_count == SpecMap.of(@by_tag).entry_list().sum(entry => entry.value.events.size)
  claim every tag, pause in @by_tag {
    every event in pause.events { event.tag == tag }
  }

pub fn Pauses.new() -> Pauses<T> {
  claim every tag: Tag { result.pause_of(tag) is none }

  Pauses { by_tag: Map(), event_count: 0 }
}

// A queue that has no pause doesn't hash the tag.
pub inline fn Pauses.has(self, tag: Tag) -> Bool {
  claim result == (@pause_of(tag) is not none)

  not @by_tag.is_empty() and @by_tag.has(tag)
}

pub fn Pauses.get(self, tag: Tag) -> read Pause<T>? {
  claim identical(result, @pause_of(tag))

  @by_tag.get(tag)
}

pub fn Pauses.tags(self) -> List<Tag> {
  claim every tag: Tag { result.has(tag) == (@pause_of(tag) is not none) }
  claim every j in 0..result.size {
    every i in 0..j { result[i] < result[j] }
  }

  claim result.sum(tag => @held(tag).size) == @event_count

  proof @counts_first(@by_tag.size)
  @by_tag.keys().sorted()
}

// Stops a tag's clock, and holds the events that it had pending.
pub fn Pauses.begin(edit self, tag: Tag, now: Int, take events: List<Event<T>>) {
  proved require @pause_of(tag) is none and have_own_arrivals(events)
  proved require every event in events { event.tag == tag and event.time >= now }
  claim @has_changed_only(tag, old self) and @depth(tag) == 1 and @since(tag) == now
  claim @held(tag).size == old events.size
  claim every event in old events { includes(@held(tag), Event { ..event, round: 0 }) }
  claim every held in @held(tag) {
    any event in old events { event.arrival == held.arrival }
  }

  for edit event in events { event.round = 0 }
  @event_count = counted(@event_count, events.size)
  @by_tag[tag] = Pause { since: now, depth: 1, events }
}

// Begins or ends a pause inside another.
pub fn Pauses.nest(edit self, tag: Tag, change: Int) {
  proved require @depth(tag) >= 1 and @depth(tag) + change >= 1
  claim @has_changed_only(tag, old self) and @depth(tag) == (old self).depth(tag) + change
  claim @since(tag) == (old self).since(tag) and identical(@held(tag), (old self).held(tag))

  edit pause = @by_tag[tag]
  pause.depth = counted(pause.depth, change)
}

// Ends a tag's only pause, and returns its events in order.
pub fn Pauses.end(edit self, tag: Tag) -> List<Event<T>> {
  proved require @depth(tag) == 1
  claim @has_changed_only(tag, old self) and @pause_of(tag) is none
  claim identical(result, (old self).held(tag))

  @room = max(@room, @by_tag.size)
  pause = @by_tag.swap_remove(tag) else never
  if is_too_much_room(@room, @by_tag.size, room_allowance) {
    @by_tag.shrink_to_fit()
    @room = @by_tag.size
  }

  @event_count -= pause.events.size
  in_order(pause.events)
}

// Holds a new event, whose time is on the running clock.
pub fn Pauses.hold(edit self, tag: Tag, take event: Event<T>, now: Int) {
  proved require @since(tag) is some(since) and since <= now <= event.time
  proved require event.tag == tag and event.round == 0
  proved require every other in @held(tag) { other.arrival < event.arrival }
  claim @has_changed_only_events(tag, old self)
  claim @since(tag) is some(since)
    and Int.of(since + (old event.time - now)) is some(time)
    and identical(@held(tag), with_event((old self).held(tag), Event { ..old event, time }))

  edit pause = @by_tag[tag]
  event.time = translated(event.time, now, pause.since) else never
  pause.events.push(event)
  @event_count = counted(@event_count, 1)
}

// Gives a paused tag's events new times on its stopped clock, and new arrivals from `arrival` on.
pub fn Pauses.reschedule(edit self, tag: Tag, change: Change, arrival: Int) {
  proved require @since(tag) is some(since)
    and every event in @held(tag) { since <= change.new_time(event.time) <= Int.max_value() }

  claim @has_changed_only_events(tag, old self)
  claim are_moved(@held(tag), (old self).held(tag), change, arrival)

  edit pause = @by_tag[tag]
  request = Request { tag, change, present: Present { time: pause.since }, arrival }
  group = in_order(pause.events.take())
  spec all = group
  var moved = List<Event<T>>()
  moved.reserve(group.size)
  for index, event in take group {
    invariant moved.size == index
    invariant every turn in 0..index { request.gives(moved[turn], all[turn], turn) }

    moved.push(request.applied_to(event, index))
  }

  proof stay_moved_in_order(request, moved, all)
  pause.events = moved
}

// Removes a paused tag's events, and returns them in order.
pub fn Pauses.remove_events(edit self, tag: Tag) -> List<Event<T>> {
  proved require @pause_of(tag) is not none
  claim @has_changed_only_events(tag, old self) and @held(tag).is_empty()
  claim identical(result, (old self).held(tag))

  events = in_order(@by_tag[tag].events.take())
  @event_count -= events.size
  events
}

// Returns copies of the held events, in order.
pub fn Pause.listed<T: Owned + Copy>(self) -> List<Event<T>> {
  claim identical(result, arranged(@events))

  in_order(@events)
}

// Returns the earliest and the latest of the held events' times, if there are any.
pub fn Pause.span(self) -> (Int, Int)? {
  first = try @events.min_by(event => event.time)
  last = try @events.max_by(event => event.time)
  (first.time, last.time)
}

// Whether every held event's time would fit, if the clock started again now.
pub fn Pause.can_end(self, now: Int) -> Bool {
  claim result == every event in @events { now + (event.time - @since) <= Int.max_value() }

  @events.all(event => translated(event.time, @since, now) is not none)
}

// Returns the time that's as far after `to` as `time` is after `from`, if it fits. That distance
// needn't fit in an Int.
pub fn translated(time: Int, from: Int, to: Int) -> Int? {
  claim result == Int.of(to + (time - from))

  Int.of(i128(time) - i128(from) + i128(to))
}

fn in_order<T: Owned>(take held: List<Event<T>>) -> List<Event<T>> {
  proved require have_own_arrivals(held) and every event in held { event.round == 0 }
  claim identical(result, arranged(old held))

  held.sort_with((a, b) => (a.time, a.phase, a.arrival) < (b.time, b.phase, b.arrival))
  proof events.order_is_unique(held, arranged(old held))
  held
}

// The claims are written in these terms.

pub spec fn Pauses.pause_of(self, tag: Tag) -> Pause<T>? {
  opaque

  claim if result is some(pause) {
    pause.depth >= 1 and have_own_arrivals(pause.events) and every event in pause.events {
      event.tag == tag and event.round == 0 and event.time >= pause.since
    }
  }

  @by_tag.get(tag)
}

pub spec fn Pauses.depth(self, tag: Tag) -> Int { @pause_of(tag)?.depth else 0 }

pub spec fn Pauses.since(self, tag: Tag) -> Int? { @pause_of(tag)?.since }

// A tag's held events, in order.
pub spec fn Pauses.held(self, tag: Tag) -> [Event<T>] {
  if @pause_of(tag) is some(pause) { arranged(pause.events) } else { [] }
}

// Whether every clock was stopped by this time, and every held event came before this arrival.
pub spec fn Pauses.are_before(self, now: Int, arrival: Int) -> Bool {
  every tag: Tag {
    (@since(tag) else now) <= now and every event in @held(tag) { event.arrival < arrival }
  }
}

pub spec fn Pauses.has_changed_only(self, tag: Tag, before: Pauses<T>) -> Bool {
  every other: Tag {
    other == tag or identical(@pause_of(other), before.pause_of(other))
  }
}

pub spec fn Pauses.has_changed_only_events(self, tag: Tag, before: Pauses<T>) -> Bool {
  @has_changed_only(tag, before)
    and @depth(tag) == before.depth(tag)
    and @since(tag) == before.since(tag)
}

// Whether these are just a group's events at their new times, having arrived in turn.
pub spec fn are_moved<T: Owned>(
  moved: [Event<T>],
  group: [Event<T>],
  change: Change,
  arrival: Int,
) -> Bool {
  moved.size == group.size
    and (every event in moved { event.arrival < arrival + group.size })
    and every turn, original in group {
      any event in moved {
        event.time == change.new_time(original.time)
          and event.arrival == arrival + turn
          and event.phase == original.phase
          and identical(event.value, original.value)
      }
    }
}

// A group's moved events are the same ones once they're put in order.
proof fn stay_moved_in_order<T: Owned>(request: Request, moved: [Event<T>], group: [Event<T>]) {
  require moved.size == group.size
  require every turn in 0..group.size { request.gives(moved[turn], group[turn], turn) }
  claim are_moved(arranged(moved), group, request.change, request.arrival)

  prove every event in arranged(moved) { includes(moved, event) }
  prove every event in moved { includes(arranged(moved), event) }
}

proof fn Pauses.counts_first(self, count: Int) {
  require 0 <= count <= @by_tag.size
  decreases count
  claim @by_tag.keys()[..count].sum(tag => @held(tag).size)
    == SpecMap.of(@by_tag).entry_list()[..count].sum(entry => entry.value.events.size)

  if count > 0 { @counts_first(count - 1) }
}
