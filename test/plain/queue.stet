// The package's rules, written plainly on a sorted map. It has the same calls as the real queue and
// none of its code, and is quick enough for millions of events.
import calendar_queue {
  BadTime, Event, EventDue, Limit, Phase, ReactionLimit, RoundLimit, Stalled, Tag,
}
import sorted { SortedMap }

type Rank = (Int, Int, Int, Int)

data Held<T: Owned> { ticks_left: i128, phase: Phase, arrival: Int, value: T }
data Pause<T: Owned> { since: Int, depth: Int, held: List<Held<T>> }

pub type PlainQueue<T: Owned + Copy> {
  round_limit: RoundLimit,
  reaction_limit: ReactionLimit,
  clock: Int,
  last: Rank? = none,
  arrivals: Int = 0,
  pending: SortedMap<Rank, Event<T>>,
  tagged: Map<Tag, Set<Rank>> = Map(),
  reactions: Set<Rank> = Set(),
  pauses: Map<Tag, Pause<T>> = Map(),
}

pub fn PlainQueue.new(
  start: Int = 0,
  round_limit: RoundLimit = 1000,
  reaction_limit: ReactionLimit = 10_000_000,
) -> PlainQueue<T> {
  PlainQueue { round_limit, reaction_limit, clock: start, pending: SortedMap.new() }
}

pub fn PlainQueue.now(self) -> Int { @clock }

pub fn PlainQueue.size(self) -> Int { @pending.size }

pub fn PlainQueue.peek(self) -> read Event<T>? { (try @pending.first()).value }

pub fn PlainQueue.schedule(edit self, time: Int, take value: T, phase: Phase = 0, tag: Tag? = none)
    fails BadTime {
  @add_after(i128(allowed(@clock, time, 0)) - @clock, value, phase, tag)
}

pub fn PlainQueue.schedule_after(
  edit self,
  delay: Int,
  take value: T,
  phase: Phase = 0,
  tag: Tag? = none,
) fails BadTime {
  _ = allowed(@clock, @clock, delay)
  @add_after(delay, value, phase, tag)
}

pub fn PlainQueue.pop(edit self) -> Event<T>? fails Stalled<T> {
  next = rank(try @peek())
  if next.1 >= @round_limit { fail @stall(:rounds(@round_limit)) }
  if @reactions.size > @reaction_limit { fail @stall(:reactions(@reaction_limit)) }

  (@clock, @last) = (next.0, next)
  @remove(next)
}

pub fn PlainQueue.advance_to(edit self, time: Int) fails BadTime | EventDue {
  _ = allowed(@clock, time, 0)
  due = @peek()?.time else time
  if due < time { fail EventDue { time, due } }
  @clock = time
}

pub fn PlainQueue.cancel(edit self, tag: Tag) -> ignorable List<Event<T>> {
  events = @events_of(tag)
  for each in @group(tag) { _ = @remove(each) }
  if edit @pauses.get(tag) is some(pause) { pause.held.clear() }
  events
}

pub fn PlainQueue.cancel_instant(edit self) -> ignorable List<Event<T>> {
  events = @instant()
  events.map(event => @remove(rank(event)))
}

pub fn PlainQueue.move(edit self, tag: Tag, time: Int) -> ignorable Int fails BadTime {
  _ = allowed(@clock, time, 0)
  events = @cancel(tag)
  for event in events { @schedule(time, event.value, event.phase, tag) }
  events.size
}

pub fn PlainQueue.shift(edit self, tag: Tag, ticks: Int) -> ignorable Int fails BadTime {
  clock = @paused_since(tag) else @clock
  times = @events_of(tag).map(event => allowed(clock, event.time, ticks))
  if ticks == 0 { return times.size }

  for index, event in @cancel(tag) {
    @add_after(i128(times[index]) - clock, event.value, event.phase, tag)
  }

  times.size
}

pub fn PlainQueue.pause(edit self, tag: Tag) -> ignorable Int {
  edit pause = @pauses.get(tag) else {
    held = @cancel(tag).map(event => Held {
      ticks_left: i128(event.time) - @clock,
      phase: event.phase,
      arrival: event.arrival,
      value: event.value,
    })

    @pauses[tag] = Pause { since: @clock, depth: 1, held }
    return held.size
  }

  pause.depth += 1
  pause.held.size
}

pub fn PlainQueue.resume(edit self, tag: Tag) -> ignorable Int fails BadTime {
  pause = @pauses.get(tag) else return 0
  if pause.depth > 1 {
    @pauses[tag].depth -= 1
    return 0
  }

  resumed = pause.held.sorted_by(held => (held.ticks_left, held.phase, held.arrival))
  times = resumed.map(held => allowed(@clock, @clock, held.ticks_left))
  _ = @pauses.swap_remove(tag)
  for index, held in resumed { @add(times[index], held.value, held.phase, tag) }
  resumed.size
}

pub fn PlainQueue.events_of(self, tag: Tag) -> List<Event<T>> {
  pause = @pauses.get(tag) else return @group(tag)
    .map(each => @pending.get(each) else panic("a group's events are pending"))

  events = pause.held.map(held => Event {
    time: Int(pause.since + held.ticks_left),
    round: 0,
    phase: held.phase,
    arrival: held.arrival,
    tag,
    value: held.value,
  })

  events.sorted_by(event => rank(event))
}

pub fn PlainQueue.paused_since(self, tag: Tag) -> Int? { @pauses.get(tag)?.since }

pub fn PlainQueue.paused_tags(self) -> List<Tag> { @pauses.keys().sorted() }

pub fn PlainQueue.held(self) -> Int { @pauses.map((_, pause) => pause.held.size).sum() }

// Counts the events that would be in each bucket of a ring.
pub fn PlainQueue.bucket_sizes(self, width: Int, count: Size) -> List<Int> {
  var sizes = List.filled(count, 0)
  for entry in @pending.iter() { sizes[entry.key.0.floor_div(width).floor_mod(count)] += 1 }
  sizes
}

fn allowed(clock: Int, time: Int, ticks: i128) -> Int fails BadTime {
  sum = Int.of(time + ticks) else fail :out_of_range
  if sum < clock { fail :in_past(sum, clock) }
  sum
}

fn PlainQueue.add_after(edit self, ticks: i128, take value: T, phase: Phase, tag: Tag?) {
  if tag is some(number) and @pauses.has(number) {
    @pauses[number].held.push(Held { ticks_left: ticks, phase, arrival: @arrivals, value })
    @arrivals += 1
  } else {
    @add(Int(@clock + ticks), value, phase, tag)
  }
}

fn PlainQueue.add(edit self, time: Int, take value: T, phase: Phase, tag: Tag?) {
  var event = Event { time, round: 0, phase, arrival: @arrivals, tag, value }
  while @last is some(cause)
      and (time, Int(event.round), Int(phase)) <= (cause.0, cause.1, cause.2) {
    event.round += 1
  }

  if tag is some(number) { @tagged.get_or_insert(number, Set()).add(rank(event)) }
  if @last is some(cause) and cause.0 == time { @reactions.add(rank(event)) }
  _ = @pending.put(rank(event), event)
  @arrivals += 1
}

fn PlainQueue.remove(edit self, place: Rank) -> Event<T> {
  event = @pending.remove(place) else panic("only a pending event is removed")
  if event.tag is some(tag) { @tagged[tag].swap_remove(place) }
  @reactions.swap_remove(place)
  event
}

fn PlainQueue.group(self, tag: Tag) -> List<Rank> {
  if @tagged.get(tag) is some(ranks) { ranks.keys().sorted() } else { [] }
}

fn PlainQueue.stall(self, passed: Limit) -> Stalled<T> {
  Stalled { time: @clock, passed, round_limit: @round_limit, circulating: @instant() }
}

fn PlainQueue.instant(self) -> List<Event<T>> {
  var events = List<Event<T>>()
  for entry in @pending.iter() {
    if entry.value.time != @clock { break }
    events.push(entry.value)
  }

  events
}

fn rank<T: Owned>(event: Event<T>) -> Rank {
  (event.time, Int(event.round), Int(event.phase), event.arrival)
}
