// The package's rules, written plainly on a sorted map. It has the same calls as the real queue and
// none of its code, and is quick enough for millions of events.
import calendar_queue { BadTime, Event, Limit, Phase, ReactionLimit, RoundLimit, Stalled, Tag }
import sorted { SortedMap }

type Rank = (Int, Int, Int, Int)

pub type PlainQueue<T: Owned + Copy> {
  round_limit: RoundLimit,
  reaction_limit: ReactionLimit,
  clock: Int,
  last: Rank? = none,
  arrivals: Int = 0,
  pending: SortedMap<Rank, Event<T>>,
  tagged: Map<Tag, Set<Rank>> = Map(),
  reactions: Set<Rank> = Set(),
}

pub fn PlainQueue.new(
  start: Int = 0,
  round_limit: RoundLimit = 1000,
  reaction_limit: ReactionLimit = 10_000_000,
) -> PlainQueue<T> {
  PlainQueue { round_limit, reaction_limit, clock: start, pending: SortedMap.new() }
}

pub fn PlainQueue.now(self) -> Int { @clock }

pub fn PlainQueue.size(self) -> Int { @pending.size }

pub fn PlainQueue.peek(self) -> read Event<T>? { (try @pending.first()).value }

pub fn PlainQueue.schedule(edit self, time: Int, take value: T, phase: Phase = 0, tag: Tag? = none)
    fails BadTime {
  @add(@allowed(time, 0), value, phase, tag)
}

pub fn PlainQueue.schedule_after(
  edit self,
  delay: Int,
  take value: T,
  phase: Phase = 0,
  tag: Tag? = none,
) fails BadTime {
  @add(@allowed(@clock, delay), value, phase, tag)
}

pub fn PlainQueue.pop(edit self) -> Event<T>? fails Stalled<T> {
  next = rank(try @peek())
  if next.1 >= @round_limit { fail @stall(:rounds(@round_limit)) }
  if @reactions.size > @reaction_limit { fail @stall(:reactions(@reaction_limit)) }

  (@clock, @last) = (next.0, next)
  @remove(next)
}

pub fn PlainQueue.cancel(edit self, tag: Tag) -> ignorable List<Event<T>> {
  @group(tag).map(each => @remove(each))
}

pub fn PlainQueue.cancel_instant(edit self) -> ignorable List<Event<T>> {
  events = @instant()
  events.map(event => @remove(rank(event)))
}

pub fn PlainQueue.move(edit self, tag: Tag, time: Int) -> ignorable Int fails BadTime {
  _ = @allowed(time, 0)
  events = @cancel(tag)
  for event in events { @add(time, event.value, event.phase, tag) }
  events.size
}

pub fn PlainQueue.shift(edit self, tag: Tag, ticks: Int) -> ignorable Int fails BadTime {
  times = @group(tag).map(each => @allowed(each.0, ticks))
  if ticks == 0 { return times.size }

  for index, event in @cancel(tag) { @add(times[index], event.value, event.phase, tag) }
  times.size
}

// Counts the events that would be in each bucket of a ring.
pub fn PlainQueue.bucket_sizes(self, width: Int, count: Size) -> List<Int> {
  var sizes = List.filled(count, 0)
  for entry in @pending.iter() { sizes[entry.key.0.floor_div(width).floor_mod(count)] += 1 }
  sizes
}

fn PlainQueue.allowed(self, time: Int, ticks: Int) -> Int fails BadTime {
  sum = Int.of(i128(time) + i128(ticks)) else fail :out_of_range
  if sum < @clock { fail :in_past(sum, @clock) }
  sum
}

fn PlainQueue.add(edit self, time: Int, take value: T, phase: Phase, tag: Tag?) {
  var event = Event { time, round: 0, phase, arrival: @arrivals, tag, value }
  while @last is some(cause)
      and (time, Int(event.round), Int(phase)) <= (cause.0, cause.1, cause.2) {
    event.round += 1
  }

  if tag is some(number) { @tagged.get_or_insert(number, Set()).add(rank(event)) }
  if @last is some(cause) and cause.0 == time { @reactions.add(rank(event)) }
  _ = @pending.put(rank(event), event)
  @arrivals += 1
}

fn PlainQueue.remove(edit self, place: Rank) -> Event<T> {
  event = @pending.remove(place) else panic("only a pending event is removed")
  if event.tag is some(tag) { @tagged[tag].swap_remove(place) }
  @reactions.swap_remove(place)
  event
}

fn PlainQueue.group(self, tag: Tag) -> List<Rank> {
  if @tagged.get(tag) is some(ranks) { ranks.keys().sorted() } else { [] }
}

fn PlainQueue.stall(self, passed: Limit) -> Stalled<T> {
  Stalled { time: @clock, passed, round_limit: @round_limit, circulating: @instant() }
}

fn PlainQueue.instant(self) -> List<Event<T>> {
  var events = List<Event<T>>()
  for entry in @pending.iter() {
    if entry.value.time != @clock { break }
    events.push(entry.value)
  }

  events
}

fn rank<T: Owned>(event: Event<T>) -> Rank {
  (event.time, Int(event.round), Int(event.phase), event.arrival)
}
