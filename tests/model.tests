// Runs the queue beside a plain list, and expects the same answer to every call.
import calendar_queue {
  BadTime, CalendarQueue, Event, EventDue, Limit, Phase, ReactionLimit, RoundLimit, Stalled, Tag,
}
import random

type Model {
  now: Int,
  last: Event<Int>? = none,
  arrivals: Int = 0,
  pending: List<Event<Int>> = [],  // This is always in order.
  reactions: Set<Int> = Set(),     // The arrivals of those that are reactions.
  pauses: List<Pause> = [],        // One for each call that's still to be resumed, oldest first.
  held: List<Held> = [],
}

data Pause { tag: Tag, time: Int }
data Held { tag: Tag, ticks_left: i128, phase: Phase, arrival: Int, value: Int }

fn rank(event: Event<Int>) -> (Int, Int, Int, Int) {
  (event.time, Int(event.round), Int(event.phase), event.arrival)
}

fn Model.paused_since(self, tag: Tag) -> Int? {
  @pauses.first_where(pause => pause.tag == tag)?.time
}

// The time on a tag's clock, whether it's stopped or running.
fn Model.clock(self, tag: Tag) -> Int { @paused_since(tag) else @now }

fn Model.events_of(self, tag: Tag) -> List<Event<Int>> {
  shown = @held.filter(held => held.tag == tag).map(held => Event {
    time: Int(@clock(tag) + held.ticks_left),
    round: 0,
    phase: held.phase,
    arrival: held.arrival,
    tag,
    value: held.value,
  })

  @pending.filter(event => event.tag == tag) + shown.sorted_by(rank)
}

fn Model.schedule(edit self, time: Int, value: Int, phase: Phase, tag: Tag?) {
  @schedule_after(i128(time) - @now, value, phase, tag)
}

fn Model.schedule_after(edit self, ticks: i128, value: Int, phase: Phase, tag: Tag?) {
  if tag is some(number) and @paused_since(number) is not none {
    @held.push(Held { tag: number, ticks_left: ticks, phase, arrival: @arrivals, value })
    @arrivals += 1
    return
  }

  time = Int(@now + ticks)
  var event = Event { time, round: 0, phase, arrival: @arrivals, tag, value }
  while @last is some(cause)
      and (time, event.round, phase) <= (cause.time, cause.round, cause.phase) {
    event.round += 1
  }

  @pending.insert(@pending.partition_point(other => rank(other) < rank(event)), event)
  if @last?.time == time { @reactions.add(event.arrival) }
  @arrivals += 1
}

fn Model.remove_where(edit self, matches: fn(Event<Int>) -> Bool) -> List<Event<Int>> {
  removed = @pending.filter(matches)
  @pending.retain(event => not matches(event))
  for event in removed { @reactions.swap_remove(event.arrival) }
  removed
}

fn Model.cancel(edit self, tag: Tag) -> ignorable List<Event<Int>> {
  group = @events_of(tag)
  _ = @remove_where(event => event.tag == tag)
  @held.retain(held => held.tag != tag)
  group
}

// Says why an event can't go at `time + ticks` on a clock that reads `now`, if it can't.
fn refusal_at(now: Int, time: Int, ticks: i128) -> BadTime? {
  sum = Int.of(time + ticks) else return :out_of_range
  if sum < now { :in_past(sum, now) } else { none }
}

type Step =
  | schedule(delay: Int, phase: Phase, tag: Tag?)
  | pop
  | advance_to(time: Int)
  | cancel(Tag)
  | cancel_instant
  | move(Tag, time: Int)
  | shift(Tag, ticks: Int)
  | pause(Tag)
  | resume(Tag)

fn Step.tag(self) -> Tag? {
  match self {
    :schedule(_, _, tag) => tag
    :cancel(tag) | :move(tag, _) | :shift(tag, _) | :pause(tag) | :resume(tag) => tag
    :pop | :advance_to(_) | :cancel_instant => none
  }
}

type Pair { queue: CalendarQueue<Int>, model: Model }

fn Pair.new(
  start: Int,
  round_limit: RoundLimit,
  reaction_limit: ReactionLimit = 10_000_000,
) -> Pair {
  Pair {
    queue: CalendarQueue<Int>(start, round_limit, reaction_limit),
    model: Model { now: start },
  }
}

fn Pair.run(edit self, step: Step) {
  match step {
    :schedule(delay, phase, tag) => @schedule(delay, phase, tag)
    :pop => @pop()
    :advance_to(time) => @advance_to(time)
    :cancel(tag) => expect @queue.cancel(tag) == @model.cancel(tag)
    :cancel_instant => {
      now = @model.now
      expect @queue.cancel_instant() == @model.remove_where(event => event.time == now)
    }
    :move(tag, time) => @move(tag, time)
    :shift(tag, ticks) => @shift(tag, ticks)
    :pause(tag) => @pause(tag)
    :resume(tag) => @resume(tag)
  }

  expect @queue.now() == @model.now and @queue.size() == @model.pending.size
  expect @queue.peek() == @model.pending.first() and @queue.held() == @model.held.size
  expect @queue.paused_tags() == Set.of(@model.pauses.map(pause => pause.tag)).keys().sorted()
  if step.tag() is some(tag) { @compare_tag(tag) }
}

fn Pair.compare_tag(self, tag: Tag) {
  expect @queue.events_of(tag) == @model.events_of(tag)
  expect @queue.paused_since(tag) == @model.paused_since(tag)
}

fn Pair.schedule(edit self, delay: Int, phase: Phase, tag: Tag?) {
  value = @model.arrivals * 7
  expected = refusal_at(@model.now, @model.now, delay)
  @queue.schedule_after(delay, value, phase, tag) catch refusal {
    expect refusal == expected
    return
  }

  expect expected is none
  @model.schedule(@model.now + delay, value, phase, tag)
}

fn Pair.limit_passed(self) -> Limit? {
  if (try @model.pending.first()).round >= @queue.round_limit { return :rounds(@queue.round_limit) }
  if @model.reactions.size > @queue.reaction_limit { return :reactions(@queue.reaction_limit) }
  none
}

fn Pair.pop(edit self) {
  passed = @limit_passed()
  popped = @queue.pop() catch stall {
    expect stall.passed == passed
    expect stall.time == @model.now and stall.round_limit == @queue.round_limit
    expect stall.circulating == @model.pending.filter(event => event.time == @model.now)
    return
  }

  expect passed is none and popped == @model.pending.first()
  event = popped else return
  if @model.last is some(last) { expect rank(last) < rank(event) }
  @model.pending.remove(0)
  @model.reactions.swap_remove(event.arrival)
  @model.now = event.time
  @model.last = event
}

// The model only sets its clock. Its rounds and reactions go by the last event that really left.
fn Pair.advance_to(edit self, time: Int) {
  expected = refusal_at(@model.now, time, 0)
  due = @model.pending.map(event => event.time).filter(each => each < time).min()
  @queue.advance_to(time) catch e {
    match e {
      BadTime(refusal) => expect refusal == expected
      EventDue(refusal) => expect refusal.time == time and refusal.due == due
    }

    return
  }

  expect expected is none and due is none
  @model.now = time
  for pause in @model.pauses { @compare_tag(pause.tag) }
}

fn Pair.move(edit self, tag: Tag, time: Int) {
  expected = refusal_at(@model.now, time, 0)
  count = @queue.move(tag, time) catch refusal {
    expect refusal == expected
    return
  }

  group = @model.cancel(tag)
  expect expected is none and count == group.size
  for event in group { @model.schedule(time, event.value, event.phase, tag) }
}

fn Pair.shift(edit self, tag: Tag, ticks: Int) {
  (group, clock) = (@model.events_of(tag), @model.clock(tag))
  refusals = group.filter_map(event => refusal_at(clock, event.time, ticks))
  count = @queue.shift(tag, ticks) catch refusal {
    expect refusal == refusals.first()
    return
  }

  expect refusals.is_empty() and count == group.size
  if ticks == 0 { return }
  for event in @model.cancel(tag) {
    @model.schedule_after(i128(event.time) - clock + ticks, event.value, event.phase, tag)
  }
}

fn Pair.pause(edit self, tag: Tag) {
  expect @queue.pause(tag) == @model.events_of(tag).size
  @model.pauses.push(Pause { tag, time: @model.now })
  for event in @model.remove_where(event => event.tag == tag) {
    (ticks_left, phase, arrival) = (i128(event.time) - @model.now, event.phase, event.arrival)
    @model.held.push(Held { tag, ticks_left, phase, arrival, value: event.value })
  }
}

fn Pair.resume(edit self, tag: Tag) {
  is_last = @model.pauses.count(pause => pause.tag == tag) == 1
  resumed = @model.held
    .filter(held => is_last and held.tag == tag)
    .sorted_by(held => (held.ticks_left, held.phase, held.arrival))
  refusals = resumed.filter_map(held => refusal_at(@model.now, @model.now, held.ticks_left))
  count = @queue.resume(tag) catch refusal {
    expect refusal == refusals.first()
    return
  }

  expect refusals.is_empty() and count == resumed.size
  latest = @model.pauses.find_last_where(pause => pause.tag == tag) else return
  @model.pauses.remove(latest)
  if is_last { @model.cancel(tag) }
  for held in resumed {
    @model.schedule_after(held.ticks_left, held.value, held.phase, tag)
  }
}

fn Pair.compare_stats(self) {
  stats = @queue.stats()
  var expected = List.filled(stats.bucket_count(), 0)
  for event in @model.pending {
    expected[event.time.floor_div(stats.bucket_width).floor_mod(expected.size)] += 1
  }

  expect stats.size == @model.pending.size and stats.bucket_sizes == expected
}

fn Pair.drain(edit self) {
  @compare_stats()
  for pause in copy @model.pauses { @run(:resume(pause.tag)) }
  while not @model.pending.is_empty() {
    size = @model.pending.size
    @run(:pop)
    if @model.pending.size == size { @run(:cancel_instant) }
  }

  @run(:pop)
}

test "any calls, with any numbers, agree with the model" (start: Int, steps: List<Step>) {
  var pair = Pair(start, 2, each(1, 10_000_000))
  for step in steps { pair.run(step) }
  pair.drain()
}

// Generated lists are too short to resize the ring, so this run is long. It has seasons in which
// the queue fills and others in which it empties, each with its own spacing and number of tags.
test "long runs agree with the model while the ring resizes" {
  set_time_limit(120s)
  var rng = random.new(each(0..8)), pair = Pair(-1000, 3)
  for season in 0..8 {
    spread = 1 << (6 * rng.below(9))
    tags = 1 << rng.below(9)
    schedule_percent = if season % 2 == 0 { 80 } else { 25 }
    for _ in 0..1500 {
      is_schedule = rng.below(100) < schedule_percent
      pair.run(random_step(edit rng, is_schedule, pair.model.now, spread, tags))
    }

    pair.compare_stats()
  }

  pair.drain()
  expect pair.queue.stats().resizes >= 4 and pair.queue.stats().retunes >= 4
}

fn random_step(edit rng: random.Rng, is_schedule: Bool, now: Int, spread: Int, tags: Int) -> Step {
  tag = rng.below(tags)
  ticks = if rng.below(5) == 0 { rng.below(3) - 1 } else { rng.below(spread) }
  if is_schedule {
    return :schedule(ticks, Phase(rng.below(3)), if rng.below(3) == 0 { none } else { tag })
  }

  match rng.below(100) {
    0 => :cancel_instant
    1..=2 => :cancel(tag)
    3..=4 => :move(tag, now + ticks)
    5..=7 => :shift(tag, ticks)
    8..=9 => :shift(tag, -ticks / 8)
    else => :pop
  }
}

// Most calls here are for the present instant or near it, and they go on through any stall.
test "busy instants agree with the model, around the limit of reactions" (seed: u32) {
  set_time_limit(120s)
  var rng = random.new(seed), pair = Pair(0, 3, rng.between(1, 12))
  (tags, tagged_percent) = (1 << rng.below(5), each(10, 100))
  for _ in 0..1000 {
    tag = rng.below(tags)
    ticks = rng.choice([0, 0, 0, 1, 2, 1 << rng.below(20)]) else 0
    pair.run(match rng.below(100) {
      0 => :cancel_instant
      1..=5 => :cancel(tag)
      6..=15 => :move(tag, pair.model.now + ticks)
      16..=20 => :shift(tag, ticks)
      21..=25 => :shift(tag, -ticks)
      26..=65 => :pop
      else => {
        is_tagged = rng.below(100) < tagged_percent
        :schedule(ticks, Phase(rng.below(2)), if is_tagged { tag } else { none })
      }
    })
  }

  pair.drain()
}

// A few tags are paused and resumed again and again, among every other call. The ticks are small,
// so that events tie and instants stall, or so large that times and ticks left overflow.
test "tags that are often paused agree with the model" (seed: u32) {
  set_time_limit(120s)
  var rng = random.new(seed)
  (start, unit) = each((0, 1), (0, 1 << 20), (Int.min_value(), 1 << 60))
  var pair = Pair(start, 3, rng.between(1, 12))
  tags = 1 << rng.below(4)
  for _ in 0..400 {
    tag = rng.below(tags) - 1
    ticks = unit * rng.below(2) * rng.below(8)
    pair.run(match rng.below(100) {
      0 => :cancel_instant
      1..=2 => :cancel(tag)
      3..=8 => :move(tag, pair.model.now.checked_add(ticks - 1) else Int.max_value())
      9..=14 => :shift(tag, ticks)
      15..=20 => :shift(tag, -ticks / 4)
      21..=30 => :pause(tag)
      31..=45 => :resume(tag)
      46..=70 => :pop
      else => :schedule(ticks, Phase(rng.below(3)), if rng.below(4) > 0 { tag } else { none })
    })
  }

  pair.drain()
}

// The clock is set to now, to the next event's time, or to just either side of those, among every
// other call. As above, the ticks are either small or huge.
test "a clock that's often set agrees with the model" (seed: u32) {
  set_time_limit(120s)
  var rng = random.new(seed)
  (start, unit) = each((0, 1), (0, 1 << 20), (Int.min_value(), 1 << 58))
  var pair = Pair(start, 3, rng.between(1, 6))
  for _ in 0..400 {
    (now, tag, ticks) = (pair.model.now, rng.below(3), unit * rng.below(2) * rng.below(8))
    (later, nudge) = (now.checked_add(ticks) else Int.max_value(), rng.between(-1, 1))
    next = pair.model.pending.first()?.time else later
    pair.run(match rng.below(100) {
      0 => :cancel_instant
      1..=2 => :cancel(tag)
      3..=6 => :move(tag, later)
      7..=10 => :shift(tag, nudge * ticks)
      11..=14 => :pause(tag)
      15..=22 => :resume(tag)
      23..=32 => :advance_to(later.checked_add(nudge) else later)
      33..=42 => :advance_to(next.checked_add(nudge) else next)
      43..=72 => :pop
      else => :schedule(ticks, Phase(rng.below(3)), if rng.below(2) == 0 { tag } else { none })
    })
  }

  pair.drain()
}

// The ways that a simulation might use the queue, each of which leans on a different part of it.
type Habit = timers | clock | crowds | far_and_near

test "steady simulations agree with the model" (seed: u32) {
  set_time_limit(120s)
  var rng = random.new(seed), pair = Pair(if seed % 2 == 0 { 0 } else { Int.min_value() }, 6)
  habit = each(Habit.all)
  size = 1 << rng.between(2, 9)

  // Tags may be dense, negative, all alike in their low bits, or multiples of a table's size.
  stride = rng.choice([1, 1, -1, 1 << 32, 7 * 13 * 31 * 61 * 127 * 251 * 509]) else 1
  for _ in 0..1000 + 3 * size {
    is_schedule = rng.below(2 * size) >= pair.model.pending.size
    tag = stride * rng.below(size)
    for step in habitual_steps(edit rng, habit, is_schedule, pair.model.now, tag) { pair.run(step) }
  }

  pair.drain()
}

fn habitual_steps(
  edit rng: random.Rng,
  habit: Habit,
  is_schedule: Bool,
  now: Int,
  tag: Tag,
) -> List<Step> {
  delay = match habit {
    :timers => 100_000 + rng.below(if rng.below(8) == 0 { 1_000_000 } else { 10_000 })
    :clock => 10 * rng.below(2) * rng.between(1, 8)
    :crowds => rng.below(3)
    :far_and_near => rng.below(1 << (4 * rng.below(12)))
  }

  phase = Phase(if habit is :crowds { 65_535 * rng.below(2) } else { rng.below(4) })
  is_tagged = if habit is :timers { rng.below(4) > 0 } else { rng.below(16) == 0 }
  if is_schedule {
    return [:schedule(delay, phase, if is_tagged { tag } else { none })]
  }

  match rng.below(if habit is :timers { 12 } else { 60 }) {
    0 => [:cancel(tag)]
    1..=2 => [:cancel(tag), :schedule(delay, phase, tag)]
    3..=4 => [:move(tag, now + delay)]
    5 => [:shift(tag, delay / 2 - rng.below(delay + 1))]
    6 if rng.below(8) == 0 => [:cancel_instant]
    else => [:pop]
  }
}

test "thousands of ties leave in order of arrival, around tagged ones" {
  var pair = Pair(0, 2)
  for i in 0..3000 {
    pair.run(:schedule(5, 1, if i % 1400 == 1399 { 1 } else { none }))
    if i == 2000 { pair.run(:schedule(5, 0, none)) }
  }

  for _ in 0..100 { pair.run(:pop) }
  pair.run(:move(1, 5))
  pair.drain()
}
