// Makes each call of both the real queue and the plain one, and panics if they answer differently.
import calendar_queue {
  BadTime, CalendarQueue, Event, EventDue, Phase, ReactionLimit, RoundLimit, Stalled, Tag,
}
import ./queue { PlainQueue }

// The values own memory, so that one which was lost or freed twice would show.
pub type Pair { pub readonly real: CalendarQueue<Text>, plain: PlainQueue<Text>, calls: Int = 0 }

pub type Call =
  | schedule(delay: Int, phase: Phase, tag: Tag?)
  | pop
  | advance_to(time: Int)
  | cancel(Tag)
  | cancel_instant
  | move(Tag, time: Int)
  | shift(Tag, ticks: Int)
  | pause(Tag)
  | resume(Tag)
  | look(Tag)

type Answer =
  | done
  | popped(Event<Text>?)
  | events(List<Event<Text>>)
  | count(Int)
  | seen(List<Event<Text>>, paused_since: Int?)
  | refused(BadTime)
  | blocked(EventDue)
  | stalled(Stalled<Text>)

pub fn Pair.new(
  start: Int = 0,
  round_limit: RoundLimit = 5,
  reaction_limit: ReactionLimit = 10_000_000,
) -> Pair {
  Pair {
    real: CalendarQueue<Text>(start, round_limit, reaction_limit),
    plain: PlainQueue<Text>(start, round_limit, reaction_limit),
  }
}

// Makes a call. If that stalls, it then cancels the instant.
pub fn Pair.run(edit self, call: Call) {
  if @compare(call) is :stalled(_) { _ = @compare(:cancel_instant) }
}

fn Pair.compare(edit self, call: Call) -> Answer {
  @calls += 1
  answer = @ask_real(call)
  @expect_that(answer == @ask_plain(call), "the answer")
  @expect_that(@real.now() == @plain.now(), "the clock")
  @expect_that(@real.size() == @plain.size(), "the size")
  @expect_that(@real.peek() == @plain.peek(), "the next event")
  answer
}

pub fn Pair.compare_stats(self) {
  stats = @real.stats()
  expected = @plain.bucket_sizes(stats.bucket_width, stats.bucket_sizes.size)
  @expect_that(stats.size == @plain.size() and stats.bucket_sizes == expected, "a bucket's size")
  @expect_that(@real.held() == @plain.held(), "the number held")
  @expect_that(@real.paused_tags() == @plain.paused_tags(), "the list of paused tags")
}

pub fn Pair.drain(edit self) {
  @compare_stats()
  for tag in @plain.paused_tags() { @end_pauses(tag) }
  while not @real.is_empty() { @run(:pop) }
  @run(:pop)
}

// Ends all of a tag's pauses. If its events no longer fit, it cancels them.
fn Pair.end_pauses(edit self, tag: Tag) {
  while @plain.paused_since(tag) is not none {
    if @compare(:resume(tag)) is :refused(_) { _ = @compare(:cancel(tag)) }
  }
}

fn Pair.ask_real(edit self, call: Call) -> Answer {
  match call {
    :schedule(delay, phase, tag) => {
      @real.schedule_after(delay, "call {@calls}", phase, tag)
      :done
    }
    :pop => :popped(@real.pop())
    :advance_to(time) => {
      @real.advance_to(time)
      :done
    }
    :cancel(tag) => :events(@real.cancel(tag))
    :cancel_instant => :events(@real.cancel_instant())
    :move(tag, time) => :count(@real.move(tag, time))
    :shift(tag, ticks) => :count(@real.shift(tag, ticks))
    :pause(tag) => :count(@real.pause(tag))
    :resume(tag) => :count(@real.resume(tag))
    :look(tag) => :seen(@real.events_of(tag), @real.paused_since(tag))
  } catch e {
    match e {
      BadTime(refusal) => :refused(refusal)
      EventDue(refusal) => :blocked(refusal)
      Stalled(stall) => :stalled(stall)
    }
  }
}

fn Pair.ask_plain(edit self, call: Call) -> Answer {
  match call {
    :schedule(delay, phase, tag) => {
      @plain.schedule_after(delay, "call {@calls}", phase, tag)
      :done
    }
    :pop => :popped(@plain.pop())
    :advance_to(time) => {
      @plain.advance_to(time)
      :done
    }
    :cancel(tag) => :events(@plain.cancel(tag))
    :cancel_instant => :events(@plain.cancel_instant())
    :move(tag, time) => :count(@plain.move(tag, time))
    :shift(tag, ticks) => :count(@plain.shift(tag, ticks))
    :pause(tag) => :count(@plain.pause(tag))
    :resume(tag) => :count(@plain.resume(tag))
    :look(tag) => :seen(@plain.events_of(tag), @plain.paused_since(tag))
  } catch e {
    match e {
      BadTime(refusal) => :refused(refusal)
      EventDue(refusal) => :blocked(refusal)
      Stalled(stall) => :stalled(stall)
    }
  }
}

fn Pair.expect_that(self, agrees: Bool, what: Str) {
  if not agrees {
    panic("{what} differs from the plain queue's, at call {@calls}")
  }
}
