// Events that come before all of those in the ring, and so need no slots.
//
// They're either the rest of a crowd whose leader has left, or one untagged event that was earlier
// than all the others when it was scheduled, as a reaction usually is.
import ./crowds { Follower }
import ./store { Event }

pub type Front<T: Owned> {
  pub readonly next: Event<T>? = none,
  // Testing this, and not `next`, keeps the compiler from copying that at every pop.
  pub readonly is_empty: Bool = true,
  followers: List<Follower<T>> = [],  // The one that follows `next` is at the end.
}

pub fn Front.new() -> Front<T> { Front {} }

pub fn Front.size(self) -> Int { Int(@next is not none) + @followers.size }

pub fn Front.has_followers(self) -> Bool { not @followers.is_empty() }

// Puts one event in an empty front.
pub inline fn Front.hold(edit self, take event: Event<T>) { (@next, @is_empty) = (event, false) }

// Puts a crowd's followers in an empty front. Returns the last crowd's list, for another to use.
pub fn Front.line_up(
  edit self,
  leader: Event<T>,
  take followers: List<Follower<T>>,
) -> List<Follower<T>> {
  followers.reverse()
  @hold(follow(leader, followers.pop() else panic("a crowd has a follower")))
  replace(edit @followers, followers)
}

// Takes the next event if it has followers.
pub inline fn Front.advance(edit self) -> Event<T>? {
  follower = try @followers.pop()
  edit next = @next else panic("followers have an event to follow")
  Event {
    time: next.time,
    round: next.round,
    phase: next.phase,
    arrival: replace(edit next.arrival, next.arrival + follower.gap),
    tag: none,
    value: replace(edit next.value, take follower.value),
  }
}

// Takes the next event, which has no followers.
pub inline fn Front.take_last(edit self) -> Event<T>? {
  @is_empty = true
  @next.take()
}

// The same, unless it's beyond the limit of rounds.
pub inline fn Front.take_within(edit self, round_limit: Int) -> Event<T>? {
  if @next is some(next) and next.round < round_limit { @take_last() } else { none }
}

fn follow<T: Owned>(leader: Event<T>, take follower: Follower<T>) -> Event<T> {
  Event {
    time: leader.time,
    round: leader.round,
    phase: leader.phase,
    arrival: leader.arrival + follower.gap,
    tag: none,
    value: take follower.value,
  }
}

// The claims are written in these terms.

pub spec fn Front.all(self) -> List<Event<T>> {
  next = @next else return []
  store.with_followers(
    next,
    List.filled_by(@followers.size, i => @followers[@followers.size - 1 - i]),
  )
}
