// Events that come before all of those in the ring, and so need no slots.
//
// They're either the rest of a crowd whose leader has left, or one untagged event that was earlier
// than all the others when it was scheduled, as a reaction usually is.
import ./crowds { spells }
import ./events { Event, is_line }
import ./followers { Follower, Followers }

pub type Front<T: Owned> {
  pub readonly next: Event<T>? = none,
  // Testing this, and not `next`, keeps the compiler from copying that at every pop.
  pub readonly is_empty: Bool = true,
  followers: Followers<T> = Followers {},        // The one that follows `next` is at the end.
  pub readonly line: ProofOnly<List<Event<T>>>,  // All the events that those stand for.
}
  claim is_line(@line) and identical(@next, @line.first()) and @is_empty == @line.is_empty()
  claim @followers.list.size == max(@line.size - 1, 0)
  claim every i in 1..@line.size {
    follower = @followers.list[@followers.list.size - i]
    @line[i].arrival == @line[i - 1].arrival + follower.gap
      and identical(@line[i].value, follower.value)
  }

pub fn Front.new() -> Front<T> {
  claim result.line.is_empty()

  Front { line: proof_only([]) }
}

pub fn Front.size(self) -> Int {
  claim result == @line.size

  Int(@next is not none) + @followers.list.size
}

// Returns copies of its events, in order.
pub fn Front.events<T: Owned + Copy>(self) -> List<Event<T>> {
  claim identical(result, @line)

  next = @next else return []
  var events: List<Event<T>> = [next], arrival = next.arrival
  for index in 1..@size() {
    invariant identical(events, @line[..index]) and arrival == @line[index - 1].arrival

    follower = @followers.list[@followers.list.size - index]
    arrival += follower.gap
    events.push(Event { ..next, arrival, value: follower.value })
  }

  events
}

// Puts one event in an empty front.
pub inline fn Front.put(edit self, take event: Event<T>) {
  proved require @is_empty and event.tag is none
  claim identical(@line, [event])

  @line = proof_only([event])
  (@next, @is_empty) = (event, false)
}

// Returns the last crowd's list from an empty front, for another to use.
pub fn Front.take_list(edit self) -> Followers<T> {
  proved require @is_empty
  claim result.list.is_empty()

  replace(edit @followers, Followers {})
}

// Puts a crowd's followers in an empty front.
pub fn Front.line_up(
  edit self,
  leader: Event<T>,
  take followers: Followers<T>,
  crowd: ProofOnly<List<Event<T>>>,
) {
  proved require @is_empty and is_line(crowd) and spells(crowd, followers.list)
  proved require identical(leader, crowd[0])
  claim identical(@line, crowd[1..])

  followers.list.reverse()
  @next = follow(leader, followers.list.pop() else never)
  (@is_empty, @line) = (false, proof_only(crowd[1..]))
  @followers = followers
}

// Takes the next event if it has followers.
pub inline fn Front.advance(edit self) -> Event<T>? {
  claim if (old @line).size > 1 {
    identical(result, some((old @line)[0])) and identical(@line, (old @line)[1..])
  } else {
    result is none and identical(self, old self)
  }

  follower = try @followers.list.pop()
  @line = proof_only(@line[1..])
  edit next = @next else never
  Event {
    time: next.time,
    round: next.round,
    phase: next.phase,
    arrival: replace(edit next.arrival, next.arrival + follower.gap),
    tag: none,
    value: replace(edit next.value, take follower.value),
  }
}

// Takes the next event, which has no followers.
pub inline fn Front.take_last(edit self) -> Event<T>? {
  proved require @line.size <= 1
  claim identical(result, old @next) and @line.is_empty()

  (@is_empty, @line) = (true, proof_only([]))
  @next.take()
}

// The same, unless it's beyond the limit of rounds.
pub inline fn Front.take_within(edit self, round_limit: Int) -> Event<T>? {
  proved require @line.size <= 1
  claim if old @next is some(next) and next.round < round_limit {
    identical(result, some(next)) and @line.is_empty()
  } else {
    result is none and identical(self, old self)
  }

  if @next is some(next) and next.round < round_limit { @take_last() } else { none }
}

fn follow<T: Owned>(leader: Event<T>, take follower: Follower<T>) -> Event<T> {
  proved require leader.arrival + follower.gap <= Int.max_value()

  Event {
    time: leader.time,
    round: leader.round,
    phase: leader.phase,
    arrival: leader.arrival + follower.gap,
    tag: none,
    value: take follower.value,
  }
}
