// Lines up untagged events that tie on time, round and phase behind the first of them.
//
// Only that leader has a slot and a place in the ring. Its followers need just their values and
// arrivals, and nothing has to sort them. For that to be right, no other event with the same key
// may arrive between two of a crowd, so any that doesn't join it has to close it.
import ./entries { Arrival, Entries, Entry, Key, key_of, no_key }
import ./events { Event, is_line }
import ./followers { Follower, Followers }
import ./links { max_crowds }
import ./overflow { counted }
import ./spare_lists { SpareLists }

part crowd_rules

// A longer crowd is cut into several, so that its memory comes and goes in small pieces.
const max_followers = 1024

// These limit only the speed. An event that can't join a crowd gets a slot of its own.
const max_open = 1024
const entries_per_crowd = 8

// Watching for ties stops if this many events pass them by while only a few follow.
const trial_loners = 1024
const trial_followers = 32

pub type Crowds<T: Owned> {
  // Most simulations have few ties, so the table is only used once there's been a sign of them.
  pub readonly is_watching: Bool = false,
  last_time: Int = 0,
  entries: Entries<T>,
  open_count: Int = 0,
  closed: List<List<Follower<T>>> = [],  // This is indexed by a crowd's number.
  spare_numbers: List<Size> = [],
  spare_lists: SpareLists<T>,
  joined: Int = 0,
  left: Int = 0,
  trial_left: Int = 0,
  joined_before_trial: Int = 0,
  // The events that each crowd stands for, starting with its leader.
  pub readonly lines: ProofOnly<List<List<Event<T>>>>,
}
  claim @lines.size == @closed.size and @closed.size <= max_crowds
  claim every number: Size { is_line(line_at(@lines, number)) }
  claim every number in 0..@closed.size { is_kept(@lines, number, @closed[number], @entries) }
  claim every key: Key { is_open_line(@entries.get(key), @lines, @closed) }
  claim if @is_watching {
    @entries.list.size >= entries_per_crowd
  } else {
    @entries.list.is_empty()
  }
  claim every key: Key { @is_watching or @entries.get(key) is none }
  claim @joined >= 0 and @left >= 0 and @joined_before_trial >= 0
  // The table stays nearly empty, so a search is short.
  claim @open_count == @entries.crowd_count()
    and @open_count * entries_per_crowd <= @entries.list.size
  claim are_spare(@spare_numbers, @lines)

pub fn Crowds.new() -> Crowds<T> {
  claim result.lines.is_empty() and result.headcount() == 0
  claim not result.is_watching

  Crowds { entries: Entries<T>(0), spare_lists: SpareLists<T>(), lines: proof_only([]) }
}

pub fn Crowds.follower_count(self) -> Int {
  claim result == @headcount()

  @joined - @left
}

// Notes the time of an event that wasn't watched. Two in a row for one time are a sign of ties.
pub inline fn Crowds.look_for_ties(edit self, time: Int) {
  claim @has_only_forgotten(old self)

  if replace(edit @last_time, time) == time { @watch() }
}

pub fn Crowds.watch(edit self) {
  claim @has_only_forgotten(old self)

  if not @is_watching {
    @entries = Entries<T>(entries_per_crowd)
    (@is_watching, @trial_left, @joined_before_trial) = (true, trial_loners, @joined)
  }
}

// Closes every crowd, and forgets every loner.
pub fn Crowds.stop_watching(edit self) {
  claim @has_only_forgotten(old self) and not @is_watching

  spec before = @entries
  for at, entry in take replace(edit @entries, Entries<T>(0)).into_list() {
    invariant @closed.size == (old @closed).size
    invariant every number in 0..@closed.size {
      line = line_at(@lines, number)
      if line.is_empty()
          or not (old @closed)[number].is_empty()
          or before.position(key_of(line[0])) >= at {
        identical(@closed[number], (old @closed)[number])
      } else {
        spells(line, @closed[number])
      }
    }

    if entry.is_crowd() { @closed[entry.number] = fitted(take entry.followers) }
  }

  (@is_watching, @open_count) = (false, 0)
}

// Adds a follower if its crowd is open and where it's looked for first, and otherwise gives the
// value back.
pub inline fn Crowds.join_quickly(edit self, key: Key, arrival: Arrival, take value: T) -> T? {
  proved require @is_watching and @is_after_all(arrival)
  claim if result is some(refused) { identical(refused, value) and identical(self, old self) }
  claim if result is none { @has_joined(key, arrival, value, old self) }

  at = @entries.first_place(key)
  entry = @entries.list[at]
  gap = arrival - entry.last_arrival
  if entry.key != key or not (0 < entry.followers.list.size < max_followers) { return value }
  if not (0 <= gap <= u16.max_value()) { return value }

  @join(at, key, arrival, value)
  none
}

// Returns the position of a key's entry, or of the one that it would replace.
pub fn Crowds.find(self, key: Key) -> Size {
  proved require @is_watching
  claim @is_place_for(result, key)

  @entries.find(key)
}

// Whether an event can join the crowd of an entry.
pub fn Crowds.can_join(self, at: Size, key: Key, arrival: Arrival) -> Bool {
  proved require @is_place_for(at, key)
  claim if result { @is_open_at(at, key) and @is_near(at, arrival) }

  entry = @entries.list[at]
  entry.key == key
    and arrival - entry.last_arrival <= u16.max_value()
    and 0 < entry.followers.list.size < max_followers
}

// Adds a follower to a crowd that it can join.
pub inline fn Crowds.join(edit self, at: Size, key: Key, arrival: Arrival, take value: T) {
  proved require @is_open_at(at, key) and @is_near(at, arrival) and @is_after_all(arrival)
  claim @has_joined(key, arrival, value, old self)

  spec number = @entries.list[at].number
  @lines = proof_only(@lines.with_item_at(number, followed(@lines[number], arrival, value)))
  gap = u16(arrival - @entries.list[at].last_arrival)
  @entries.push(at, arrival, Follower { gap, value })
  @joined += 1
}

// If an entry is a loner that an event could follow, this returns its slot and its arrival. The
// loner may have left since.
pub fn Crowds.loner(self, at: Size, key: Key, arrival: Arrival) -> (Size, Int)? {
  proved require @is_place_for(at, key) and key != no_key
  claim if result is some((_, its_arrival)) {
    @can_gather_at(at, key) and @is_near(at, arrival) and @latest(key) == its_arrival
  }

  entry = @entries.list[at]
  if entry.key != key or entry.is_crowd() { return none }
  if arrival - entry.last_arrival > u16.max_value() { return none }
  if @open_count >= max_open or @closed.size - @spare_numbers.size >= max_crowds { return none }
  (entry.number, entry.last_arrival)
}

// Starts a crowd behind a loner, and returns its number.
pub fn Crowds.gather(
  edit self,
  at: Size,
  leader: ProofOnly<Event<T>>,
  arrival: Arrival,
  take value: T,
) -> Size {
  proved require @can_gather_at(at, key_of(leader)) and @is_place_for(at, key_of(leader))
  proved require leader.tag is none and @latest(key_of(leader)) == leader.arrival
  proved require leader.arrival < arrival and @is_near(at, arrival)
  claim result < max_crowds and (old self).line(result).is_empty()
  claim @has_changed_line(result, followed([leader], arrival, value), old self)
  claim @has_noted(key_of(leader), arrival, old self)
  claim @headcount() == (old self).headcount() + 1

  number = @spare_numbers.pop() else @closed.size
  if number == @closed.size {
    @closed.push([])
    @lines = proof_only(@lines + [[]])
  }

  @lines = proof_only(@lines.with_item_at(number, followed([leader], arrival, value)))
  var followers = @spare_lists.lend(@open_count)
  followers.list.push(Follower { gap: u16(arrival - @entries.list[at].last_arrival), value })
  key = @entries.list[at].key
  @entries.put(at, Entry { key, last_arrival: arrival, number, followers })
  @joined += 1
  @open_count += 1
  if @open_count > @entries.list.size / entries_per_crowd { @entries.grow() }
  number
}

// Notes the slot of an event that couldn't follow those of its key's entry.
pub fn Crowds.remember(edit self, found: Size, key: Key, arrival: Arrival, slot: Size) {
  proved require @is_place_for(found, key) and key != no_key and @is_watching
  claim @has_noted(key, arrival, old self)
  claim identical(@lines, old @lines) and @headcount() == (old self).headcount()

  var at = found
  if @entries.list[at].is_crowd() {
    @close(key)
    at = @entries.find(key)
  }

  @entries.put(at, Entry { key, last_arrival: arrival, number: slot })
  @count_loner()
}

// Stops later events from following those that now have this key.
pub inline fn Crowds.pass_by(edit self, key: Key) {
  claim @has_only_forgotten(old self) and @latest(key) is none

  if @is_watching { @pass_watched(key) }
}

pub fn Crowds.followers(self, number: Size, key: Key) -> [Follower<T>] {
  proved require @is_led_by(number, key)
  claim spells(@line(number), result)

  if not @closed[number].is_empty() { return @closed[number] }
  @entries.list[@entries.find(key)].followers.list
}

// Ends a crowd whose leader has left, and returns its followers.
pub fn Crowds.remove(edit self, number: Size, key: Key) -> Followers<T> {
  proved require @is_led_by(number, key)
  claim spells((old self).line(number), result.list)
  claim @has_changed_line(number, [], old self) and @has_no_news(old self)
  claim @headcount() == (old self).headcount() - result.list.size

  var followers = if @closed[number].is_empty() {
    at = @entries.find(key)
    @open_count -= 1
    @entries.remove(at)
  } else {
    Followers { list: @closed[number].take() }
  }

  followers.room = max(followers.room, followers.list.size)
  @spare_lists.note_followers(@joined - @left)
  @lines = proof_only(@lines.with_item_at(number, []))
  @spare_numbers.push(number)
  @left = counted(@left, followers.list.size)
  followers
}

// Takes back a list whose followers have all left.
pub fn Crowds.recycle(edit self, take emptied: Followers<T>) {
  proved require emptied.list.is_empty()
  claim @has_only_forgotten(old self)

  @spare_lists.keep(emptied)
}

fn Crowds.pass_watched(edit self, key: Key) {
  proved require @is_watching
  claim @has_only_forgotten(old self) and @latest(key) is none

  @close(key)
  @count_loner()
}

fn Crowds.count_loner(edit self) {
  claim @has_only_forgotten(old self)

  @trial_left -= 1
  if @trial_left > 0 { return }
  if @joined - @joined_before_trial < trial_followers { @stop_watching() }
  (@trial_left, @joined_before_trial) = (trial_loners, @joined)
}

fn Crowds.close(edit self, key: Key) {
  proved require @is_watching
  claim @has_only_forgotten(old self) and @latest(key) is none

  at = @entries.find(key)
  if @entries.list[at].is_crowd() {
    number = @entries.list[at].number
    @closed[number] = fitted(@entries.remove(at))
    @open_count -= 1
  } else if @entries.list[at].key == key {
    @entries.forget(at)
  }
}

// Returns the list of a crowd that's being closed, with no room to spare unless it's full.
//
// A short crowd may have been lent a long one's list. SpareLists limits that room only among the
// open crowds, and a closed one no longer counts there, though it may wait just as long. An open
// crowd can't be fitted instead, since it's still growing.
fn fitted<T: Owned>(take followers: Followers<T>) -> List<Follower<T>> {
  claim identical(result, followers.list)

  var list = take followers.list
  if list.size < max_followers { list.shrink_to_fit() }
  list
}
