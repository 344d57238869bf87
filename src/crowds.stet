// Lines up untagged events that tie on time, round and phase behind the first of them.
//
// Only that leader has a slot and a place in the ring. Its followers need just their values and
// arrivals, and nothing has to sort them. For that to be right, no other event with the same key
// may arrive between two of a crowd, so any that doesn't join it has to close it.
import ./links { max_crowds }
import ./tickets { Phase, Round }

// A longer crowd is cut into several, so that its memory comes and goes in small pieces.
const max_followers = 1024

// These limit only the speed. An event that can't join a crowd gets a slot of its own.
const max_open = 1024
const entries_per_crowd = 8

// How many emptied lists are kept for the crowds to come.
const max_spare_lists = 32

// Watching for ties stops if this many events pass them by while only a few follow.
const trial_loners = 1024
const trial_followers = 32

pub data Key { time: Int, step: Int }

pub fn Key.new(time: Int, round: Round, phase: Phase) -> Key {
  Key { time, step: (Int(round) << 16) | Int(phase) }
}

// The gap is how much later it arrived than the event in front of it.
pub data Follower<T: Owned> { gap: u16, value: T }

// The latest events with one key. If there are followers, this is an open crowd, and the number is
// the crowd's. Otherwise it's the slot of a loner, which may come to lead one.
type Entry<T: Owned> {
  key: Key = no_key,
  last_arrival: Int = 0,
  number: Size = 0,
  followers: List<Follower<T>> = [],
}

const no_key = Key { time: 0, step: -1 }

pub type Crowds<T: Owned> {
  // Most simulations have few ties, so the table is only used once there's been a sign of them.
  pub readonly is_watching: Bool = false,
  last_time: Int = 0,
  // A hash table. A search passes over other keys' crowds, and ends at the first entry that isn't
  // one. So that entry has the key's latest event, unless another key's has replaced it.
  entries: List<Entry<T>> = [],
  open_count: Size = 0,
  closed: List<List<Follower<T>>> = [],  // This is indexed by a crowd's number.
  spare_numbers: List<Size> = [],
  spare_lists: List<List<Follower<T>>> = [],
  joined: Int = 0,
  left: Int = 0,
  trial_left: Int = 0,
  joined_before_trial: Int = 0,
}

pub fn Crowds.new() -> Crowds<T> { Crowds {} }

pub fn Crowds.follower_count(self) -> Int { @joined - @left }

// Notes the time of an event that wasn't watched. Two in a row for one time are a sign of ties.
pub inline fn Crowds.look_for_ties(edit self, time: Int) {
  if replace(edit @last_time, time) == time { @watch() }
}

pub fn Crowds.watch(edit self) {
  if not @is_watching {
    @entries = List.filled_by(entries_per_crowd, _ => Entry<T> {})
    (@is_watching, @trial_left, @joined_before_trial) = (true, trial_loners, @joined)
  }
}

// Closes every crowd, and forgets every loner.
pub fn Crowds.stop_watching(edit self) {
  for entry in take @entries.take() {
    if entry.is_crowd() { @closed[entry.number] = fitted(take entry.followers) }
  }

  (@is_watching, @open_count) = (false, 0)
}

// Adds a follower if its crowd is open and where it's looked for first, and otherwise gives the
// value back.
pub inline fn Crowds.join_quickly(edit self, key: Key, arrival: Int, take value: T) -> T? {
  edit entry = @entries[@first_place(key)]
  gap = arrival - entry.last_arrival
  if entry.key != key or not (0 < entry.followers.size < max_followers) { return value }
  if not (0 <= gap <= u16.max_value()) { return value }

  entry.last_arrival = arrival
  entry.followers.push(Follower { gap: u16(gap), value })
  @joined += 1
  none
}

// Returns the position of a key's entry, or of the one that it would replace.
pub fn Crowds.find(self, key: Key) -> Size {
  var at = @first_place(key)
  while @entries[at].is_crowd() and @entries[at].key != key { at = (at + 1) & (@entries.size - 1) }
  at
}

// Whether an event can follow those of an entry.
pub fn Crowds.has_room(self, at: Size, key: Key, arrival: Int) -> Bool {
  entry = @entries[at]
  if entry.key != key or arrival - entry.last_arrival > u16.max_value() { return false }
  if entry.is_crowd() { return entry.followers.size < max_followers }
  @open_count < max_open and @closed.size - @spare_numbers.size < max_crowds
}

// Adds a follower to an entry that has room. If that makes a loner a leader, this returns its slot
// and the crowd's number.
pub fn Crowds.join(edit self, at: Size, arrival: Int, take value: T) -> (Size, Size)? {
  edit entry = @entries[at]
  follower = Follower { gap: u16(arrival - replace(edit entry.last_arrival, arrival)), value }
  @joined += 1
  if entry.is_crowd() {
    entry.followers.push(follower)
    return none
  }

  number = @spare_numbers.pop() else @closed.size
  if number == @closed.size { @closed.push([]) }
  slot = replace(edit entry.number, number)
  if @spare_lists.pop() is some(list) { entry.followers = list }
  entry.followers.push(follower)
  @open_count += 1
  if @open_count * entries_per_crowd > @entries.size { @grow() }
  (slot, number)
}

// Notes the slot of an event that couldn't follow those of its key's entry.
pub fn Crowds.remember(edit self, found: Size, key: Key, arrival: Int, slot: Size) {
  var at = found
  if @entries[at].is_crowd() {
    @close(key)
    at = @find(key)
  }

  edit entry = @entries[at]
  (entry.key, entry.last_arrival, entry.number) = (key, arrival, slot)
  @count_loner()
}

// Stops later events from following those that now have this key.
pub fn Crowds.pass_by(edit self, key: Key) {
  @close(key)
  @count_loner()
}

pub fn Crowds.followers(self, number: Size, key: Key) -> [Follower<T>] {
  if @closed[number].is_empty() { @entries[@find(key)].followers } else { @closed[number] }
}

// Ends a crowd whose leader has left, and returns its followers.
pub fn Crowds.remove(edit self, number: Size, key: Key) -> List<Follower<T>> {
  followers = if @closed[number].is_empty() {
    @remove_at(@find(key))
  } else {
    @closed[number].take()
  }

  @spare_numbers.push(number)
  @left += followers.size
  followers
}

pub fn Crowds.recycle(edit self, take list: List<Follower<T>>) {
  require list.is_empty()

  if @spare_lists.size < max_spare_lists { @spare_lists.push(list) }
}

fn Entry.is_crowd(self) -> Bool { not @followers.is_empty() }

inline fn Crowds.first_place(self, key: Key) -> Size {
  hash = u64.wrap(key.time) *% 0x9e37_79b9_7f4a_7c15 +% u64.wrap(key.step) *% 0x2545_f491_4f6c_dd1d
  Size(hash.mul_high(u64(@entries.size)))
}

fn Crowds.count_loner(edit self) {
  @trial_left -= 1
  if @trial_left > 0 { return }
  if @joined - @joined_before_trial < trial_followers { @stop_watching() }
  (@trial_left, @joined_before_trial) = (trial_loners, @joined)
}

fn Crowds.close(edit self, key: Key) {
  at = @find(key)
  if @entries[at].is_crowd() {
    number = @entries[at].number
    @closed[number] = fitted(@remove_at(at))
  } else if @entries[at].key == key {
    @entries[at].key = no_key
  }
}

// Searches that passed over this crowd will now end sooner. So the crowds after it are put back,
// and the loner after those is forgotten, or it could be found again when it's out of date.
fn Crowds.remove_at(edit self, removed: Size) -> List<Follower<T>> {
  followers = @entries[removed].followers.take()
  @entries[removed].key = no_key
  @open_count -= 1
  var at = (removed + 1) & (@entries.size - 1)
  while @entries[at].is_crowd() {
    @put_back(replace(edit @entries[at], Entry {}))
    at = (at + 1) & (@entries.size - 1)
  }

  @entries[at].key = no_key
  followers
}

fn Crowds.put_back(edit self, take entry: Entry<T>) {
  at = @find(entry.key)
  @entries[at] = entry
}

fn Crowds.grow(edit self) {
  doubled = List.filled_by(2 * @entries.size, _ => Entry<T> {})
  for entry in take replace(edit @entries, doubled) {
    if entry.is_crowd() { @put_back(entry) }
  }
}

// A short crowd may have been given a long one's list, and shouldn't keep all of that room.
fn fitted<T: Owned>(take followers: List<Follower<T>>) -> List<Follower<T>> {
  if followers.size < max_followers { followers.shrink_to_fit() }
  followers
}

// The claims are written in these terms.

// Whether each number is either spare or a led crowd's, which is closed or can be found.
pub fn Crowds.is_sound(self, led: [Size]) -> Bool {
  var open = List<Size>(), count = @closed.sum(followers => followers.size)
  for at, entry in @entries {
    if not entry.is_crowd() { continue }
    if @find(entry.key) != at { return false }
    open.push(entry.number)
    count += entry.followers.size
  }

  (@spare_numbers + led).sorted() == List.filled_by(@closed.size, number => Size(number))
    and @spare_numbers.all(number => @closed[number].is_empty())
    and led.filter(number => @closed[number].is_empty()).sorted() == open.sorted()
    and @spare_lists.all(list => list.is_empty())
    and @follower_count() == count
    and (if @is_watching { @entries.size.is_power_of_two() } else { @entries.is_empty() })
    and @open_count == open.size
    and @open_count * entries_per_crowd <= @entries.size
}
