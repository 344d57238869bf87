// Lines up untagged events that tie on time, round and phase behind the first of them.
//
// Only that leader has a slot and a place in the ring. Its followers need just their values and
// arrivals, and nothing has to sort them. For that to be right, no other event with the same key
// may arrive between two of a crowd, so any that doesn't join it has to close it.
import hint
import ./links { max_crowds }
import ./tickets { Phase, Round }

// A longer crowd is cut into several, so that its memory comes and goes in small pieces.
const max_followers = 1024

// These limit only the speed. An event that can't join a crowd gets a slot of its own.
const max_entries = 8192
const entries_per_crowd = 8

// How many crowds that have ended keep their memory for the next.
const max_spare = 32

pub data Key { time: Int, step: Int }

pub fn Key.new(time: Int, round: Round, phase: Phase) -> Key {
  Key { time, step: (Int(round) << 16) | Int(phase) }
}

// The gap is how much later it arrived than the event in front of it.
pub data Follower<T: Owned> { gap: u16, value: T }

type Crowd<T: Owned> { followers: Deque<Follower<T>>, last_arrival: Int }

// A crowd that's open to more events, or else the slot of an event that was recently added, which
// may come to lead one.
type Entry { key: Key, is_crowd: Bool, number: Size }

const blank = Entry { key: Key { time: 0, step: -1 }, is_crowd: false, number: 0 }

pub type Crowds<T: Owned> {
  pub readonly follower_count: Size = 0,
  crowds: List<Crowd<T>> = [],
  spare: List<Size> = [],
  // A hash table. A search passes over other keys' crowds, and ends at the first entry that isn't
  // one. So that entry has the key's latest event, unless another key's has replaced it.
  entries: List<Entry>,
  open_count: Size = 0,
  refusals: Size = 0,  // How often the table was too full, since it was last cleared.
}

pub fn Crowds.new() -> Crowds<T> { Crowds { entries: List.filled(entries_per_crowd, blank) } }

// Returns the position of a key's entry, or of the one that it would replace.
pub inline fn Crowds.find(self, key: Key) -> Size {
  hash = u64.wrap(key.time) *% 0x9e37_79b9_7f4a_7c15 +% u64.wrap(key.step) *% 0x2545_f491_4f6c_dd1d
  var at = Size(hash.mul_high(u64(@entries.size)))
  while @entries[at].is_crowd and @entries[at].key != key { at = (at + 1) & (@entries.size - 1) }
  at
}

pub fn Crowds.has(self, at: Size, key: Key) -> Bool { @entries[at].key == key }

// The slot that an entry remembers, unless it has a crowd.
pub fn Crowds.loner(self, at: Size) -> Size? {
  if @entries[at].is_crowd { none } else { @entries[at].number }
}

// Whether an entry's crowd can take an event with this arrival.
pub inline fn Crowds.has_room(self, at: Size, arrival: Int) -> Bool {
  if not @entries[at].is_crowd { return false }
  crowd = @crowds[@entries[at].number]
  crowd.followers.size < max_followers and arrival - crowd.last_arrival <= u16.max_value()
}

pub inline fn Crowds.join(edit self, at: Size, arrival: Int, take value: T) {
  edit crowd = @crowds[@entries[at].number]
  gap = u16(arrival - replace(edit crowd.last_arrival, arrival))
  crowd.followers.push_back(Follower { gap, value })
  @follower_count += 1
}

// Notes the slot of an event that didn't join a crowd. Its key mustn't have an open one.
pub fn Crowds.remember(edit self, at: Size, key: Key, slot: Size) {
  @entries[at] = Entry { key, is_crowd: false, number: slot }
}

// Opens a crowd behind an entry's loner, and returns its number, if the next event can then join
// it. This may move the entry.
pub fn Crowds.open(edit self, at: Size, leader_arrival: Int, next_arrival: Int) -> Size? {
  if next_arrival - leader_arrival > u16.max_value() { return none }
  if @open_count == max_entries / entries_per_crowd or @crowds.size - @spare.size == max_crowds {
    // Crowds for a distant time mustn't keep the table to themselves.
    @refusals += 1
    if @refusals > 16 * max_entries { @close_all() }
    return none
  }

  number = @spare.pop() else { @add_crowd() }
  @crowds[number].last_arrival = leader_arrival
  @entries[at] = Entry { key: @entries[at].key, is_crowd: true, number }
  @open_count += 1
  if @open_count * entries_per_crowd > @entries.size { @grow() }
  number
}

// Stops later events from following those that now have this key.
pub inline fn Crowds.close(edit self, key: Key) {
  at = @find(key)
  if @has(at, key) { @close_at(at) }
}

pub fn Crowds.close_all(edit self) {
  for edit entry in @entries {
    if entry.is_crowd { @crowds[entry.number].followers.shrink_to_fit() }
    entry = blank
  }

  @entries.truncate(entries_per_crowd)
  (@open_count, @refusals) = (0, 0)
}

pub fn Crowds.followers(self, number: Size) -> read Deque<Follower<T>> { @crowds[number].followers }

pub inline fn Crowds.pop(edit self, number: Size) -> Follower<T> {
  @follower_count -= 1
  @crowds[number].followers.pop_front() else panic("a crowd ends with its last follower")
}

// Call this when a crowd's last follower has become its leader.
pub fn Crowds.end(edit self, number: Size, key: Key) {
  at = @find(key)
  if @entries[at].is_crowd and @entries[at].number == number { @remove_entry(at) }
  if @spare.size >= max_spare { @crowds[number].followers.shrink_to_fit() }
  @spare.push(number)
}

fn Crowds.add_crowd(edit self) -> Size {
  @crowds.push(Crowd { followers: Deque(), last_arrival: 0 })
  @crowds.size - 1
}

fn Crowds.close_at(edit self, at: Size) {
  hint.no_inline()
  if @entries[at].is_crowd {
    @crowds[@entries[at].number].followers.shrink_to_fit()
    @remove_entry(at)
  } else {
    @entries[at] = blank
  }
}

// Searches that passed over this crowd will now end sooner. So the crowds after it are put back,
// and the loner after those is forgotten, or it could be found again when it's out of date.
fn Crowds.remove_entry(edit self, removed: Size) {
  @entries[removed] = blank
  @open_count -= 1
  var at = removed
  loop {
    at = (at + 1) & (@entries.size - 1)
    entry = replace(edit @entries[at], blank)
    if not entry.is_crowd { return }
    @entries[@find(entry.key)] = entry
  }
}

fn Crowds.grow(edit self) {
  doubled = List.filled(2 * @entries.size, blank)
  for entry in replace(edit @entries, doubled) {
    if entry.is_crowd { @entries[@find(entry.key)] = entry }
  }
}

// The claims are written in these terms.

// Whether each crowd either has a leader and followers, or is spare, and each open one can be
// found.
pub fn Crowds.is_sound(self, led: [Size]) -> Bool {
  open = @entries.filter(entry => entry.is_crowd)
  (@spare + led).sorted() == List.filled_by(@crowds.size, number => Size(number))
    and @spare.all(number => @crowds[number].followers.is_empty())
    and led.all(number => not @crowds[number].followers.is_empty())
    and @follower_count == @crowds.sum(crowd => crowd.followers.size)
    and @entries.size.is_power_of_two()
    and @open_count == open.size
    and @open_count * entries_per_crowd <= @entries.size
    and open.all(entry => led.has(entry.number) and @entries[@find(entry.key)] == entry)
}
