// A hash table of the latest untagged events with each time, round and phase.
//
// A search passes over other keys' crowds, and ends at the first entry that isn't one. So that
// entry has the key's latest event, unless another key's has replaced it.
import ./events { Event }
import ./followers { Follower, Followers }
import ./tickets { Phase, Round }

pub data Key { time: Int, step: Int }

pub fn Key.new(time: Int, round: Round, phase: Phase) -> Key {
  claim result.time == time and result.step == round * 65_536 + phase

  Key { time, step: (Int(round) << 16) | Int(phase) }
}

pub fn key_of<T: Owned>(event: Event<T>) -> Key { Key(event.time, event.round, event.phase) }

pub const no_key = Key { time: 0, step: -1 }

pub type Arrival = Int where it >= 0

// The latest events with one key. If there are followers, this is an open crowd, and the number is
// the crowd's. Otherwise it's the slot of a loner, which may come to lead one.
pub data Entry<T: Owned> {
  key: Key = no_key,
  last_arrival: Arrival = 0,
  number: Size = 0,
  followers: Followers<T> = Followers {},
}

pub fn Entry.is_crowd(self) -> Bool { not @followers.list.is_empty() }

pub type Entries<T: Owned> {
  pub readonly list: List<Entry<T>>,
  positions: ProofOnly<SpecMap<Key, Size>>,  // Where each key was last put.
}
  claim are_placed(@list, @positions)
  claim every at in 0..@list.size { is_reached(@list, at) }

pub fn Entries.new(size: Size) -> Entries<T> {
  claim result.list.size == size and result.crowd_count() == 0
  claim every key: Key { result.get(key) is none }

  Entries { list: List.filled_by(size, _ => Entry<T> {}), positions: proof_only(SpecMap()) }
}

// Where a key is looked for first.
pub inline fn Entries.first_place(self, key: Key) -> Size { first_place(key, @list.size) }

// Returns the position of a key's entry, or of the one that it would replace.
pub fn Entries.find(self, key: Key) -> Size {
  proved require @list.size > 0
  claim @is_place_for(result, key)
  claim result < @list.size
  claim if @list[result].key != key { @get(key) is none and not @list[result].is_crowd() }

  find(@list, key)
}

// Adds a follower to an entry.
pub inline fn Entries.push(edit self, at: Size, arrival: Arrival, take follower: Follower<T>) {
  spec entry = (old @list)[at]

  proved require at < @list.size and @list[at].key != no_key
  claim @crowd_count() == (old self).crowd_count() + Int(not entry.is_crowd())
  claim @get(entry.key) is some(now)
    and (now.last_arrival, now.number) == (arrival, entry.number)
    and identical(now.followers.list, entry.followers.list + [follower])
  claim every other: Key {
    other == entry.key or identical(@get(other), (old self).get(other))
  }

  edit found = @list[at]
  found.last_arrival = arrival
  found.followers.list.push(follower)
}

// Replaces an entry that isn't a crowd.
pub inline fn Entries.put(edit self, at: Size, take entry: Entry<T>) {
  proved require at < @list.size and not @list[at].is_crowd()
  proved require entry.key != no_key and @is_place_for(at, entry.key)
  claim @list.size == old @list.size
  claim @crowd_count() == (old self).crowd_count() + Int(entry.is_crowd())
  claim identical(@get(entry.key), some(entry)) and @has_kept_crowds(old self, entry.key)

  @positions = proof_only(@positions.with_entry(entry.key, at))
  @list[at] = entry
}

// Forgets a loner.
pub fn Entries.forget(edit self, at: Size) {
  proved require at < @list.size and not @list[at].is_crowd()
  claim @list.size == old @list.size
  claim @crowd_count() == (old self).crowd_count()
  claim @get((old @list)[at].key) is none and @has_kept_crowds(old self, no_key)

  @list[at].key = no_key
}

// Removes a crowd, and returns its followers.
//
// Searches that passed over it will now end sooner. So the crowds after it are put back, and the
// loner after those is forgotten, or it could be found again when it's out of date.
pub inline fn Entries.remove(edit self, removed: Size) -> Followers<T> {
  spec key = (old @list)[removed].key

  proved require removed < @list.size and @list[removed].is_crowd()
  claim @crowd_count() == (old self).crowd_count() - 1
  claim identical(result, (old @list)[removed].followers) and @list.size == old @list.size
  claim @get(key) is none and @has_kept_crowds(old self, key)

  followers = replace(edit @list[removed].followers, Followers {})
  @list[removed].key = no_key
  var at = after(removed, @list.size)
  while @list[at].is_crowd() {
    invariant crowds_in(@list) == (old self).crowd_count() - 1
    invariant every later in 0..@list.size { is_reached_or_due(@list, later, at) }
    invariant look_up(@list, @positions, (old @list)[removed].key) is none
    invariant every other: Key {
      other == (old @list)[removed].key
        or is_kept(look_up(@list, @positions, other), (old self).get(other))
    }

    entry = replace(edit @list[at], Entry {})
    place = find(@list, entry.key)
    @positions = proof_only(@positions.with_entry(entry.key, place))
    @list[place] = entry
    at = after(at, @list.size)
  }

  @list[at].key = no_key
  followers
}

// Doubles the table, and forgets its loners.
pub fn Entries.grow(edit self) {
  claim @has_kept_crowds(old self, no_key) and @list.size == 2 * old @list.size
  claim @crowd_count() == (old self).crowd_count()

  size = 2 * @list.size
  spec before = self
  for at, entry in take replace(edit self, Entries<T>(size)).into_list() {
    invariant every key: Key { @get(key) is none or identical(@get(key), before.get(key)) }
    invariant every key: Key { @get(key) is none or before.position(key) < at }
    invariant every key: Key {
      if before.get(key) is some(crowd) and crowd.is_crowd() and before.position(key) < at {
        @get(key) is not none
      }
    }

    if entry.is_crowd() { @put(@find(entry.key), entry) }
  }
}

pub fn Entries.into_list(take self) -> List<Entry<T>> { take @list }

fn find<T: Owned>(list: [Entry<T>], key: Key) -> Size {
  proved require list.size > 0
  claim result < list.size and ends_search(list, result, key)

  var at = first_place(key, list.size)
  while list[at].is_crowd() and list[at].key != key {
    // Every place that the search has passed has another crowd.
    invariant at < list.size and every passed in 0..list.size {
      if is_between(first_place(key, list.size), passed, at) {
        list[passed].is_crowd() and list[passed].key != key
      }
    }

    at = after(at, list.size)
  }

  at
}

inline fn first_place(key: Key, size: Size) -> Size {
  claim result < size or size == 0

  Size(hash_of(key).mul_high(u64(size)))
}

// Multiplying alone would give evenly spaced times evenly spaced hashes, which for some periods are
// all close together. Stirring breaks that up, though once isn't enough for every period.
inline fn hash_of(key: Key) -> u64 {
  sum = u64.wrap(key.time) *% 0x9e37_79b9_7f4a_7c15 +% u64.wrap(key.step) *% 0x2545_f491_4f6c_dd1d
  stirred(stirred(sum))
}

inline fn stirred(bits: u64) -> u64 { (bits ^ (bits >> 32)) *% 0xd6e8_feb8_6659_fd93 }

fn after(at: Size, size: Size) -> Size {
  if at + 1 < size { at + 1 } else { 0 }
}

// The claims are written in these terms.

pub spec fn Entries.get(self, key: Key) -> Entry<T>? { look_up(@list, @positions, key) }

pub spec fn Entries.crowd_count(self) -> Int { crowds_in(@list) }

spec fn crowds_in<T: Owned>(list: [Entry<T>]) -> Int {
  list.count(entry => entry.followers.list.size > 0)
}

pub spec fn Entries.position(self, key: Key) -> Size { @positions.get(key) else 0 }

pub spec fn Entries.is_place_for(self, at: Size, key: Key) -> Bool {
  at < @list.size and ends_search(@list, at, key)
}

// Whether, apart from one key's entry, nothing has changed but that loners may be forgotten.
pub spec fn Entries.has_kept_crowds(self, before: Entries<T>, except: Key) -> Bool {
  every key: Key { key == except or is_kept(@get(key), before.get(key)) }
}

spec fn is_kept<T: Owned>(now: Entry<T>?, before: Entry<T>?) -> Bool {
  identical(now, before) or (now is none and before is some(entry) and not entry.is_crowd())
}

spec fn look_up<T: Owned>(list: [Entry<T>], positions: SpecMap<Key, Size>, key: Key) -> Entry<T>? {
  opaque

  claim if result is some(entry) { entry.key == key and key != no_key }

  at = positions.get(key) else 0
  if key != no_key and at < list.size and list[at].key == key { list[at] } else { none }
}

// Whether each crowd has a key, and no two entries have the same one.
spec fn are_placed<T: Owned>(list: [Entry<T>], positions: SpecMap<Key, Size>) -> Bool {
  every at in 0..list.size {
    if list[at].key == no_key { not list[at].is_crowd() } else { positions.get(list[at].key) == at }
  }
}

spec fn ends_search<T: Owned>(list: [Entry<T>], at: Size, key: Key) -> Bool {
  require at < list.size

  (list[at].key == key or not list[at].is_crowd()) and every passed in 0..list.size {
    if is_between(first_place(key, list.size), passed, at) {
      list[passed].is_crowd() and list[passed].key != key
    }
  }
}

// Whether a search for an entry's key gets as far as that entry.
spec fn is_reached<T: Owned>(list: [Entry<T>], at: Size) -> Bool {
  require at < list.size

  list[at].key == no_key or every passed in 0..list.size {
    if is_between(first_place(list[at].key, list.size), passed, at) { list[passed].is_crowd() }
  }
}

// The same, unless the entry is still to be put back by a removal that has got as far as `next`.
spec fn is_reached_or_due<T: Owned>(list: [Entry<T>], at: Size, next: Size) -> Bool {
  require at < list.size

  list[at].key == no_key or every passed in 0..list.size {
    if is_between(first_place(list[at].key, list.size), passed, at) {
      list[passed].is_crowd() or (passed != next and (next == at or is_between(passed, next, at)))
    }
  }
}

// Whether a position is passed on the way from one to another, which may wrap around.
spec fn is_between(from: Int, at: Int, to: Int) -> Bool {
  if from <= to { from <= at < to } else { at >= from or at < to }
}
