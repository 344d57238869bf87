// Holds the pending events, each in a numbered slot. A slot also has a link, by which the ring
// makes lists of them without any memory of its own.
import hint
import ./crowds { Crowds, Key, max_crowds }
import ./tickets { Phase, Round, Ticket, is_before }

pub type Tag = Int

// An event, with the four numbers that give its place in the order.
pub data Event<T: Owned> {
  time: Int,
  round: Round,
  phase: Phase,
  arrival: Int,  // This counts up from 0, and no two events of one queue share it.
  tag: Tag?,
  value: T,
}

// This ends a list. The slot of that number exists, but never holds an event.
pub const no_slot: Size = 0

// A slot that's in one of the ring's lists but has no event is stale. Its event was canceled or
// moved, and it's released when the ring comes to it.
//
// The link has the next slot's number, above a note. They share a word so that a slot with a value
// of three Ints is one cache line. The number has 44 bits, which is more slots than can be mapped.
type Slot<T: Owned> { event: Event<T>?, link: u64 }

const note_bits = 20
const note_mask: u64 = (1 << note_bits) - 1

// This bit of a note says that the slot's event leads a crowd, whose number is in the bits below.
const leads_crowd: u64 = max_crowds

pub type Store<T: Owned> {
  slots: List<Slot<T>>,
  vacant: Size = no_slot,  // The slot that was released last, and so is likely to be in the cache.
  crowds: Crowds<T>,
}

pub fn Store.new() -> Store<T> {
  Store { slots: [Slot { event: none, link: 0 }], crowds: Crowds<T>() }
}

// Every slot's number is below this.
pub fn Store.end(self) -> Size { @slots.size }

pub fn Store.get(self, slot: Size) -> read Event<T>? { try @slots[slot].event }

pub fn Store.ticket_in(self, slot: Size) -> Ticket? {
  event = try @get(slot)
  Ticket { time: event.time, round: event.round, phase: event.phase, arrival: event.arrival, slot }
}

pub fn Store.prefetch(self, slot: Size) { @slots.prefetch(slot) }

pub fn Store.next(self, slot: Size) -> Size { Size(@slots[slot].link >> note_bits) }

pub fn Store.set_next(edit self, slot: Size, next: Size) {
  edit link = @slots[slot].link
  link = (link & note_mask) | (u64(next) << note_bits)
}

pub fn Store.follower_count(self) -> Size { @crowds.follower_count }

// The number of events in a slot that isn't empty.
pub fn Store.count_in(self, slot: Size) -> Size {
  if @crowd_of(slot) is some(crowd) { 1 + @crowds.followers(crowd).size } else { 1 }
}

// Returns copies of a slot's event and its followers, in order.
pub fn Store.events_in<T: Owned + Copy>(self, slot: Size) -> List<Event<T>> {
  leader = @get(slot) else return []
  var events: List<Event<T>> = [leader], arrival = leader.arrival
  crowd = @crowd_of(slot) else return events
  for follower in @crowds.followers(crowd) {
    arrival += follower.gap
    events.push(Event { ..leader, arrival, value: follower.value })
  }

  events
}

pub fn Store.list_from(self, first: Size) -> List<Size> {
  var list = List<Size>(), slot = first
  while slot != no_slot {
    if list.size == @end() { panic("a list has no cycles") }

    list.push(slot)
    slot = @next(slot)
  }

  list
}

// Stores an event, which has to be the latest to arrive. Returns its slot, or none if it follows
// one that's already filed.
pub inline fn Store.insert(edit self, take event: Event<T>) -> Size? {
  key = key_of(event)
  if event.tag is not none {
    @crowds.close(key)
    return @occupy(event)
  }

  var at = @crowds.find(key)
  if @crowds.has(at, key) {
    if not @crowds.has_room(at, event.arrival) { at = @make_room(at, key, event.arrival) }
    if @crowds.has_room(at, event.arrival) {
      @crowds.join(at, event.arrival, take event.value)
      return none
    }
  }

  slot = @occupy(event)
  @crowds.remember(at, key, slot)
  slot
}

// Takes a slot's event if it leads a crowd, and makes the first follower the leader.
pub inline fn Store.remove_leader(edit self, slot: Size) -> Event<T>? {
  crowd = try @crowd_of(slot)
  follower = @crowds.pop(crowd)
  edit leader = @slots[slot].event else panic("a crowd has a leader")
  event = Event {
    time: leader.time,
    round: leader.round,
    phase: leader.phase,
    arrival: leader.arrival,
    tag: none,
    value: replace(edit leader.value, take follower.value),
  }

  leader.arrival += follower.gap
  if @crowds.followers(crowd).is_empty() { @end_crowd(slot, crowd, key_of(event)) }
  event
}

// Call this after removing untagged events whose time, round and phase could be given again.
pub fn Store.close_crowds(edit self) { @crowds.close_all() }

// Takes a slot's event, but doesn't release the slot, since it may still be in a list.
pub inline fn Store.remove(edit self, slot: Size) -> Event<T> {
  @slots[slot].event.take() else panic("only a slot that holds an event is emptied")
}

pub fn Store.release(edit self, slot: Size) {
  @set_next(slot, @vacant)
  @vacant = slot
}

// Releases every slot that has no event. The ring has to make all of its lists again afterward.
pub fn Store.sweep(edit self) {
  @vacant = no_slot
  for slot in reverse 1..@slots.size {
    if @slots[slot].event is none { @release(slot) }
  }
}

inline fn Store.occupy(edit self, take event: Event<T>) -> Size {
  if @vacant == no_slot { @add_slot() }
  slot = @vacant
  @vacant = @next(slot)
  @slots[slot].event = event
  slot
}

fn Store.crowd_of(self, slot: Size) -> Size? {
  link = @slots[slot].link
  if link & leads_crowd != 0 { Size(link % leads_crowd) } else { none }
}

// Opens a crowd behind a key's loner if it can, or closes its full one. Returns the key's position.
fn Store.make_room(edit self, at: Size, key: Key, arrival: Int) -> Size {
  hint.no_inline()
  if @crowds.loner(at) is some(slot) {
    leader = @get(slot) else panic("a loner stays until its key has passed")
    if @crowds.open(at, leader.arrival, arrival) is some(crowd) {
      @slots[slot].link |= leads_crowd | u64(crowd)
    }
  } else {
    @crowds.close(key)
  }

  @crowds.find(key)
}

fn Store.end_crowd(edit self, slot: Size, crowd: Size, key: Key) {
  hint.no_inline()
  @crowds.end(crowd, key)
  @slots[slot].link &= ~note_mask
}

fn key_of<T: Owned>(event: Event<T>) -> Key { Key(event.time, event.round, event.phase) }

fn Store.add_slot(edit self) {
  @vacant = @slots.size
  @slots.push(Slot { event: none, link: 0 })
}

// The claims are written in these terms.

pub spec fn Store.all(self) -> List<Event<T>> {
  List.filled_by(@end(), slot => slot).flat_map(slot => @all_in(slot))
}

spec fn Store.all_in(self, slot: Size) -> List<Event<T>> {
  leader = @get(slot) else return []
  crowd = @crowd_of(slot) else return [leader]
  followers = @crowds.followers(crowd)
  gaps = followers.map(follower => Int(follower.gap))
  [leader] + List.filled_by(gaps.size, i => {
    Event { ..leader, arrival: leader.arrival + gaps[..=i].sum(), value: followers[i].value }
  })
}

// Whether each slot is either vacant or among those that are filed, and only once.
pub fn Store.is_sound(self, filed: [Size]) -> Bool {
  vacant = @list_from(@vacant)
  leaders = (vacant + filed + [no_slot]).filter(slot => @crowd_of(slot) is not none)
  (vacant + filed).sorted() == List.filled_by(@end() - 1, index => Size(index + 1))
    and vacant.all(slot => @get(slot) is none)
    and @get(no_slot) is none
    and leaders.all(slot => @get(slot) is some(event) and event.tag is none)
    and @crowds.is_sound(leaders.filter_map(slot => @crowd_of(slot)))
}

// Whether a slot has no event that comes before another slot's.
pub fn Store.is_no_earlier(self, slot: Size, than: Size) -> Bool {
  not (@ticket_in(slot) is some(a) and @ticket_in(than) is some(b) and is_before(a, b))
}
