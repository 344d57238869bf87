// Holds the pending events, each in a numbered slot. A slot also has a link, by which the ring
// makes lists of them without any memory of its own.
//
// The first slots are a hash table, in which each tag has a home. So a tag with one event, such as
// a timer, usually takes a single read of memory to find. An event whose home is taken goes in an
// ordinary slot, and joins its tag's group.
import ./crowds { Crowds }
import ./entries { Follower, Key, key_of }
import ./events { Event, Tag }
import ./groups { Groups, HomeCount, Member, home_for }
import ./links { Link, Slot, blank_link, link_to, no_slot }
import ./sole_tags { SoleTags }
import ./tickets { Phase, Round, Ticket, is_before }
import ./visits { Visit, not_stale }

part store_ties, store_tags, store_sweep, store_rules

// A slot that's in one of the ring's lists but has no event is stale. Its event was canceled or
// moved, and it's released when the ring comes to it.
type Cell<T: Owned> { event: Event<T>?, link: Link }

// A new time and arrival for the event in a home, which hasn't been given them yet.
pub data Move { home: Slot = no_slot, time: Int = 0, arrival: Int = 0 }

pub type Store<T: Owned> {
  slots: List<Cell<T>>,
  // The homes are the slots from 1 to this. It's prime, so that evenly spaced tags don't collide.
  home_count: HomeCount,
  homes_taken: Int = 0,
  vacant: Slot = no_slot,  // The slot that was released last, and so is likely to be in the cache.
  sole_tags: SoleTags,
  pub readonly delayed: Move = Move {},
  crowds: Crowds<T>,
  groups: Groups = Groups(),
}

pub fn Store.new() -> Store<T> {
  home_count = home_count_for(0)
  slots = List.filled_by(home_count + 1, _ => Cell<T> { event: none, link: blank_link })
  Store { slots, home_count, sole_tags: SoleTags(home_count), crowds: Crowds<T>() }
}

// Every slot's number is below this.
pub fn Store.end(self) -> Size { @slots.size }

pub fn Store.get(self, slot: Slot) -> read Event<T>? { try @slots[slot].event }

pub fn Store.ticket_in(self, slot: Slot) -> Ticket? {
  event = try @get(slot)
  Ticket { time: event.time, round: event.round, phase: event.phase, arrival: event.arrival, slot }
}

pub fn Store.prefetch(self, slot: Slot) { @slots.prefetch(slot) }

pub fn Store.next(self, slot: Slot) -> Slot { @slots[slot].link.next() }

pub fn Store.set_next(edit self, slot: Slot, next: Slot) { @slots[slot].link.set_next(next) }

pub fn Store.list_from(self, first: Slot) -> List<Slot> {
  var list = List<Slot>(), slot = first
  while slot != no_slot {
    if list.size == @end() { panic("a list has no cycles") }

    list.push(slot)
    slot = @next(slot)
  }

  list
}

// Takes a slot's event, but doesn't release the slot, since it may still be in a list. Nor does it
// tell the event's group.
pub inline fn Store.remove(edit self, slot: Slot) -> Event<T> {
  if @is_home(slot) { @leave_home(slot) }
  @slots[slot].event.take() else panic("only a slot that holds an event is emptied")
}

// Whether a slot has an event that's within the limit of rounds, and leads no crowd.
pub inline fn Store.is_ready(self, slot: Slot, round_limit: Int) -> Bool {
  @get(slot) is some(event) and event.round < round_limit and @crowd_of(slot) is none
}

// Takes the event of a slot that's in no list, releases the slot, and tells the event's group.
pub inline fn Store.depart(edit self, slot: Slot) -> Event<T>? {
  edit cell = @slots[slot]
  event = cell.event.take()
  if slot <= @home_count {
    @leave_home(slot)
  } else {
    cell.link = link_to(replace(edit @vacant, slot))
    if event?.tag is some(tag) { @leave_group(tag, slot) }
  }

  event
}

pub inline fn Store.release(edit self, slot: Slot) {
  if @is_home(slot) {
    @slots[slot].link.set_visit(not_stale)
  } else {
    @slots[slot].link = link_to(replace(edit @vacant, slot))
  }
}

// Stores an event in an ordinary slot, which it returns.
pub inline fn Store.insert(edit self, take event: Event<T>) -> Slot {
  if @vacant == no_slot { @add_slot() }
  slot = @vacant
  edit cell = @slots[slot]
  @vacant = cell.link.next()
  cell.event = event
  slot
}

fn Store.add_slot(edit self) {
  @vacant = @slots.size
  @slots.push(Cell { event: none, link: blank_link })
}
