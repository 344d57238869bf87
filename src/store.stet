// Holds the pending events, each in a numbered slot. A slot also has a link, by which the ring
// makes lists of them without any memory of its own.
import ./tickets { Phase, Round, Ticket, is_before }

pub type Tag = Int

// An event, with the four numbers that give its place in the order.
pub data Event<T: Owned> {
  time: Int,
  round: Round,
  phase: Phase,
  arrival: Int,  // This counts up from 0, and no two events of one queue share it.
  tag: Tag?,
  value: T,
}

// This ends a list. The slot of that number exists, but never holds an event.
pub const no_slot: Size = 0

// A slot that's in one of the ring's lists but has no event is stale. Its event was canceled or
// moved, and it's released when the ring comes to it.
type Slot<T: Owned> { event: Event<T>?, next: Size }

pub type Store<T: Owned> {
  slots: List<Slot<T>>,
  vacant: Size = no_slot,  // The slot that was released last, and so is likely to be in the cache.
}

pub fn Store.new() -> Store<T> { Store { slots: [Slot { event: none, next: no_slot }] } }

// Every slot's number is below this.
pub fn Store.end(self) -> Size { @slots.size }

pub fn Store.get(self, slot: Size) -> read Event<T>? { try @slots[slot].event }

pub fn Store.ticket_in(self, slot: Size) -> Ticket? {
  event = try @get(slot)
  Ticket { time: event.time, round: event.round, phase: event.phase, arrival: event.arrival, slot }
}

pub fn Store.prefetch(self, slot: Size) { @slots.prefetch(slot) }

pub fn Store.next(self, slot: Size) -> Size { @slots[slot].next }

pub fn Store.set_next(edit self, slot: Size, next: Size) { @slots[slot].next = next }

pub fn Store.list_from(self, first: Size) -> List<Size> {
  var list = List<Size>(), slot = first
  while slot != no_slot {
    if list.size == @end() { panic("a list has no cycles") }

    list.push(slot)
    slot = @next(slot)
  }

  list
}

pub inline fn Store.insert(edit self, take event: Event<T>) -> Size {
  if @vacant == no_slot { @add_slot() }
  slot = @vacant
  @vacant = @next(slot)
  @slots[slot].event = event
  slot
}

// Takes a slot's event, but doesn't release the slot, since it may still be in a list.
pub inline fn Store.remove(edit self, slot: Size) -> Event<T> {
  @slots[slot].event.take() else panic("only a slot that holds an event is emptied")
}

pub fn Store.release(edit self, slot: Size) {
  @set_next(slot, @vacant)
  @vacant = slot
}

// Releases every slot that has no event. The ring has to make all of its lists again afterward.
pub fn Store.sweep(edit self) {
  @vacant = no_slot
  for slot in reverse 1..@slots.size {
    if @slots[slot].event is none { @release(slot) }
  }
}

fn Store.add_slot(edit self) {
  @vacant = @slots.size
  @slots.push(Slot { event: none, next: no_slot })
}

// The claims are written in these terms.

pub spec fn Store.all(self) -> List<Event<T>> { @slots.filter_map(slot => slot.event) }

// Whether each slot is either vacant or among those that are filed, and only once.
pub fn Store.is_sound(self, filed: [Size]) -> Bool {
  vacant = @list_from(@vacant)
  (vacant + filed).sorted() == List.filled_by(@end() - 1, index => Size(index + 1))
    and vacant.all(slot => @get(slot) is none)
    and @get(no_slot) is none
}

// Whether a slot has no event that comes before another slot's.
pub fn Store.is_no_earlier(self, slot: Size, than: Size) -> Bool {
  not (@ticket_in(slot) is some(a) and @ticket_in(than) is some(b) and is_before(a, b))
}
