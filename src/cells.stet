// What a slot is made of, and how slots are rearranged without losing anything.
import ./events { Event }
import ./groups { HomeCount, home_for }
import ./links { Link, Slot, blank_link, no_slot }
import ./overflow { slot_number }

pub data Cell<T: Owned> { event: Event<T>?, link: Link }

pub fn empty_cell<T: Owned>() -> Cell<T> { Cell { event: none, link: blank_link } }

// A store's slots while they're in no lists, and so can change places.
pub type Shuffle<T: Owned> {
  pub readonly slots: List<Cell<T>>,
  pub readonly events: ProofOnly<SpecMap<Slot, Event<T>>>,
  pub readonly slot_of: ProofOnly<SpecMap<Int, Slot>>,  // By arrival.
  pub readonly original: ProofOnly<Original<T>>,
}
  claim @slots.size <= 1 << 44 and mirrors(@events, @slots) and @events.size() == @original.count
  claim every slot: Slot {
    link_at(@slots, slot).crowd() is none
      or (@events.get(slot) is some(event) and event.tag is none)
  }
  // Each event is one of the originals, with the same crowd.
  claim every slot: Slot {
    if @events.get(slot) is some(event) {
      was_at = @original.slot_of.get(event.arrival) else no_slot
      @slot_of.get(event.arrival) == slot
        and identical(@original.events.get(was_at), some(event))
        and link_at(@original.slots, was_at).crowd() == link_at(@slots, slot).crowd()
    }
  }
  // None of those is lost.
  claim every was_at: Slot {
    if @original.events.get(was_at) is some(event) {
      identical(@events.get(@slot_of.get(event.arrival) else no_slot), some(event))
    }
  }

pub spec data Original<T: Owned> {
  slots: List<Cell<T>>,
  events: SpecMap<Slot, Event<T>>,
  slot_of: SpecMap<Int, Slot>,
  count: Int,
}

pub fn Shuffle.new(take slots: List<Cell<T>>, original: ProofOnly<Original<T>>) -> Shuffle<T> {
  proved require identical(slots, original.slots) and slots.size <= 1 << 44
  proved require mirrors(original.events, slots) and original.count == original.events.size()
  proved require every slot: Slot {
    match original.events.get(slot) {
      some(event) => original.slot_of.get(event.arrival) == slot
        and (event.tag is none or link_at(slots, slot).crowd() is none)
      none => link_at(slots, slot).crowd() is none
    }
  }

  claim identical(result.original, original)

  Shuffle {
    slots,
    events: proof_only(original.events),
    slot_of: proof_only(original.slot_of),
    original,
  }
}

// Gives each of this many homes to an event whose tag has it, if there is one, and gives up the
// ordinary slots that are empty. It works in place, since a second list of slots would double the
// peak of memory.
pub fn Shuffle.rearrange(edit self, home_count: HomeCount) {
  claim home_count < @slots.size
  claim every home: Slot {
    if 1 <= home <= home_count { @is_tidy_home(home, home_count) }
  }

  while @slots.size <= home_count { _ = @add_slot() }
  size = @slots.size
  for slot in 1..size {
    while @slots[slot].event?.tag is some(tag)
        and not @is_at_home(home_for(tag, home_count), home_count) {
      @swap(slot, home_for(tag, home_count))
    }
  }

  @pack(home_count + 1)
  for home in 1..home_count + 1 {
    invariant every done: Slot {
      if 1 <= done < home { @is_tidy_home(done, home_count) }
    }

    if @slots[home].event is not none and not @is_at_home(home, home_count) {
      @swap(home, @add_slot())
    }

    @slots[home].link = blank_link
  }
}

pub fn Shuffle.into_slots(take self) -> List<Cell<T>> { take @slots }

fn Shuffle.is_at_home(self, slot: Slot, home_count: HomeCount) -> Bool {
  proved require slot < @slots.size

  @slots[slot].event?.tag is some(tag) and home_for(tag, home_count) == slot
}

fn Shuffle.add_slot(edit self) -> Slot {
  claim result == old @slots.size and identical(@slots, old @slots + [empty_cell<T>()])

  slot = slot_number(@slots.size)
  @slots.push(empty_cell<T>())
  slot
}

fn Shuffle.swap(edit self, a: Slot, b: Slot) {
  proved require 1 <= a < @slots.size and 1 <= b < @slots.size
  claim @slots.size == old @slots.size
  claim identical(
    @slots,
    (old @slots).with_item_at(a, (old @slots)[b]).with_item_at(b, (old @slots)[a]),
  )

  @slots.swap(a, b)
  spec (from_a, from_b) = (@events.get(a), @events.get(b))
  @events = proof_only(with_event(with_event(@events, a, from_b), b, from_a))
  @slot_of = proof_only(with_slot(with_slot(@slot_of, from_b, a), from_a, b))
}

// Closes up the slots from `start` on.
fn Shuffle.pack(edit self, start: Size) {
  proved require 1 <= start <= @slots.size
  claim start <= @slots.size

  old_end = @slots.size
  var end = start
  for slot in start..old_end {
    invariant start <= end <= slot and @slots.size == old_end
    invariant every empty in end..slot { @slots[empty].event is none }

    if @slots[slot].event is not none {
      @swap(slot, end)
      end += 1
    }
  }

  @slots.truncate(end)
  if end < old_end / 4 { @slots.shrink_to_fit() }
}

// The claims are written in these terms.

pub spec fn link_at<T: Owned>(slots: [Cell<T>], slot: Slot) -> Link {
  if slot < slots.size { slots[slot].link } else { blank_link }
}

// Whether these are just the events that the slots have.
pub spec fn mirrors<T: Owned>(events: SpecMap<Slot, Event<T>>, slots: [Cell<T>]) -> Bool {
  not events.has(no_slot) and every slot: Slot {
    identical(events.get(slot), if slot < slots.size { slots[slot].event } else { none })
  }
}

pub spec fn Shuffle.is_tidy_home(self, home: Slot, home_count: HomeCount) -> Bool {
  link_at(@slots, home).is_blank()
    and (not @events.has(home)
      or (@events.get(home)?.tag is some(tag) and home_for(tag, home_count) == home))
}

spec fn with_event<T: Owned>(
  events: SpecMap<Slot, Event<T>>,
  slot: Slot,
  found: Event<T>?,
) -> SpecMap<Slot, Event<T>> {
  if found is some(event) { events.with_entry(slot, event) } else { events.without(slot) }
}

spec fn with_slot<T: Owned>(
  slot_of: SpecMap<Int, Slot>,
  found: Event<T>?,
  slot: Slot,
) -> SpecMap<Int, Slot> {
  if found is some(event) { slot_of.with_entry(event.arrival, slot) } else { slot_of }
}
