// Keeps the pending events, each in a numbered slot. A slot also has a link, by which the ring
// makes lists of them without any memory of its own.
//
// The first slots are a hash table, in which each tag has a home. So a tag with one event, such as
// a timer, usually takes a single read of memory to find. An event whose home is taken goes in an
// ordinary slot, and joins its tag's group.
import ./cells { Cell, Shuffle, empty_cell, link_at, mirrors }
import ./chains { Chains, Place }
import ./crowds { Crowds, followed, line_at, spells }
import ./entries { Key, key_of }
import ./events { Event, Tag, are_in_order, includes, is_line, rank, ticket_for, ties }
import ./followers { Follower, Followers }
import ./groups { Groups, HomeCount, Member, home_for }
import ./links { Slot, link_to, many_groups, no_slot }
import ./overflow { slot_number }
import ./sole_tags { SoleTags }
import ./tickets { Ticket, are_sorted, in_order }
import ./visits { Visit, not_stale, unknown_visit }

part store_lists, store_ties, store_tags, store_sweep, store_rules, store_lemmas

// A new time and arrival for the event in a home, which hasn't been given them yet.
pub data Move { home: Slot = no_slot, time: Int = 0, arrival: Int = 0 }

pub type Store<T: Owned> {
  slots: List<Cell<T>>,
  // The homes are the slots from 1 to this. It's prime, so that evenly spaced tags don't collide.
  pub readonly home_count: HomeCount,
  homes_taken: Int = 0,
  vacant: Slot = no_slot,  // The slot that was released last, and so is likely to be in the cache.
  sole_tags: SoleTags,
  pub readonly delayed: Move = Move {},
  crowds: Crowds<T>,
  groups: Groups = Groups(),

  // Every event by its arrival, with the crowds' followers, and as if no move were delayed.
  pub readonly stored: ProofOnly<SpecMap<Int, Event<T>>>,
  pub readonly events: ProofOnly<SpecMap<Slot, Event<T>>>,  // What each slot really has.
  // A slot that's in use but has no event is stale. Its event was canceled or moved, and it's
  // released when the ring comes to it.
  pub readonly stale: ProofOnly<SpecMap<Slot, Visit>>,
  pub readonly chains: ProofOnly<Chains>,
  // A tag whose group isn't told of changes until they're all made.
  pub readonly regrouping: ProofOnly<Tag?>,
  taken_homes: ProofOnly<SpecSet<Slot>>,
  slot_of: ProofOnly<SpecMap<Int, Slot>>,        // By arrival.
  crowd_numbers: ProofOnly<SpecMap<Int, Size>>,  // By a follower's arrival.
}
  claim @home_count < @slots.size and @slots.size <= 1 << 44 and mirrors(@events, @slots)
  claim @chains.is_sound() and @chains.size() == @slots.size and @chains.head(:vacant) == @vacant
  claim are_linked(@slots, @chains)
  claim are_in_use(@chains, @events, @stale, @home_count)
  claim have_visits(@slots, @stale, @home_count)
  claim are_at_home(@events, @home_count) and @sole_tags.covers(@home_count)
  claim @homes_taken == @taken_homes.size() and are_taken(@taken_homes, @events, @home_count)
  claim are_grouped(@events, @groups, @home_count, @regrouping)
  claim count_groups(@slots, @groups, @home_count)
  claim are_sole(@sole_tags, @events, @groups, @home_count)
  claim @delayed.home == no_slot or is_sole(@delayed.home, @events, @groups, @home_count)
  claim are_stored(@events, @delayed, @slot_of, @stored)
  claim are_lined_up(@crowds.lines, @crowd_numbers, @stored)
  claim are_all_found(@stored, @events, @delayed, @slot_of, @crowds.lines, @crowd_numbers)
  claim are_led(@slots, @events, @slot_of, @crowds.lines)
  claim split_no_crowd(@events, @delayed, @crowds.lines)
  claim are_noted(@events, @delayed, @crowds)

pub fn Store.new() -> Store<T> {
  claim result.stored.is_empty() and result.events.is_empty() and result.stale.is_empty()
  claim result.size() == 0 and result.delayed.home == no_slot and result.regrouping is none
  claim result.is_unfiled()

  home_count = home_count_for(0)
  Store {
    slots: List.filled_by(home_count + 1, _ => empty_cell<T>()),
    home_count,
    sole_tags: SoleTags(home_count),
    crowds: Crowds<T>(),
    stored: proof_only(SpecMap()),
    events: proof_only(SpecMap()),
    stale: proof_only(SpecMap()),
    chains: proof_only(Chains(home_count + 1)),
    regrouping: proof_only(none),
    slot_of: proof_only(SpecMap()),
    taken_homes: proof_only(SpecSet()),
    crowd_numbers: proof_only(SpecMap()),
  }
}

// Every slot's number is below this.
pub fn Store.end(self) -> Size {
  claim result == @chains.size() and 1 < result <= 1 << 44

  @slots.size
}

pub fn Store.get(self, slot: Slot) -> read Event<T>? {
  proved require slot < @end()
  claim identical(result, @events.get(slot))

  try @slots[slot].event
}

pub fn Store.ticket_in(self, slot: Slot) -> Ticket? {
  proved require slot < @end()
  claim result == @ticket(slot)

  ticket_for(try @get(slot), slot)
}

pub fn Store.prefetch(self, slot: Slot) { @slots.prefetch(slot) }

// Takes a tagged event, and leaves its slot stale, since that may still be in a list. It doesn't
// tell the event's group.
pub inline fn Store.remove(edit self, slot: Slot) -> Event<T> {
  proved require @events.get(slot)?.tag is not none and slot != @delayed.home
  claim identical(some(result), (old @events).get(slot))
  claim @has_emptied(slot, old self) and identical(@stored, (old @stored).without(result.arrival))

  if slot <= @home_count {
    @sole_tags.unmark(slot - 1)
    @homes_taken -= 1
    @taken_homes = proof_only(@taken_homes.without(slot))
  }

  @stored = proof_only(@stored.without(@events.get(slot)?.arrival else 0))
  @events = proof_only(@events.without(slot))
  @stale = proof_only(@stale.with_entry(slot, unknown_visit))
  edit cell = @slots[slot]
  cell.link.set_visit(unknown_visit)
  cell.event.take() else never
}

// Whether a slot has an event that's within the limit of rounds, and leads no crowd.
pub inline fn Store.is_ready(self, slot: Slot, round_limit: Int) -> Bool {
  proved require slot < @end()
  claim result
    == (@events.get(slot) is some(event) and event.round < round_limit and not @is_leader(slot))

  @get(slot) is some(event) and event.round < round_limit and @crowd_of(slot) is none
}

// Takes the event of a loose slot, releases the slot, and tells the event's group.
//
// This repeats parts of `remove` and `release` for speed. Calling them would mark the slot stale
// and then undo that, which adds 1% to the instructions of a plain load. Nor can the three share
// methods for those parts, since the store's claims would have to be true after each.
pub inline fn Store.depart(edit self, slot: Slot) -> Event<T>? {
  proved require @events.has(slot) and @place(slot) == :loose and not @is_leader(slot)
  proved require slot != @delayed.home and @regrouping is none
  claim identical(result, (old @events).get(slot))
  claim result is some(event) and identical(@stored, (old @stored).without(event.arrival))
  claim identical(@events, (old @events).without(slot)) and @size() == (old self).size() - 1
  claim @has_released(slot, old self)

  if slot <= @home_count {
    @sole_tags.unmark(slot - 1)
    @homes_taken -= 1
    @taken_homes = proof_only(@taken_homes.without(slot))
  }

  @stored = proof_only(@stored.without(@events.get(slot)?.arrival else 0))
  @events = proof_only(@events.without(slot))
  edit cell = @slots[slot]
  event = cell.event.take()
  if slot <= @home_count {
    @chains = proof_only(@chains.moved(slot, :free))
  } else {
    cell.link = link_to(replace(edit @vacant, slot))
    @chains = proof_only(@chains.pushed(slot, :vacant))
    if event?.tag is some(tag) { @leave_group(tag, slot) }
  }

  event
}

// Releases a stale slot that's loose.
pub inline fn Store.release(edit self, slot: Slot) {
  proved require @stale.has(slot) and @place(slot) == :loose
  claim identical(@stale, (old @stale).without(slot)) and @has_released(slot, old self)

  @stale = proof_only(@stale.without(slot))
  if slot <= @home_count {
    @slots[slot].link.set_visit(not_stale)
    @chains = proof_only(@chains.moved(slot, :free))
  } else {
    @slots[slot].link = link_to(replace(edit @vacant, slot))
    @chains = proof_only(@chains.pushed(slot, :vacant))
  }
}

// Stores an untagged event in an ordinary slot, which it returns. No crowd will form behind it.
pub inline fn Store.insert(edit self, take event: Event<T>) -> Slot {
  proved require event.tag is none and @can_take(event)
  claim @has_filled(result, event, old self) and @has_gained(event, old self)

  @pass_by(key_of(event))
  _ = @next_vacant()
  @fill_vacant(event)
}

// Returns the slot that the next event will be given.
inline fn Store.next_vacant(edit self) -> Slot {
  claim result == @vacant and result != no_slot and @has_same_lists(old self)

  if @vacant == no_slot { @add_slot() }
  @vacant
}

inline fn Store.fill_vacant(edit self, take event: Event<T>) -> Slot {
  proved require @vacant != no_slot and @can_take(event) and is_noted(event, @crowds)
  proved require is_grouped(event, @vacant, @groups, none)
  claim result == old @vacant
  claim @has_filled(result, event, old self) and @has_gained(event, old self)

  slot = @vacant
  @stored = proof_only(@stored.with_entry(event.arrival, event))
  @events = proof_only(@events.with_entry(slot, event))
  @slot_of = proof_only(@slot_of.with_entry(event.arrival, slot))
  @chains = proof_only(@chains.popped(:vacant))
  edit cell = @slots[slot]
  @vacant = cell.link.next()
  cell.event = event
  slot
}

fn Store.add_slot(edit self) {
  proved require @vacant == no_slot
  claim @vacant != no_slot and @has_same_lists(old self)

  @vacant = slot_number(@slots.size)
  @slots.push(empty_cell<T>())
  @chains = proof_only(@chains.grown().pushed(@vacant, :vacant))
}

inline fn Store.pass_by(edit self, key: Key) {
  claim @crowds.has_only_forgotten(old @crowds) and @crowds.latest(key) is none

  @crowds.pass_by(key)
}
