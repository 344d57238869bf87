// How the store finds a tag's events, in its home and its group.

part of store

pub fn Store.home_of(self, tag: Tag) -> Slot { home_for(tag, @home_count) }

pub fn Store.is_home(self, slot: Slot) -> Bool { slot <= @home_count }

pub fn Store.is_vacant(self, home: Slot) -> Bool {
  proved require 1 <= home <= @home_count
  claim result == (@place(home) == :free)

  @slots[home].event is none and @visit_to(home) == not_stale
}

pub fn Store.visit_to(self, home: Slot) -> Visit {
  proved require 1 <= home <= @home_count
  claim result == (@stale.get(home) else not_stale)

  @slots[home].link.visit()
}

// Whether a tag's only event, if it has any, is in its home.
pub fn Store.is_alone(self, home: Slot, tag: Tag) -> Bool {
  proved require home == @home_of(tag) and @regrouping is none
  claim if result { @is_only_at_home(tag) }

  @slots[home].link.groups() == 0 or @groups.members(tag).is_empty()
}

// Returns the tickets of a tag's events, in order.
pub fn Store.group(self, tag: Tag) -> List<Ticket> {
  proved require @regrouping is none
  claim @is_group(tag, result)

  members = @groups.members(tag)
  var tickets = List<Ticket>()
  tickets.reserve(members.size + 1)
  home = @home_of(tag)
  if @get(home)?.tag == tag and @ticket_in(home) is some(ticket) {
    moved = Ticket { ..ticket, time: @delayed.time, round: 0, arrival: @delayed.arrival }
    tickets.push(if home == @delayed.home { moved } else { ticket })
  }

  for index, member in members {
    invariant every ticket in tickets { @is_ticket_of(tag, ticket) }
    invariant every slot: Slot {
      if @current(slot) is some(event) and event.tag == tag {
        if slot == home or members[..index].has(Member { slot, arrival: event.arrival }) {
          tickets.has(ticket_for(event, slot))
        }
      }
    }

    if remains(@slots, tag, member) and @ticket_in(member.slot) is some(ticket) {
      tickets.push(ticket)
    }
  }

  in_order(tickets)
}

// Stores an event in its tag's home, which is vacant or stale.
pub inline fn Store.insert_at_home(edit self, home: Slot, tag: Tag, take event: Event<T>) {
  proved require event.tag == tag and home == @home_of(tag) and not @events.has(home)
  proved require @can_take(event)
  claim @has_gained(event, old self) and identical(@events, (old @events).with_entry(home, event))
  claim if (old @stale).has(home) {
    identical(@stale, (old @stale).without(home)) and identical(@chains, old @chains)
  } else {
    @has_filled(home, event, old self)
  }

  @pass_by(key_of(event))
  @stored = proof_only(@stored.with_entry(event.arrival, event))
  @events = proof_only(@events.with_entry(home, event))
  @slot_of = proof_only(@slot_of.with_entry(event.arrival, home))
  @chains = proof_only(if @stale.has(home) { @chains } else { @chains.moved(home, :loose) })
  @stale = proof_only(if @stale.has(home) { @stale.without(home) } else { @stale })
  edit cell = @slots[home]
  cell.event = event
  cell.link.set_visit(not_stale)
  @homes_taken += 1
  @taken_homes = proof_only(@taken_homes.with_key(home))
  if cell.link.groups() == 0 and tag == home - 1 { @sole_tags.mark(tag) }
}

// Stores a tagged event in an ordinary slot, which it returns.
pub fn Store.insert_in_group(edit self, tag: Tag, take event: Event<T>) -> Slot {
  proved require event.tag == tag and @home_of(tag) != @delayed.home and @can_take(event)
  claim @has_filled(result, event, old self) and @has_gained(event, old self)

  @pass_by(key_of(event))
  slot = @next_vacant()
  @join_group(tag, Member { slot, arrival: event.arrival })
  @fill_vacant(event)
}

// Gives a tagged event a new arrival, and a new time that isn't the present.
pub inline fn Store.postpone(edit self, slot: Slot, time: Int, arrival: Int) {
  proved require slot != @delayed.home and @is_latest(arrival)
  proved require @events.get(slot)?.tag is some(tag) and (slot <= @home_count or @regrouping == tag)
  claim (old @events).get(slot) is some(event)
    and identical(@events, (old @events).with_entry(slot, postponed(event, time, arrival)))
    and @has_postponed(event, time, arrival, old self)

  edit event = @slots[slot].event else never
  @stored =
    proof_only(@stored.without(event.arrival).with_entry(arrival, postponed(event, time, arrival)))
  (event.time, event.round, event.arrival) = (time, 0, arrival)
  @events = proof_only(@events.with_entry(slot, event))
  @slot_of = proof_only(@slot_of.with_entry(arrival, slot))
  @crowds.pass_by(key_of(event))
}

// Returns a tag's home if that has its only event, and can be moved without being read.
pub inline fn Store.sole_home(self, tag: Tag) -> Slot? {
  claim if result is some(home) { @can_delay(home) and @events.get(home)?.tag == tag }
  claim if result is some(home) { home == @home_of(tag) and @is_only_at_home(tag) }

  if @crowds.is_watching or not (0 <= tag < @home_count) { return none }
  if @sole_tags.is_marked(tag) { tag + 1 } else { none }
}

// Starts to fetch a home from memory, and keeps its move for later.
pub inline fn Store.delay(edit self, move: Move) {
  proved require @delayed.home == no_slot and @can_delay(move.home) and @is_latest(move.arrival)
  claim @delayed == move
  claim @events.get(move.home) is some(event)
    and @has_postponed(event, move.time, move.arrival, old self)

  @prefetch(move.home)
  spec event = @events[move.home]
  @stored = proof_only(
    @stored.without(event.arrival)
      .with_entry(move.arrival, postponed(event, move.time, move.arrival)),
  )
  @slot_of = proof_only(@slot_of.with_entry(move.arrival, move.home))
  @delayed = move
}

// Carries out the delayed move, and leaves the event in its home.
pub inline fn Store.finish_move(edit self) {
  spec home = old @delayed.home

  proved require @delayed.home != no_slot
  claim @delayed.home == no_slot
  claim (old self).current(home) is some(moved)
    and identical(@events, (old @events).with_entry(home, moved))

  move = replace(edit @delayed, Move {})
  edit event = @slots[move.home].event else never
  (event.time, event.round, event.arrival) = (move.time, 0, move.arrival)
  @events = proof_only(@events.with_entry(move.home, event))
}

// Call this before changing a whole group, and `set_members` afterward.
pub inline fn Store.start_regrouping(edit self, tag: Tag) {
  proved require @regrouping is none
  claim @regrouping == tag

  @regrouping = proof_only(some(tag))
}

// Says which of a tag's events are now in ordinary slots.
pub fn Store.set_members(edit self, tag: Tag, take members: List<Member>) {
  proved require @regrouping is none or @regrouping == tag
  proved require @are_members(tag, members)
  claim @regrouping is none

  @regrouping = proof_only(none)
  if not members.is_empty() {
    prove @events.has(members[0].slot) and @groups.has(tag)
    @groups.replace(tag, members)
  } else if @groups.disband(tag) {
    @slots[home_for(tag, @home_count)].link.remove_group()
  }
}

// Notes when the ring will come to a stale slot.
pub fn Store.mark_stale(edit self, slot: Slot, visit: Visit) {
  proved require @stale.has(slot) and visit != not_stale
  claim identical(@stale, (old @stale).with_entry(slot, visit))

  @stale = proof_only(@stale.with_entry(slot, visit))
  if slot <= @home_count { @slots[slot].link.set_visit(visit) }
}

fn Store.join_group(edit self, tag: Tag, member: Member) {
  proved require @home_of(tag) != @delayed.home
  claim @groups.lists(tag, member) and @groups.counts(tag, member.slot)

  home = @home_of(tag)
  if @groups.join(tag, member) { @slots[home].link.add_group() }
  @sole_tags.unmark(home - 1)
}

// Call this after one of a group has been removed.
fn Store.leave_group(edit self, tag: Tag, slot: Slot) {
  proved require @groups.counts(tag, slot) and not @events.has(slot)

  if @groups.leave(tag, slot, member => remains(@slots, tag, member)) {
    @slots[home_for(tag, @home_count)].link.remove_group()
  }
}

// A member's slot may have been given to another event.
fn remains<T: Owned>(slots: [Cell<T>], tag: Tag, member: Member) -> Bool {
  slots.get(member.slot) is some(cell)
    and cell.event is some(event)
    and event.arrival == member.arrival
    and event.tag == tag
}
