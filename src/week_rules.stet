// The terms of the claims about a week.

part of week

pub spec fn is_in_week(place: Place) -> Bool { place is :minute(_) | :agenda }

// Whether one slot's event comes no later than another's, if both have one.
pub spec fn is_no_later<T: Owned>(events: SpecMap<Slot, Event<T>>, slot: Slot, than: Slot) -> Bool {
  not (events.get(slot) is some(a) and events.get(than) is some(b) and rank(b) < rank(a))
}

// Whether each of the week's slots is where its event belongs.
pub spec fn Week.is_sound<T: Owned>(self, store: Store<T>) -> Bool {
  (chains, events) = (store.chains, store.events)
  head_minutes(@minutes, chains)
    and fit_minutes(chains, events, @start, @end, @minute_bits, @last_minute)
    and are_sorted(chains, events)
    and counts_slots(@agenda, chains)
    and has_tickets(@agenda, @end, chains, events)
}

pub spec fn Week.is_blank(self) -> Bool {
  @agenda.is_empty() and every minute in 0..@minutes.size { @minutes[minute] == no_slot }
}

pub spec fn Week.can_file<T: Owned>(self, store: Store<T>, slot: Slot, time: Int) -> Bool {
  @is_sound(store)
    and store.place(slot) == :loose
    and store.events.get(slot)?.time == time
    and time <= @end
}

pub spec fn Week.is_busy_at(self, time: Int) -> Bool {
  head_at(@minutes, minute_for(time, @start, @minute_bits, @last_minute)) != no_slot
}

// Whether no event of the week comes before a slot's.
pub spec fn leads_week<T: Owned>(store: Store<T>, slot: Slot) -> Bool {
  every other: Slot {
    if is_in_week(store.place(other)) { is_no_later(store.events, slot, other) }
  }
}

pub spec fn Week.has_popped<T: Owned>(self, slot: Slot, store: Store<T>, before: Chains) -> Bool {
  @is_sound(store)
    and has_moved_only(slot, store.chains, before)
    and is_in_week(before.place(slot))
    and store.place(slot) == :loose
    and (store.events.get(slot)?.time else @end) <= @end
    and leads_week(store, slot)
}

// Whether only this slot has changed places, and only the minutes' lists have changed.
pub spec fn has_moved_only(slot: Slot, chains: Chains, before: Chains) -> Bool {
  (every other: Slot { other == slot or chains.place(other) == before.place(other) })
    and every list: Place { list is :minute(_) or chains.head(list) == before.head(list) }
}

// Whether these are the tickets of the slots that are on their way to the agenda, once each.
pub spec fn are_crowded_out<T: Owned>(tickets: [Ticket], store: Store<T>, end: Int) -> Bool {
  (every ticket in tickets { store.ticket(ticket.slot) == ticket and ticket.time <= end })
    and (every slot: Slot {
      count_for(tickets, slot) == Int(store.place(slot) == :crowded_out)
    })
    and every slot: Slot {
      if store.place(slot) == :crowded_out {
        store.ticket(slot) is some(ticket) and tickets.has(ticket)
      }
    }
}

// A week doesn't mind what happens outside it, or that its own slots go stale.
pub proof fn Week.stays_sound<T: Owned>(self, before: Store<T>, store: Store<T>) {
  require @is_sound(before)
  require every minute: Int {
    store.chains.head(:minute(minute)) == before.chains.head(:minute(minute))
  }

  require every slot: Slot {
    if is_in_week(store.place(slot)) or is_in_week(before.place(slot)) {
      store.chains.spot(slot) == before.chains.spot(slot)
        and (not store.events.has(slot)
          or identical(store.events.get(slot), before.events.get(slot)))
    }
  }

  claim @is_sound(store)

  prove are_sorted(store.chains, store.events)
  prove has_tickets(@agenda, @end, store.chains, store.events)
}

// Nor does it mind losing the head of a minute's list.
proof fn Week.stays_sound_without<T: Owned>(
  self,
  was: Week,
  before: Store<T>,
  store: Store<T>,
  slot: Slot,
) {
  require was.is_sound(before), head_minutes(@minutes, store.chains)
  require identical(self, Week { ..was, minutes: @minutes, busy: @busy })
  require identical(store.events, before.events)
  require before.place(slot) is :minute(_), store.place(slot) == :loose
  require every other: Slot {
    other == slot or store.chains.spot(other) == before.chains.spot(other)
  }

  claim @is_sound(store)

  prove are_sorted(store.chains, store.events)
  prove has_tickets(@agenda, @end, store.chains, store.events)
}

// A week that has no slots is blank.
pub proof fn Week.is_blank_when_unused<T: Owned>(self, store: Store<T>) {
  require @is_sound(store), every slot: Slot { not is_in_week(store.place(slot)) }
  claim @is_blank()

  if @agenda.first() is some(ticket) { prove @agenda.count(ticket.slot) == 0 }
}

// And the other way round.
pub proof fn Week.is_unused_when_blank<T: Owned>(self, store: Store<T>) {
  require @is_sound(store), @is_blank()
  claim every slot: Slot { not is_in_week(store.place(slot)) }
}

pub proof fn Week.is_sound_when_blank<T: Owned>(self, store: Store<T>) {
  require @is_blank(), every slot: Slot { not is_in_week(store.place(slot)) }
  claim @is_sound(store)
}

spec fn head_at(minutes: [Slot], minute: Int) -> Slot { minutes.get(minute) else no_slot }

spec fn head_minutes(minutes: [Slot], chains: Chains) -> Bool {
  opaque

  every minute: Int { head_at(minutes, minute) == chains.head(:minute(minute)) }
}

spec fn fit_minutes<T: Owned>(
  chains: Chains,
  events: SpecMap<Slot, Event<T>>,
  start: Int,
  end: Int,
  minute_bits: Exponent,
  last_minute: Minute,
) -> Bool {
  opaque

  every slot: Slot {
    if chains.place(slot) is :minute(minute) and events.get(slot) is some(event) {
      event.time <= end and minute_for(event.time, start, minute_bits, last_minute) == minute
    }
  }
}

spec fn are_sorted<T: Owned>(chains: Chains, events: SpecMap<Slot, Event<T>>) -> Bool {
  opaque

  every a: Slot {
    every b: Slot {
      if chains.place(a) is :minute(_) and chains.place(a) == chains.place(b) {
        chains.depth(a) <= chains.depth(b) or is_no_later(events, a, b)
      }
    }
  }
}

spec fn counts_slots(agenda: Agenda, chains: Chains) -> Bool {
  opaque

  every slot: Slot { agenda.count(slot) == Int(chains.place(slot) == :agenda) }
}

spec fn has_tickets<T: Owned>(
  agenda: Agenda,
  end: Int,
  chains: Chains,
  events: SpecMap<Slot, Event<T>>,
) -> Bool {
  opaque

  (every slot: Slot {
    if chains.place(slot) == :agenda and events.get(slot) is some(event) {
      event.time <= end and agenda.contains(ticket_for(event, slot))
    }
  })
    and every ticket: Ticket {
      if agenda.contains(ticket) and events.get(ticket.slot) is some(event) {
        ticket == ticket_for(event, ticket.slot)
      }
    }
}

// Whether `next` comes just behind `previous` in a list, or heads it if that's no slot.
spec fn follows(chains: Chains, list: Place, previous: Slot, next: Slot) -> Bool {
  if previous == no_slot { return next == chains.head(list) }
  chains.place(previous) == list and next == chains.next(previous) and chains.is_linked(previous)
}

spec fn leads_minutes<T: Owned>(store: Store<T>, slot: Slot) -> Bool {
  every other: Slot {
    if store.place(other) is :minute(_) { is_no_later(store.events, slot, other) }
  }
}

// Whether nothing in the agenda comes before the first slot of the minutes.
spec fn Week.may_pop_minutes<T: Owned>(self, store: Store<T>) -> Bool {
  @busy.is_empty() or every other: Slot {
    if store.place(other) == :agenda {
      is_no_later(store.events, head_at(@minutes, @busy.first()), other)
    }
  }
}

spec fn minute_for(time: Int, start: Int, minute_bits: Exponent, last_minute: Minute) -> Int {
  opaque

  claim 0 <= result <= last_minute

  (max(time, start) >> minute_bits) & last_minute
}

// Whether these numbers describe one of a layout's weeks, so that its minutes are in order of time.
spec fn fits(
  layout: Layout,
  start: Int,
  end: Int,
  minute_bits: Exponent,
  last_minute: Minute,
) -> Bool {
  minute_bits == layout.minute_bits()
    and last_minute == layout.minutes_per_week() - 1
    and layout.is_week_end(end)
    and every a: Int {
      every b: Int {
        if a <= b <= end {
          minute_for(a, start, minute_bits, last_minute)
            <= minute_for(b, start, minute_bits, last_minute)
        }
      }
    }
}

proof fn week_fits(layout: Layout, time: Int) {
  require Int.min_value() <= time <= Int.max_value()
  claim layout.minutes_per_week() <= 64 * 64
  claim fits(
    layout,
    time & ~layout.week_mask(),
    time | layout.week_mask(),
    layout.minute_bits(),
    layout.minutes_per_week() - 1,
  )

  (start, end) = (time & ~layout.week_mask(), time | layout.week_mask())
  (bits, last) = (layout.minute_bits(), layout.minutes_per_week() - 1)
  prove layout.is_week_end(end) by bits
  prove start <= end by bits
  prove end >> bits == (start >> bits) | last by bits
  prove every a: Int {
    if a <= end {
      minute_for(a, start, bits, last) == (max(a, start) >> bits) - (start >> bits)
    }
  } by {
    prove (max(a, start) >> bits) & last == (max(a, start) >> bits) - (start >> bits) by {
      low_bits_count_up(start >> bits, max(a, start) >> bits, layout.week_bits() - bits)
    }
  }
}

proof fn low_bits_count_up(first: Int, n: Int, width: Int) {
  require 0 <= width <= 12, Int.min_value() <= first <= n <= Int.max_value()
  require first & ((1 << width) - 1) == 0, n <= first | ((1 << width) - 1)
  claim n & ((1 << width) - 1) == n - first by bits
}
