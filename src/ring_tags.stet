// How the ring files and moves the events that have tags, and reuses their stale homes.

part of ring

// Stores and files an event that has a tag, whose home mustn't have a delayed move.
pub inline fn Ring.add_tagged<T: Owned>(
  edit self,
  edit store: Store<T>,
  home: Slot,
  tag: Tag,
  take event: Event<T>,
) {
  proved require @is_sound(store) and store.can_take(event)
  proved require event.tag == tag and home == store.home_of(tag) and home != store.delayed.home
  claim @is_sound(store) and store.has_gained(event, old store)

  time = event.time
  slot = @store_tagged(edit store, home, tag, event) else return
  proof @admits(old store, store, slot, old event)
  @add(edit store, slot, time)
  if slot != home and store.is_short_of_homes() { @rebuild(edit store) }
}

// Carries out the store's delayed move, if it has one.
//
// A move is only delayed if its event isn't first, and its new time is after this week. So it can
// wait until that event would be first, or the week ends.
pub inline fn Ring.finish_move<T: Owned>(edit self, edit store: Store<T>) {
  proved require @is_steady(store)
  claim @is_steady(store) and store.has_same_events(old store) and store.delayed.home == no_slot
  claim @first == old @first and @week_end() == (old self).week_end()
  claim if (old self).is_sound(old store) { @is_sound(store) }

  if store.delayed.home == no_slot { return }

  move = store.delayed
  prove store.events.has(move.home)
  time = store.get(move.home)?.time else never
  if @can_postpone(time, move.time) {
    proof @bucket_will_do(store, move.home, move.time)
    store.finish_move()
    proof @stays_filed(old store, store, move.home)
  } else {
    @move_to_another_list(edit store, move, time)
  }
}

// Keeps a move for later. No other may be waiting.
pub inline fn Ring.delay<T: Owned>(self, edit store: Store<T>, move: Move) {
  proved require @is_sound(store) and @can_delay(move.home, move.time)
  proved require store.delayed.home == no_slot and store.can_delay(move.home)
  proved require store.is_latest(move.arrival)
  claim @is_sound(store)
  claim store.events.get(move.home) is some(event)
    and store.has_postponed(event, move.time, move.arrival, old store)

  store.delay(move)
}

// Gives a tagged event a new arrival, and a time for which its slot can stay where it is.
pub inline fn Ring.postpone<T: Owned>(
  self,
  edit store: Store<T>,
  slot: Slot,
  time: Int,
  arrival: Int,
) {
  proved require @is_steady(store) and slot != store.delayed.home and store.is_latest(arrival)
  proved require store.events.get(slot) is some(event) and @can_postpone(event.time, time)
  proved require store.events.get(slot)?.tag is some(tag)
    and (store.is_home(slot) or store.regrouping == tag)
  claim @is_steady(store)
  claim (old store).events.get(slot) is some(event)
    and identical(
      store.events,
      (old store.events).with_entry(slot, postponed(event, time, arrival)),
    )
    and store.has_postponed(event, time, arrival, old store)

  proof @bucket_will_do(store, slot, time)
  store.postpone(slot, time, arrival)
  proof @stays_filed(old store, store, slot)
}

// Whether an event can be given a new time while its slot stays where it is.
pub fn Ring.can_postpone(self, time: Int, new_time: Int) -> Bool { @week.end < time <= new_time }

// Whether a move of this slot to this time can be delayed.
pub fn Ring.can_delay(self, slot: Slot, time: Int) -> Bool { slot != @first and time > @week.end }

// Stores a tagged event, and returns the slot that has to be filed. There's none if it reuses a
// stale home, which is filed already.
inline fn Ring.store_tagged<T: Owned>(
  edit self,
  edit store: Store<T>,
  home: Slot,
  tag: Tag,
  take event: Event<T>,
) -> Slot? {
  proved require @is_steady(store) and store.can_take(event)
  proved require event.tag == tag and home == store.home_of(tag) and home != store.delayed.home
  claim store.has_gained(event, old store)
  claim if result is some(slot) {
    store.has_filled(slot, event, old store) and identical(self, old self)
  } else {
    @is_steady(store)
  }

  if @can_reuse(store.visit_to(home), event.time) {
    @reuse(edit store, home, tag, event)
    none
  } else if store.is_vacant(home) {
    store.insert_at_home(home, tag, event)
    home
  } else {
    store.insert_in_group(tag, event)
  }
}

// Whether a slot is stale, and will be visited in time for an event.
inline fn Ring.can_reuse(self, visit: Visit, time: Int) -> Bool {
  @visits.is_in_time(visit, @week.end, time)
}

inline fn Ring.reuse<T: Owned>(
  edit self,
  edit store: Store<T>,
  home: Slot,
  tag: Tag,
  take event: Event<T>,
) {
  proved require @is_steady(store) and store.can_take(event)
  proved require event.tag == tag and home == store.home_of(tag)
  proved require store.stale.get(home) is some(visit) and @can_reuse(visit, event.time)
  claim @is_steady(store) and store.has_gained(event, old store)

  spec bucket = bucket_in(store.place(home)) else 0
  proof visits.reuse_is_in_time(store.stale[home], @layout, bucket, @week.end, event.time)
  store.insert_at_home(home, tag, event)
  proof @stays_filed(old store, store, home)
  @added += 1
  @stale -= 1
}

fn Ring.move_to_another_list<T: Owned>(edit self, edit store: Store<T>, move: Move, old_time: Int) {
  proved require @is_steady(store) and move == store.delayed and move.home != no_slot
  proved require store.events.get(move.home)?.time == old_time
  claim @is_steady(store) and store.has_same_events(old store) and store.delayed.home == no_slot
  claim @first == old @first and @week.end == old @week.end

  // A move is only delayed for an event that's in its tag's home.
  prove store.events.get(move.home)?.tag is some(own) and move.home == store.home_of(own)

  store.finish_move()
  event = store.remove(move.home)
  proof @stays_filed(old store, store, move.home)
  @unfile(edit store, move.home, old_time)
  tag = event.tag else never
  @add_after_week(edit store, move.home, tag, event)
}

// Like `add_tagged`, for an event that's after this week. It never rebuilds the ring.
inline fn Ring.add_after_week<T: Owned>(
  edit self,
  edit store: Store<T>,
  home: Slot,
  tag: Tag,
  take event: Event<T>,
) {
  proved require @is_steady(store) and store.can_take(event) and store.delayed.home == no_slot
  proved require event.tag == tag and home == store.home_of(tag) and event.time > @week.end
  claim @is_steady(store) and store.has_gained(event, old store)

  time = event.time
  slot = @store_tagged(edit store, home, tag, event) else return
  proof @stays_filed(old store, store, slot)
  @file_in_bucket(edit store, slot, time)
  @added += 1
}
