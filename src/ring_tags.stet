// How the ring files and moves the events that have tags, and reuses their stale homes.

part of ring

// Stores and files an event that has a tag, whose home mustn't have a delayed move.
pub inline fn Ring.add_tagged<T: Owned>(
  edit self,
  edit store: Store<T>,
  home: Slot,
  tag: Tag,
  take event: Event<T>,
) {
  time = event.time
  if @can_reuse(store.visit_to(home), time) {
    @reuse(edit store, home, tag, event)
  } else if store.is_vacant(home) {
    store.insert_at_home(home, tag, event)
    @add(edit store, home, time)
  } else {
    @add_to_group(edit store, tag, event)
  }
}

// Carries out the store's delayed move, if it has one.
//
// A move is only delayed if its event isn't first, and its new time is after this week. So it can
// wait until that event would be first, or the week ends.
pub inline fn Ring.finish_move<T: Owned>(edit self, edit store: Store<T>) {
  if store.delayed.home == no_slot { return }

  move = store.delayed
  time = store.get(move.home)?.time else panic("only an event is moved")
  store.finish_move()
  if not @can_postpone(time, move.time) { @move_to_another_list(edit store, move, time) }
}

// Whether an event can be given a new time while its slot stays where it is.
pub fn Ring.can_postpone(self, time: Int, new_time: Int) -> Bool { @week.end < time <= new_time }

// Whether a move of this slot to this time can be delayed.
pub fn Ring.can_delay(self, slot: Slot, time: Int) -> Bool { slot != @first and time > @week.end }

// Whether a slot is stale, and will be visited in time for an event.
inline fn Ring.can_reuse(self, visit: Visit, time: Int) -> Bool {
  @visits.is_in_time(visit, @week.end, time)
}

inline fn Ring.reuse<T: Owned>(
  edit self,
  edit store: Store<T>,
  home: Slot,
  tag: Tag,
  take event: Event<T>,
) {
  store.insert_at_home(home, tag, event)
  (@added, @stale) = (@added + 1, @stale - 1)
}

fn Ring.add_to_group<T: Owned>(edit self, edit store: Store<T>, tag: Tag, take event: Event<T>) {
  time = event.time
  @add(edit store, store.insert_in_group(tag, event), time)
  if store.is_short_of_homes() { @rebuild(edit store) }
}

fn Ring.move_to_another_list<T: Owned>(edit self, edit store: Store<T>, move: Move, old_time: Int) {
  event = store.remove(move.home)
  @unfile(edit store, move.home, old_time)
  tag = event.tag else panic("a home's event has a tag")
  if @can_reuse(store.visit_to(move.home), move.time) {
    @reuse(edit store, move.home, tag, event)
    return
  }

  var slot = move.home
  if store.is_vacant(slot) {
    store.insert_at_home(slot, tag, event)
  } else {
    slot = store.insert_in_group(tag, event)
  }

  @file_in_bucket(edit store, slot, move.time)
  @added += 1
}
