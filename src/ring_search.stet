// How the ring finds its next event, and opens each week as it comes up.

part of ring

// Finds the first event, when the slot that was just popped, if any, is stale or due to be moved.
// This happens at least once a week, so it's also when the layout is reviewed.
fn Ring.search_past<T: Owned>(edit self, edit store: Store<T>, popped: Slot) {
  proved require @first == no_slot and @is_steady_but(popped, store) and @has_counted(store, 0)
  proved require popped == no_slot or @is_up_next(popped, store)
  proved require store.regrouping is none
  claim @is_sound(store) and store.has_same_events(old store)

  if store.get(popped)?.time is some(time) {
    @week.file_first(edit store, popped, time)
  } else if popped != no_slot {
    @release_stale(edit store, popped)
  }

  @finish_move(edit store)
  @find_first(edit store)
  if @size() < tuning.min_size(@layout) or @is_cluttered() {
    @rebuild(edit store)
  } else if @reviews.is_due() {
    @review(edit store)
  }
}

inline fn Ring.pop_week<T: Owned>(edit self, edit store: Store<T>) -> Slot {
  proved require not @week.is_blank()
  proved require @is_filed(store)
    and @first == no_slot
    and only_in_hand(@first, no_slot, store.chains)
  claim @is_up_next(result, store)

  slot = @week.pop(edit store)
  proof @buckets_stay_sound(old store, store, slot)
  proof @week_comes_first(store, slot)
  slot
}

// Returns no slot unless the week's first is simply at the head of a minute.
inline fn Ring.pop_week_quickly<T: Owned>(edit self, edit store: Store<T>) -> Slot {
  proved require @is_filed(store) and only_in_hand(@first, no_slot, store.chains)
  proved require store.place(@first) == :loose
  claim store.place(@first) == :loose
  claim if result == no_slot {
    @is_filed(store) and only_in_hand(@first, no_slot, store.chains)
  } else {
    @is_up_next(result, store)
  }

  claim store.is_leader(@first) == (old store).is_leader(@first)

  slot = @week.pop_quickly(edit store) else return no_slot
  proof @buckets_stay_sound(old store, store, slot)
  proof @week_comes_first(store, slot)
  slot
}

inline fn Ring.release_stale<T: Owned>(edit self, edit store: Store<T>, slot: Slot) {
  proved require @is_filed(store) and store.stale.has(slot) and store.place(slot) == :loose
  claim @is_filed(store) and store.has_released(slot, old store)
  claim @stale - store.stale.size() == old @stale - old store.stale.size()

  @release(edit store, slot)
  @stale -= 1
}

inline fn Ring.release<T: Owned>(self, edit store: Store<T>, slot: Slot) {
  proved require @is_filed(store) and store.stale.has(slot) and store.place(slot) == :loose
  claim @is_filed(store) and store.has_released(slot, old store)
  claim identical(store.stale, (old store.stale).without(slot))

  store.release(slot)
  proof @stays_filed(old store, store, slot)
}

inline fn Ring.find_first<T: Owned>(edit self, edit store: Store<T>) {
  proved require @is_searching(store)
  claim @is_sound(store) and store.has_same_events(old store)

  while @size() > 0 {
    invariant @is_searching(store) and store.has_same_events(old store)

    if @week.is_empty() {
      @open_next_busy_week(edit store)
      if @first != no_slot { return }
    }

    slot = @pop_week(edit store)
    if store.get(slot) is some(event) {
      (@first, @first_time) = (slot, event.time)
      return
    }

    @release_stale(edit store, slot)
  }

  @first_time = Int.max_value()
  if @stale > 0 { @rebuild(edit store) }
}

fn Ring.open_next_busy_week<T: Owned>(edit self, edit store: Store<T>) {
  proved require @is_searching(store) and @week.is_blank() and @count() > 0
  claim @is_steady(store) and store.has_same_events(old store) and store.delayed.home == no_slot
  claim @first != no_slot or not @week.is_blank()

  for _ in 0..@layout.weeks_per_year() {
    proof @has_later_week(store)
    @open_next_week(edit store)
    if not @week.is_empty() { return }
  }

  // A whole year was empty, and there may be billions more like it.
  @rebuild(edit store)
}

// Starts the next week, and moves the slots that are due in it out of their buckets.
inline fn Ring.open_next_week<T: Owned>(edit self, edit store: Store<T>) {
  proved require @is_searching(store) and @week.is_blank() and @week.end < Int.max_value()
  claim @is_searching(store) and store.has_same_events(old store)

  proof @week.is_unused_when_blank(store)
  @deliver_all(edit store)
  days = @layout.days_per_week()
  monday = @layout.bucket_for(@week.end + 1)
  @reviews.waste(days / 4 + 1)
  var walk = @take_buckets(edit store, monday, days), crowded_out = List<Ticket>()
  while walk.list_count() > 0 {
    invariant @is_filling(store, crowded_out) and @has_counted(store, 0)
    invariant walk.has_lanes(store.chains) and walk.list_count() <= max_days_per_week
    invariant every slot: Slot { store.place(slot) != :loose }

    slot = walk.take_slot(edit store)
    prove @is_filling(store, crowded_out)
    if store.get(slot)?.time is some(time) {
      @refile(edit store, slot, time, edit crowded_out)
    } else {
      @release_stale(edit store, slot)
    }
  }

  proof walk.has_ended(store.chains)
  if not crowded_out.is_empty() {
    store.watch_for_ties()
    @set_agenda(edit store, crowded_out)
  }

  prove @is_searching(store)
  @scout.clear()
  if store.end() > cached_slots { @send_scout(store, monday) }
}

// Starts the scout on next week's buckets, given the first of this week's.
inline fn Ring.send_scout<T: Owned>(edit self, store: Store<T>, monday: Int) {
  proved require 0 <= monday < @buckets.size

  days = @layout.days_per_week()
  for day in days..2 * days {
    @scout.add(store, @buckets[(monday + day) & (@buckets.size - 1)])
  }
}

fn Ring.set_agenda<T: Owned>(edit self, edit store: Store<T>, take crowded_out: List<Ticket>) {
  proved require @is_filling(store, crowded_out)
  proved require every slot: Slot { store.place(slot) is not :loose | :lane(_) }
  claim @is_filed(store) and only_in_hand(no_slot, no_slot, store.chains)

  @week.set_agenda(edit store, crowded_out)
}

// Moves on to the next week, whose buckets these are, and returns a walk of their lists.
inline fn Ring.take_buckets<T: Owned>(
  edit self,
  edit store: Store<T>,
  monday: Int,
  days: Size,
) -> Walk {
  proved require @is_filed(store) and @week.is_blank() and @week.end < Int.max_value()
  proved require monday == @layout.bucket_for(@week.end + 1) and days == @layout.days_per_week()
  proved require every slot: Slot {
    not store.place(slot).is_in_use() or store.place(slot) is :bucket(_)
  }

  claim @is_filed(store) and result.has_lanes(store.chains)
  claim result.list_count() <= max_days_per_week
  claim every slot: Slot {
    not store.place(slot).is_in_use() or store.place(slot) is :bucket(_) | :lane(_)
  }

  proof layouts.weeks_fill_the_year(@layout, monday, @week.end)
  var walk = Walk()
  for bucket in monday..monday + days {
    invariant @is_filed(store) and walk.has_lanes(store.chains)
    invariant walk.list_count() <= bucket - monday
    invariant every slot: Slot {
      match store.place(slot) {
        :bucket(other) => not (monday <= other < bucket)
        :lane(_) | :free | :vacant => true
        else => false
      }
    }

    walk.take_over(edit store, replace(edit @buckets[bucket], no_slot), bucket)
  }

  spec old_end = @week.end
  proof @week.is_unused_when_blank(store)
  @week.move_to(@layout, @week.end + 1)
  proof @week.is_sound_when_blank(store)
  proof stay_in_time(@layout, old_end, @week.end, store.chains, store.events, store.stale)
  walk
}

inline fn Ring.refile<T: Owned>(
  edit self,
  edit store: Store<T>,
  slot: Slot,
  time: Int,
  edit crowded_out: List<Ticket>,
) {
  proved require @is_filling(store, crowded_out) and @can_file(store, slot, time)
  claim @is_filling(store, crowded_out) and has_filed_only(slot, store.chains, old store.chains)
  claim store.place(slot) is :letter(_, _) | :minute(_) | :crowded_out

  if time > @week.end {
    @file_in_bucket(edit store, slot, time)
    @reviews.waste(1)
  } else if not @file_in_week(edit store, slot, time) {
    @crowd_out(edit store, slot, edit crowded_out)
  }
}

inline fn Ring.crowd_out<T: Owned>(
  self,
  edit store: Store<T>,
  slot: Slot,
  edit crowded_out: List<Ticket>,
) {
  proved require @is_filling(store, crowded_out) and store.place(slot) == :loose
  proved require store.events.get(slot) is some(event) and event.time <= @week.end
  claim @is_filling(store, crowded_out) and has_filed_only(slot, store.chains, old store.chains)
  claim store.place(slot) == :crowded_out

  crowded_out.push(ticket_of(store, slot))
  store.note_place(slot, :crowded_out)
  proof @stays_filed(old store, store, slot)
}
