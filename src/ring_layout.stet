// When and how the ring is resized and retuned.

part of ring

fn Ring.grow_if_full<T: Owned>(edit self, edit store: Store<T>) {
  proved require @is_sound(store)
  claim @is_sound(store) and store.has_same_events(old store)

  @added_when_full = counted(@departed, tuning.max_size(@layout))
  if @added > @added_when_full { @rebuild(edit store) }
}

// Rebuilds the ring if it no longer suits its events, and that would pay.
fn Ring.review<T: Owned>(edit self, edit store: Store<T>) {
  proved require @is_sound(store)
  claim @is_sound(store) and store.has_same_events(old store)

  match @verdict(store) {
    :keep => @start_period(store.end())
    :retune => @rebuild(edit store)
    :turn_back => {
      price = tuning.price_of_turning_back(store.end(), @week.batch_size())
      @reviews.charge_for_turn(price, @departed)
      @rebuild(edit store)
    }
  }
}

// Turning back is rebuilding for events that have come in front of a backlog.
type Verdict = keep | retune | turn_back

fn Ring.verdict<T: Owned>(self, store: Store<T>) -> Verdict {
  proved require @is_sound(store) and @count() >= 0

  is_in_front_of_backlog = @first_time < max(@week.start, @reviews.built_for_time)
  if is_in_front_of_backlog and not @reviews.may_turn_back(@departed) { return :keep }
  if @suits_its_events(store) { return :keep }
  if is_in_front_of_backlog { :turn_back } else { :retune }
}

fn Ring.suits_its_events<T: Owned>(self, store: Store<T>) -> Bool {
  proved require @is_sound(store) and @count() >= 0

  // If the week jumped ahead to a distant event, all that were added since are in its first minute.
  if @first_time < @week.start { return false }

  // This spares a steady load from having all of its events visited.
  pace = @reviews.pace(@first_time, @departed)
  if pace is some(bits) and tuning.is_close(@layout.width_bits, bits) { return true }
  tuning.is_close(@layout.width_bits, @best_layout(store, @first_time).width_bits)
}

// Refiles every event under the layout that now suits them best.
fn Ring.rebuild<T: Owned>(edit self, edit store: Store<T>) {
  proved require @is_steady(store) and store.regrouping is none
  claim @is_sound(store) and store.has_same_events(old store) and store.delayed.home == no_slot
  claim (@first == no_slot) == ((old self).count() == 0)

  @finish_move(edit store)
  proof store.has_few_events()
  spec unswept = store
  store.sweep(@size())
  earliest = if @first != no_slot { @first_time } else { earliest_time(store) }
  proof if @first != no_slot { @keeps_earliest(unswept, store) }
  layout = if @size() > 0 { @best_layout(store, earliest) } else { tuning.empty_layout(@layout) }
  if layout.count_bits != @layout.count_bits { @resizes += 1 }
  if layout.width_bits != @layout.width_bits { @retunes += 1 }

  @reset(layout, if @size() > 0 { earliest } else { @week.start })
  @refile_all(edit store)
  @first = no_slot
  if @size() > 0 {
    proof @has_event_this_week(store, earliest)
    @first = @pop_week(edit store)
  }

  @first_time = store.get(@first)?.time else Int.max_value()
  @reviews.note_rebuild(earliest, tuning.price_of_turning_back(store.end(), @size()), @departed)
  @start_period(store.end())
}

// Empties the ring, and gives it a layout and the week that includes a time.
fn Ring.reset(edit self, layout: Layout, time: Int) {
  proved require tuning.is_usable(layout)
  claim @is_cleared() and time <= @week.end

  week = Week(layout, time)
  @buckets.clear()
  @buckets.shrink_to_fit()
  @buckets = List.filled(layout.bucket_count(), no_slot)
  (@layout, @visits, @week) = (layout, Visits(layout), week)
  @mail = [Letter {}; mail_delay]
  @scout.clear()
  @stale = 0
}

fn Ring.refile_all<T: Owned>(edit self, edit store: Store<T>) {
  proved require @is_cleared() and store.is_unfiled() and store.stale.is_empty()
  claim @is_filed(store) and only_in_hand(no_slot, no_slot, store.chains)
  claim @week.end == old @week.end

  var crowded_out = List<Ticket>()
  for slot in 0..store.end() {
    invariant @is_filling(store, crowded_out)
    invariant every each: Slot {
      (store.place(each) == :loose) == (each >= slot and store.events.has(each))
        and store.place(each) is not :lane(_)
    }

    if store.get(slot)?.time is some(time) { @refile(edit store, slot, time, edit crowded_out) }
  }

  @set_agenda(edit store, crowded_out)
}

fn Ring.start_period(edit self, slots: Size) {
  proved require @count() >= 0

  @added_when_full = counted(@departed, tuning.max_size(@layout))
  first_time: Int? = if @size() > 0 { @first_time } else { none }
  @reviews.start_period(tuning.patience(@layout, slots), first_time, @departed)
}

fn Ring.best_layout<T: Owned>(self, store: Store<T>, earliest: Int) -> Layout {
  proved require @count() >= 0 and none_is_before(earliest, store)
  claim tuning.is_usable(result)

  // A few events say little about their spacing, so the empty stretch before them counts too.
  var spacing =
    Spacing(if @size() < tuning.events_per_day { min(@week.end, earliest) } else { earliest })
  for slot in 0..store.end() {
    if store.get(slot) is some(event) { spacing.add(event.time) }
  }

  // Events that are short-lived are a small part of those pending, but most of those that leave.
  layout = spacing.best_layout()
  pace = @reviews.pace(earliest, @departed)
  Layout { ..layout, width_bits: min(layout.width_bits, pace else layout.width_bits) }
}

fn earliest_time<T: Owned>(store: Store<T>) -> Int {
  claim store.events.is_empty() or is_earliest(result, store)

  var earliest = Int.max_value()
  for slot in 0..store.end() {
    invariant every done: Slot {
      if done < slot and store.events.get(done) is some(event) { earliest <= event.time }
    }

    invariant earliest == Int.max_value() or has_event_at(earliest, store)

    if store.get(slot) is some(event) { earliest = min(earliest, event.time) }
  }

  prove store.events.is_empty() or store.events[store.some_slot()].time >= earliest

  earliest
}
