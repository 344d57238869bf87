// How the ring files a slot as the first, in the week or in a bucket.

part of ring

fn Ring.goes_first<T: Owned>(self, store: Store<T>, slot: Slot, time: Int) -> Bool {
  proved require store.events.get(slot)?.time == time and time <= @first_time
  proved require @first == no_slot or store.events.get(@first)?.time == @first_time
  claim result == (@first == no_slot or not is_no_later(store.events, @first, slot))

  if time < @first_time { return true }
  first = store.ticket_in(@first) else return true
  store.ticket_in(slot) is some(ticket) and is_before(ticket, first)
}

inline fn Ring.put_first<T: Owned>(edit self, edit store: Store<T>, slot: Slot, time: Int) {
  proved require @can_add(store, slot, time)
  proved require @first == no_slot or not is_no_later(store.events, @first, slot)
  claim @first == slot and @is_steady_but(no_slot, store)

  if @first != no_slot {
    @week.file_first(edit store, @first, @first_time)
    prove @is_filed(store)
  } else {
    prove every other: Slot { other == slot or not store.place(other).is_in_use() }
    proof @week.is_blank_when_unused(store)
    @week.move_to(@layout, time)
  }

  (@first, @first_time) = (slot, time)
}

inline fn Ring.file<T: Owned>(edit self, edit store: Store<T>, slot: Slot, time: Int) {
  proved require @can_file(store, slot, time)
  claim @is_filed(store) and has_filed_only(slot, store.chains, old store.chains)
  claim is_filed_in(store.place(slot)) and store.has_same_crowds(old store)

  if time > @week.end {
    @file_in_bucket(edit store, slot, time)
  } else if not @file_in_week(edit store, slot, time) {
    @add_to_agenda(edit store, slot)
  }
}

inline fn Ring.file_in_bucket<T: Owned>(edit self, edit store: Store<T>, slot: Slot, time: Int) {
  proved require @can_file(store, slot, time) and time > @week.end
  claim @is_filed(store) and has_filed_only(slot, store.chains, old store.chains)
  claim store.place(slot) is :letter(_, _)

  bucket = @layout.day_of(time) & (@buckets.size - 1)
  proof layouts.own_bucket_is_in_time(@layout, @week.end, time)
  @post(edit store, slot, bucket)
}

inline fn Ring.post<T: Owned>(edit self, edit store: Store<T>, slot: Slot, bucket: Int) {
  proved require store.events.get(slot)?.time is some(time)
    and @can_file(store, slot, time)
    and @layout.is_in_time(bucket, @week.end, time)
  proved require 0 <= bucket < @buckets.size
  claim @is_filed(store) and has_filed_only(slot, store.chains, old store.chains)
  claim store.place(slot) is :letter(_, _)

  @buckets.prefetch(bucket)
  at = @next_letter
  @next_letter = (at + 1) & (mail_delay - 1)
  @deliver(edit store, at)
  spec delivered = store
  @mail[at] = Letter { slot, bucket }
  store.note_place(slot, :letter(at, bucket))
  proof @week.stays_sound(delivered, store)
  prove are_posted(@mail, @buckets.size, store.chains)
}

inline fn Ring.deliver<T: Owned>(edit self, edit store: Store<T>, at: MailIndex) {
  proved require @is_filed(store)
  claim @is_filed(store) and has_filed_only(no_slot, store.chains, old store.chains)
  claim every each in 0..mail_delay {
    @mail[each].slot == if each == at { no_slot } else { (old @mail)[each].slot }
  }

  Letter { slot, bucket } = replace(edit @mail[at], Letter {})
  if slot == no_slot { return }

  store.note_place(slot, :loose)
  store.push(slot, edit @buckets[bucket], :bucket(bucket))
  proof @week.stays_sound(old store, store)
}

fn Ring.deliver_all<T: Owned>(edit self, edit store: Store<T>) {
  proved require @is_filed(store)
  claim @is_filed(store) and has_filed_only(no_slot, store.chains, old store.chains)
  claim every slot: Slot { store.place(slot) is not :letter(_, _) }

  for at in 0..mail_delay {
    invariant every done in 0..at { @mail[done].slot == no_slot }

    @deliver(edit store, at)
  }
}

// Returns false if the slot needs to go in the agenda instead.
inline fn Ring.file_in_week<T: Owned>(
  edit self,
  edit store: Store<T>,
  slot: Slot,
  time: Int,
) -> Bool {
  proved require @can_file(store, slot, time) and time <= @week.end
  claim @is_filed(store) and has_filed_only(slot, store.chains, old store.chains)
  claim if result { store.place(slot) is :minute(_) } else { store.place(slot) == :loose }

  @week.file_alone(edit store, slot, time) or @file_in_shared_minute(edit store, slot, time)
}

fn Ring.file_in_shared_minute<T: Owned>(
  edit self,
  edit store: Store<T>,
  slot: Slot,
  time: Int,
) -> Bool {
  proved require @week.can_file(store, slot, time) and @week.is_busy_at(time)
  claim @week.is_sound(store) and week.has_moved_only(slot, store.chains, old store.chains)
  claim if result { store.place(slot) is :minute(_) } else { store.place(slot) == :loose }

  steps = @week.file_in_order(edit store, slot, time)
  @reviews.waste(steps else agenda_cost)
  steps is not none
}

fn Ring.add_to_agenda<T: Owned>(edit self, edit store: Store<T>, slot: Slot) {
  proved require store.events.get(slot) is some(event)
    and @can_file(store, slot, event.time)
    and event.time <= @week.end
  claim @is_filed(store) and has_filed_only(slot, store.chains, old store.chains)
  claim store.place(slot) == :agenda and store.has_same_crowds(old store)

  store.watch_for_ties()
  @week.add_to_agenda(edit store, ticket_of(store, slot))
}

fn ticket_of<T: Owned>(store: Store<T>, slot: Slot) -> Ticket {
  proved require store.events.has(slot)

  store.ticket_in(slot) else never
}
