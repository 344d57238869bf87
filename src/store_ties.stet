// How the store keeps the untagged events that tie in crowds.

part of store

// Whether untagged events have to be offered to crowds.
pub fn Store.is_watching(self) -> Bool { @crowds.is_watching }

pub inline fn Store.look_for_ties(edit self, time: Int) { @crowds.look_for_ties(time) }

pub fn Store.watch_for_ties(edit self) { @crowds.watch() }

// Gives the value back unless the event could follow a crowd at once.
pub inline fn Store.follow_quickly(edit self, key: Key, arrival: Int, take value: T) -> T? {
  @crowds.join_quickly(key, arrival, value)
}

// Stores the latest event to arrive, which has no tag and may tie. Returns its slot, or none if it
// follows one that's already filed.
pub fn Store.insert_or_follow(edit self, take event: Event<T>) -> Slot? {
  (key, arrival) = (key_of(event), event.arrival)
  at = @crowds.find(key)
  if @crowds.has_room(at, key, arrival) {
    @crowds.join(at, key, arrival, take event.value)
    return none
  }

  if @crowds.loner(at, key, arrival) is some((loner, its_arrival))
      and @can_lead(loner, key, its_arrival) {
    leader = @get(loner) else panic("a loner that can lead is still there")
    crowd = @crowds.gather(at, proof_only(leader), arrival, take event.value)
    @slots[loner].link.set_crowd(crowd)
    return none
  }

  slot = @insert(event)
  @crowds.remember(at, key, arrival, slot)
  slot
}

pub fn Store.follower_count(self) -> Int { @crowds.follower_count() }

// The events behind a slot's own.
pub fn Store.followers(self, slot: Slot) -> [Follower<T>] {
  crowd = @crowd_of(slot) else return []
  @crowds.followers(crowd, key_of(@get(slot) else panic("a crowd has a leader")))
}

// Returns copies of a slot's event and its followers, in order.
pub fn Store.events_in<T: Owned + Copy>(self, slot: Slot) -> List<Event<T>> {
  leader = @get(slot) else return []
  var events: List<Event<T>> = [leader], arrival = leader.arrival
  for follower in @followers(slot) {
    arrival += follower.gap
    events.push(Event { ..leader, arrival, value: follower.value })
  }

  events
}

// Takes the followers of a leader that's about to leave.
pub fn Store.take_followers(edit self, slot: Slot) -> List<Follower<T>> {
  crowd = @crowd_of(slot) else return []
  @slots[slot].link.set_crowd(none)
  @crowds.remove(crowd, key_of(@get(slot) else panic("a crowd has a leader")))
}

pub fn Store.recycle(edit self, take list: List<Follower<T>>) { @crowds.recycle(list) }

fn Store.crowd_of(self, slot: Slot) -> Size? { @slots[slot].link.crowd() }

// Whether a loner is still in its slot.
fn Store.can_lead(self, slot: Slot, key: Key, arrival: Int) -> Bool {
  @get(slot) is some(event) and event.arrival == arrival and key_of(event) == key
}
