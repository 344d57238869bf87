// What a store holds, and what always holds of it between calls. Only claims use this.

part of store

pub spec fn Store.all(self) -> List<Event<T>> {
  List.filled_by(@end(), slot => slot).flat_map(slot => @all_in(slot))
}

pub spec fn Store.all_in(self, slot: Slot) -> List<Event<T>> {
  leader = @get(slot) else return []
  moved = Event { ..leader, time: @delayed.time, round: 0, arrival: @delayed.arrival }
  if slot == @delayed.home { return [moved] }
  with_followers(leader, @followers(slot))
}

pub spec fn with_followers<T: Owned>(leader: Event<T>, followers: [Follower<T>]) -> List<Event<T>> {
  [leader] + List.filled_by(followers.size, i => {
    arrival = leader.arrival + followers[..=i].sum(follower => Int(follower.gap))
    Event { ..leader, arrival, value: followers[i].value }
  })
}

// Whether each slot is either vacant or among those that are filed, and only once.
pub fn Store.is_sound(self, filed: [Slot]) -> Bool {
  in_lists = Set.of(filed)
  homes = List.filled_by(@home_count, index => Slot(index + 1))
  vacant = @list_from(@vacant) + homes.filter(home => not in_lists.has(home))
  leaders = (vacant + filed + [no_slot]).filter(slot => @crowd_of(slot) is not none)
  (vacant + filed).sorted() == List.filled_by(@end() - 1, index => Slot(index + 1))
    and vacant.all(slot => @get(slot) is none)
    and @get(no_slot) is none
    and leaders.all(slot => @get(slot) is some(event) and event.tag is none)
    and homes.all(home => @is_vacant(home) != in_lists.has(home))
    and homes.all(home => @get(home) is none or @is_at_home(home))
    and @homes_taken == homes.count(home => @get(home) is not none)
    and @has_sound_groups()
    and homes.all(home => not @is_marked_sole(home - 1) or @is_sole(home))
    and (@delayed.home == no_slot or @is_sole(@delayed.home))
}

fn Store.is_sole(self, home: Slot) -> Bool {
  @get(home)?.tag == home - 1 and @has_no_group(home - 1)
}

// Whether each tagged event that isn't at home can be found through its group.
fn Store.has_sound_groups(self) -> Bool {
  for slot in @home_count + 1..@end() {
    if @get(slot) is some(event) and event.tag is some(tag) {
      is_member = @groups.members(tag).has(Member { slot, arrival: event.arrival })
      if not is_member or @is_alone(@home_of(tag), tag) { return false }
    }
  }

  true
}

// Whether a slot has no event that comes before another slot's.
pub fn Store.is_no_earlier(self, slot: Slot, than: Slot) -> Bool {
  not (@ticket_in(slot) is some(a) and @ticket_in(than) is some(b) and is_before(a, b))
}
