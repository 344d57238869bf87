// Walks the lists of a week's buckets side by side.
//
// Each step along a list has to wait for memory. So the lists take turns, and each slot is
// prefetched when it joins the line, well before it's read.
import ./chains { Chains, Place }
import ./layouts { max_days_per_week }
import ./links { Slot, no_slot }
import ./store { Store }

const lane_count = 2 * max_days_per_week

type Lane = Int where 0 <= it < lane_count

pub type Walk { line: [Slot; lane_count] = [no_slot; lane_count], front: Lane = 0, back: Lane = 0 }

pub fn Walk.new() -> Walk { Walk {} }

// The number of lists that haven't ended.
pub fn Walk.list_count(self) -> Int { (@back - @front) & (lane_count - 1) }

pub fn Walk.clear(edit self) { @front = @back }

// Adds a list, which may be empty. That's unpredictable, so this avoids a branch on it.
pub inline fn Walk.add<T: Owned>(edit self, store: Store<T>, first: Slot) {
  store.prefetch(first)
  @line[@back] = first
  @back = (@back + Int(first != no_slot)) & (lane_count - 1)
}

// Returns the next slot, and leaves it in its list. There has to be a list that hasn't ended.
pub inline fn Walk.step<T: Owned>(edit self, store: Store<T>) -> Slot {
  slot = @line[@front]
  @front = (@front + 1) & (lane_count - 1)
  @add(store, store.guess_next(slot))
  slot
}

// Like `add`, but takes the list from its bucket.
pub inline fn Walk.take_over<T: Owned>(edit self, edit store: Store<T>, first: Slot, bucket: Int) {
  proved require @has_lanes(store.chains) and @list_count() < max_days_per_week
  proved require first == store.chains.head(:bucket(bucket))
  claim @has_lanes(store.chains) and @list_count() <= (old self).list_count() + 1
  claim every slot: Slot {
    if (old store).place(slot) == :bucket(bucket) {
      store.place(slot) is :lane(_)
    } else {
      store.chains.spot(slot) == (old store).chains.spot(slot)
    }
  }

  claim every list: Place {
    list is :lane(_)
      or store.chains.head(list)
        == if list == :bucket(bucket) { no_slot } else { (old store).chains.head(list) }
  }

  store.note_handover(:bucket(bucket), :lane(@back))
  @add(store, first)
}

// Like `step`, but takes the slot out of its list, so that it's loose.
pub inline fn Walk.take_slot<T: Owned>(edit self, edit store: Store<T>) -> Slot {
  proved require @has_lanes(store.chains) and 0 < @list_count() <= max_days_per_week
  claim @has_lanes(store.chains) and @list_count() <= max_days_per_week
  claim (old store).place(result) is :lane(_) and store.place(result) == :loose
  claim every slot: Slot {
    if (old store).place(slot) is :lane(_) {
      slot == result or store.place(slot) is :lane(_)
    } else {
      store.chains.spot(slot) == (old store).chains.spot(slot)
    }
  }

  claim every list: Place {
    list is :lane(_) or store.chains.head(list) == (old store).chains.head(list)
  }

  lane = @front
  var rest: Slot = @line[lane]
  slot = store.pop(edit rest, :lane(lane))
  @front = (lane + 1) & (lane_count - 1)
  store.note_handover(:lane(lane), :lane(@back))
  @add(store, rest)
  slot
}

// Whether the lists that have been taken over are just those in the line.
pub spec fn Walk.has_lanes(self, chains: Chains) -> Bool {
  every lane: Int {
    if 0 <= lane < lane_count and (lane - @front) & (lane_count - 1) < @list_count() {
      @line[lane] != no_slot and chains.head(:lane(lane)) == @line[lane]
    } else {
      chains.head(:lane(lane)) == no_slot
    }
  }
}

pub proof fn Walk.has_ended(self, chains: Chains) {
  require @has_lanes(chains), @list_count() == 0, chains.is_sound()
  claim every slot: Slot { chains.place(slot) is not :lane(_) }
}
