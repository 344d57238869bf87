// Walks the lists of a week's buckets side by side.
//
// Each step along a list has to wait for memory. So the lists take turns, and each slot is
// prefetched when it joins the line, well before it's read.
import ./layouts { max_days_per_week }
import ./links { Slot, no_slot }
import ./store { Store }

const room = 2 * max_days_per_week

type Place = Int where 0 <= it < room

pub type Walk { line: [Slot; room] = [no_slot; room], front: Place = 0, back: Place = 0 }

pub fn Walk.new() -> Walk { Walk {} }

// The number of lists that haven't ended.
pub fn Walk.list_count(self) -> Int { (@back - @front) & (room - 1) }

pub fn Walk.clear(edit self) { @front = @back }

// Adds a list, which may be empty. That's unpredictable, so this avoids a branch on it.
pub inline fn Walk.add<T: Owned>(edit self, store: Store<T>, first: Slot) {
  store.prefetch(first)
  @line[@back] = first
  @back = (@back + Int(first != no_slot)) & (room - 1)
}

// Returns the next slot, whose link may then be changed. There has to be a list that hasn't ended.
pub inline fn Walk.step<T: Owned>(edit self, store: Store<T>) -> Slot {
  slot = @line[@front]
  @front = (@front + 1) & (room - 1)
  @add(store, store.next(slot))
  slot
}
