// Emptied lists of followers, which are lent to new crowds so that those needn't grow their own.
//
// A list keeps the room of the longest crowd that has used it, and a short crowd may wait with it
// for a long time. So the more crowds are open, or lists are kept here, the less room the next list
// may have. That keeps their total within a fixed multiple of the most followers that there have
// been at once. A crowd that's closed gives up its room instead (`fitted` in crowds.stet).
import ./followers { Followers }

const max_lists = 32

// Beside n other lists, one may have 1/n of this much room for each of those followers.
const room_per_follower = 4

pub type SpareLists<T: Owned> {
  spares: List<Followers<T>> = [],
  most_followers: Int = 256,  // This starts above 0, so that a small queue reuses all its lists.
}
  claim every spare in @spares { spare.list.is_empty() }

pub fn SpareLists.new() -> SpareLists<T> { SpareLists {} }

pub fn SpareLists.note_followers(edit self, count: Int) {
  @most_followers = max(@most_followers, count)
}

// Returns a list for a new crowd, when this many others are open.
pub inline fn SpareLists.lend(edit self, open_count: Int) -> Followers<T> {
  claim result.list.is_empty()

  spare = @spares.pop() else return Followers {}
  if @can_afford(spare.room, open_count) { spare } else { Followers {} }
}

pub fn SpareLists.keep(edit self, take spare: Followers<T>) {
  proved require spare.list.is_empty()

  if @spares.size < max_lists and @can_afford(spare.room, @spares.size) { @spares.push(spare) }
}

fn SpareLists.can_afford(self, room: Size, others: Int) -> Bool {
  room.checked_mul(others) is some(total) and total / room_per_follower <= @most_followers
}
