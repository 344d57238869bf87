// Holds the pending events, each in a numbered slot. A slot also has a link, by which the ring
// makes lists of them without any memory of its own.
//
// The first slots are a hash table, in which each tag has a home. So a tag with one event, such as
// a timer, usually takes a single read of memory to find. An event whose home is taken goes in an
// ordinary slot, and joins its tag's group.
import ./crowds { Crowds, Follower, Key }
import ./groups { Groups, Member }
import ./links { Link, Slot, blank_link, link_to, no_slot }
import ./tickets { Phase, Round, Ticket, is_before }
import ./visits { Visit, not_stale }

pub type Tag = Int

// An event, with the four numbers that give its place in the order.
pub data Event<T: Owned> {
  time: Int,
  round: Round,
  phase: Phase,
  arrival: Int,  // This counts up from 0, and no two events of one queue share it.
  tag: Tag?,
  value: T,
}

// A slot that's in one of the ring's lists but has no event is stale. Its event was canceled or
// moved, and it's released when the ring comes to it.
type Cell<T: Owned> { event: Event<T>?, link: Link }

type HomeCount = Slot where it >= 1

// A new time and arrival for the event in a home, which hasn't been given them yet.
pub data Move { home: Slot = no_slot, time: Int = 0, arrival: Int = 0 }

pub type Store<T: Owned> {
  slots: List<Cell<T>>,
  // The homes are the slots from 1 to this. It's prime, so that evenly spaced tags don't collide.
  home_count: HomeCount,
  homes_taken: Int = 0,
  vacant: Slot = no_slot,  // The slot that was released last, and so is likely to be in the cache.
  // A bit for each tag from 0 to below the number of homes. If it's set, the tag has just one
  // event, at home. These bits stay in the cache when the homes don't.
  sole_tags: List<u64>,
  pub readonly delayed: Move = Move {},
  crowds: Crowds<T>,
  groups: Groups = Groups(),
}

pub fn Store.new() -> Store<T> {
  home_count = home_count_for(0)
  slots = List.filled_by(home_count + 1, _ => Cell<T> { event: none, link: blank_link })
  Store { slots, home_count, sole_tags: no_sole_tags(home_count), crowds: Crowds<T>() }
}

// Every slot's number is below this.
pub fn Store.end(self) -> Size { @slots.size }

pub fn Store.get(self, slot: Slot) -> read Event<T>? { try @slots[slot].event }

pub fn Store.ticket_in(self, slot: Slot) -> Ticket? {
  event = try @get(slot)
  Ticket { time: event.time, round: event.round, phase: event.phase, arrival: event.arrival, slot }
}

pub fn Store.prefetch(self, slot: Slot) { @slots.prefetch(slot) }

pub fn Store.next(self, slot: Slot) -> Slot { @slots[slot].link.next() }

pub fn Store.set_next(edit self, slot: Slot, next: Slot) { @slots[slot].link.set_next(next) }

pub fn Store.follower_count(self) -> Int { @crowds.follower_count() }

// The events behind a slot's own.
pub fn Store.followers(self, slot: Slot) -> [Follower<T>] {
  crowd = @crowd_of(slot) else return []
  @crowds.followers(crowd, key_of(@get(slot) else panic("a crowd has a leader")))
}

// Returns copies of a slot's event and its followers, in order.
pub fn Store.events_in<T: Owned + Copy>(self, slot: Slot) -> List<Event<T>> {
  leader = @get(slot) else return []
  var events: List<Event<T>> = [leader], arrival = leader.arrival
  for follower in @followers(slot) {
    arrival += follower.gap
    events.push(Event { ..leader, arrival, value: follower.value })
  }

  events
}

pub fn Store.list_from(self, first: Slot) -> List<Slot> {
  var list = List<Slot>(), slot = first
  while slot != no_slot {
    if list.size == @end() { panic("a list has no cycles") }

    list.push(slot)
    slot = @next(slot)
  }

  list
}

// Whether untagged events have to be offered to crowds.
pub fn Store.is_watching(self) -> Bool { @crowds.is_watching }

pub inline fn Store.look_for_ties(edit self, time: Int) { @crowds.look_for_ties(time) }

pub fn Store.watch_for_ties(edit self) { @crowds.watch() }

// Call this after removing untagged events whose time, round and phase could be given again.
pub fn Store.forget_ties(edit self) { @crowds.stop_watching() }

// Gives the value back unless the event could follow a crowd at once.
pub inline fn Store.follow_quickly(edit self, key: Key, arrival: Int, take value: T) -> T? {
  @crowds.join_quickly(key, arrival, value)
}

// Stores the latest event to arrive, which has no tag and may tie. Returns its slot, or none if it
// follows one that's already filed.
pub fn Store.insert_or_follow(edit self, take event: Event<T>) -> Slot? {
  (key, arrival) = (key_of(event), event.arrival)
  at = @crowds.find(key)
  if @crowds.has_room(at, key, arrival) {
    (leader, crowd) = try @crowds.join(at, arrival, take event.value)
    @slots[leader].link.set_crowd(crowd)
    return none
  }

  slot = @insert(event)
  @crowds.remember(at, key, arrival, slot)
  slot
}

// Takes the followers of a leader that's about to leave.
pub fn Store.take_followers(edit self, slot: Slot) -> List<Follower<T>> {
  crowd = @crowd_of(slot) else return []
  @slots[slot].link.set_crowd(none)
  @crowds.remove(crowd, key_of(@get(slot) else panic("a crowd has a leader")))
}

pub fn Store.recycle(edit self, take list: List<Follower<T>>) { @crowds.recycle(list) }

pub fn Store.home_of(self, tag: Tag) -> Slot { 1 + Slot(u64.wrap(tag) % u64(@home_count)) }

pub fn Store.is_home(self, slot: Slot) -> Bool { slot <= @home_count }

pub fn Store.is_vacant(self, home: Slot) -> Bool {
  @slots[home].event is none and @visit_to(home) == not_stale
}

pub fn Store.visit_to(self, home: Slot) -> Visit { @slots[home].link.visit() }

// Whether a tag's only event, if it has any, is in its home.
pub fn Store.is_alone(self, home: Slot, tag: Tag) -> Bool {
  not @slots[home].link.may_have_groups() or @has_no_group(tag)
}

// Returns the tickets of a tag's events, in order.
pub fn Store.group(self, tag: Tag) -> List<Ticket> {
  members = @groups.members(tag)
  var tickets = List<Ticket>()
  tickets.reserve(members.size + 1)
  home = @home_of(tag)
  if @get(home)?.tag == tag and @ticket_in(home) is some(ticket) {
    moved = Ticket { ..ticket, time: @delayed.time, round: 0, arrival: @delayed.arrival }
    tickets.push(if home == @delayed.home { moved } else { ticket })
  }

  for member in members {
    if remains(@slots, member) and @ticket_in(member.slot) is some(ticket) { tickets.push(ticket) }
  }

  tickets.sort_with(is_before)
  tickets
}

// Stores the latest event to arrive in its tag's home, which is vacant or stale.
pub inline fn Store.insert_at_home(edit self, home: Slot, tag: Tag, take event: Event<T>) {
  if @crowds.is_watching { @crowds.pass_by(key_of(event)) }
  edit cell = @slots[home]
  cell.event = event
  cell.link.set_visit(not_stale)
  @homes_taken += 1
  if not cell.link.may_have_groups() { @mark_sole(home, tag) }
}

// Stores the latest event to arrive in an ordinary slot, which it returns.
pub fn Store.insert_in_group(edit self, tag: Tag, take event: Event<T>) -> Slot {
  if @crowds.is_watching { @crowds.pass_by(key_of(event)) }
  arrival = event.arrival
  slot = @insert(event)
  @join_group(tag, Member { slot, arrival })
  slot
}

// Gives a tagged event a new arrival, and a new time that isn't the present.
pub inline fn Store.postpone(edit self, slot: Slot, time: Int, arrival: Int) {
  edit event = @slots[slot].event else panic("only an event is postponed")
  (event.time, event.round, event.arrival) = (time, 0, arrival)
  if @crowds.is_watching { @crowds.pass_by(key_of(event)) }
}

// Returns a tag's home if that has its only event, and can be moved without being read.
pub inline fn Store.sole_home(self, tag: Tag) -> Slot? {
  if @crowds.is_watching or not (0 <= tag < @home_count) { return none }
  if @is_marked_sole(tag) { tag + 1 } else { none }
}

// Starts to fetch a home from memory, and keeps its move for later. No other may be waiting.
pub inline fn Store.delay(edit self, move: Move) {
  @prefetch(move.home)
  @delayed = move
}

pub fn Store.take_delayed(edit self) -> Move { replace(edit @delayed, Move {}) }

// Takes a slot's event, but doesn't release the slot, since it may still be in a list. Nor does it
// tell the event's group.
pub inline fn Store.remove(edit self, slot: Slot) -> Event<T> {
  if @is_home(slot) { @leave_home(slot) }
  @slots[slot].event.take() else panic("only a slot that holds an event is emptied")
}

// Whether a slot has an event that's within the limit of rounds, and leads no crowd.
pub inline fn Store.is_ready(self, slot: Slot, round_limit: Int) -> Bool {
  @get(slot) is some(event) and event.round < round_limit and @crowd_of(slot) is none
}

// Takes the event of a slot that's in no list, releases the slot, and tells the event's group.
pub inline fn Store.depart(edit self, slot: Slot) -> Event<T>? {
  edit cell = @slots[slot]
  event = cell.event.take()
  if slot <= @home_count {
    @leave_home(slot)
  } else {
    cell.link = link_to(replace(edit @vacant, slot))
    if event?.tag is some(tag) { @leave_group(tag) }
  }

  event
}

// Call this after one of a group has been removed.
fn Store.leave_group(edit self, tag: Tag) {
  if @groups.leave(tag, member => remains(@slots, member)) { @forget_group(tag) }
}

// Call this after all of a group have been postponed or removed, with those that were postponed.
pub fn Store.set_members(edit self, tag: Tag, take members: List<Member>) {
  if not members.is_empty() {
    @groups.replace(tag, members)
  } else if @groups.disband(tag) {
    @forget_group(tag)
  }
}

// Notes that an empty slot is still in a list.
pub fn Store.mark_stale(edit self, slot: Slot, visit: Visit) {
  if @is_home(slot) { @slots[slot].link.set_visit(visit) }
}

pub inline fn Store.release(edit self, slot: Slot) {
  if @is_home(slot) {
    @slots[slot].link.set_visit(not_stale)
  } else {
    @slots[slot].link = link_to(replace(edit @vacant, slot))
  }
}

// Whether there are so many tags that the next sweep would give them more homes. The margin reaches
// past the next power of two, or a sweep could choose the same number again.
pub fn Store.is_short_of_homes(self) -> Bool { @tag_count() > @home_count + @home_count / 8 + 2 }

// Releases every slot that has no event, and may move the others, of which there are `in_use`. The
// ring has to make all of its lists again afterward.
pub fn Store.sweep(edit self, in_use: Size) {
  home_count = home_count_for(@tag_count())
  is_sparse = home_count < @home_count / 4 or @end() - @home_count > 4 * in_use + 64
  if is_sparse or @is_short_of_homes() { @rearrange(home_count) }

  @vacant = no_slot
  for slot in reverse 1..@slots.size {
    if @slots[slot].event is none { @release(slot) }
  }
}

// A tag that has both a home and a group counts twice, which is near enough.
fn Store.tag_count(self) -> Size { @homes_taken + @groups.count() }

// Changes the number of homes, and gives up the ordinary slots that are empty. It works in place,
// since a second list of slots would double the peak of memory.
fn Store.rearrange(edit self, home_count: Size) {
  for home in 1..=@home_count { @slots[home].link = blank_link }
  @crowds.stop_watching()
  @groups = Groups()
  (@home_count, @homes_taken, @sole_tags) = (home_count, 0, no_sole_tags(home_count))
  while @end() <= home_count { @slots.push(Cell { event: none, link: blank_link }) }

  for slot in 1..@end() {
    while @get(slot)?.tag is some(tag) and not @is_at_home(@home_of(tag)) {
      @slots.swap(slot, @home_of(tag))
    }
  }

  @pack_ordinary_slots()
  for home in 1..=home_count {
    if @get(home)?.tag is some(tag) and @home_of(tag) == home {
      @homes_taken += 1
      @mark_sole(home, tag)
    } else if @get(home) is not none {
      @slots.push(replace(edit @slots[home], Cell { event: none, link: blank_link }))
    }
  }

  for slot in home_count + 1..@end() {
    if @ticket_in(slot) is some(ticket) and @get(slot)?.tag is some(tag) {
      @join_group(tag, Member { slot, arrival: ticket.arrival })
    }
  }
}

fn Store.is_at_home(self, slot: Slot) -> Bool {
  @get(slot)?.tag is some(tag) and @home_of(tag) == slot
}

fn Store.pack_ordinary_slots(edit self) {
  old_end = @end()
  var end = @home_count + 1
  for slot in end..old_end {
    if @get(slot) is not none {
      @slots.swap(slot, end)
      end += 1
    }
  }

  @slots.truncate(end)
  if end < old_end / 4 { @slots.shrink_to_fit() }
}

// Returns the last prime before a power of two, with at least this many tags below that power.
fn home_count_for(tags: Size) -> Size {
  var count = (1 << max(tags, 4).bit_width()) - 1
  while (count.isqrt() - 1).any_below(i => count % (i + 2) == 0) { count -= 2 }
  count
}

fn Store.has_no_group(self, tag: Tag) -> Bool { @groups.members(tag).is_empty() }

fn Store.join_group(edit self, tag: Tag, member: Member) {
  home = @home_of(tag)
  if @groups.join(tag, member) { @slots[home].link.add_group() }
  @unmark_sole(home)
}

inline fn Store.leave_home(edit self, home: Slot) {
  @homes_taken -= 1
  @unmark_sole(home)
}

fn Store.is_marked_sole(self, tag: Tag) -> Bool { (@sole_tags[tag >> 6] >> (tag & 63)) & 1 != 0 }

inline fn Store.mark_sole(edit self, home: Slot, tag: Tag) {
  if tag == home - 1 { @sole_tags[tag >> 6] |= u64(1) << (tag & 63) }
}

inline fn Store.unmark_sole(edit self, home: Slot) {
  @sole_tags[(home - 1) >> 6] &= ~(u64(1) << ((home - 1) & 63))
}

fn no_sole_tags(home_count: Size) -> List<u64> { List.filled(home_count / 64 + 1, u64(0)) }

fn Store.forget_group(edit self, tag: Tag) { @slots[@home_of(tag)].link.remove_group() }

// A member's slot may have been reused, but arrivals never are.
fn remains<T: Owned>(slots: [Cell<T>], member: Member) -> Bool {
  slots[member.slot].event?.arrival == member.arrival
}

// Stores an event in an ordinary slot, which it returns.
pub inline fn Store.insert(edit self, take event: Event<T>) -> Slot {
  if @vacant == no_slot { @add_slot() }
  slot = @vacant
  edit cell = @slots[slot]
  @vacant = cell.link.next()
  cell.event = event
  slot
}

fn Store.crowd_of(self, slot: Slot) -> Size? { @slots[slot].link.crowd() }

fn key_of<T: Owned>(event: Event<T>) -> Key { Key(event.time, event.round, event.phase) }

fn Store.add_slot(edit self) {
  @vacant = @slots.size
  @slots.push(Cell { event: none, link: blank_link })
}

// The claims are written in these terms.

pub spec fn Store.all(self) -> List<Event<T>> {
  List.filled_by(@end(), slot => slot).flat_map(slot => @all_in(slot))
}

spec fn Store.all_in(self, slot: Slot) -> List<Event<T>> {
  leader = @get(slot) else return []
  moved = Event { ..leader, time: @delayed.time, round: 0, arrival: @delayed.arrival }
  if slot == @delayed.home { return [moved] }
  with_followers(leader, @followers(slot))
}

pub spec fn with_followers<T: Owned>(leader: Event<T>, followers: [Follower<T>]) -> List<Event<T>> {
  [leader] + List.filled_by(followers.size, i => {
    arrival = leader.arrival + followers[..=i].sum(follower => Int(follower.gap))
    Event { ..leader, arrival, value: followers[i].value }
  })
}

// Whether each slot is either vacant or among those that are filed, and only once.
pub fn Store.is_sound(self, filed: [Slot]) -> Bool {
  in_lists = Set.of(filed)
  homes = List.filled_by(@home_count, index => Slot(index + 1))
  vacant = @list_from(@vacant) + homes.filter(home => not in_lists.has(home))
  leaders = (vacant + filed + [no_slot]).filter(slot => @crowd_of(slot) is not none)
  (vacant + filed).sorted() == List.filled_by(@end() - 1, index => Slot(index + 1))
    and vacant.all(slot => @get(slot) is none)
    and @get(no_slot) is none
    and leaders.all(slot => @get(slot) is some(event) and event.tag is none)
    and @crowds.is_sound(leaders.filter_map(slot => @crowd_of(slot)))
    and homes.all(home => @is_vacant(home) != in_lists.has(home))
    and homes.all(home => @get(home) is none or @is_at_home(home))
    and @homes_taken == homes.count(home => @get(home) is not none)
    and @has_sound_groups()
    and homes.all(home => not @is_marked_sole(home - 1) or @is_sole(home))
    and (@delayed.home == no_slot or @is_sole(@delayed.home))
}

fn Store.is_sole(self, home: Slot) -> Bool {
  @get(home)?.tag == home - 1 and @has_no_group(home - 1)
}

// Whether each tagged event that isn't at home can be found through its group.
fn Store.has_sound_groups(self) -> Bool {
  var sizes = Map<Tag, Int>()
  for slot in @home_count + 1..@end() {
    if @get(slot) is some(event) and event.tag is some(tag) {
      is_member = @groups.members(tag).has(Member { slot, arrival: event.arrival })
      if not is_member or @is_alone(@home_of(tag), tag) { return false }
      sizes.increment(tag)
    }
  }

  @groups.has_sizes(sizes)
}

// Whether a slot has no event that comes before another slot's.
pub fn Store.is_no_earlier(self, slot: Slot, than: Slot) -> Bool {
  not (@ticket_in(slot) is some(a) and @ticket_in(than) is some(b) and is_before(a, b))
}
