// Knows which slots each tag's events are in.
import ./store { Store, Tag }
import ./tickets { Ticket, is_before }

data Member { slot: Size, arrival: Int }

// Finding one member in a large group would be slow. So those that have left stay in the list until
// they outnumber the rest.
type Group { size: Size = 0, members: List<Member> = [] }

// A tag is only here while it has events.
pub type Groups { by_tag: Map<Tag, Group> }

pub fn Groups.new() -> Groups { Groups { by_tag: Map() } }

pub fn Groups.join(edit self, tag: Tag, slot: Size, arrival: Int) {
  edit group = @by_tag.get_or_insert(tag, Group {})
  group.members.push(Member { slot, arrival })
  group.size += 1
}

// Call this after one of a tag's events has been removed from the store.
pub fn Groups.leave<T: Owned>(edit self, store: Store<T>, tag: Tag) {
  edit group = @by_tag[tag]
  group.size -= 1
  if group.size == 0 {
    @by_tag.swap_remove(tag)
  } else if group.members.size > 2 * group.size + 8 {
    group.members.retain(member => member.ticket(store) is not none)
  }
}

// Forgets a group whose events are all being removed.
pub fn Groups.disband(edit self, tag: Tag) { @by_tag.swap_remove(tag) }

// Returns the tickets of a tag's events, in order.
pub fn Groups.tickets<T: Owned>(self, store: Store<T>, tag: Tag) -> List<Ticket> {
  group = @by_tag.get(tag) else return []
  var tickets = group.members.filter_map(member => member.ticket(store))
  tickets.sort_with(is_before)
  tickets
}

// A member's slot may have been reused, but arrivals never are.
fn Member.ticket<T: Owned>(self, store: Store<T>) -> Ticket? {
  ticket = try store.ticket_in(@slot)
  if ticket.arrival == @arrival { ticket } else { none }
}

// The claims are written in these terms.

// Whether each tag's group has all of its events, and no others.
pub fn Groups.is_sound<T: Owned>(self, store: Store<T>) -> Bool {
  var tagged = 0
  for tag, group in @by_tag {
    slots = @tickets(store, tag).map(ticket => ticket.slot)
    if group.size == 0 or slots.size != group.size or Set.of(slots).size != slots.size {
      return false
    }

    if slots.any(slot => store.get(slot)?.tag != tag) { return false }
    tagged += group.size
  }

  for slot in 0..store.end() { tagged -= Int(store.get(slot)?.tag is not none) }
  tagged == 0
}
