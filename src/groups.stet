// Knows which slots a tag's events are in, apart from the one that's in its home.
import ./links { Slot }

pub data Member { slot: Slot, arrival: Int }

// Finding one member in a large group would be slow. So those that have left stay in the list until
// they outnumber the rest.
type Group { size: Size = 0, members: List<Member> = [] }

// A tag is only here while it has members.
pub type Groups { by_tag: Map<Int, Group> }

pub fn Groups.new() -> Groups { Groups { by_tag: Map() } }

pub fn Groups.count(self) -> Size { @by_tag.size }

// Returns a tag's members, and perhaps some that have left.
pub fn Groups.members(self, tag: Int) -> [Member] {
  if @by_tag.get(tag) is some(group) { group.members } else { [] }
}

// Returns whether that made a new group.
pub fn Groups.join(edit self, tag: Int, member: Member) -> Bool {
  edit group = @by_tag.get_or_insert(tag, Group {})
  group.members.push(member)
  group.size += 1
  group.size == 1
}

// Notes that one of a group has left, and returns whether it was the last.
pub fn Groups.leave(edit self, tag: Int, remains: fn(Member) -> Bool) -> Bool {
  edit group = @by_tag[tag]
  group.size -= 1
  if group.size == 0 { return @disband(tag) }
  if group.members.size > 2 * group.size + 8 { group.members.retain(remains) }
  false
}

pub fn Groups.replace(edit self, tag: Int, take members: List<Member>) {
  @by_tag[tag] = Group { size: members.size, members }
}

// Returns whether the tag had a group.
pub fn Groups.disband(edit self, tag: Int) -> Bool { @by_tag.swap_remove(tag) is not none }

// The claims are written in these terms.

// Whether the groups have just these sizes.
pub fn Groups.has_sizes(self, sizes: Map<Int, Int>) -> Bool {
  @by_tag.size == sizes.size and @by_tag.all((tag, group) => sizes.get(tag) == Int(group.size))
}
