// Knows which slots a tag's events are in, apart from the one that's in its home.
import ./events { Tag }
import ./links { Slot }
import ./spare_room { is_too_much_room }

// The spare room that a list may always keep. It's small, since every tag may have a list.
const room_allowance = 16

pub type HomeCount = Slot where it >= 1

// The homes are the slots from 1 to their count.
pub fn home_for(tag: Tag, home_count: HomeCount) -> Slot {
  claim 1 <= result <= home_count
  claim if 0 <= tag < home_count { result == tag + 1 }

  1 + Slot(u64.wrap(tag) % u64(home_count))
}

pub data Member { slot: Slot, arrival: Int }

// Finding one member in a large group would be slow. So those that have left stay in the list until
// they outnumber the rest.
type Group {
  size: Size = 0,
  members: List<Member> = [],
  room: Size = 0,  // The longest that the list has been pruned from, since it was last shrunk.
}

pub type Groups {
  by_tag: Map<Tag, Group>,
  counted: ProofOnly<List<(Tag, Slot)>>,  // The slots that make up each group's size.
}
  // A tag is only here while it has members.
  claim every tag: Tag {
    size = @counted.count(each => each.0 == tag)
    if @by_tag.get(tag) is some(group) { size >= 1 and size == group.size } else { size == 0 }
  }

pub fn Groups.new() -> Groups {
  claim every tag: Tag { not result.has(tag) }
  claim every home_count: HomeCount {
    every home: Slot { result.count_at(home, home_count) == 0 }
  }

  Groups { by_tag: Map(), counted: proof_only([]) }
}

pub fn Groups.count(self) -> Size { @by_tag.size }

// Returns a tag's members, and perhaps some that have left.
pub fn Groups.members(self, tag: Tag) -> [Member] {
  claim every member: Member { result.has(member) == @lists(tag, member) }
  claim @has(tag) or result.is_empty()

  if @by_tag.get(tag) is some(group) { group.members } else { [] }
}

// Returns whether that made a new group.
pub fn Groups.join(edit self, tag: Tag, member: Member) -> Bool {
  claim result == not (old self).has(tag)
  claim @has(tag) and @has_changed_only(tag, old self)
  claim every each: Member {
    @lists(tag, each) == (each == member or (old self).lists(tag, each))
  }

  claim every slot: Slot {
    @counts(tag, slot) == (slot == member.slot or (old self).counts(tag, slot))
  }

  @counted = proof_only(@counted + [(tag, member.slot)])
  edit group = @by_tag.get_or_insert(tag, Group {})
  group.members.push(member)
  group.size += 1
  group.size == 1
}

// Notes that the event in a slot has left its group, and returns whether it was the last.
pub fn Groups.leave(edit self, tag: Tag, slot: Slot, remains: fn(Member) -> Bool) -> Bool {
  proved require @counts(tag, slot)
  claim result == not @has(tag)
  claim @has_changed_only(tag, old self)
  claim every member: Member {
    if not result and (old self).lists(tag, member) and remains(member) { @lists(tag, member) }
  }

  claim every other: Slot {
    if other != slot and (old self).counts(tag, other) { @counts(tag, other) }
  }

  if @by_tag[tag].size == 1 { return @disband(tag) }

  @counted = proof_only(@counted.without(@counted.find((tag, slot)) else 0))
  edit group = @by_tag[tag]
  group.size -= 1
  if group.members.size > 2 * group.size + 8 { group.prune(remains) }
  false
}

pub fn Groups.replace(edit self, tag: Tag, take members: List<Member>) {
  proved require not members.is_empty()
  claim @has(tag) and @has_changed_only(tag, old self)
  claim every member in members { @lists(tag, member) and @counts(tag, member.slot) }

  spec others = @counted.filter(each => each.0 != tag)
  @counted = proof_only(others + members.map(member => (tag, member.slot)))
  @by_tag[tag] = Group { size: members.size, members }
}

// Returns whether the tag had a group.
pub fn Groups.disband(edit self, tag: Tag) -> Bool {
  claim result == (old self).has(tag)
  claim not @has(tag) and @has_changed_only(tag, old self)

  @counted = proof_only(@counted.filter(each => each.0 != tag))
  @by_tag.swap_remove(tag) is not none
}

// Drops the members that have left, and gives back their room if the group is now much smaller.
fn Group.prune(edit self, remains: fn(Member) -> Bool) {
  @room = max(@room, @members.size)
  @members.retain(remains)

  // The list needs twice the group's size, since it gets that long before it's pruned again.
  if is_too_much_room(@room, 2 * @size, room_allowance) {
    @members.shrink_to_fit()
    @room = @members.size
  }
}

// The claims are written in these terms.

pub spec fn Groups.has(self, tag: Tag) -> Bool {
  opaque

  @by_tag.has(tag)
}

pub spec fn Groups.lists(self, tag: Tag, member: Member) -> Bool {
  opaque

  claim if result { @has(tag) }

  @by_tag.get(tag) is some(group) and group.members.has(member)
}

// A group isn't disbanded until every slot that it counts has left.
pub spec fn Groups.counts(self, tag: Tag, slot: Slot) -> Bool {
  opaque

  claim if result { @has(tag) }

  @counted.has((tag, slot))
}

// The number of groups whose tags have this home.
pub spec fn Groups.count_at(self, home: Slot, home_count: HomeCount) -> Int {
  opaque

  claim result >= 0
  claim every tag: Tag {
    if @has(tag) and home_for(tag, home_count) == home { result >= 1 }
  }

  @by_tag.keys().count(tag => home_for(tag, home_count) == home)
}

pub spec fn Groups.has_changed_only(self, tag: Tag, before: Groups) -> Bool {
  gained = Int(@has(tag)) - Int(before.has(tag))
  (every other: Tag { other == tag or @has(other) == before.has(other) })
    and (every other: Tag {
      every member: Member {
        other == tag or @lists(other, member) == before.lists(other, member)
      }
    })
    and (every other: Tag {
      every slot: Slot {
        other == tag or @counts(other, slot) == before.counts(other, slot)
      }
    })
    and every home_count: HomeCount {
      every home: Slot {
        @count_at(home, home_count)
          == before.count_at(home, home_count)
            + if home_for(tag, home_count) == home { gained } else { 0 }
      }
    }
}
