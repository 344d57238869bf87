// A slot's link to the next one in its list, and the store's notes on the slot. They share a word,
// so that a slot with a value of three Ints is one cache line.
//
//   bits 20 to 63   the next slot, which leaves room for more slots than any machine can hold
//   bit 19          whether the slot's event leads a crowd, in which case
//     bits 0 to 18    are the crowd's number, and otherwise, in a home,
//     bits 15 to 18   count the groups whose tags have this home, and
//     bits 0 to 14    say when the ring will come to it, if it's stale
import ./visits { Visit, not_stale }

pub type Slot = Int where 0 <= it < 1 << 44

// This ends a list. The slot of that number exists, but never has an event.
pub const no_slot: Slot = 0

pub type Link { bits: u64 }

const note_bits = 20
const note_mask: u64 = (1 << note_bits) - 1
const crowd_bit: u64 = 1 << 19
const group_unit: u64 = 1 << 15
const group_mask: u64 = crowd_bit - group_unit
const visit_mask: u64 = group_unit - 1

pub const max_crowds = 1 << 19

// A count of groups that has reached this is no longer known, and stays there.
pub const many_groups = 15

pub const blank_link = Link { bits: 0 }

pub fn link_to(next: Slot) -> Link {
  claim result.next() == next and result.is_blank()

  Link { bits: u64(next) << note_bits }
}

pub fn Link.next(self) -> Slot { Slot(@bits >> note_bits) }

pub fn Link.set_next(edit self, next: Slot) {
  claim @next() == next
  claim @crowd() == (old self).crowd()
  claim @groups() == (old self).groups() and @visit() == (old self).visit()

  @bits = (@bits & note_mask) | (u64(next) << note_bits)
}

pub fn Link.crowd(self) -> Size? {
  if @bits & crowd_bit != 0 { Size(@bits % crowd_bit) } else { none }
}

pub fn Link.set_crowd(edit self, crowd: Size?) {
  proved require (crowd else 0) < max_crowds
  claim @crowd() == crowd and @next() == (old self).next()

  @bits &= ~note_mask
  if crowd is some(number) { @bits |= crowd_bit | u64(number) }
}

pub fn Link.groups(self) -> Size {
  claim result <= many_groups

  Size((@bits & group_mask) / group_unit)
}

pub fn Link.add_group(edit self) {
  claim @groups() == min((old self).groups() + 1, many_groups)
  claim @next() == (old self).next() and @visit() == (old self).visit()
  claim if (old self).crowd() is none { @crowd() is none }

  if @bits & group_mask != group_mask { @bits += group_unit }
}

pub fn Link.remove_group(edit self) {
  proved require @groups() > 0
  claim @groups() == (old self).groups() - Int((old self).groups() < many_groups)
  claim @next() == (old self).next() and @visit() == (old self).visit()
  claim if (old self).crowd() is none { @crowd() is none }

  if @bits & group_mask != group_mask { @bits -= group_unit }
}

pub fn Link.visit(self) -> Visit { Visit(@bits & visit_mask) }

pub fn Link.set_visit(edit self, visit: Visit) {
  claim @visit() == visit
  claim @next() == (old self).next() and @groups() == (old self).groups()
  claim if (old self).crowd() is none { @crowd() is none }

  @bits = (@bits & ~visit_mask) | u64(visit)
}

pub spec fn Link.is_blank(self) -> Bool {
  @crowd() is none and @groups() == 0 and @visit() == not_stale
}
