// How the store links its slots into lists. Each call names the list, but only for the proofs.

part of store

pub fn Store.next(self, slot: Slot) -> Slot {
  proved require slot < @end()
  claim if @place(slot).is_list() { result == @chains.next(slot) and @chains.is_linked(slot) }

  @slots[slot].link.next()
}

// Like `next`, for a slot that may no longer be in a list, or even exist.
pub fn Store.guess_next(self, slot: Slot) -> Slot { @slots.get(slot)?.link.next() else no_slot }

// Puts a loose slot at the head of a list.
pub inline fn Store.push(edit self, slot: Slot, edit head: Slot, list: Place) {
  proved require @place(slot) == :loose and is_rings(list) and head == @chains.head(list)
  claim head == slot and identical(@chains, (old @chains).pushed(slot, list))

  @slots[slot].link.set_next(replace(edit head, slot))
  @chains = proof_only(@chains.pushed(slot, list))
}

// Takes the slot at the head of a list, which is then loose.
pub inline fn Store.pop(edit self, edit head: Slot, list: Place) -> Slot {
  proved require is_rings(list) and head == @chains.head(list) and head != no_slot
  claim result == old head and head == @chains.head(list)
  claim identical(@chains, (old @chains).popped(list))

  @chains = proof_only(@chains.popped(list))
  replace(edit head, @slots[head].link.next())
}

// Puts a loose slot in a list, between two neighbors.
pub inline fn Store.link_between(edit self, previous: Slot, slot: Slot, next: Slot) {
  proved require @place(slot) == :loose and is_rings(@place(previous))
  proved require next == @chains.next(previous)
  claim identical(@chains, (old @chains).inserted(slot, previous))

  @slots[slot].link.set_next(next)
  @slots[previous].link.set_next(slot)
  @chains = proof_only(@chains.inserted(slot, previous))
}

// Takes a slot out of a list, given the one in front of it.
pub inline fn Store.unlink(edit self, previous: Slot, slot: Slot) {
  proved require is_rings(@place(previous)) and slot == @chains.next(previous) and slot != no_slot
  claim identical(@chains, (old @chains).unlinked(previous))

  next = @slots[slot].link.next()
  @slots[previous].link.set_next(next)
  @chains = proof_only(@chains.unlinked(previous))
}

// Tells the proofs that a slot has gone from one place that isn't a list to another.
pub inline fn Store.note_place(edit self, slot: Slot, place: Place) {
  proved require @place(slot).is_in_use() and not @place(slot).is_list()
  proved require place.is_in_use() and not place.is_list()
  claim identical(@chains, (old @chains).moved(slot, place))

  @chains = proof_only(@chains.moved(slot, place))
}

// Tells the proofs that all of a place's slots have been handed on.
pub inline fn Store.note_handover(edit self, from: Place, to: Place) {
  proved require from.is_in_use() and to.is_in_use() and from.is_list() == to.is_list()
  proved require from != to and @chains.head(to) == no_slot
  claim identical(@chains, (old @chains).renamed(from, to))

  @chains = proof_only(@chains.renamed(from, to))
}
