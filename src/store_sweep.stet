// How the store frees stale slots, and fits the number of homes to the number of tags.

part of store

// Getting more homes takes a visit to every slot. So a large store gets and keeps a share of them,
// even if it has few tags, and only runs short after enough new tags to pay for that.
const max_slots_per_home = 32

// Whether there are so many tags that the next sweep would give them more homes. The margin reaches
// past the next power of two, or a sweep could choose the same number again.
pub fn Store.is_short_of_homes(self) -> Bool { @tag_count() > @home_count + @home_count / 8 + 2 }

// Releases every slot that has no event, and may move the others, of which there are `in_use`. They
// are then all loose, so the ring has to make its lists again.
pub fn Store.sweep(edit self, in_use: Size) {
  proved require @delayed.home == no_slot and @regrouping is none
  claim @is_unfiled() and @stale.is_empty()
  claim @events.size() == old @events.size() and @size() == (old self).size()

  home_count = home_count_for(max(@tag_count(), in_use / max_slots_per_home))

  // The next burst of tags may need the homes again, so they stay unless they outnumber the events.
  has_spare_homes = home_count < @home_count / 4 and in_use < @home_count
  is_sparse = has_spare_homes or @end() - @home_count > 4 * in_use + 64
  if is_sparse or @is_short_of_homes() { @rearrange(home_count) } else { @release_all() }
}

// A tag that has both a home and a group counts twice, which is near enough.
fn Store.tag_count(self) -> Size {
  proof pigeonhole_in_range(@taken_homes.keys(), slot => slot, 0, 1 << 44)
  @homes_taken + @groups.count()
}

fn Store.release_all(edit self) {
  claim @is_unfiled() and @stale.is_empty()

  @vacant = release_empty(edit @slots, @home_count, @events, edit @chains)
  @stale = proof_only(SpecMap())
}

// Changes the number of homes, and gives up the ordinary slots that are empty.
fn Store.rearrange(edit self, home_count: HomeCount) {
  proved require @delayed.home == no_slot and @regrouping is none
  claim @is_unfiled() and @stale.is_empty()
  claim @events.size() == old @events.size() and @size() == (old self).size()

  @crowds.stop_watching()
  spec original = cells.Original {
    slots: @slots,
    events: @events,
    slot_of: @slot_of,
    count: @events.size(),
  }

  var shuffle = Shuffle(@slots.take(), proof_only(original))
  shuffle.rearrange(home_count)
  (@events, @slot_of) = (shuffle.events, shuffle.slot_of)
  (@slots, @home_count) = (shuffle.into_slots(), home_count)

  @groups = regroup(edit @slots, home_count, @events)
  (@sole_tags, @homes_taken, @taken_homes) =
    survey_homes(@slots, home_count, @events, proof_only(@groups))
  @vacant = release_empty(edit @slots, home_count, @events, edit @chains)
  @stale = proof_only(SpecMap())
}

// Makes the groups of the tagged events in ordinary slots, and counts them in their homes.
fn regroup<T: Owned>(
  edit slots: List<Cell<T>>,
  home_count: HomeCount,
  events: ProofOnly<SpecMap<Slot, Event<T>>>,
) -> Groups {
  proved require home_count < slots.size and slots.size <= 1 << 44 and mirrors(events, slots)
  proved require every home: Slot {
    if 1 <= home <= home_count { link_at(slots, home).crowd() is none }
  }

  claim slots.size == old slots.size and mirrors(events, slots)
  claim are_grouped(events, result, home_count, none) and count_groups(slots, result, home_count)
  claim every slot: Slot {
    has_same_notes(link_at(slots, slot), link_at(old slots, slot))
  }

  var groups = Groups()
  for slot in home_count + 1..slots.size {
    invariant every done: Slot {
      if home_count < done < slot and events.get(done) is some(event) {
        is_grouped(event, done, groups, none)
      }
    }

    event = slots[slot].event else continue
    tag = event.tag else continue
    if groups.join(tag, Member { slot, arrival: event.arrival }) {
      slots[home_for(tag, home_count)].link.add_group()
    }
  }

  groups
}

// Returns the tags that are sole, and the number of homes that are taken.
fn survey_homes<T: Owned>(
  slots: [Cell<T>],
  home_count: HomeCount,
  events: ProofOnly<SpecMap<Slot, Event<T>>>,
  groups: ProofOnly<Groups>,
) -> (SoleTags, Int, ProofOnly<SpecSet<Slot>>) {
  proved require home_count < slots.size
  proved require mirrors(events, slots) and count_groups(slots, groups, home_count)
  claim are_sole(result.0, events, groups, home_count) and result.0.covers(home_count)
  claim result.1 == result.2.size() and are_taken(result.2, events, home_count)

  var sole_tags = SoleTags(home_count), taken = 0
  spec var homes = SpecSet<Slot>()
  for home in 1..home_count + 1 {
    event = slots[home].event else continue
    taken += 1
    spec homes = homes.with_key(home)
    if event.tag == home - 1 and slots[home].link.groups() == 0 { sole_tags.mark(home - 1) }
  }

  (sole_tags, taken, proof_only(homes))
}

// Marks the empty homes as free, and returns a list of the other empty slots.
fn release_empty<T: Owned>(
  edit slots: List<Cell<T>>,
  home_count: HomeCount,
  events: ProofOnly<SpecMap<Slot, Event<T>>>,
  edit chains: ProofOnly<Chains>,
) -> Slot {
  proved require home_count < slots.size and slots.size <= 1 << 44 and mirrors(events, slots)
  claim slots.size == old slots.size and mirrors(events, slots)
  claim chains.is_sound() and chains.size() == slots.size and are_linked(slots, chains)
  claim every list: Place {
    chains.head(list) == if list == :vacant { result } else { no_slot }
  }

  claim every slot: Slot { is_swept(slot, slots, old slots, home_count, chains) }

  var vacant: Slot = no_slot
  chains = proof_only(Chains(slots.size))
  for slot in reverse 1..slots.size {
    invariant every list: Place {
      chains.head(list) == if list == :vacant { vacant } else { no_slot }
    }

    invariant every each: Slot {
      if each >= slot {
        is_swept(each, slots, old slots, home_count, chains)
      } else {
        chains.place(each) == :free and link_at(slots, each) == link_at(old slots, each)
      }
    }

    if slots[slot].event is not none {
      chains = proof_only(chains.moved(slot, :loose))
    } else if slot <= home_count {
      slots[slot].link.set_visit(not_stale)
    } else {
      slots[slot].link = link_to(replace(edit vacant, slot))
      chains = proof_only(chains.pushed(slot, :vacant))
    }
  }

  vacant
}

// Returns the last prime before a power of two, with at least this many tags below that power.
fn home_count_for(tags: Size) -> HomeCount {
  var count = (1 << max(slot_number(tags), 4).bit_width()) - 1
  while count > 3 and (count.isqrt() - 1).any_below(i => count % (i + 2) == 0) { count -= 2 }
  count
}

// The claims above are written in these terms.

spec fn has_same_notes(now: links.Link, before: links.Link) -> Bool {
  now.visit() == before.visit() and now.crowd() == before.crowd()
}

spec fn is_swept<T: Owned>(
  slot: Slot,
  slots: [Cell<T>],
  before: [Cell<T>],
  home_count: HomeCount,
  chains: Chains,
) -> Bool {
  (link, was) = (link_at(slots, slot), link_at(before, slot))
  if slot == no_slot or slot >= slots.size { return chains.place(slot) == :free and link == was }
  if slots[slot].event is not none { return chains.place(slot) == :loose and link == was }
  if slot > home_count {
    return chains.place(slot) == :vacant and link.crowd() is none
  }

  chains.place(slot) == :free
    and link.visit() == not_stale
    and link.groups() == was.groups()
    and (was.crowd() is not none or link.crowd() is none)
}
