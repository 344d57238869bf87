// Describes, for the proofs, where every slot is. None of this exists when the program runs.
//
// The store keeps one of these beside its links. The ring's proofs then only have to say which
// place a slot is in, and never follow a link.
import ./links { Slot, no_slot }

pub type Place =
  | free         // A home that isn't in use.
  | loose        // In use, but not filed. Between calls, only the first event's slot is.
  | crowded_out  // On its way to the agenda.
  | agenda
  | letter(index: Int, bucket: Int)
  // The rest are linked lists.
  | vacant  // Ordinary slots that aren't in use.
  | minute(Int)
  | bucket(Int)
  | lane(Int)  // What's left of a bucket that's being walked.

pub spec fn Place.is_list(self) -> Bool { self is :vacant | :minute(_) | :bucket(_) | :lane(_) }

pub spec fn Place.is_in_use(self) -> Bool { self is not :free | :vacant }

// In a list, the depth is the number of slots that follow this one.
pub spec data Spot { place: Place, depth: Int = 0, next: Slot = no_slot }

pub spec type Chains { spots: List<Spot>, heads: SpecMap<Place, Slot> }

pub spec fn Chains.new(size: Int) -> Chains {
  opaque

  require size >= 0
  claim result.size() == size and result.is_sound()
  claim every slot: Slot { result.place(slot) == :free }
  claim every place: Place { result.head(place) == no_slot }

  Chains { spots: range_list(0, size).map(_ => Spot { place: :free }), heads: SpecMap() }
}

pub spec fn Chains.size(self) -> Int { @spots.size }

pub spec fn Chains.spot(self, slot: Slot) -> Spot {
  opaque

  claim if slot >= @size() { result.place == :free }

  @spots.get(slot) else Spot { place: :free }
}

pub spec fn Chains.place(self, slot: Slot) -> Place { @spot(slot).place }

pub spec fn Chains.depth(self, slot: Slot) -> Int { @spot(slot).depth }

pub spec fn Chains.next(self, slot: Slot) -> Slot { @spot(slot).next }

pub spec fn Chains.head(self, place: Place) -> Slot {
  opaque

  @heads.get(place) else no_slot
}

// Whether each list runs from its head through all of its slots, once each.
pub spec fn Chains.is_sound(self) -> Bool {
  opaque

  @place(no_slot) == :free and @has_sound_heads() and @has_sound_links() and @has_distinct_depths()
}

pub spec fn Chains.has_sound_heads(self) -> Bool {
  (every place: Place {
    if @head(place) != no_slot { @place(@head(place)) == place and place.is_list() }
  })
    and every slot: Slot {
      head = @head(@place(slot))
      if @place(slot).is_list() { head != no_slot and 0 <= @depth(slot) <= @depth(head) }
    }
}

spec fn Chains.has_sound_links(self) -> Bool {
  every slot: Slot { @is_linked(slot) }
}

pub spec fn Chains.is_linked(self, slot: Slot) -> Bool {
  next = @next(slot)
  if not @place(slot).is_list() { return true }
  if next == no_slot { return @depth(slot) == 0 }
  @place(next) == @place(slot) and @depth(next) == @depth(slot) - 1
}

spec fn Chains.has_distinct_depths(self) -> Bool {
  every a: Slot {
    every b: Slot {
      if @place(a).is_list() and @place(a) == @place(b) and @depth(a) == @depth(b) { a == b }
    }
  }
}

// Adds a free slot at the end.
pub spec fn Chains.grown(self) -> Chains {
  opaque

  claim result.size() == @size() + 1
  claim every slot: Slot { result.spot(slot) == @spot(slot) }
  claim every place: Place { result.head(place) == @head(place) }
  claim if @is_sound() { result.is_sound() }

  Chains { spots: @spots + [Spot { place: :free }], heads: @heads }
}

// Moves a slot between two places that aren't lists.
pub spec fn Chains.moved(self, slot: Slot, place: Place) -> Chains {
  opaque

  require 0 < slot < @size(), not place.is_list(), not @place(slot).is_list()
  claim result.size() == @size()
  claim every other: Slot {
    result.spot(other) == if other == slot { Spot { place } } else { @spot(other) }
  }

  claim every list: Place { result.head(list) == @head(list) }
  claim if @is_sound() { result.is_sound() }

  Chains { spots: @spots.with_item_at(slot, Spot { place }), heads: @heads }
}

// Puts a slot at the head of a list.
pub spec fn Chains.pushed(self, slot: Slot, list: Place) -> Chains {
  opaque

  require 0 < slot < @size(), list.is_list(), not @place(slot).is_list()
  claim result.size() == @size()
  claim every other: Slot {
    result.spot(other) == if other == slot { @spot_before(list) } else { @spot(other) }
  }

  claim every other: Place {
    result.head(other) == if other == list { slot } else { @head(other) }
  }

  claim if @is_sound() { result.is_sound() }

  Chains {
    spots: @spots.with_item_at(slot, @spot_before(list)),
    heads: @heads.with_entry(list, slot),
  }
}

pub spec fn Chains.spot_before(self, list: Place) -> Spot {
  next = @head(list)
  Spot { place: list, depth: if next == no_slot { 0 } else { @depth(next) + 1 }, next }
}

// Makes the head of a list loose.
pub spec fn Chains.popped(self, list: Place) -> Chains {
  opaque
  spec slot = @head(list)

  require @is_sound(), slot != no_slot

  claim result.size() == @size()
  claim every other: Slot {
    result.spot(other) == if other == slot { Spot { place: :loose } } else { @spot(other) }
  }

  claim every other: Place {
    result.head(other) == if other == list { @next(slot) } else { @head(other) }
  }

  claim result.is_sound()

  Chains {
    spots: @spots.with_item_at(@head(list), Spot { place: :loose }),
    heads: @heads.with_entry(list, @next(@head(list))),
  }
}

// Puts a slot in a list, just behind another.
pub spec fn Chains.inserted(self, slot: Slot, previous: Slot) -> Chains {
  opaque

  require 0 < slot < @size(), @place(previous).is_list(), not @place(slot).is_list()
  claim result.size() == @size()
  claim every other: Slot {
    result.spot(other)
      == if other == slot { @spot(previous) } else { @spot(other).ahead(@spot(previous), 1, slot) }
  }

  claim every list: Place { result.head(list) == @head(list) }
  claim if @is_sound() { result.is_sound() }

  spots = @spots.map(spot => spot.ahead(@spot(previous), 1, slot))
  Chains { spots: spots.with_item_at(slot, @spot(previous)), heads: @heads }
}

// Makes the slot that's just behind another loose.
pub spec fn Chains.unlinked(self, previous: Slot) -> Chains {
  opaque
  spec slot = @next(previous)

  require @is_sound(), @place(previous).is_list(), slot != no_slot

  claim result.size() == @size()
  claim every other: Slot {
    result.spot(other)
      == if other == slot {
        Spot { place: :loose }
      } else {
        @spot(other).ahead(@spot(previous), -1, @next(slot))
      }
  }

  claim every list: Place { result.head(list) == @head(list) }
  claim result.is_sound()

  spots = @spots.map(spot => spot.ahead(@spot(previous), -1, @next(@next(previous))))
  Chains { spots: spots.with_item_at(@next(previous), Spot { place: :loose }), heads: @heads }
}

// Where a slot is once `previous` has a new next slot, and this many more behind it.
pub spec fn Spot.ahead(self, previous: Spot, change: Int, next: Slot) -> Spot {
  if @place != previous.place or @depth < previous.depth { return self }
  Spot {
    place: @place,
    depth: @depth + change,
    next: if @depth == previous.depth { next } else { @next },
  }
}

// Hands all of a place's slots to another, which mustn't have a list already.
pub spec fn Chains.renamed(self, from: Place, to: Place) -> Chains {
  opaque

  require from.is_list() == to.is_list(), from.is_in_use(), to.is_in_use(), from != to
  claim result.size() == @size()
  claim every slot: Slot {
    result.spot(slot)
      == if @place(slot) == from { Spot { ..@spot(slot), place: to } } else { @spot(slot) }
  }

  claim every list: Place {
    result.head(list)
      == if list == to { @head(from) } else if list == from { no_slot } else { @head(list) }
  }

  claim if @is_sound() and @head(to) == no_slot { result.is_sound() }

  Chains {
    spots: @spots.map(spot => if spot.place == from { Spot { ..spot, place: to } } else { spot }),
    heads: @heads.with_entry(to, @head(from)).without(from),
  }
}
