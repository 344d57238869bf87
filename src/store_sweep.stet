// How the store frees stale slots, and fits the number of homes to the number of tags.

part of store

// Whether there are so many tags that the next sweep would give them more homes. The margin reaches
// past the next power of two, or a sweep could choose the same number again.
pub fn Store.is_short_of_homes(self) -> Bool { @tag_count() > @home_count + @home_count / 8 + 2 }

// Releases every slot that has no event, and may move the others, of which there are `in_use`. The
// ring has to make all of its lists again afterward.
pub fn Store.sweep(edit self, in_use: Size) {
  home_count = home_count_for(@tag_count())
  is_sparse = home_count < @home_count / 4 or @end() - @home_count > 4 * in_use + 64
  if is_sparse or @is_short_of_homes() { @rearrange(home_count) }

  @vacant = no_slot
  for slot in reverse 1..@slots.size {
    if @slots[slot].event is none { @release(slot) }
  }
}

// A tag that has both a home and a group counts twice, which is near enough.
fn Store.tag_count(self) -> Size { @homes_taken + @groups.count() }

// Changes the number of homes, and gives up the ordinary slots that are empty. It works in place,
// since a second list of slots would double the peak of memory.
fn Store.rearrange(edit self, home_count: Size) {
  for home in 1..=@home_count { @slots[home].link = blank_link }
  @crowds.stop_watching()
  @groups = Groups()
  (@home_count, @homes_taken, @sole_tags) = (home_count, 0, SoleTags(home_count))
  while @end() <= home_count { @slots.push(Cell { event: none, link: blank_link }) }

  for slot in 1..@end() {
    while @get(slot)?.tag is some(tag) and not @is_at_home(@home_of(tag)) {
      @slots.swap(slot, @home_of(tag))
    }
  }

  @pack_ordinary_slots()
  for home in 1..=home_count {
    if @get(home)?.tag is some(tag) and @home_of(tag) == home {
      @homes_taken += 1
      @mark_sole(home, tag)
    } else if @get(home) is not none {
      @slots.push(replace(edit @slots[home], Cell { event: none, link: blank_link }))
    }
  }

  for slot in home_count + 1..@end() {
    if @ticket_in(slot) is some(ticket) and @get(slot)?.tag is some(tag) {
      @join_group(tag, Member { slot, arrival: ticket.arrival })
    }
  }
}

fn Store.is_at_home(self, slot: Slot) -> Bool {
  @get(slot)?.tag is some(tag) and @home_of(tag) == slot
}

fn Store.pack_ordinary_slots(edit self) {
  old_end = @end()
  var end = @home_count + 1
  for slot in end..old_end {
    if @get(slot) is not none {
      @slots.swap(slot, end)
      end += 1
    }
  }

  @slots.truncate(end)
  if end < old_end / 4 { @slots.shrink_to_fit() }
}

// Returns the last prime before a power of two, with at least this many tags below that power.
fn home_count_for(tags: Size) -> Size {
  var count = (1 << max(tags, 4).bit_width()) - 1
  while (count.isqrt() - 1).any_below(i => count % (i + 2) == 0) { count -= 2 }
  count
}
