// A bit for each tag from 0 to below the number of homes. If it's set, the tag has just one event,
// at home. These bits stay in the cache when the homes don't.

pub type SoleTags { words: List<u64> }

pub fn SoleTags.new(home_count: Size) -> SoleTags {
  claim result.covers(home_count) and every tag: Size { not result.has(tag) }

  SoleTags { words: List.filled(home_count / 64 + 1, u64(0)) }
}

pub inline fn SoleTags.is_marked(self, tag: Size) -> Bool {
  proved require @covers(tag)
  claim result == @has(tag)

  (@words[tag >> 6] >> (tag & 63)) & 1 != 0
}

pub inline fn SoleTags.mark(edit self, tag: Size) {
  proved require @covers(tag)
  claim every other: Size { @has(other) == (other == tag or (old self).has(other)) }

  @words[tag >> 6] |= u64(1) << (tag & 63)
}

pub inline fn SoleTags.unmark(edit self, tag: Size) {
  proved require @covers(tag)
  claim every other: Size { @has(other) == (other != tag and (old self).has(other)) }

  @words[tag >> 6] &= ~(u64(1) << (tag & 63))
}

pub spec fn SoleTags.covers(self, tag: Size) -> Bool { tag / 64 < @words.size }

pub spec fn SoleTags.has(self, tag: Size) -> Bool {
  opaque

  tag >> 6 < @words.size and (@words[tag >> 6] >> (tag & 63)) & 1 != 0
}
