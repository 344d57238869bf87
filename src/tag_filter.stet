// Remembers the tags that were added at the latest time, in a few words that stay in the cache. It
// may mistake another tag for one of them, but never misses one.

pub type TagFilter { time: Int = 0, words: [u64; 16] = [0; 16] }

pub fn TagFilter.new() -> TagFilter { TagFilter {} }

// Adds a tag, and forgets those of any other time.
pub fn TagFilter.add(edit self, time: Int, tag: Int) {
  claim @has(time, tag)
  claim every other: Int {
    if (old self).has(time, other) { @has(time, other) }
  }

  if time != @time { self = TagFilter { time } }
  @words[(tag >> 6) & 15] |= u64(1) << (tag & 63)
}

pub fn TagFilter.may_have(self, time: Int, tag: Int) -> Bool {
  claim result == @has(time, tag)

  time == @time and (@words[(tag >> 6) & 15] >> (tag & 63)) & 1 != 0
}

pub spec fn TagFilter.has(self, time: Int, tag: Int) -> Bool {
  opaque

  time == @time and (@words[(tag >> 6) & 15] >> (tag & 63)) & 1 != 0
}
