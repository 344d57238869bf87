// A set of a week's minutes, in which the first is found without a search.

pub type Minute = Int where 0 <= it < 64 * 64

pub type BusyMinutes {
  words: [u64; 64] = [0; 64],
  busy_words: u64 = 0,  // Each bit says whether a word has any bits.
}
  claim every word in 0..64 { is_set(@busy_words, word) == (@words[word] != 0) }

pub fn BusyMinutes.new() -> BusyMinutes {
  claim every minute: Minute { not result.has(minute) }

  BusyMinutes {}
}

pub fn BusyMinutes.is_empty(self) -> Bool {
  claim every minute: Minute { not (result and @has(minute)) }

  @busy_words == 0
}

pub inline fn BusyMinutes.first(self) -> Minute {
  proved require not @is_empty()
  claim @has(result)
  claim every minute: Minute { minute >= result or not @has(minute) }

  word = @busy_words.trailing_zeros()
  word * 64 + @words[word].trailing_zeros()
}

pub fn BusyMinutes.add(edit self, minute: Minute) {
  claim every each: Minute { @has(each) == (each == minute or (old self).has(each)) }

  @words[minute / 64] |= u64(1) << (minute % 64)
  @busy_words |= u64(1) << (minute / 64)
}

pub fn BusyMinutes.remove(edit self, minute: Minute) {
  claim every each: Minute { @has(each) == (each != minute and (old self).has(each)) }

  @words[minute / 64] &= ~(u64(1) << (minute % 64))
  if @words[minute / 64] == 0 { @busy_words &= ~(u64(1) << (minute / 64)) }
}

// Whether a minute is now idle is unpredictable, so this avoids a branch on it.
pub inline fn BusyMinutes.remove_first_if(edit self, is_idle: Bool) {
  proved require not @is_empty()
  claim every each: Minute {
    @has(each) == ((old self).has(each) and not (is_idle and each == (old self).first()))
  }

  word = @busy_words.trailing_zeros()
  remaining = without_lowest_if(@words[word], is_idle)
  @words[word] = remaining
  @busy_words = without_lowest_if(@busy_words, remaining == 0)
}

inline fn without_lowest_if(bits: u64, should: Bool) -> u64 {
  proved require bits != 0
  claim every at in 0..64 {
    is_set(result, at) == (is_set(bits, at) and not (should and at == bits.trailing_zeros()))
  }

  bits & (bits - u64(should))
}

pub spec fn BusyMinutes.has(self, minute: Minute) -> Bool {
  opaque

  is_set(@words[minute / 64], minute % 64)
}

spec fn is_set(bits: u64, at: Int) -> Bool { 0 <= at < 64 and (bits >> at) & 1 != 0 }
