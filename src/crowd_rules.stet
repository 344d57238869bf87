// The terms of the claims about crowds.

part of crowds

// A crowd's events, starting with its leader. There are none if its number is spare.
pub spec fn Crowds.line(self, number: Size) -> [Event<T>] { line_at(@lines, number) }

// The number of followers in all.
pub spec fn Crowds.headcount(self) -> Int { @joined - @left }

// The arrival that a new event with this key might follow.
pub spec fn Crowds.latest(self, key: Key) -> Int? { @entries.get(key)?.last_arrival }

// The number of a key's open crowd, if it has one.
pub spec fn Crowds.number_for(self, key: Key) -> Size { @entries.get(key)?.number else 0 }

// Whether these followers, behind the first of a line, stand for the rest of it.
pub spec fn spells<T: Owned>(line: [Event<T>], followers: [Follower<T>]) -> Bool {
  line.size == followers.size + 1 and followers.size > 0 and every i in 0..followers.size {
    line[i + 1].arrival == line[i].arrival + followers[i].gap
      and identical(line[i + 1].value, followers[i].value)
  }
}

pub spec fn followed<T: Owned>(line: [Event<T>], arrival: Int, value: T) -> [Event<T>] {
  if line.is_empty() { [] } else { line + [Event { ..line[0], arrival, value }] }
}

pub spec fn Crowds.is_after_all(self, arrival: Int) -> Bool {
  every number: Size {
    line = @line(number)
    line.is_empty() or line[line.size - 1].arrival < arrival
  }
}

pub spec fn Crowds.is_led_by(self, number: Size, key: Key) -> Bool {
  not @line(number).is_empty() and key_of(@line(number)[0]) == key
}

pub spec fn Crowds.is_place_for(self, at: Size, key: Key) -> Bool { @entries.is_place_for(at, key) }

pub spec fn Crowds.is_open_at(self, at: Size, key: Key) -> Bool {
  at < @entries.list.size and @entries.list[at].key == key and @entries.list[at].is_crowd()
}

// Whether the gap between an entry's last arrival and another fits in a follower.
pub spec fn Crowds.is_near(self, at: Size, arrival: Int) -> Bool {
  at < @entries.list.size and arrival - @entries.list[at].last_arrival <= u16.max_value()
}

pub spec fn Crowds.can_gather_at(self, at: Size, key: Key) -> Bool {
  at < @entries.list.size
    and @entries.list[at].key == key
    and not @entries.list[at].is_crowd()
    and @closed.size - @spare_numbers.size < max_crowds
}

pub spec fn Crowds.has_no_news(self, before: Crowds<T>) -> Bool {
  every key: Key { @latest(key) is none or @latest(key) == before.latest(key) }
}

// Whether the crowds are as they were, though some may have been closed.
pub spec fn Crowds.has_only_forgotten(self, before: Crowds<T>) -> Bool {
  identical(@lines, before.lines) and @headcount() == before.headcount() and @has_no_news(before)
}

// Whether the only news is of this event.
pub spec fn Crowds.has_noted(self, key: Key, arrival: Int, before: Crowds<T>) -> Bool {
  every each: Key {
    @latest(each) is none
      or @latest(each) == if each == key { some(arrival) } else { before.latest(each) }
  }
}

pub spec fn Crowds.has_changed_line(
  self,
  number: Size,
  line: [Event<T>],
  before: Crowds<T>,
) -> Bool {
  every each: Size {
    identical(@line(each), if each == number { line } else { before.line(each) })
  }
}

pub spec fn Crowds.has_joined(self, key: Key, arrival: Int, value: T, before: Crowds<T>) -> Bool {
  number = before.number_for(key)
  line = before.line(number)
  before.is_led_by(number, key)
    and before.latest(key) == line[line.size - 1].arrival
    and @has_changed_line(number, followed(line, arrival, value), before)
    and @has_noted(key, arrival, before)
    and @headcount() == before.headcount() + 1
}

pub spec fn line_at<T: Owned>(lines: [List<Event<T>>], number: Size) -> [Event<T>] {
  if number < lines.size { lines[number] } else { [] }
}

// Whether a crowd's followers are either in its closed list or in the entry for its key.
spec fn is_kept<T: Owned>(
  lines: [List<Event<T>>],
  number: Size,
  closed: [Follower<T>],
  entries: Entries<T>,
) -> Bool {
  line = line_at(lines, number)
  if not closed.is_empty() { return spells(line, closed) }
  line.is_empty()
    or (entries.get(key_of(line[0])) is some(entry) and entry.is_crowd() and entry.number == number)
}

spec fn is_open_line<T: Owned>(
  found: Entry<T>?,
  lines: [List<Event<T>>],
  closed: [List<Follower<T>>],
) -> Bool {
  entry = found else return true
  line = line_at(lines, entry.number)
  not entry.is_crowd()
    or (entry.number < closed.size
      and closed[entry.number].is_empty()
      and spells(line, entry.followers.list)
      and key_of(line[0]) == entry.key
      and line[line.size - 1].arrival == entry.last_arrival)
}

// Whether these are just the numbers that no crowd has, once each.
spec fn are_spare<T: Owned>(numbers: [Size], lines: [List<Event<T>>]) -> Bool {
  (every number in numbers { number < lines.size and line_at(lines, number).is_empty() })
    and (every number in 0..lines.size { not lines[number].is_empty() or numbers.has(number) })
    and every j in 0..numbers.size {
      every i in 0..j { numbers[i] != numbers[j] }
    }
}
