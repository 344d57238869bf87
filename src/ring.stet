// A priority queue of tickets, filed in a ring of buckets like days on a calendar.
//
// A bucket is unsorted, and holds its day of every future year. When a day comes up, its tickets
// move to the agenda, which puts them in order. The layout affects only the speed.
import ./agenda { Agenda }
import ./layouts { Layout }
import ./tickets { Ticket, is_before }
import ./tuning { Spacing }

pub type Ring {
  pub readonly layout: Layout,
  pub readonly size: Size,
  today: Int,
  agenda: Agenda,  // The tickets up to the end of today. It's only empty if the whole ring is.
  buckets: List<List<Ticket>>,  // The tickets after today.
  effort: Int = 0,  // The buckets and tickets that were visited since the layout was last reviewed.
  pub readonly resizes: Int = 0,
  pub readonly retunes: Int = 0,
}

pub fn Ring.new(layout: Layout = tuning.smallest_layout) -> Ring {
  claim result.is_valid()
  claim every ticket: Ticket { not result.holds(ticket) }

  Ring { layout, size: 0, today: 0, agenda: Agenda([]), buckets: empty_buckets(layout) }
}

pub fn Ring.first(self) -> Ticket? {
  claim if result is some(first) { @holds(first) }
  claim if @is_valid() { (result is none) == (@size == 0) }
  claim every other: Ticket {
    if @is_valid() and @holds(other) { result is some(first) and not is_before(other, first) }
  }

  @agenda.first()
}

// Guesses which ticket will be first after `count` more have left, so that it can be prefetched.
pub fn Ring.upcoming(self, count: Size) -> Ticket? { @agenda.upcoming(count) }

// Returns the tickets that share the earliest time, in order. One day holds them all.
pub fn Ring.first_instant(self) -> List<Ticket> {
  proved require @is_valid()
  claim every ticket: Ticket {
    result.has(ticket) == (@holds(ticket) and @first()?.time == ticket.time)
  }

  first = @first() else return []
  var instant = @agenda.tickets().filter(ticket => ticket.time == first.time)
  instant.sort_with(is_before)
  instant
}

// Counts each bucket's matching tickets, including those that have moved on to the agenda.
pub fn Ring.count_by_bucket(self, matches: fn(Ticket) -> Bool) -> List<Int> {
  var counts: List<Int> = @buckets.map(bucket => bucket.count(matches))
  for ticket in @agenda.tickets() {
    if matches(ticket) { counts[@layout.bucket_for(ticket.time)] += 1 }
  }

  counts
}

pub fn Ring.add(edit self, ticket: Ticket) {
  proved require @is_valid()
  claim @is_valid()
  claim every other: Ticket {
    @holds(other) == (other == ticket or (old self).holds(other))
  }

  day = @layout.day_of(ticket.time)
  if @size == 0 { @today = day }
  if day <= @today { @agenda.add(ticket) } else { @file(ticket) }
  @size += 1
  if not tuning.has_room(@layout, @size) { @rebuild() }
}

pub fn Ring.remove_first(edit self) {
  require @size > 0
  proved require @is_valid()
  claim @is_valid() and @size == old @size - 1
  claim every other: Ticket {
    if @holds(other) { (old self).holds(other) }
  }

  claim every other: Ticket {
    if (old self).holds(other) { @holds(other) or (old self).first() == other }
  }

  @agenda.remove_first()
  @size -= 1
  @effort += 1
  if @agenda.is_empty() and @size > 0 { @open_next_busy_day() }
  if tuning.is_sparse(@layout, @size) { @rebuild() } else if @is_review_due() { @review() }
}

// Removes the tickets for which `keep` returns false.
pub fn Ring.retain(edit self, keep: fn(Ticket) -> Bool) {
  proved require @is_valid()
  claim @is_valid()
  claim every ticket: Ticket {
    @holds(ticket) == ((old self).holds(ticket) and keep(ticket))
  }

  @agenda = Agenda(@agenda.tickets().filter(keep))
  for edit bucket in @buckets { bucket.retain(keep) }
  @size = @agenda.size() + @buckets.sum(bucket => bucket.size)
  @rebuild()
}

fn Ring.file(edit self, ticket: Ticket) { @buckets[@layout.bucket_for(ticket.time)].push(ticket) }

fn Ring.file_all(edit self, tickets: [Ticket]) {
  proved require @is_filed()
  claim @is_filed() and @filed_count() == (old self).filed_count() + tickets.size
  claim every ticket: Ticket {
    @has_filed(ticket) == ((old self).has_filed(ticket) or tickets.has(ticket))
  }

  for ticket in tickets { @file(ticket) }
}

fn Ring.open_next_busy_day(edit self) {
  proved require @is_counted() and @is_split() and @agenda.is_empty()
  claim @is_valid() and @has_tickets_of(old self)

  for _ in 0..@buckets.size {
    @open(@today + 1)
    if not @agenda.is_empty() { return }
  }

  // A whole year was empty, and there may be billions more like it.
  @rebuild()
}

// Moves a day's tickets to the agenda, which must be empty. No ticket may be for an earlier day.
fn Ring.open(edit self, day: Int) {
  proved require @is_counted() and @agenda.is_empty()
  proved require every ticket: Ticket {
    if @holds(ticket) { @layout.day_of(ticket.time) >= day }
  }

  claim @is_counted() and @is_split() and @has_tickets_of(old self)
  claim @today == day and @layout == old @layout

  @today = day
  edit bucket = @buckets[@layout.bucket_of(day)]
  @effort += 1 + bucket.size
  if not bucket.any(ticket => @layout.day_of(ticket.time) == day) { return }

  // The bucket's memory goes with the tickets. If buckets kept theirs, a crowd that moved from one
  // to the next would leave every one of them large.
  var due = bucket.take()
  spec all = due
  bucket = due.filter(ticket => @layout.day_of(ticket.time) != day)
  due.retain(ticket => @layout.day_of(ticket.time) == day)

  // Without this lemma the search is long, and fails in a project that has added the package.
  proof day_splits_bucket(all, @layout, day)
  @agenda = Agenda(due)
}

// A review visits every ticket, so it waits until several times that much work has been done. Days
// that are too short waste visits, which brings it sooner.
fn Ring.is_review_due(self) -> Bool { @size > 0 and @effort > 4 * (@size + @buckets.size) + 256 }

// Rebuilds the ring if the spacing of its tickets has changed.
fn Ring.review(edit self) {
  proved require @is_valid()
  claim @is_valid() and @has_tickets_of(old self)

  @effort = 0
  earliest = @earliest_time()

  // If today jumped ahead to a distant ticket, all that were added since are in the agenda.
  has_run_ahead = @layout.day_of(earliest) < @today and @agenda.size() > @size / 4
  if has_run_ahead or not tuning.is_close(@layout, @best_layout(earliest)) { @rebuild() }
}

// Refiles every ticket under the layout that now suits them best.
fn Ring.rebuild(edit self) {
  proved require @is_counted() and @is_split()
  claim @is_valid() and @has_tickets_of(old self)

  earliest = @earliest_time()
  layout = @best_layout(earliest)
  if layout.count_bits != @layout.count_bits { @resizes += 1 }
  if layout.width_bits != @layout.width_bits { @retunes += 1 }

  @layout = layout
  old_agenda = replace(edit @agenda, Agenda([]))
  old_buckets = replace(edit @buckets, empty_buckets(layout))
  spec before = old_buckets
  @file_all(old_agenda.tickets())
  for index, bucket in take old_buckets {
    invariant @filed_count() == old_agenda.size() + before[..index].sum(each => each.size)
    invariant every ticket: Ticket {
      @has_filed(ticket)
        == (old_agenda.holds(ticket)
          or ((old self).has_filed(ticket) and (old @layout).bucket_for(ticket.time) < index))
    }

    @file_all(bucket)
  }

  @open(layout.day_of(earliest))
  @effort = 0
}

fn Ring.best_layout(self, earliest: Int) -> Layout {
  var spacing = Spacing(earliest)
  spacing.add(@agenda.tickets())
  for bucket in @buckets { spacing.add(bucket) }
  spacing.best_layout()
}

fn Ring.earliest_time(self) -> Int {
  proved require @is_counted() and @is_split()
  claim every ticket: Ticket {
    if @holds(ticket) { result <= ticket.time }
  }

  claim if @size > 0 {
    any ticket: Ticket { @holds(ticket) and ticket.time == result }
  }

  if @agenda.first() is some(first) { return first.time }

  var earliest = Int.max_value()
  for index, bucket in @buckets {
    invariant (earliest == Int.max_value() and @buckets[..index].sum(each => each.size) == 0)
      or any ticket: Ticket { @has_filed(ticket) and ticket.time == earliest }

    if bucket.min_by(ticket => ticket.time) is some(ticket) {
      earliest = min(earliest, ticket.time)
    }
  }

  earliest
}

fn empty_buckets(layout: Layout) -> List<List<Ticket>> {
  List.filled(layout.bucket_count(), List<Ticket>())
}

// The claims above are written in these terms.

pub spec fn Ring.holds(self, ticket: Ticket) -> Bool { @agenda.holds(ticket) or @has_filed(ticket) }

pub spec fn Ring.is_valid(self) -> Bool {
  @is_counted() and @is_split() and (@size == 0 or not @agenda.is_empty())
}

spec fn Ring.has_filed(self, ticket: Ticket) -> Bool {
  @buckets.get(@layout.bucket_for(ticket.time)) is some(bucket) and bucket.has(ticket)
}

spec fn Ring.has_tickets_of(self, other: Ring) -> Bool {
  @size == other.size and every ticket: Ticket { @holds(ticket) == other.holds(ticket) }
}

// Every ticket is counted, and those in the buckets are in the right ones.
spec fn Ring.is_counted(self) -> Bool { @size == @agenda.size() + @filed_count() and @is_filed() }

spec fn Ring.filed_count(self) -> Int { @buckets.sum(bucket => bucket.size) }

spec fn Ring.is_filed(self) -> Bool {
  @buckets.size == @layout.bucket_count() and every index, bucket in @buckets {
    every ticket in bucket { @layout.bucket_for(ticket.time) == index }
  }
}

// The end of today divides the agenda's tickets from the buckets'.
spec fn Ring.is_split(self) -> Bool {
  (every ticket: Ticket {
    if @agenda.holds(ticket) { @layout.day_of(ticket.time) <= @today }
  })
    and every ticket: Ticket {
      if @has_filed(ticket) { @layout.day_of(ticket.time) > @today }
    }
}

proof fn day_splits_bucket(bucket: [Ticket], layout: Layout, day: Int) {
  claim bucket.filter(ticket => layout.day_of(ticket.time) == day).size
      + bucket.filter(ticket => layout.day_of(ticket.time) != day).size
    == bucket.size

  if bucket.size > 0 { day_splits_bucket(bucket[..bucket.size - 1], layout, day) }
}
