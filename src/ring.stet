// A priority queue of tickets, filed in a ring of buckets like days on a calendar.
//
// A bucket is unsorted, and holds its day of every future year. When a day comes up, its tickets
// move to the agenda, which puts them in order. The layout affects only the speed.
import ./agenda { Agenda }
import ./layouts { Layout }
import ./tickets { Ticket }

pub type Ring {
  pub readonly layout: Layout,
  pub readonly size: Size,
  today: Int,
  agenda: Agenda,  // The tickets up to the end of today. It's only empty if the whole ring is.
  buckets: List<List<Ticket>>,  // The tickets after today.
}

pub fn Ring.new(layout: Layout) -> Ring {
  Ring { layout, size: 0, today: 0, agenda: Agenda([]), buckets: empty_buckets(layout) }
}

pub fn Ring.first(self) -> Ticket? { @agenda.first() }

pub fn Ring.add(edit self, ticket: Ticket) {
  day = @layout.day_of(ticket.time)
  if @size == 0 { @today = day }
  if day <= @today { @agenda.add(ticket) } else { @file(ticket) }
  @size += 1
}

pub fn Ring.remove_first(edit self) {
  require @size > 0

  @agenda.remove_first()
  @size -= 1
  if @agenda.is_empty() and @size > 0 { @open_next_busy_day() }
}

fn Ring.file(edit self, ticket: Ticket) {
  @buckets[@layout.bucket_of(@layout.day_of(ticket.time))].push(ticket)
}

fn Ring.open_next_busy_day(edit self) {
  for _ in 0..@buckets.size {
    @open(@today + 1)
    if not @agenda.is_empty() { return }
  }

  // A whole year was empty, and there may be billions more like it.
  @open(@layout.day_of(@earliest_time()))
}

// Moves a day's tickets to the agenda, which must be empty. No ticket may be for an earlier day.
fn Ring.open(edit self, day: Int) {
  @today = day
  edit bucket = @buckets[@layout.bucket_of(day)]
  if not bucket.any(ticket => @layout.day_of(ticket.time) == day) { return }

  // The bucket's memory goes with the tickets. If buckets kept theirs, a crowd that moved from one
  // to the next would leave every one of them large.
  var due = bucket.take()
  bucket = due.filter(ticket => @layout.day_of(ticket.time) != day)
  due.retain(ticket => @layout.day_of(ticket.time) == day)
  @agenda = Agenda(due)
}

fn Ring.earliest_time(self) -> Int {
  if @agenda.first() is some(first) { return first.time }

  var earliest = Int.max_value()
  for bucket in @buckets {
    for ticket in bucket { earliest = min(earliest, ticket.time) }
  }

  earliest
}

fn empty_buckets(layout: Layout) -> List<List<Ticket>> {
  List.filled(layout.bucket_count(), List<Ticket>())
}
