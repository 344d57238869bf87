// The tickets that are due soonest, kept in order.
//
// Most of them arrive together when a bucket is opened, and are sorted once. Those that come later
// go into a heap, so that even a very crowded day takes only logarithmic time for each ticket.
import ./tickets { Ticket, is_before }

pub type Agenda {
  batch: List<Ticket>,  // This is sorted with the first ticket at the end, where it's cheap to pop.
  latecomers: Heap<Ticket>,
}

pub fn Agenda.new(take batch: List<Ticket>) -> Agenda {
  // Tickets that tie on time are filed in order, and a list that's already sorted sorts fastest.
  batch.reverse()
  batch.sort_with((a, b) => is_before(b, a))
  Agenda { batch, latecomers: Heap() }
}

pub fn Agenda.size(self) -> Int { @batch.size + @latecomers.size }

pub fn Agenda.is_empty(self) -> Bool { @batch.is_empty() and @latecomers.is_empty() }

pub fn Agenda.add(edit self, ticket: Ticket) { @latecomers.push(ticket, is_before) }

pub fn Agenda.first(self) -> Ticket? {
  if @is_latecomer_first() { @latecomers.peek() } else { @batch.last() }
}

// Guesses which ticket will be first after `count` more have left.
pub fn Agenda.upcoming(self, count: Size) -> Ticket? { @batch.get(@batch.size - 1 - count) }

pub fn Agenda.remove_first(edit self) {
  if @is_latecomer_first() { @latecomers.pop(is_before) } else { @batch.pop() }
}

// Returns all the tickets, in no particular order.
pub fn Agenda.tickets(self) -> List<Ticket> { @batch.reversed() + @latecomers.unordered() }

fn Agenda.is_latecomer_first(self) -> Bool {
  latecomer = @latecomers.peek() else return false
  sorted = @batch.last() else return true
  is_before(latecomer, sorted)
}
