// The tickets of this week's crowded minutes, kept in order.
//
// Most of them arrive together when the week is opened, and are sorted once. Those that come later
// go into a heap, so that even a very crowded minute takes only logarithmic time for each ticket.
import ./links { Slot }
import ./tickets { Ticket, is_before }

pub type Agenda {
  batch: List<Ticket>,  // This is sorted with the first ticket at the end, where it's cheap to pop.
  latecomers: Heap<Ticket>,
}
  claim every j in 0..@batch.size {
    every i in 0..j { not is_before(@batch[i], @batch[j]) }
  }
  claim is_heap(@latecomers.items(), is_before)

pub spec fn Agenda.contains(self, ticket: Ticket) -> Bool {
  @batch.has(ticket) or @latecomers.items().has(ticket)
}

// The number of tickets for a slot.
pub spec fn Agenda.count(self, slot: Slot) -> Int {
  opaque

  claim result >= 0
  claim every ticket: Ticket {
    if @contains(ticket) and ticket.slot == slot { result >= 1 }
  }

  claim if @is_empty() { result == 0 }

  count_for(@batch, slot) + count_for(@latecomers.items(), slot)
}

pub spec fn count_for(tickets: [Ticket], slot: Slot) -> Int {
  tickets.count(ticket => ticket.slot == slot)
}

pub fn Agenda.new(take batch: List<Ticket>) -> Agenda {
  claim every ticket: Ticket { result.contains(ticket) == (old batch).has(ticket) }
  claim result.size() == old batch.size
  claim every slot: Slot { result.count(slot) == count_for(old batch, slot) }

  // Tickets that tie on time are filed in order, and a list that's already sorted sorts fastest.
  batch.reverse()
  batch.sort_with((a, b) => is_before(b, a))
  Agenda { batch, latecomers: Heap() }
}

pub fn Agenda.size(self) -> Int { @batch.size + @latecomers.size }

pub fn Agenda.batch_size(self) -> Size { @batch.size }

pub fn Agenda.is_empty(self) -> Bool { @batch.is_empty() and @latecomers.is_empty() }

pub fn Agenda.add(edit self, ticket: Ticket) {
  claim every other: Ticket {
    @contains(other) == (other == ticket or (old self).contains(other))
  }

  claim @size() == (old self).size() + 1
  claim every slot: Slot {
    @count(slot) == (old self).count(slot) + Int(slot == ticket.slot)
  }

  @latecomers.push(ticket, is_before)
}

pub fn Agenda.first(self) -> Ticket? {
  claim (result is none) == @is_empty()
  claim if result is some(first) { @contains(first) }
  claim every other: Ticket {
    if @contains(other) { result is some(first) and not is_before(other, first) }
  }

  if @is_latecomer_first() { @latecomers.peek() } else { @batch.last() }
}

// Guesses which ticket will be first after `count` more have left.
pub fn Agenda.upcoming(self, count: Size) -> Ticket? { @batch.get(@batch.size - 1 - count) }

pub fn Agenda.remove_first(edit self) {
  claim every other: Ticket {
    if @contains(other) { (old self).contains(other) }
  }

  claim every other: Ticket {
    if (old self).contains(other) { @contains(other) or (old self).first() == other }
  }

  claim @size() == max((old self).size() - 1, 0)
  claim every slot: Slot {
    @count(slot) == (old self).count(slot) - Int((old self).first()?.slot == slot)
  }

  if @is_latecomer_first() { @latecomers.pop(is_before) } else { @batch.pop() }
}

// Returns the tickets up to a time, in no particular order. The later ones cost nothing.
pub fn Agenda.tickets_until(self, time: Int) -> List<Ticket> {
  claim every ticket: Ticket {
    result.has(ticket) == (@contains(ticket) and ticket.time <= time)
  }

  var tickets = top_of_heap(@latecomers.unordered(), time)
  tickets.extend(@batch[@batch.partition_point(ticket => ticket.time > time)..])
  tickets
}

fn Agenda.is_latecomer_first(self) -> Bool {
  latecomer = @latecomers.peek() else return false
  sorted = @batch.last() else return true
  is_before(latecomer, sorted)
}

// Returns a heap's tickets up to a time. None is before its parent, so it stops at any that's
// later.
fn top_of_heap(heap: [Ticket], time: Int) -> List<Ticket> {
  proved require is_heap(heap, is_before)
  claim every ticket: Ticket {
    result.has(ticket) == (heap.has(ticket) and ticket.time <= time)
  }

  var tickets = List<Ticket>(), places: List<Int> = [0], done = 0
  while done < places.size {
    // Only the right tickets are taken, and the children of each one are due to be looked at.
    invariant every ticket in tickets { heap.has(ticket) and ticket.time <= time }
    invariant every at in places[..done] {
      if heap.get(at) is some(ticket) and ticket.time <= time {
        tickets.has(ticket) and places.has(2 * at + 1) and places.has(2 * at + 2)
      }
    }

    at = places[done]
    if heap.get(at) is some(ticket) and ticket.time <= time {
      tickets.push(ticket)
      places.extend([2 * at + 1, 2 * at + 2])
    }

    done += 1
  }

  prove every at in 0..heap.size {
    if heap[at].time <= time { places.has(at) }
  } by {
    is_reached_from_top(heap, time, places, at)
  }

  tickets
}

proof fn is_reached_from_top(heap: [Ticket], time: Int, places: [Int], at: Int) {
  require is_heap(heap, is_before), places.has(0), 0 <= at < heap.size
  require every parent in places {
    if heap.get(parent) is some(ticket) and ticket.time <= time {
      places.has(2 * parent + 1) and places.has(2 * parent + 2)
    }
  }

  decreases at
  claim if heap[at].time <= time { places.has(at) }

  if at > 0 { is_reached_from_top(heap, time, places, (at - 1) / 2) }
}
