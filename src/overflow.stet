// The package's only calls of `panic`. Neither can be reached on a real machine.
import ./links { Slot }

// Adds to a count of events, or of the work that's done on them.
pub inline fn counted(count: Int, more: Int) -> Int {
  claim result == count + more

  count.checked_add(more) else panic("a count of events has passed 2^63")
}

pub inline fn slot_number(number: Size) -> Slot {
  claim result == number

  Slot.of(number) else panic("a queue has more than 2^44 slots")
}
