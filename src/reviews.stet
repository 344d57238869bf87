// What the ring keeps from one review of its layout to the next. A period runs from one review or
// rebuild to the next, and `departed` is always the number of events that have ever left the ring.
import ./layouts { Exponent }
import ./overflow { counted }
import ./tuning

pub type Reviews {
  patience: Int = 0,  // How many more visits to slots may be wasted in this period.
  start_time: Int,    // The first event's time when it began.
  pub readonly departed_at_start: Int = 0,
  // The first event's time when the ring was last rebuilt.
  pub readonly built_for_time: Int = Int.min_value(),
  departed_when_paid: Int = 0,  // The last turn back is paid for once this many have departed.
}
  claim @departed_at_start >= 0

pub fn Reviews.new(start_time: Int) -> Reviews { Reviews { start_time } }

pub inline fn Reviews.waste(edit self, visits: Size) { @patience = counted(@patience, -visits) }

pub inline fn Reviews.is_due(self) -> Bool { @patience < 0 }

// An empty ring has no first time, and keeps the last one.
pub fn Reviews.start_period(edit self, patience: Int, first_time: Int?, departed: Int) {
  proved require departed >= 0

  (@patience, @start_time, @departed_at_start) = (patience, first_time else @start_time, departed)
}

// The width that suits the rate at which events have left in this period, if there were enough.
pub fn Reviews.pace(self, first_time: Int, departed: Int) -> Exponent? {
  proved require departed >= 0

  tuning.width_for_pace(departed - @departed_at_start, @start_time, first_time)
}

// Turning back from a backlog only helps until the events in front of it run out, which may be at
// once. The ring then has to find the backlog and sort it again. So each turn has to be paid for
// before the next, and meanwhile the agenda keeps those events in order.
pub fn Reviews.may_turn_back(self, departed: Int) -> Bool { departed >= @departed_when_paid }

// The price is a number of departures.
pub fn Reviews.charge_for_turn(edit self, price: Int, departed: Int) {
  @departed_when_paid = counted(departed, price)
}

// A backlog that has gone leaves no more to pay than a turn could cost with the events that remain.
pub fn Reviews.note_rebuild(edit self, first_time: Int, highest_price: Int, departed: Int) {
  @built_for_time = first_time
  @departed_when_paid = min(@departed_when_paid, counted(departed, highest_price))
}
