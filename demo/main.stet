// A morning at a small station. Times are minutes after midnight, and each train's events share its
// number as their tag.
import calendar_queue { CalendarQueue, Phase, Stalled }

type Happening =
  | arrive(train: Int)
  | depart(train: Int)
  | change_trains(from: Int)
  | fault(train: Int, minutes: Int)
  | withdraw(train: Int)
  | give_way(train: Int, to: Int)

// Within one minute, trains arrive, then passengers cross the platform, and then trains depart.
table phase_of(happening: Happening) -> Phase {
  :change_trains(_) => 1
  :depart(_)        => 2
  else              => 0
}

type Timetable = CalendarQueue<Happening>

fn plan(edit timetable: Timetable, time: Int, happening: Happening, train: Int? = none) {
  timetable.schedule(time, happening, phase_of(happening), tag: train)
}

fn morning() -> Timetable {
  var timetable = Timetable.new(start: 480, round_limit: 4)
  plan(edit timetable, 490, :depart(1), train: 1)
  plan(edit timetable, 490, :arrive(2), train: 2)
  plan(edit timetable, 500, :arrive(3), train: 3)
  plan(edit timetable, 502, :depart(3), train: 3)
  plan(edit timetable, 540, :depart(4), train: 4)
  plan(edit timetable, 495, :fault(3, 25))
  plan(edit timetable, 505, :withdraw(4))
  plan(edit timetable, 510, :give_way(5, 6), train: 5)
  timetable
}

// Schedules whatever follows from a happening, and returns a line about it.
fn react(edit timetable: Timetable, happening: Happening) -> Text {
  now = timetable.now()
  match happening {
    :arrive(train) => {
      plan(edit timetable, now, :change_trains(train))
      "train {train} arrives"
    }
    :depart(train) => "train {train} departs"
    :change_trains(from) => "passengers change from train {from}"
    :fault(train, minutes) => {
      timetable.shift(train, minutes)
      "train {train} will be {minutes} minutes late"
    }
    :withdraw(train) => {
      timetable.cancel(train)
      "train {train} is withdrawn"
    }
    // This is the model's bug: each train waits for the other, and no time passes.
    :give_way(train, to) => {
      plan(edit timetable, now, :give_way(to, train), train: to)
      "train {train} gives way to train {to}"
    }
  }
}

fn main() {
  var timetable = morning()
  while not timetable.is_empty() {
    next = timetable.pop() catch stall {
      report(stall)
      timetable.cancel_instant()
      continue
    }

    event = next else break
    line = react(edit timetable, event.value)
    Console.print("{clock(event.time)} round {event.round}  {line}")
  }

  Console.print("{timetable.stats()}")
}

fn report(stall: Stalled<Happening>) {
  Console.print("{clock(stall.time)} stopped  {stall}")
  for event in stall.circulating { Console.print("               {event.value}") }
}

fn clock(time: Int) -> Text { "{(time / 60).zero_pad(2)}:{(time % 60).zero_pad(2)}" }
