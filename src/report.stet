// What a start tells the agent, when her edits keep it from putting the plan back as she left it.
import ./departures { Label }
import ./passengers { Passenger }
import ./plan { Refusal }
import ./schedule { AirportId, FlightId, Schedule }
import ./wording

// Each of these is one line of the report. `passenger` is a position among today's passengers.
pub type Change =
  | delay_dropped(flight: Label, DropReason)
  | space_dropped(flight: Label, spare: Size, DropReason)
  | bag_removed(tag: Text)
  | pick_refused(passenger: Size, lost: List<FlightId>, Refusal)
  | off_to_stay_together(passenger: Size, lost: List<FlightId>)
  | left_queue(passenger: Size, route: List<FlightId>)
  | entered_queue(passenger: Size, route: List<FlightId>, place: AirportId)
  | gained_bags(passenger: Size, Gain)

pub table DropReason | clause: Str {
  row_removed        | "it has left flights.csv"
  times_changed      | "its times have changed in flights.csv"
  spare_changed      | "its spare has changed in flights.csv"
  lands_too_soon     | "it would no longer land after it leaves"
}

// Where the bags that a passenger has gained have ended up.
pub type Gain = all_wait_together | apart | all_joined(List<Others>) | some_joined(List<Others>)

// Other bags of hers that some of them have joined.
pub type Others = waiting | booked(List<FlightId>)

pub fn Change.line(self, schedule: Schedule, passengers: [Passenger]) -> Text {
  match self {
    :delay_dropped(flight, reason) => "{flight}'s delay is dropped, since {reason.clause}."
    :space_dropped(flight, spare, reason) => {
      "{flight}'s space for {spare} is dropped, since {reason.clause}."
    }
    :bag_removed(tag) => "{tag} has left bags.csv, so it's on no loading list."
    :pick_refused(at, lost, refusal) => off_line(schedule, passengers[at], lost, refusal.message)
    :off_to_stay_together(at, lost) => {
      off_line(schedule, passengers[at], lost, "A passenger's bags stay together.")
    }
    :left_queue(at, route) => {
      flights = wording.numbers(schedule, route)
      destination = schedule.airports[passengers[at].destination].code
      "{passengers[at].name} has left the queue, since {flights} will end at {destination}."
    }
    :entered_queue(at, route, place) => {
      destination = schedule.airports[passengers[at].destination].code
      reason = "{wording.numbers(schedule, route)} won't end at {destination}"
      "{passengers[at].name} is in the queue at {schedule.airports[place].code}, since {reason}."
    }
    :gained_bags(at, gain) => "{passengers[at].name} has more bags now, and {gain.clause(schedule)}"
  }
}

fn off_line(schedule: Schedule, passenger: Passenger, lost: [FlightId], reason: Str) -> Text {
  "{passenger.name} is off {wording.numbers(schedule, lost)}. {reason}"
}

fn Gain.clause(self, schedule: Schedule) -> Text {
  match self {
    :all_wait_together => "they all wait in the queue together."
    :apart => "they're apart from the others."
    :all_joined(others) => "they've joined {describe(schedule, others)}. They're together."
    :some_joined(others) => {
      "some have joined {describe(schedule, others)}. Those are together, and the rest are apart."
    }
  }
}

fn describe(schedule: Schedule, joined: [Others]) -> Text {
  places = Set.of(joined.map(others => match others {
    :waiting => Text("that wait in the queue")
    :booked(route) => "on {wording.numbers(schedule, route)}"
  }))

  "others {places.keys().join(" or ")}"
}
