// The agent that the generated tests share. Each test has a `Step` of its own, which lists just
// what that test draws, and carries a step out by these methods.
import ./app { App, Choice }
import ./plan { Group, Plan }
import ./prompt { Field }
import ./schedule { FlightId }

pub data Agent { app: App, now: Moment }

// Here and below, a u8 chooses among what there is.
pub fn Agent.flight(self, which: u8) -> FlightId {
  FlightId.at(@app.plan.schedule.flights, which % @app.plan.schedule.flights.size)
}

fn Agent.select(edit self, row: u8) { @app.selected = row % max(@app.rows.size, 1) }

pub fn Agent.pick(edit self, row: u8, choice: Choice) {
  @select(row)
  @app.pick(choice, @now)
}

pub fn Agent.defer(edit self, row: u8) {
  @select(row)
  @app.defer(@now)
}

pub fn Agent.split(edit self, row: u8) {
  @select(row)
  @app.begin_split()
  @app.confirm_split(@now)
}

pub fn Agent.join(edit self, row: u8) {
  @select(row)
  @app.join(@now)
}

pub fn Agent.undo(edit self) { @app.undo_pick(@now) }
pub fn Agent.cancel(edit self, id: FlightId) { @app.cancel(id, @now) }
pub fn Agent.reinstate(edit self, id: FlightId) { @app.reinstate(id, @now) }

// Goes as far as the preview, unless the update is refused.
pub fn Agent.type_update(edit self, id: FlightId, field: Field, text: Str) {
  @app.begin_update(id, field)
  @app.set_prompt_text(text)
  @app.preview_update(@now)
}

// This is how long the app refuses an offer or a preview that the clock has changed.
const time_to_read = 3s

// She spends the end of this time reading, so her next key is refused only if a flight closes then.
pub fn Agent.wait(edit self, time: Duration) {
  @app.tick(max(@now, @now + time - time_to_read))
  @now += time
  @app.tick(@now)
}

// She reads once this time is up, so the clock ends a little past it.
pub fn Agent.wait_then_read(edit self, time: Duration) {
  @now += time
  @app.tick(@now)
  @now += time_to_read
}

pub fn numbers(plan: Plan, group: Group) -> List<Text> {
  group.legs.map(leg => copy plan.schedule.flights[leg].number)
}

// What's been done with one bag. Flights go by their numbers.
pub data Bag {
  route: List<Text>,
  picked_at: List<Moment>,
  companions: List<Text>,
  is_deferred: Bool,
}

// Returns each bag by its tag.
pub fn bags_of(plan: Plan) -> Map<Text, Bag> {
  var bags = Map<Text, Bag>()
  for group in plan.groups {
    bag = Bag {
      route: numbers(plan, group),
      picked_at: group.picked_at,
      companions: group.tags.sorted(),
      is_deferred: group.is_deferred,
    }

    for tag in group.tags { bags[tag] = bag }
  }

  bags
}
