// The lines of the panel below each list, which describe the selected row, and of a preview.
import extra/tui { Run, Style }
import ./app { App }
import ./plan { Group, Plan }
import ./preview { Loss, Preview, Sooner }
import ./queue { Entry }
import ./routes { Route }
import ./schedule { FlightId }
import ./wording

pub const heading = Style { bold: true }
pub const caution = Style { color: :yellow }
pub const alarm = Style { color: :red, bold: true }

pub fn title(app: App, group: Group) -> Text {
  owner = app.owner(group)
  split = if group.tags.size < owner.tags.size { "{group.tags.size} of " } else { "" }
  destination = app.plan.schedule.airports[group.destination].code
  "{owner.name} · {owner.booking} · {split}{wording.bags(owner.tags.size)} to {destination}"
}

pub fn of_entry(plan: Plan, entry: Entry, now: Moment) -> List<Run> {
  group = plan.groups[entry.group]
  var lines: List<Run> = [tag_line(group)]
  if not group.legs.is_empty() {
    place = plan.schedule.airports[plan.reaches(group)].code
    text = "Already sent to {place} on {wording.numbers(plan.schedule, group.legs)}."
    lines.push(Run { text, style: caution })
  }

  if entry.earliest is some(route) {
    lines.append(offer(plan, group, "1 Earliest", route, now))
  } else {
    lines.push(Run { text: "No route has room for these bags in time.", style: alarm })
  }

  if entry.fewer_transfers is some(route) {
    lines.append(offer(plan, group, "2 Fewer transfers", route, now))
  } else if entry.earliest is some(route) and route.legs.size > 1 {
    lines.push(Run { text: "No route has fewer transfers.", style: Style { dim: true } })
  }

  if entry.if_split is some(part) {
    arrives = wording.full_time(plan.schedule, group.destination, part.route.arrives)
    left = wording.span(part.route.closes - now)
    text = "s Split: {wording.bags(part.bags)} could arrive {arrives}, {left} left to act"
    lines.push(Run { text, style: caution })
  }

  lines
}

pub fn of_booking(plan: Plan, group: Group) -> List<Run> {
  [tag_line(group)] + leg_lines(plan, group.legs)
}

pub fn of_flight(app: App, id: FlightId) -> List<Run> {
  schedule = app.plan.schedule
  flight = schedule.flights[id]
  airport = schedule.airports[flight.from]
  closes = wording.full_time(schedule, flight.from, schedule.closes(id))
  status = if app.plan.canceled.has(id) {
    Run { text: "Canceled.", style: alarm }
  } else {
    Run { text: "{wording.bags(app.plan.load(id))} booked, of space for {flight.spare}." }
  }

  as_listed = wording.as_listed(schedule, id).map(text => Run { text, style: caution })
  [
    Run { text: wording.flight(schedule, id), style: heading },
    Run {
      text: "Closes {closes}, since handling at {airport.code} takes {wording.span(airport.handling)}.",
    },
    status,
  ] + as_listed
}

pub fn of_preview(app: App, preview: Preview) -> List<Text> {
  (before, after) = (app.plan.schedule, preview.after.schedule)
  id = preview.flight_after
  flight = after.flights[id]
  closing = match (
    before.is_open(preview.flight, preview.made_at),
    after.is_open(id, preview.made_at),
  ) {
    (true, false) => "closes"
    (false, true) => "reopens"
    (true, true) => "stays open"
    (false, false) => "stays closed"
  }

  var lines: List<Text> = [
    "WITH THIS UPDATE",
    wording.flight(after, id),
    "It has space for {flight.spare}.",
    "{flight.number} {closing}.",
    "",
  ]
  if preview.losses.is_empty() { lines.push("Nobody comes off.") }
  lines.append(preview.losses.map(loss => loss_line(app, loss)))
  if not preview.sooner.is_empty() { lines.push("") }
  lines + preview.sooner.map(sooner => sooner_line(app, sooner))
}

fn sooner_line(app: App, sooner: Sooner) -> Text {
  group = app.plan.groups[sooner.group]
  arrives = wording.full_time(app.plan.schedule, group.destination, sooner.arrives)
  "{app.owner(group).name} stays booked, but could arrive {arrives} if taken back. {tag_line(group).text}"
}

fn loss_line(app: App, loss: Loss) -> Text {
  group = app.plan.groups[loss.group]
  (come, wait, stay) = if group.tags.size == 1 {
    ("comes", "waits", "stays")
  } else {
    ("come", "wait", "stay")
  }

  bags = "{app.owner(group).name}'s {wording.bags(group.tags.size)}"
  flights = wording.numbers(app.plan.schedule, loss.flights)
  code = app.plan.schedule.airports[loss.place].code
  place = if loss.place == group.destination {
    "{stay} at the destination, {code}"
  } else {
    "{wait} at {code}"
  }

  "{bags} {come} off {flights} and {place}. {tag_line(group).text}"
}

fn tag_line(group: Group) -> Run { Run { text: "Tags {group.tags.join(" ")}" } }

fn offer(plan: Plan, group: Group, name: Str, route: Route, now: Moment) -> List<Run> {
  arrives = wording.full_time(plan.schedule, group.destination, route.arrives)
  left = wording.span(route.closes - now)
  text = "{name}: arrives {arrives}, {wording.transfers(route.legs)}, {left} left to act"
  [Run { text, style: heading }] + leg_lines(plan, route.legs)
}

// Each line ends with the flight's free space, and the time on the ground before the next one.
fn leg_lines(plan: Plan, legs: [FlightId]) -> List<Run> {
  List.filled_by(legs.size, at => {
    flight = plan.schedule.flights[legs[at]]
    free = flight.spare - plan.load(legs[at])
    var text = "  {wording.flight(plan.schedule, legs[at])}  {"{free}".pad_start(2)} free"
    if legs.get(at + 1) is some(next) {
      text.add(", wait {wording.span(plan.schedule.flights[next].departs - flight.arrives)}")
    }

    Run { text }
  })
}
