// The state of the interface, and what the agent can do to it. There are no ports here, so the
// caller says what time it is.
import ./effects { Effects }
import ./loading
import ./passengers { Passenger, text_key }
import ./plan { Group, Plan, Refusal }
import ./preview { Preview, is_carried_out }
import ./prompt { Field, Prompt, read_update }
import ./queue { Entry }
import ./rebooking { is_reinstated }
import ./schedule { FlightId }
import ./wording

pub type Choice = earliest | fewer_transfers

// What one bag is offered. It goes by the tag, which outlasts a split or a join.
data Offer { tag: Text, choice: Choice, legs: List<FlightId> }

// How long an offer can't be picked or an update applied, after the clock has changed it.
const time_to_read = 3s

// The clock can be set back, which mustn't hold an offer up until it has caught up again.
fn is_recent(replaced_at: Moment, now: Moment) -> Bool { (now - replaced_at).abs() < time_to_read }

pub table Page | title: Str {
  queue        | "Queue"
  booked       | "Booked"
  flights      | "Flights"
}

// A row of a page's list.
pub type Row = waiting(entry: Size) | booked(group: Size) | flight(FlightId)

pub data Notice { text: Text = "", is_warning: Bool = false }

// A split that the agent is still choosing. `marked` has the tags that will make the new group.
pub data SplitChoice { group: Size, marked: List<Text>, selected: Size = 0 }

pub fn SplitChoice.toggle(edit self, tag: Str) {
  if @marked.has(tag) { @marked.retain(other => other != tag) } else { @marked.push(tag) }
}

// What the agent has opened over the page.
pub type Dialog =
  | split(SplitChoice)
  | cancel(FlightId)
  | prompt(Prompt)
  | preview(Preview, was_refused: Bool)  // true once she has pressed y too soon after it changed
  | loading_list(lines: List<Text>)

pub type App {
  pub readonly plan: Plan,
  pub readonly passengers: Frozen<List<Passenger>>,
  pub readonly queue: List<Entry> = [],
  pub readonly page: Page = :queue,
  pub readonly rows: List<Row> = [],
  pub readonly filter: Text = "",
  pub is_typing_filter: Bool = false,
  pub selected: Size = 0,
  pub notice: Notice = Notice {},
  pub readonly dialog: Dialog? = none,
  // The start-up report, until she accepts it.
  pub readonly unaccepted: List<Text>,
  pub readonly is_saved: Bool = false,
  pub save_problem: Text? = none,
  queued_at: Moment,
  replaced_at: Map<Offer, Moment> = Map(),  // for offers in the queue that the clock put there
  // A tag from each group in the last pick. Positions wouldn't do, since a join can change them.
  last_picked: Set<Text> = Set(),
}
  // The queue never lags behind the plan.
  claim every method {
    if queue.entries(old @plan, old @queued_at) returns entries and old @queue == entries {
      @queue == queue.entries(@plan, @queued_at)
    }
  }

  // No change to the plan passes for saved.
  claim every method { identical(@plan, old @plan) or not @is_saved }

  // Nothing but accepting the start-up report puts it away.
  claim every method except [accept] { @unaccepted == old @unaccepted }

  // Bags are regrouped only when the agent confirms a split or asks for a join.
  claim every method except [confirm_split, join] {
    @plan.groups.size == (old @plan).groups.size
      and every at, group in @plan.groups { group.tags == (old @plan).groups[at].tags }
  }

pub fn App.new(
  take plan: Plan,
  take passengers: List<Passenger>,
  now: Moment,
  take unaccepted: List<Text> = [],
) -> App {
  claim result.queue == queue.entries(result.plan, now) and result.queued_at == now
  claim result.unaccepted == unaccepted

  var app = App { plan, passengers: Frozen.of(passengers), unaccepted, queued_at: now }
  app.refresh(now)
  app
}

pub fn App.owner(self, group: Group) -> read Passenger { @passengers[group.passenger] }

pub fn App.selected_entry(self) -> Entry? {
  if @rows.get(@selected) is some(:waiting(entry)) { @queue[entry] } else { none }
}

pub fn App.selected_booking(self) -> Size? {
  if @rows.get(@selected) is some(:booked(group)) { group } else { none }
}

pub fn App.selected_flight(self) -> FlightId? {
  if @rows.get(@selected) is some(:flight(id)) { id } else { none }
}

pub fn App.preview(self) -> read Preview? {
  if @dialog is some(:preview(shown, _)) { shown } else { none }
}

pub fn App.close_dialog(edit self) { @dialog = none }

pub fn App.turn_to(edit self, page: Page) {
  @page = page
  @selected = 0
  @list_rows()
}

pub fn App.set_filter(edit self, filter: Str) {
  @filter = filter
  @selected = 0
  @list_rows()
}

fn App.refresh(edit self, now: Moment) {
  @queue = queue.entries(@plan, now)
  @queued_at = now
  if not @replaced_at.is_empty() {
    offers = @offers()
    @replaced_at.retain((offer, at) => offers.has(offer) and is_recent(at, now))
  }

  @list_rows()
}

fn App.offers(self) -> Set<Offer> {
  var offers = Set<Offer>()
  for entry in @queue {
    for choice in Choice.all {
      route =
        (if choice is :earliest { entry.earliest } else { entry.fewer_transfers }) else continue
      for tag in @plan.groups[entry.group].tags {
        offers.add(Offer { tag, choice, legs: route.legs })
      }
    }
  }

  offers
}

// The selection keeps its row, so it falls on the next bags once these have left the list.
fn App.list_rows(edit self) {
  @rows = match @page {
    :queue => List.filled_by(@queue.size, entry => Row.waiting(entry))
    :booked => @bookings_by_name().map(group => Row.booked(group))
    :flights => @flight_rows()
  }

  if not @filter.is_blank() {
    wanted = text_key(@filter)
    @rows = @rows.filter(row => @names(row).any(name => text_key(name).contains(wanted)))
  }

  @selected = max(min(@selected, @rows.size - 1), 0)
}

// Returns all that a row can be found by.
fn App.names(self, row: Row) -> List<Text> {
  match row {
    :waiting(entry) => @group_names(@plan.groups[@queue[entry].group])
    :booked(group) => @group_names(@plan.groups[group])
    :flight(id) => {
      flight = @plan.schedule.flights[id]
      airports = [flight.from, flight.to].map(airport => copy @plan.schedule.airports[airport].code)
      airports + [flight.number]
    }
  }
}

fn App.group_names(self, group: Group) -> List<Text> {
  owner = @owner(group)
  flights = group.legs.map(leg => copy @plan.schedule.flights[leg].number)
  group.tags
    + flights
    + [owner.name, owner.booking, @plan.schedule.airports[group.destination].code]
}

fn App.flight_rows(self) -> List<Row> {
  var rows = List<Row>()
  for id: FlightId, _ in @plan.schedule.flights { rows.push(:flight(id)) }
  rows
}

fn App.bookings_by_name(self) -> List<Size> {
  var booked = List<(Text, Size)>()
  for at, group in @plan.groups {
    if not @plan.is_waiting(group) { booked.push((text_key(@owner(group).name), at)) }
  }

  booked.sorted().map(((_, at)) => at)
}

fn App.select_group(edit self, group: Size) {
  found = @rows.find_where(row => row is :waiting(entry) and @queue[entry].group == group)
  if found is some(row) { @selected = row }
}

spec fn App.has_ticked(self, now: Moment) -> Bool {
  @queued_at == now or every entry in @queue { queue.is_open_until(entry, now) }
}

// Renews the preview, and replaces the routes that have closed. The selection stays with its bags,
// wherever they move.
pub fn App.tick(edit self, now: Moment) {
  claim @has_ticked(now)

  if @dialog is some(:preview(shown, was_refused)) and shown.is_out_of_date(@plan, now) {
    @dialog = :preview(shown.renewed(@plan, @passengers, now), was_refused)
  }

  has_expired = queue.good_until(@queue) is some(last) and now > last
  if not has_expired and now >= @queued_at { return }

  group = @selected_entry()?.group
  before = @offers()
  @refresh(now)
  for offer in @offers().difference(before) { @replaced_at[offer] = now }
  if group is some(at) { @select_group(at) }
}

pub fn App.accept(edit self) { @unaccepted = [] }

pub fn App.mark_saved(edit self) { (@is_saved, @save_problem) = (true, none) }

// Every change to the plan ends here. It has to begin with a tick, or an offer that had closed
// since the last one would pass for one that the agent changed.
fn App.report(edit self, text: Str, now: Moment) {
  proved require @has_ticked(now)
  claim @queue == queue.entries(@plan, now) and @queued_at == now

  // A new change is tried at once, even if the last save failed.
  (@is_saved, @save_problem) = (false, none)
  @notice = Notice { text }
  @refresh(now)
}

fn App.warn(edit self, text: Str) { @notice = Notice { text, is_warning: true } }

// Books the route that's on the screen. If that has just closed, it never books another instead.
pub fn App.pick(edit self, choice: Choice, now: Moment) {
  claim identical(@plan, old @plan) or has_booked(old self, choice, now, @plan)

  entry = @selected_entry() else return
  route = match choice {
    :earliest => entry.earliest else return @warn("No route has room for these bags in time.")
    :fewer_transfers => entry.fewer_transfers else return @warn("No route has fewer transfers.")
  }

  is_unread = @plan.groups[entry.group].tags.any(tag => {
    @replaced_at.get(Offer { tag, choice, legs: route.legs }) is some(at) and is_recent(at, now)
  })

  if is_unread {
    return @warn("That offer has just changed. Check it, and pick again.")
  }

  @tick(now)
  @plan.book(entry.group, route.legs, now) catch refusal { return @warn(refusal.message) }
  group = @plan.groups[entry.group]
  @last_picked = Set.of([group.tags[0]])
  flights = wording.numbers(@plan.schedule, route.legs)
  @report("Booked {wording.bags(group.tags.size)} for {@owner(group).name} on {flights}.", now)
}

// The selected bags have been given the chosen offer, as picked at this moment.
spec fn has_booked(before: App, choice: Choice, now: Moment, after: Plan) -> Bool {
  entry = before.selected_entry() else return false
  route =
    (if choice is :earliest { entry.earliest } else { entry.fewer_transfers }) else return false
  was = before.plan.groups.get(entry.group) else return false
  group = after.groups.get(entry.group) else return false
  group.legs == was.legs + route.legs
    and group.picked_at == was.picked_at + route.legs.map(_ => now)
}

pub fn App.undo_pick(edit self, now: Moment) {
  var picked = List<Size>()
  for at, group in @plan.groups {
    if group.tags.any(tag => @last_picked.has(tag)) and not @plan.is_waiting(group) {
      picked.push(at)
    }
  }

  if picked.is_empty() {
    return @warn("There's no pick to undo. Earlier ones are under Booked.")
  }

  @take_back(picked, now)
}

// Returns these groups to the queue, but for any whose flights have all closed.
pub fn App.take_back(edit self, groups: [Size], now: Moment) {
  @tick(now)
  var returned = List<Size>()
  for at in groups {
    @plan.take_back(at, now) catch _ { continue }
    returned.push(at)
  }

  first = returned.first() else return @warn(Refusal.loaded.message)
  bags = wording.bags(returned.sum(at => @plan.groups[at].tags.size))
  if groups.size == 1 {
    group = @plan.groups[first]
    place = @plan.schedule.airports[@plan.reaches(group)].code
    @report("Returned {bags} for {@owner(group).name} to the queue at {place}.", now)
  } else {
    @report("Returned {bags} to the queue.", now)
  }

  @select_group(first)
}

// Sends the selected bags to the back of the queue, or brings them back if they're deferred.
pub fn App.defer(edit self, now: Moment) {
  entry = @selected_entry() else return
  name = @owner(@plan.groups[entry.group]).name
  @tick(now)
  @plan.set_deferred(entry.group, not entry.is_deferred)
  @report(if entry.is_deferred { "Recalled {name}." } else { "Deferred {name}." }, now)
  if entry.is_deferred { @select_group(entry.group) }
}

// Starts with as many bags marked as would fit on the route that a split opens up.
pub fn App.begin_split(edit self) {
  entry = @selected_entry() else return
  tags = @plan.groups[entry.group].tags
  if tags.size == 1 { return @warn("There's only one bag here.") }
  marked = tags.first_items(entry.if_split?.bags else 1)
  @dialog = :split(SplitChoice { group: entry.group, marked })
  @notice = Notice {}
}

pub fn App.revise_split(edit self, take split: SplitChoice) { @dialog = :split(split) }

pub fn App.confirm_split(edit self, now: Moment) {
  some(:split(split)) = copy @dialog else return
  @tick(now)
  @plan.split(split.group, split.marked) catch refusal { return @warn(refusal.message) }
  @dialog = none
  name = @owner(@plan.groups[split.group]).name
  @report("Split off {wording.bags(split.marked.size)} for {name}.", now)
  @select_group(@plan.groups.size - 1)
}

pub fn App.join(edit self, now: Moment) {
  entry = @selected_entry() else return
  @tick(now)
  joined = @plan.join(entry.group) catch refusal { return @warn(refusal.message) }
  group = @plan.groups[joined]
  @report("Joined {wording.bags(group.tags.size)} for {@owner(group).name}.", now)
  @select_group(joined)
}

pub fn App.begin_cancel(edit self, id: FlightId) { @dialog = :cancel(id) }

pub fn App.effects_of_canceling(self, id: FlightId, now: Moment) -> Effects {
  var after = copy @plan
  after.cancel(id, now)
  Effects.new(id, @plan.groups, after)
}

pub fn App.cancel(edit self, id: FlightId, now: Moment) {
  @tick(now)
  losses = @describe_losses(@effects_of_canceling(id, now))
  @plan.cancel(id, now)
  @dialog = none
  @report("Canceled {@plan.schedule.flights[id].number}. {losses}", now)
}

fn App.describe_losses(self, effects: Effects) -> Text {
  "{wording.bags(effects.returned)} returned to the queue.{@also_changes(effects.other_flights)}"
}

// Says which other flights lose or gain bags too, since their lists may already have gone out.
fn App.also_changes(self, others: [FlightId]) -> Text {
  if others.is_empty() { return "" }
  " That also changes the load on {wording.numbers(@plan.schedule, others)}."
}

pub fn App.reinstate(edit self, id: FlightId, now: Moment) {
  claim is_reinstated(old @plan, @plan, id, now)

  @tick(now)
  before = copy @plan.groups
  put_back = rebooking.reinstate(edit @plan, id, @passengers, now)
  number = @plan.schedule.flights[id].number
  if put_back.is_empty() {
    return @report("Reinstated {number}, with no bags on it.", now)
  }

  @last_picked = Set.of(put_back.map(at => copy @plan.groups[at].tags[0]))
  effects = Effects.new(id, before, @plan)
  bags = wording.bags(effects.put_back)
  @report("Reinstated {number}. {bags} put back.{@also_changes(effects.other_flights)}", now)
}

pub fn App.begin_update(edit self, id: FlightId, field: Field) {
  if @plan.canceled.has(id) {
    return @warn("{@plan.schedule.flights[id].number} is canceled, so reinstate it first.")
  }

  @dialog = :prompt(Prompt { flight: id, field })
  @notice = Notice {}
}

pub fn App.set_prompt_text(edit self, text: Str) {
  if edit @dialog is some(:prompt(asked)) { asked.text = text }
}

// Goes on from the prompt to the preview, unless what she typed is refused.
pub fn App.preview_update(edit self, now: Moment) {
  some(:prompt(asked)) = copy @dialog else return
  update = read_update(
    asked.field,
    asked.text,
    @plan.schedule.flights[asked.flight],
  ) catch problem {
    @dialog = :prompt(Prompt { ..asked, text: "", problem })
    return
  }

  @dialog = :preview(Preview.new(@plan, @passengers, asked.flight, update, now), was_refused: false)
}

// The preview is worked out again, since a flight may have closed since the last tick.
pub fn App.apply_update(edit self, now: Moment) {
  // Either the preview that was open is carried out exactly, or it stays open and nothing changes.
  claim if old @dialog is some(:preview(shown, _)) and @dialog is not some(:preview(_, _)) {
    is_carried_out(shown, old @plan, @plan)
  } else {
    identical(@plan, old @plan)
  }

  preview = (@preview() else return).renewed(@plan, @passengers, now)
  if preview.changed_at is some(at) and is_recent(at, now) {
    @dialog = :preview(preview, was_refused: true)
    return
  }

  @dialog = none
  @tick(now)
  number = copy @plan.schedule.flights[preview.flight].number
  losses = @describe_losses(Effects.new(preview.flight, @plan.groups, preview.after))

  ids = preview.after.schedule.ids_for(@plan.schedule)
  @plan = preview.after
  @replaced_at = Map.of_pairs(@replaced_at.map((offer, at) => {
    (Offer { ..offer, legs: offer.legs.map(leg => ids[Int(leg)]) }, at)
  }))

  @report("Updated {number}. {losses}", now)
  if @rows.find(:flight(preview.flight_after)) is some(row) { @selected = row }
}

pub fn App.show_list(edit self, id: FlightId) {
  @dialog = :loading_list(loading.list(@plan, @passengers, id).lines().map(line => copy line))
}
