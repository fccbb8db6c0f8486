// The state of the interface, and what the agent can do to it. There are no ports here, so the
// caller says what time it is.
import ./passengers { Passenger }
import ./plan { Group, Plan, Refusal }
import ./queue { Entry }
import ./wording

pub type Choice = earliest | fewer_transfers

pub data Notice { text: Text = "", is_warning: Bool = false }

// A split that the agent is still choosing. `marked` has the tags that will make the new group.
pub data Split { group: Size, marked: List<Text>, selected: Size = 0 }

pub fn Split.toggle(edit self, tag: Str) {
  if @marked.has(tag) { @marked.retain(other => other != tag) } else { @marked.push(tag) }
}

pub type App {
  pub readonly plan: Plan,
  pub readonly passengers: Frozen<List<Passenger>>,
  pub readonly queue: List<Entry> = [],
  pub selected: Size = 0,
  pub notice: Notice = Notice {},
  pub split: Split? = none,
  queued_at: Moment,
}

pub fn App.new(take plan: Plan, take passengers: List<Passenger>, now: Moment) -> App {
  var app = App { plan, passengers: Frozen.of(passengers), queued_at: now }
  app.refresh(now)
  app
}

pub fn App.owner(self, group: Group) -> read Passenger { @passengers[group.passenger] }

pub fn App.selected_entry(self) -> Entry? { @queue.get(@selected) }

// The selection keeps its row, so it falls on the next bags once these have left the queue.
fn App.refresh(edit self, now: Moment) {
  @queue = queue.entries(@plan, now)
  @queued_at = now
  @selected = max(min(@selected, @queue.size - 1), 0)
}

fn App.select_group(edit self, group: Size) {
  if @queue.find_where(entry => entry.group == group) is some(row) { @selected = row }
}

// Replaces the routes that have closed. The selection stays with its bags, wherever they move.
pub fn App.tick(edit self, now: Moment) {
  has_expired = queue.good_until(@queue) is some(last) and now > last
  if not has_expired and now >= @queued_at { return }

  group = @selected_entry()?.group
  @refresh(now)
  if group is some(at) { @select_group(at) }
}

fn App.report(edit self, text: Str, now: Moment) {
  @notice = Notice { text }
  @refresh(now)
}

fn App.warn(edit self, text: Str) { @notice = Notice { text, is_warning: true } }

// Books the route that's on the screen. If that has just closed, it never books another instead.
pub fn App.pick(edit self, choice: Choice, now: Moment) {
  entry = @selected_entry() else return
  route = match choice {
    :earliest => entry.earliest else return @warn("No route has room for these bags in time.")
    :fewer_transfers => entry.fewer_transfers else return @warn("No route has fewer transfers.")
  }

  @plan.book(entry.group, route.legs, now) catch refusal { return @warn(refusal.message) }
  group = @plan.groups[entry.group]
  flights = wording.numbers(@plan.schedule, route.legs)
  @report("Booked {wording.bags(group.tags.size)} for {@owner(group).name} on {flights}.", now)
}

// Sends the selected bags to the back of the queue, or brings them back if they're deferred.
pub fn App.defer(edit self, now: Moment) {
  entry = @selected_entry() else return
  name = @owner(@plan.groups[entry.group]).name
  @plan.set_deferred(entry.group, not entry.is_deferred)
  @report(if entry.is_deferred { "Recalled {name}." } else { "Deferred {name}." }, now)
  if entry.is_deferred { @select_group(entry.group) }
}

// Starts with as many bags marked as would fit on the route that a split opens up.
pub fn App.begin_split(edit self) {
  entry = @selected_entry() else return
  tags = @plan.groups[entry.group].tags
  if tags.size == 1 { return @warn("There's only one bag here.") }
  @split = Split { group: entry.group, marked: tags.first_items(entry.if_split?.bags else 1) }
  @notice = Notice {}
}

pub fn App.confirm_split(edit self, now: Moment) {
  split = copy (@split else return)
  @plan.split(split.group, split.marked) catch refusal { return @warn(refusal.message) }
  @split = none
  name = @owner(@plan.groups[split.group]).name
  @report("Split off {wording.bags(split.marked.size)} for {name}.", now)
  @select_group(@plan.groups.size - 1)
}

pub fn App.join(edit self, now: Moment) {
  entry = @selected_entry() else return
  joined = @plan.join(entry.group) catch refusal { return @warn(refusal.message) }
  group = @plan.groups[joined]
  @report("Joined {wording.bags(group.tags.size)} for {@owner(group).name}.", now)
  @select_group(joined)
}
