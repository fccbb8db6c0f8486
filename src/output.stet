// What the program writes, which is all under FOLDER/rerouted.
import io
import system { Path }
import ./flight_key
import ./loading
import ./passengers { Passenger }
import ./plan { Plan }
import ./saved { Kind }
import ./sheet { BadInput }

// Two programs on one plan would each give away the same space, so only one may hold its folder.
// Files are saved through an open folder and never by a path, which may lead to another screen's
// once the agent has deleted this one to start over.
pub type Hold { folder: io.Folder, _lock: io.Lock }

pub type Output {
  folder: Path,
  run_kind: Kind,
  plan_kind: Kind?,
  own_plan: io.Stat? = none,  // plan.json, as this screen's last save left it
  listed: Set<Text> = Set(),  // the keys of the flights that have had a loading list
  unsure: Set<Text> = Set(),  // those whose last save failed, even if it replaced the file
}

pub fn Output.new(input_folder: Path, run_kind: Kind) -> Output {
  Output { folder: "{input_folder}/rerouted", run_kind, plan_kind: run_kind }
}

pub fn Output.lock(self) -> Hold {
  io.make_folders(@folder)
  @try_lock() else fail BadInput { message: "these bags are already open on another screen" }
}

// Returns none if another screen has the folder.
fn Output.try_lock(self) -> Hold? {
  folder = io.Folder.open_to_edit(@folder)
  lock = folder.lock(0s) catch io.Error { reason: :busy, .. } { return none }
  Hold { folder, _lock: lock }
}

fn Output.leads_to(self, hold: Hold) -> Bool {
  io.stat(@folder) is some(named) and hold.folder.stat() is some(held) and named.is_same_file(held)
}

// Returns the plan to carry on from, or none before the first save.
pub fn Output.open_plan(edit self) -> List<u8>? {
  source = try @read_plan()

  // A plan of no kind may be real work, so practice mustn't make it its own.
  if @run_kind is :practice { @plan_kind = saved.kind_of(source) }
  source
}

// A flight that has a list under its saved key gets one under its new key. It's for a save to say
// if a list can't be read.
pub fn Output.carry_lists(edit self, new_keys: Map<Text, Text>) {
  for saved_key, key in new_keys {
    has_list = @is_list(saved_key, is_scheduled: true) catch _ { false }
    if has_list { @listed.add(key) }
  }
}

// Fails if the plan is for the other kind of run.
fn Output.read_plan(self) -> List<u8>? {
  source = io.read("{@folder}/plan.json") catch io.Error { reason: :missing, .. } { return none }
  if saved.kind_of(source) is some(kind) and kind != @run_kind {
    fail BadInput { message: advice(kind) }
  }

  source
}

table advice(plan_kind: Kind) -> Str {
  :real     => "this plan is real, so leave out --at, or practice on a copy of the three files"
  :practice => "this plan is practice, since it was begun with --at. To begin real work, delete rerouted/"
}

// If the folder has been replaced, this saves in the new one, unless another screen has that open
// or has left a plan there.
pub fn Output.write(edit self, hold: Hold, plan: Plan, passengers: [Passenger]) {
  if @leads_to(hold) { return @write_in(hold, plan, passengers) }

  taken_over = BadInput { message: "another screen has taken over" }
  replacement = @try_lock() else fail taken_over
  if replacement.folder.stat("plan.json") is some(found) and found != @own_plan { fail taken_over }
  @write_in(replacement, plan, passengers)
}

// The plan goes first, since the lists can be made again from it.
fn Output.write_in(edit self, hold: Hold, plan: Plan, passengers: [Passenger]) {
  _ = @read_plan()  // A plan of the other kind may have been copied in.
  hold.folder.save("plan.json", saved.encode(plan, passengers, @plan_kind, @listed)) catch e {
    @own_plan = hold.folder.stat("plan.json")  // It may have been replaced all the same.
    fail e
  }

  @own_plan = hold.folder.stat("plan.json")
  @write_lists(@open_lists(hold), plan, passengers)
}

// A flight gets a list with its first bag. If it loses them all, the list stays and says so, as a
// copy may have gone to the ramp. This fails only after it has tried every list.
fn Output.write_lists(edit self, lists: io.Folder, plan: Plan, passengers: [Passenger]) {
  for group in plan.groups {
    for leg in group.legs { @listed.add(plan.schedule.flights[leg].key) }
  }

  ids = plan.schedule.ids_by_key()
  var problem: io.Error? = none
  for key in @listed.union(text_files(lists)) {
    {
      if not @listed.has(key) and not @is_list(key, ids.has(key)) { continue }
      @listed.add(key)
      @write_list(lists, key, match ids.get(key) {
        some(id) => loading.list(plan, passengers, id)
        none => loading.list_of_removed(plan, key)
      })
    } catch e {
      problem = problem else e
    }
  }

  if problem is some(first) { fail first }
}

// Makes the lists' folder if need be. It may be a link, so it's opened by its path, which is then
// checked to have led through the folder that's held.
fn Output.open_lists(self, hold: Hold) -> io.Folder {
  if not hold.folder.exists("lists") { hold.folder.make_folders("lists") }
  lists = io.Folder.open_to_edit("{@folder}/lists")
  if not @leads_to(hold) { fail io.error(@folder, :changed) }
  lists
}

// Returns the names in a folder that end in .txt, without it.
fn text_files(folder: io.Folder) -> Set<Text> {
  Set.of(folder.list_names().filter_map(name => name.strip_suffix(".txt").map(stem => Text(stem))))
}

fn Output.list_file(self, key: Str) -> Path { "{@folder}/lists/{key}.txt" }

// A file that's named for no flight in flights.csv may be the agent's own. So it needs both a
// list's kind of name and its heading.
fn Output.is_list(self, key: Str, is_scheduled: Bool) -> Bool {
  if not is_scheduled and not flight_key.is_valid(key) { return false }
  text = io.read(@list_file(key)) catch io.Error { reason: :missing | :is_folder, .. } {
    return false
  }

  is_scheduled or text.starts_with(loading.heading)
}

fn Output.write_list(edit self, lists: io.Folder, key: Str, list: Str) {
  // A list that can't be read is written again, whatever the reason.
  is_current = (io.read_text(@list_file(key)) == list) catch _ { false }
  if is_current and not @unsure.has(key) { return }

  @unsure.add(key)
  lists.save("{key}.txt", list)
  _ = @unsure.swap_remove(key)
}
