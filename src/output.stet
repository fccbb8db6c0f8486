// What the program writes, which is all under FOLDER/rerouted.
import io
import system { Path }
import ./loading
import ./passengers { Passenger }
import ./plan { Plan }
import ./saved { Kind }
import ./schedule { is_flight_key }
import ./sheet { BadInput }

pub type Output {
  folder: Path,
  run_kind: Kind,
  plan_kind: Kind?,
  listed: Set<Text> = Set(),  // the keys of the flights that have had a loading list
  unsure: Set<Text> = Set(),  // those whose last save failed, even if it replaced the file
}

pub fn Output.new(input_folder: Path, run_kind: Kind) -> Output {
  Output { folder: "{input_folder}/rerouted", run_kind, plan_kind: run_kind }
}

// Two programs on one plan would each give away the same space, so only one may hold this lock.
pub fn Output.lock(self) -> io.Lock {
  io.make_folders(@folder)
  io.lock("{@folder}/", 0s) catch io.Error { reason: :busy, .. } {
    fail BadInput { message: "these bags are already open on another screen" }
  }
}

// Returns the plan to carry on from, or none before the first save.
pub fn Output.open_plan(edit self) -> List<u8>? {
  source = try @read_plan()

  // A plan of no kind may be real work, so practice mustn't make it its own.
  if @run_kind is :practice { @plan_kind = saved.kind_of(source) }
  source
}

// Fails if the plan is for the other kind of run.
fn Output.read_plan(self) -> List<u8>? {
  source = io.read("{@folder}/plan.json") catch io.Error { reason: :missing, .. } { return none }
  if saved.kind_of(source) is some(kind) and kind != @run_kind {
    fail BadInput { message: advice(kind) }
  }

  source
}

table advice(plan_kind: Kind) -> Str {
  :real     => "this plan is real, so leave out --at, or practice on a copy of the three files"
  :practice => "this plan is practice, since it was begun with --at. To begin real work, delete rerouted/"
}

// The plan goes first, since the lists can be made again from it.
pub fn Output.write(edit self, plan: Plan, passengers: [Passenger]) {
  // If the folder was deleted, its lock went too, and another run may have begun a plan there.
  _ = @read_plan()
  io.save("{@folder}/plan.json", saved.encode(plan, @plan_kind))
  @write_lists(plan, passengers)
}

// A flight gets a list with its first bag. If it loses them all, the list stays and says so, as a
// copy may have gone to the ramp. This fails only after it has tried every list.
fn Output.write_lists(edit self, plan: Plan, passengers: [Passenger]) {
  for group in plan.groups {
    for leg in group.legs { @listed.add(plan.schedule.flights[leg].key) }
  }

  ids = plan.schedule.ids_by_key()
  var problem: io.Error? = none
  for key in @listed.union(@text_files()) {
    {
      if not @listed.has(key) and not @is_list(key, ids.has(key)) { continue }
      @listed.add(key)
      @write_list(key, match ids.get(key) {
        some(id) => loading.list(plan, passengers, id)
        none => loading.list_of_removed(plan, key)
      })
    } catch e {
      problem = problem else e
    }
  }

  if problem is some(first) { fail first }
}

// Returns the names in the lists' folder that end in .txt, without it. Makes the folder if need be.
fn Output.text_files(self) -> Set<Text> {
  names = io.list_names("{@folder}/lists") catch io.Error { reason: :missing, .. } {
    io.make_folders("{@folder}/lists")
    return Set()
  }

  Set.of(names.filter_map(name => name.strip_suffix(".txt").map(stem => Text(stem))))
}

fn Output.list_file(self, key: Str) -> Path { "{@folder}/lists/{key}.txt" }

// A file that's named for no flight in flights.csv may be the agent's own. So it needs both a
// list's kind of name and its heading.
fn Output.is_list(self, key: Str, is_scheduled: Bool) -> Bool {
  if not is_scheduled and not is_flight_key(key) { return false }
  text = io.read(@list_file(key)) catch io.Error { reason: :missing | :is_folder, .. } {
    return false
  }

  is_scheduled or text.starts_with(loading.heading)
}

fn Output.write_list(edit self, key: Str, list: Str) {
  file = @list_file(key)

  // A list that can't be read is written again, whatever the reason.
  is_current = (io.read_text(file) == list) catch _ { false }
  if is_current and not @unsure.has(key) { return }

  @unsure.add(key)
  io.save(file, list)
  _ = @unsure.swap_remove(key)
}
