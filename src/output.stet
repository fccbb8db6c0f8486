// What the program writes, which is all under FOLDER/rerouted.
import io
import system { Path }
import ./loading
import ./passengers { Passenger }
import ./plan { Plan }
import ./saved { Kind }
import ./schedule { FlightId }
import ./sheet { BadInput }

pub type Output {
  folder: Path,
  run_kind: Kind,
  plan_kind: Kind?,
  lists: Map<Text, Text> = Map(),  // what each loading list's file holds, by its flight's key
}

pub fn Output.new(input_folder: Path, run_kind: Kind) -> Output {
  Output { folder: "{input_folder}/rerouted", run_kind, plan_kind: run_kind }
}

// Two programs on one plan would each give away the same space, so only one may hold this lock.
pub fn Output.lock(self) -> io.Lock {
  io.make_folders(@folder)
  io.lock("{@folder}/", 0s) catch io.Error { reason: :busy, .. } {
    fail BadInput { message: "these bags are already open on another screen" }
  }
}

// Returns the plan to carry on from, or none before the first save.
pub fn Output.open_plan(edit self) -> List<u8>? {
  source = try @read_plan()

  // A plan of no kind may be real work, so practice mustn't make it its own.
  if @run_kind is :practice { @plan_kind = saved.kind_of(source) }
  source
}

// Fails if the plan is for the other kind of run.
fn Output.read_plan(self) -> List<u8>? {
  source = io.read("{@folder}/plan.json") catch io.Error { reason: :missing, .. } { return none }
  if saved.kind_of(source) is some(kind) and kind != @run_kind {
    fail BadInput { message: advice(kind) }
  }

  source
}

table advice(plan_kind: Kind) -> Str {
  :real     => "this plan is real, so leave out --at, or practice on a copy of the three files"
  :practice => "this plan is practice, since it was begun with --at. To begin real work, delete rerouted/"
}

// Finds the lists from earlier runs, so that `write` mends any that are out of date. The lock has
// to be held.
pub fn Output.read_lists(edit self) {
  names = io.list_names("{@folder}/lists") catch io.Error { reason: :missing, .. } { return }
  for name in names {
    key = name.strip_suffix(".txt") else continue
    @lists[key] = io.read("{@folder}/lists/{name}").utf8_lossy()
  }
}

// The plan goes first, since the lists can be made again from it. A flight gets a list with its
// first bag. If it loses them all, the list stays and says so, as a copy may have gone to the ramp.
pub fn Output.write(edit self, plan: Plan, passengers: [Passenger]) {
  // If the folder was deleted, its lock went too, and another run may have begun a plan there.
  _ = @read_plan()
  io.save("{@folder}/plan.json", saved.encode(plan, @plan_kind))
  if @lists.is_empty() { io.make_folders("{@folder}/lists") }

  in_use = Set.of(plan.groups.flat_map(group => copy group.legs))
  for id: FlightId, flight in plan.schedule.flights {
    if not in_use.has(id) and not @lists.has(flight.key) { continue }
    list = loading.list(plan, passengers, id)
    if @lists.get(flight.key) == list { continue }

    // A save that fails may still have replaced the file.
    @lists[flight.key] = ""
    io.save("{@folder}/lists/{flight.key}.txt", list)
    @lists[flight.key] = list
  }
}
