// Keeps the loading lists on disk up to date. Each is named by its flight's key.
import io
import system { Path }
import ./departures { Label }
import ./flight_key
import ./loading
import ./passengers { Passenger }
import ./plan { Plan }

pub type ListFiles {
  path: Path,  // of their folder. It's only for reading, as `Hold` explains
  pub readonly keys: Set<Text> = Set(),  // of the flights that have had a list
  unsure: Set<Text> = Set(),  // those whose last save failed, even if it replaced the file
}

// A flight that has a list under its saved label gets one under its new key. It's for a save to say
// if a list can't be read.
pub fn ListFiles.new(path: Path, new_keys: Map<Label, Text>) -> ListFiles {
  var lists = ListFiles { path }
  for label, key in new_keys {
    has_list = lists.is_list(label, is_scheduled: true) catch _ { false }
    if has_list { lists.keys.add(key) }
  }

  lists
}

// A flight gets a list with its first bag. If it loses them all, the list stays and says so, as a
// copy may have gone to the ramp. This fails only after it has tried every list.
pub fn ListFiles.write(edit self, folder: io.Folder, plan: Plan, passengers: [Passenger]) {
  for group in plan.groups {
    for leg in group.legs { @keys.add(plan.schedule.flights[leg].key) }
  }

  ids = plan.schedule.ids_by_key()
  var problem: io.Error? = none
  for key in @keys.union(text_files(folder)) {
    {
      if not @keys.has(key) and not @is_list(key, ids.has(key)) { continue }
      @keys.add(key)
      @write_list(folder, key, match ids.get(key) {
        some(id) => loading.list(plan, passengers, id)
        none => loading.list_of_removed(plan, key)
      })
    } catch e {
      problem = problem else e
    }
  }

  if problem is some(first) { fail first }
}

// Returns the names in a folder that end in .txt, without it.
fn text_files(folder: io.Folder) -> Set<Text> {
  Set.of(folder.list_names().filter_map(name => name.strip_suffix(".txt").map(stem => Text(stem))))
}

fn ListFiles.file(self, key: Str) -> Path { "{@path}/{key}.txt" }

// A file that's named for no flight in flights.csv may be the agent's own. So it needs both a
// list's kind of name and its heading.
fn ListFiles.is_list(self, key: Str, is_scheduled: Bool) -> Bool {
  if not is_scheduled and not flight_key.is_valid(key) { return false }
  text = io.read(@file(key)) catch io.Error { reason: :missing | :is_folder, .. } { return false }
  is_scheduled or text.starts_with(loading.heading)
}

fn ListFiles.write_list(edit self, folder: io.Folder, key: Str, list: Str) {
  // A list that can't be read is written again, whatever the reason.
  is_current = (io.read_text(@file(key)) == list) catch _ { false }
  if is_current and not @unsure.has(key) { return }

  @unsure.add(key)
  folder.save("{key}.txt", list)
  _ = @unsure.swap_remove(key)
}
