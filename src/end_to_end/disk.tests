// Reads and changes the simulated machine's files, for the tests that run the real main.
import json
import server/scenarios { read_file, write_file }
import ../oslo { sk1, sk2, sk3, sk4 }

pub const plan_file = "day/rerouted/plan.json"
pub const lists_folder = "day/rerouted/lists"
pub const oslo_keys: [Str] = [sk1, sk2, sk3, sk4]

pub fn remove_folder(path: Str) {
  scenarios.main_host().edit_disk(disk => {
    disk.files.retain((name, _) => not name.starts_with("{path}/"))
    disk.folders.retain((name, _) => name != path and not name.starts_with("{path}/"))
  })
}

// Returns what each file under rerouted/ holds.
pub fn written() -> Map<Text, Text> {
  scenarios.main_host().edit_disk(disk => {
    paths = disk.files.keys().filter(path => path.starts_with("day/rerouted/"))
    Map.of(paths, path => (copy path, disk.files[path].utf8_lossy()))
  })
}

pub fn list_file(key: Str) -> Text { "{lists_folder}/{key}.txt" }

pub fn list_of(key: Str) -> Text { read_file(list_file(key)) else "" }

// Returns the tags on a flight's loading list.
pub fn tags_on(key: Str) -> List<Text> {
  first_words = list_of(key).lines().map(line => Text(line.cut(' ').0))
  first_words.filter(word => word.strip_prefix("T")?.to_int() is not none)
}

data GroupOnDisk { tags: List<Text>, flights: List<Text> }
data PlanOnDisk { groups: List<GroupOnDisk> }

PlanOnDisk is json.Json

fn groups_on_disk() -> List<GroupOnDisk> {
  on_disk = json.try_decode<PlanOnDisk>(read_file(plan_file) else "") else panic("no plan")
  on_disk.groups
}

// Returns the tags that plan.json puts on a flight.
pub fn planned_on(key: Str) -> List<Text> {
  groups_on_disk()
    .filter(group => group.flights.has(key))
    .flat_map(group => copy group.tags)
    .sorted()
}

// Returns the tags of each group in plan.json, as in ["T1 T2", "T4"].
pub fn saved_groups() -> List<Text> {
  groups_on_disk().map(group => group.tags.sorted().join(" ")).sorted()
}
