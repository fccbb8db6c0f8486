// Guards rerouted/. Two screens on one plan would each give away the same space, so only one may
// hold its folder.
import io
import system { Path }
import ./sheet { BadInput }

// Files are saved through the open folder and never by its path, which may lead to another screen's
// once the agent has deleted this one to start over.
pub type Hold { pub readonly path: Path, folder: io.Folder, _lock: io.Lock }

// Makes the folder if need be.
pub fn Hold.new(path: Path) -> Hold {
  io.make_folders(path)
  try_lock(path) else fail BadInput { message: "these bags are already open on another screen" }
}

// Returns none if another screen has the folder.
fn try_lock(path: Path) -> Hold? {
  folder = io.Folder.open_to_edit(path)
  lock = folder.lock(0s) catch io.Error { reason: :busy, .. } { return none }
  Hold { path, folder, _lock: lock }
}

// Returns whether the path still leads to the folder that's held.
pub fn Hold.is_in_place(self) -> Bool {
  io.stat(@path) is some(named) and @folder.stat() is some(held) and named.is_same_file(held)
}

// Holds the folder that has taken this one's place, unless another screen has that open or has left
// a plan there. `own_plan` is plan.json as this screen's last save left it.
pub fn Hold.replacement(self, own_plan: io.Stat?) -> Hold {
  taken_over = BadInput { message: "another screen has taken over" }
  replacement = try_lock(@path) else fail taken_over
  if replacement.stat_plan() is some(found) and found != own_plan { fail taken_over }
  replacement
}

pub fn Hold.stat_plan(self) -> io.Stat? { @folder.stat("plan.json") }

// Returns none before the first save.
pub fn Hold.read_plan(self) -> List<u8>? {
  io.read("{@path}/plan.json") catch io.Error { reason: :missing, .. } { return none }
}

pub fn Hold.save_plan(self, text: Str) { @folder.save("plan.json", text) }

// Makes the lists' folder if need be. It may be a link, so it's opened by its path, which is then
// checked to have led through the folder that's held.
pub fn Hold.open_lists(self) -> io.Folder {
  if not @folder.exists("lists") { @folder.make_folders("lists") }
  lists = io.Folder.open_to_edit(@lists_path())
  if not @is_in_place() { fail io.error(@path, :changed) }
  lists
}

pub fn Hold.lists_path(self) -> Path { "{@path}/lists" }
