// What the program writes, which is all under FOLDER/rerouted.
import io
import system { Path }
import ./plan { Plan }
import ./saved
import ./sheet { BadInput }

pub type Output { folder: Path }

pub fn Output.new(input_folder: Path) -> Output { Output { folder: "{input_folder}/rerouted" } }

// Two programs on one plan would each give away the same space, so only one may hold this lock.
pub fn Output.lock(self) -> io.Lock {
  io.make_folders(@folder)
  io.lock("{@folder}/", 0s) catch io.Error { reason: :busy, .. } {
    fail BadInput { message: "these bags are already open on another screen" }
  }
}

// Returns none before the first save.
pub fn Output.read_plan(self) -> List<u8>? {
  io.read("{@folder}/plan.json") catch io.Error { reason: :missing, .. } { none }
}

pub fn Output.write(edit self, plan: Plan) { io.save("{@folder}/plan.json", saved.encode(plan)) }
