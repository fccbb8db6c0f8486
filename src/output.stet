// Opens the saved work at a start, and saves it after each change.
import io
import ./hold { Hold }
import ./list_files { ListFiles }
import ./passengers { Passenger, has_no_tag_twice }
import ./plan { Plan }
import ./practice { Kind }
import ./restoring { Restored }
import ./saved
import ./schedule { AirportId, Schedule }

pub type Output {
  run_kind: Kind,
  plan_kind: Kind?,
  own_plan: io.Stat? = none,  // plan.json, as this screen's last save left it
  lists: ListFiles,
}

// Also returns the plan to carry on from, which is a new one before the first save.
pub fn Output.open(
  hold: Hold,
  run_kind: Kind,
  take schedule: Schedule,
  hub: AirportId,
  passengers: [Passenger],
  now: Moment,
) -> (Output, Restored) {
  proved require has_no_tag_twice(passengers)

  var plan_kind: Kind? = run_kind
  restored = if hold.read_plan() is some(source) {
    plan_kind = saved.kind_of(source)
    practice.check(run_kind, plan_kind)
    restoring.restore(source, schedule, hub, passengers, now)
  } else {
    Restored { plan: Plan.new(schedule, hub, passengers) }
  }

  lists = ListFiles.new(hold.lists_path(), restored.new_keys)
  (Output { run_kind, plan_kind: practice.kind_to_save(run_kind, plan_kind), lists }, restored)
}

// If the folder has been replaced, this saves in the new one, unless that's another screen's.
pub fn Output.write(edit self, hold: Hold, plan: Plan, passengers: [Passenger]) {
  if hold.is_in_place() {
    @write_in(hold, plan, passengers)
  } else {
    @write_in(hold.replacement(@own_plan), plan, passengers)
  }
}

// The plan goes first, since the lists can be made again from it.
fn Output.write_in(edit self, hold: Hold, plan: Plan, passengers: [Passenger]) {
  // A plan of the other kind may have been copied in.
  if hold.read_plan() is some(source) { practice.check(@run_kind, saved.kind_of(source)) }

  hold.save_plan(saved.encode(plan, passengers, @plan_kind, @lists.keys)) catch e {
    @own_plan = hold.stat_plan()  // It may have been replaced all the same.
    fail e
  }

  @own_plan = hold.stat_plan()
  @lists.write(hold.open_lists(), plan, passengers)
}
