// Keeps practice apart from real work.
import ./sheet { BadInput }

// A run with --at is practice, and a plan is of the same kind as the run that began it. An older
// plan has no kind.
pub type Kind = real | practice

// Fails unless a run of this kind may open the plan, or save over it.
pub fn check(run_kind: Kind, plan_kind: Kind?) {
  if plan_kind is some(kind) and kind != run_kind { fail BadInput { message: advice(kind) } }
}

table advice(plan_kind: Kind) -> Str {
  :real     => "this plan is real, so leave out --at, or practice on a copy of the three files"
  :practice => "this plan is practice, since it was begun with --at. To begin real work, delete rerouted/"
}

// A plan of no kind may be real work, so practice mustn't make it its own.
pub table kind_to_save(run_kind: Kind, plan_kind: Kind?) -> Kind? {
  :real     | _ => :real
  :practice | _ => plan_kind
}
