// Who may see a plan, as NOTES.md has it. Nothing here runs. The claims on access.stet and on the
// queries hold the code to it.
import server/backend { User }
import ./access { Action }
import ./history
import ./plans
import ./roles
import ./saved_plan { Plan }
import ./state { State }

pub spec fn is_open_to(plan: Plan, user_id: Str, is_instructor: Bool) -> Bool {
  if is_instructor or user_id == plan.author_id { return true }
  match plan.stage {
    :draft => false
    :waiting => true
    :returned(own) | :checked(own) | :signed(own, _) | :issued(own, _, _) => own.user_id == user_id
  }
}

// Whether there's a plan with this id, and it's open to the user.
pub spec fn may_open(db: State, user: User, id: Str) -> Bool {
  db.plans.row(id) is some(plan) and is_open_to(plan, user.id, roles.is_instructor(user.role))
}

type Outcome<T, E> = replied(T) | refused(E)

fn outcome<T, E>(call: fn() -> T fails E) -> Outcome<T, E> {
  :replied(call() catch refusal { return :refused(refusal) })
}

// Someone who asks for a plan that isn't open to them, or tries to act on it, gets just what they
// would if it didn't exist. That includes the words of the refusal.
pub fn closed_plan_seems_not_to_exist(
  edit db: State,
  user: User,
  id: Text,
  action: Action,
) -> ProofOnly<Bool> fails nothing {
  spec is_closed = not may_open(old db, user, id)
  claim if is_closed { result }

  shown = outcome(() => plans.get(user, db, id))
  lines = outcome(() => history.of_plan(user, db, id))
  permitted = outcome(() => access.plan_to(action, db, access.reader(user), id))

  db.plans.remove(id)
  shown_after = outcome(() => plans.get(user, db, id))
  lines_after = outcome(() => history.of_plan(user, db, id))
  permitted_after = outcome(() => access.plan_to(action, db, access.reader(user), id))

  // The prover needs these one at a time.
  prove if is_closed { identical(permitted, permitted_after) }
  prove if is_closed { identical(shown, shown_after) }
  prove if is_closed { identical(lines, lines_after) }
  proof_only(identical((shown, lines, permitted), (shown_after, lines_after, permitted_after)))
}
