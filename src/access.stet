// Who may see and do what. Queries and mutations get their rows from these functions, and don't
// test the user themselves.
import calls
import server/backend { Tx, User }
import ./roles
import ./saved_plan { Plan }
import ./state { State }

// Who is asking. Only this module can make one, so an export can't ask as someone else.
pub check Actor { id: Text, is_instructor: Bool }

pub fn reader(user: User) -> Actor {
  Actor { id: user.id, is_instructor: roles.is_instructor(user.role) }
}

// A mutation goes by its Tx, since that's who `State.rules` holds responsible.
pub fn writer(tx: Tx) -> Actor {
  Actor { id: tx.user_id, is_instructor: roles.is_instructor(tx.role) }
}

// ## Seeing

fn may_see(actor: Actor, saved: Plan) -> Bool { actor.is_instructor or saved.author_id == actor.id }

pub fn plan(db: State, actor: Actor, id: Str) -> Plan {
  if db.plans.get(id) is some(saved) and may_see(actor, saved) { return saved }
  fail calls.not_found("That plan isn't open to you. It may have been deleted.")
}

pub fn own_plans(db: State, actor: Actor) -> List<(Text, Plan)> {
  db.plans.all_with_key(it => it.author, actor.id).to_list()
}

// ## Doing

pub type Action = redraw | duplicate | delete

// Returns the plan if the actor may do this to it. Otherwise the page shows why they may not.
pub fn plan_to(action: Action, db: State, actor: Actor, id: Str) -> Plan {
  saved = plan(db, actor, id)
  if refusal(action, actor, saved) is some(reason) { fail calls.forbidden(reason) }
  saved
}

// The page offers just these.
pub fn allowed_actions(actor: Actor, saved: Plan) -> List<Action> {
  Action.all.filter(action => refusal(action, actor, saved) is none)
}

fn refusal(_action: Action, actor: Actor, saved: Plan) -> Str? {
  if saved.author_id == actor.id { none } else { "That isn't your plan." }
}
