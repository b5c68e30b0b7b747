// Who may see and do what. Queries and mutations get their rows from these functions, and don't
// test the user themselves.
import calls
import server/backend { Staff, Tx, User }
import server/members { Member }
import server/private_rows
import ../share/statuses { Status }
import ./privacy
import ./roles
import ./saved_plan { Entry, Plan }
import ./state { State }

// Who is asking. Only this module can make one, so an export can't ask as someone else.
pub check Actor { id: Text, is_instructor: Bool }

pub fn reader(user: User) -> Actor {
  claim result.id == user.id and result.is_instructor == roles.is_instructor(user.role)

  Actor { id: user.id, is_instructor: roles.is_instructor(user.role) }
}

// A mutation goes by its Tx, since that's who `State.rules` holds responsible.
pub fn writer(tx: Tx) -> Actor {
  claim result.id == tx.user_id and result.is_instructor == roles.is_instructor(tx.role)

  Actor { id: tx.user_id, is_instructor: roles.is_instructor(tx.role) }
}

// ## Seeing

pub fn is_author(actor: Actor, saved: Plan) -> Bool { saved.author_id == actor.id }

fn may_see(actor: Actor, saved: Plan) -> Bool {
  claim result == privacy.is_open_to(saved, actor.id, actor.is_instructor)

  // No classmate sees a draft.
  claim if saved.stage is :draft {
    result == (actor.is_instructor or actor.id == saved.author_id)
  }

  actor.is_instructor
    or is_author(actor, saved)
    or saved.stage is :waiting
    or saved.check()?.user_id == actor.id
    or saved.sent_back()?.user_id == actor.id
}

pub fn plan(db: State, actor: Actor, id: Str) -> Plan {
  if db.plans.get(id) is some(saved) and may_see(actor, saved) { return saved }
  fail calls.not_found(
    "That plan isn't open to you. Someone else may have checked it, or its author may have taken it back."
  )
}

pub fn own_plans(db: State, actor: Actor) -> List<(Text, Plan)> {
  claim every found in result {
    db.plans.row(found.0) == found.1 and found.1.author_id == actor.id
  }

  db.plans.all_with_key(it => it.author, actor.id).to_list()
}

pub fn all_plans(db: State, _: Staff) -> List<(Text, Plan)> { db.plans.all().to_list() }

// The plans with this status that the actor could move on by `action`.
pub fn queue(db: State, actor: Actor, status: Status, action: Action) -> List<(Text, Plan)> {
  found = db.plans.all_with_key(it => it.status, status.name).to_list()
  found.filter(((_, saved)) => may_see(actor, saved) and refusal(action, actor, saved) is none)
}

// The lines of a plan's history that the actor may read, each with its revision.
pub fn history(db: State, actor: Actor, id: Str) -> List<(Int, Entry)> {
  claim if succeeds {
    every line in result { read_entry(db, actor, id, line.0) == line.1 }
  }

  _ = plan(db, actor, id)
  keys = db.history.all().under(id).keys()
  keys.filter_map(key => (key.1, try read_entry(db, actor, id, key.1)))
}

// This goes by the plan's author, and not by the row's owner, who was its author when it was saved.
pub fn read_entry(db: State, actor: Actor, id: Str, revision: Int) -> Entry? {
  spec is_own = db.plans.row(id)?.author_id == actor.id
  claim if result is some(shown) {
    actor.is_instructor or is_own or actor.id == shown.stamp.user_id
  }

  claim if actor.is_instructor or is_own {
    (result is none) == (db.history.row((id, revision)) is none)
  }

  stored = try db.history.get((id, revision))
  entry = try stored.read(private_rows.read_as(stored.owner))
  may_read = actor.is_instructor
    or actor.id == entry.stamp.user_id
    or db.plans.get(id)?.author_id == actor.id
  if may_read { entry } else { none }
}

// ## Doing

pub type Action =
  | redraw
  | duplicate
  | delete
  | submit
  | withdraw
  | check
  | send_back
  | sign
  | hand_out

// Returns the plan if the actor may do this to it. Otherwise the page shows why they may not.
pub fn plan_to(action: Action, db: State, actor: Actor, id: Str) -> Plan {
  saved = plan(db, actor, id)
  if refusal(action, actor, saved) is some(reason) { fail calls.forbidden(reason) }
  saved
}

// The page offers just these.
pub fn allowed_actions(actor: Actor, saved: Plan) -> List<Action> {
  claim every action: Action {
    result.has(action) == (refusal(action, actor, saved) is none)
  }

  Action.all.filter(action => refusal(action, actor, saved) is none)
}

fn refusal(action: Action, actor: Actor, saved: Plan) -> Str? {
  // The rules in state.stet would all hold if everything were refused, so these say exactly who
  // may.
  spec has_been_own = actor.id == saved.author_id or saved.former_author_ids.has(actor.id)
  claim if action is :check {
    (result is none) == (saved.stage is :waiting and not has_been_own and not actor.is_instructor)
  }

  claim if action is :sign {
    (result is none)
      == (actor.is_instructor
        and not has_been_own
        and saved.stage is :checked(stamp)
        and actor.id != stamp.user_id)
  }

  spec is_own = actor.id == saved.author_id
  claim match action {
    :duplicate => (result is none) == is_own
    :redraw | :delete => (result is none) == (is_own and saved.stage is not :issued(_, _, _))
    :submit => (result is none) == (is_own and saved.stage is :draft | :returned(_))
    :withdraw => (result is none) == (is_own and saved.stage is :waiting)
    :send_back => (result is none)
      == (not is_own
        and (saved.stage is :waiting
          or (actor.is_instructor and saved.stage is :checked(_) | :signed(_, _))))
    :hand_out =>
      (result is none) == (actor.is_instructor and not is_own and saved.stage is :signed(_, _))
    :check | :sign => true
  }

  refusals(action, relation(actor, saved), past_part(actor, saved), saved.status())
}

type Relation = author | classmate | instructor

fn relation(actor: Actor, saved: Plan) -> Relation {
  if is_author(actor, saved) {
    :author
  } else if actor.is_instructor {
    :instructor
  } else {
    :classmate
  }
}

// What someone has already done for a plan. It still counts if they've since been made an
// instructor, or the plan has been passed on.
type PastPart = checked | drew | neither

fn past_part(actor: Actor, saved: Plan) -> PastPart {
  if saved.check()?.user_id == actor.id {
    :checked
  } else if saved.former_author_ids.has(actor.id) {
    :drew
  } else {
    :neither
  }
}

const used_to_be_yours = "This plan, or one that it was copied from, used to be yours, so someone else has to vouch for it."

// The first row that matches wins.
table refusals(action: Action, who: Relation, past: PastPart, status: Status) -> Str? {
  :sign              | :instructor | :checked | _                   => "You checked this plan, so another instructor has to sign it."
  :duplicate         | :author     | _        | _                   => none
  _                  | _           | _        | :issued             => "This plan has already had its sheet."
  :redraw or :delete | :author     | _        | _                   => none
  :submit            | :author     | _        | :draft or :returned => none
  :submit            | :author     | _        | _                   => "You've already asked for a check."
  :withdraw          | :author     | _        | :waiting            => none
  :withdraw          | :author     | _        | _                   => "This plan isn't waiting for a check."
  :check             | :author     | _        | _                   => "You can't check your own plan."
  :check             | :instructor | _        | _                   => "The check has to come from a classmate."
  :check             | :classmate  | :drew    | :waiting            => used_to_be_yours
  :check             | :classmate  | _        | :waiting            => none
  :check             | :classmate  | _        | _                   => "This plan isn't waiting for a check."
  _                  | :author     | _        | _                   => "You can't do that for your own plan."
  :send_back         | _           | _        | :waiting            => none
  :send_back         | :instructor | _        | :checked or :signed => none
  :send_back         | _           | _        | _                   => "This plan isn't waiting for you."
  :sign              | :instructor | :drew    | :checked            => used_to_be_yours
  :sign              | :instructor | _        | :checked            => none
  :sign              | :instructor | _        | :signed             => "This plan has already been signed."
  :sign              | :instructor | _        | _                   => "A classmate has to check this plan first."
  :hand_out          | :instructor | _        | :signed             => none
  :hand_out          | :instructor | _        | _                   => "This plan isn't signed."
  :sign or :hand_out | :classmate  | _        | _                   => "Only an instructor can do that."
  _                  | _           | _        | _                   => "That isn't your plan."
}

// ## Passing a plan on

pub fn refusal_to_pass(actor: Actor, saved: Plan, author: Member?) -> Str? {
  if not actor.is_instructor { return "Only an instructor can do that." }
  if saved.status() is :issued { return "This plan has already had its sheet." }
  is_students = author is some(account) and not roles.is_instructor(account.role)
  if is_students and not is_author(actor, saved) { return none }
  "Only a student's plan can be passed on."
}

// Why this member's account can't take the plan, in words that follow their name.
pub fn bar_to_taking(instructor: Actor, member: Member, saved: Plan) -> Str? {
  if member.id == saved.author_id { return "is already this plan's author." }
  if member.id == instructor.id or roles.is_instructor(member.role) {
    return "is an instructor, and a plan can only go to a student."
  }

  if member.disabled { return "is disabled." }
  if member.invited { return "hasn't accepted their invitation yet." }
  none
}

// The same, for a stamp of theirs that the plan would keep. A signer may now be a student.
pub fn stamp_against_taking(member: Member, saved: Plan) -> Str? {
  if saved.check()?.user_id == member.id {
    return "checked this plan, and nobody checks their own. Return it first, or choose someone else."
  }

  if saved.signature()?.user_id == member.id {
    return "signed this plan, and nobody signs their own. Return it first, or choose someone else."
  }

  none
}
