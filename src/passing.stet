// Passing a plan to another student. Who may give and get one depends on their accounts, which
// `plans.get` can't see. So this isn't one of a plan's `actions`, and has a query of its own.
import calls { Seen }
import server/backend { Tx }
import server/members { Member, Members }
import ./access
import ./account
import ./history
import ./limits
import ./plans { Version }
import ./state { State }

export mutation pass_on(edit db: State, edit tx: Tx, seen: Seen<Version>, student_id: Text) {
  author = author_of(db, tx.members, seen.value.id)
  pass_between(edit db, tx, seen, author, tx.members.get(student_id))
}

// This is given the accounts, so that orders.tests can call it with no sign-in.
pub fn pass_between(edit db: State, tx: Tx, seen: Seen<Version>, author: Member?, chosen: Member?) {
  (id, actor) = (seen.value.id, access.writer(tx))
  plan = access.plan(db, actor, id)
  if access.refusal_to_pass(actor, plan, author) is some(reason) { fail calls.forbidden(reason) }
  plans.check_unchanged(seen, plan)

  student = chosen else fail calls.invalid("That student isn't in the class.")
  name = account.name_of(db, student.id)
  obstacle = access.bar_to_taking(student, plan) else access.stamp_against_taking(student, plan)
  if obstacle is some(reason) { fail calls.invalid("{name} {reason}") }

  if db.plans.count_by(it => it.unfinished, student.id) >= limits.max_unfinished_plans {
    fail calls.invalid(
      "{name} already has {limits.max_unfinished_plans} plans that haven't had a sheet, and has to delete one first."
    )
  }

  giver = account.name_of(db, plan.author_id)
  history.record(edit db, tx, id, plan.passed_to(student.id), :passed(giver, name))
}

fn author_of(db: State, accounts: Members, id: Str) -> Member? {
  accounts.get((try db.plans.get(id)).author_id)
}
