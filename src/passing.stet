// Passing a plan to another student. Who may give and get one depends on their accounts, which
// `plans.get` can't see. So this isn't one of a plan's `actions`, and has a query of its own.
import calls { Seen }
import unicode
import server/backend { Tx, User }
import server/members { Member, Members }
import ./access { Actor }
import ./account
import ./history
import ./limits
import ./plans { Version }
import ./privacy
import ./roles
import ./saved_plan { Plan }
import ./state { database, State }

pub data Candidate { key id: Text, label: Text }

// Whom the caller may choose from, or why they can't pass this plan on.
pub type Offer = open(List<Candidate>) | closed(reason: Text)

export query offer(user: User, id: Text) -> Offer {
  offer_in(database.state(), database.members(), user, id)
}

// Someone who has no room for the plan, or who checked it, is listed, and the refusal explains.
fn offer_in(db: State, accounts: Members, user: User, id: Str) -> Offer {
  claim succeeds == privacy.may_open(db, user, id)
  claim if succeeds {
    (result is :open(_))
      == (roles.is_instructor(user.role) and can_be_passed(db, accounts, id, user.id))
  }

  actor = access.reader(user)
  plan = access.plan(db, actor, id)
  if access.refusal_to_pass(actor, plan, accounts.get(plan.author_id)) is some(reason) {
    return :closed(reason)
  }

  :open(candidates(db, actor, accounts.list().items, plan))
}

// Those who share a name are told apart by their email addresses.
fn candidates(db: State, actor: Actor, everyone: [Member], plan: Plan) -> List<Candidate> {
  var name_counts = Map<Text, Int>()
  for member in everyone {
    name_counts.get_or_insert(unicode.name_key(account.name_of(db, member.id)), 0) += 1
  }

  listed = everyone
    .filter(member => access.bar_to_taking(actor, member, plan) is none)
    .map(member => {
      name = account.name_of(db, member.id)
      is_unique = name_counts.get(unicode.name_key(name)) == 1
      Candidate { id: member.id, label: if is_unique { name } else { "{name} ({member.name})" } }
    })

  listed.sorted_by(candidate => unicode.name_key(candidate.label))
}

export mutation pass_on(edit db: State, edit tx: Tx, seen: Seen<Version>, student_id: Text) {
  spec id = seen.value.id
  claim succeeds
    == (roles.is_instructor(old tx.role)
      and can_be_passed(old db, old tx.members, id, old tx.user_id)
      and (old db).plans.row(id)?.revision == seen.value.revision
      and can_take(old db, old tx.members, id, old tx.user_id, student_id))

  // The plan goes to the student who was chosen. Nothing else is touched but its one new line.
  claim if succeeds {
    (old db).plans.row(id) is some(was)
      and db.plans.row(id) is some(now)
      and now.author_id == (old tx.members).get(student_id)?.id
      and now.changed_at == was.changed_at
      and db.plans.differs_only_at((old db).plans, id)
      and db.history.differs_only_at((old db).history, (id, now.revision))
  }

  author = author_of(db, tx.members, seen.value.id)
  pass_between(edit db, tx, seen, author, tx.members.get(student_id))
}

// This is given the accounts, so that orders.tests can call it with no sign-in.
pub fn pass_between(edit db: State, tx: Tx, seen: Seen<Version>, author: Member?, chosen: Member?) {
  (id, actor) = (seen.value.id, access.writer(tx))
  plan = access.plan(db, actor, id)
  if access.refusal_to_pass(actor, plan, author) is some(reason) { fail calls.forbidden(reason) }
  plans.check_unchanged(seen, plan)

  student = chosen else fail calls.invalid("That student isn't in the class.")
  name = account.name_of(db, student.id)
  obstacle =
    access.bar_to_taking(actor, student, plan) else access.stamp_against_taking(student, plan)
  if obstacle is some(reason) { fail calls.invalid("{name} {reason}") }

  if db.plans.count_by(it => it.unfinished, student.id) >= limits.max_unfinished_plans {
    fail calls.invalid(
      "{name} already has {limits.max_unfinished_plans} plans that haven't had a sheet, and has to delete one first."
    )
  }

  giver = account.name_of(db, plan.author_id)
  history.record(edit db, tx, id, plan.passed_to(student.id), :passed(giver, name))
}

fn author_of(db: State, accounts: Members, id: Str) -> Member? {
  accounts.get((try db.plans.get(id)).author_id)
}

// ## For the claims

spec fn can_be_passed(db: State, accounts: Members, id: Str, caller_id: Str) -> Bool {
  db.plans.row(id) is some(plan)
    and plan.stage is not :issued(_, _, _)
    and plan.author_id != caller_id
    and accounts.get(plan.author_id) is some(author)
    and not roles.is_instructor(author.role)
}

spec fn can_take(db: State, accounts: Members, id: Str, caller_id: Str, student_id: Str) -> Bool {
  db.plans.row(id) is some(plan)
    and accounts.get(student_id) is some(student)
    and not (roles.is_instructor(student.role) or student.disabled or student.invited)
    and student.id != caller_id
    and student.id != plan.author_id
    and student.id != plan.check()?.user_id
    and student.id != plan.signature()?.user_id
    and db.plans.rows_with(it => it.unfinished, student.id).size() < limits.max_unfinished_plans
}
