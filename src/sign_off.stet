// The steps from a draft to a sheet of plywood. access.stet says who may take each one.
import calls { Seen }
import server/backend { Tx }
import ../share/statuses { Note, Status }
import ../share/verdicts { passes }
import ./access { Action }
import ./history
import ./limits
import ./plan_rules
import ./plans { Version, as_seen }
import ./saved_plan { Plan }
import ./shop
import ./stamps { stamp }
import ./state { State }

export mutation submit(edit db: State, edit tx: Tx, seen: Seen<Version>) {
  claim if succeeds { moved_as_seen(old db, db, seen.value, :waiting) }
  claim succeeds
    == (is_ready(:submit, old db, old tx, seen.value)
      and (old db).history.count_in(:under(seen.value.id)) < limits.full_history)

  plan = as_seen(:submit, db, tx, seen)
  check_can_advance(db, plan)
  if db.history.count_under(seen.value.id) >= limits.full_history {
    fail calls.invalid("This plan has been sent too many times. Make a copy, and send that.")
  }

  submitted = plan.moved_to(:waiting, tx.now)
  history.record(edit db, tx, seen.value.id, submitted, :submitted)
}

export mutation withdraw(edit db: State, edit tx: Tx, seen: Seen<Version>) {
  claim if succeeds { moved_as_seen(old db, db, seen.value, :draft) }

  plan = as_seen(:withdraw, db, tx, seen)
  history.record(edit db, tx, seen.value.id, plan.moved_to(:draft, tx.now), :withdrawn)
}

export mutation check(edit db: State, edit tx: Tx, seen: Seen<Version>) {
  claim if succeeds { moved_as_seen(old db, db, seen.value, :checked) }
  claim succeeds == is_ready(:check, old db, old tx, seen.value)

  plan = as_seen(:check, db, tx, seen)
  check_can_advance(db, plan)
  checked = plan.moved_to(:checked(stamp(db, tx)), tx.now)
  history.record(edit db, tx, seen.value.id, checked, :checked)
}

export mutation send_back(edit db: State, edit tx: Tx, seen: Seen<Version>, note: Note) {
  claim if succeeds { moved_as_seen(old db, db, seen.value, :returned) }

  returned = as_seen(:send_back, db, tx, seen).moved_to(:returned(stamp(db, tx)), tx.now)
  history.record(edit db, tx, seen.value.id, returned, :returned(note))
}

export mutation sign(edit db: State, edit tx: Tx, seen: Seen<Version>) {
  claim if succeeds { moved_as_seen(old db, db, seen.value, :signed) }
  claim succeeds == is_ready(:sign, old db, old tx, seen.value)

  plan = as_seen(:sign, db, tx, seen)
  :checked(checker) = plan.stage else panic("only a checked plan may be signed")
  check_can_advance(db, plan)
  signed = plan.moved_to(:signed(checker, stamp(db, tx)), tx.now)
  history.record(edit db, tx, seen.value.id, signed, :signed)
}

export mutation hand_out(edit db: State, edit tx: Tx, seen: Seen<Version>) {
  claim if succeeds { moved_as_seen(old db, db, seen.value, :issued) }
  claim succeeds == is_ready(:hand_out, old db, old tx, seen.value)

  plan = as_seen(:hand_out, db, tx, seen)
  :signed(checker, signer) = plan.stage else panic("only a signed plan may have a sheet")
  check_can_advance(db, plan)
  issued = plan.moved_to(:issued(checker, signer, stamp(db, tx)), tx.now)
  history.record(edit db, tx, seen.value.id, issued, :issued)
}

// The plan was still at the revision that the caller saw, and now has this status. No other plan
// has changed.
spec fn moved_as_seen(before: State, after: State, seen: Version, status: Status) -> Bool {
  before.plans.row(seen.id)?.revision == seen.revision
    and after.plans.row(seen.id)?.status() == status
    and after.plans.differs_only_at(before.plans, seen.id)
}

// The rules would all hold if no plan ever moved forward, so this says exactly when one does.
spec fn is_ready(action: Action, db: State, tx: Tx, seen: Version) -> Bool {
  db.plans.row(seen.id) is some(plan)
    and plan.revision == seen.revision
    and access.allowed_actions(access.writer(tx), plan).has(action)
    and plan.layout.blade == db.shop.blade
    and plan_rules.lists(db.shop.sheets, plan.layout.sheet)
    and passes(plan.layout)
}

fn check_can_advance(db: State, plan: Plan) {
  if shop.reason_to_hold(db, plan) is some(reason) { fail calls.invalid(reason) }
  if not passes(plan.layout) {
    fail calls.invalid("This layout can't be sawn yet. Fix it first.")
  }
}
