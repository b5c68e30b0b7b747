// The steps from a draft to a sheet of plywood. access.stet says who may take each one.
import calls { Seen }
import server/backend { Tx }
import ../share/statuses { Note }
import ../share/verdicts { passes }
import ./history
import ./plans { Version, as_seen }
import ./saved_plan { Plan, Stamp }
import ./shop
import ./state { State }

export mutation submit(edit db: State, edit tx: Tx, seen: Seen<Version>) {
  plan = as_seen(:submit, db, tx, seen)
  check_can_advance(db, plan)
  submitted = plan.moved_to(:waiting, tx.now)
  history.record(edit db, tx, seen.value.id, submitted, :submitted)
}

export mutation withdraw(edit db: State, edit tx: Tx, seen: Seen<Version>) {
  plan = as_seen(:withdraw, db, tx, seen)
  history.record(edit db, tx, seen.value.id, plan.moved_to(:draft, tx.now), :withdrawn)
}

export mutation check(edit db: State, edit tx: Tx, seen: Seen<Version>) {
  plan = as_seen(:check, db, tx, seen)
  check_can_advance(db, plan)
  checked = plan.moved_to(:checked(stamp(tx)), tx.now)
  history.record(edit db, tx, seen.value.id, checked, :checked)
}

export mutation send_back(edit db: State, edit tx: Tx, seen: Seen<Version>, note: Note) {
  returned = as_seen(:send_back, db, tx, seen).moved_to(:returned(stamp(tx)), tx.now)
  history.record(edit db, tx, seen.value.id, returned, :returned(note))
}

export mutation sign(edit db: State, edit tx: Tx, seen: Seen<Version>) {
  plan = as_seen(:sign, db, tx, seen)
  :checked(checker) = plan.stage else panic("only a checked plan may be signed")
  check_can_advance(db, plan)
  signed = plan.moved_to(:signed(checker, stamp(tx)), tx.now)
  history.record(edit db, tx, seen.value.id, signed, :signed)
}

export mutation hand_out(edit db: State, edit tx: Tx, seen: Seen<Version>) {
  plan = as_seen(:hand_out, db, tx, seen)
  :signed(checker, signer) = plan.stage else panic("only a signed plan may have a sheet")
  check_can_advance(db, plan)
  issued = plan.moved_to(:issued(checker, signer, stamp(tx)), tx.now)
  history.record(edit db, tx, seen.value.id, issued, :issued)
}

fn stamp(tx: Tx) -> Stamp { Stamp { user_id: tx.user_id, at: tx.now } }

fn check_can_advance(db: State, plan: Plan) {
  if shop.reason_to_hold(db, plan) is some(reason) { fail calls.invalid(reason) }
  if not passes(plan.layout) {
    fail calls.invalid("This layout can't be sawn yet. Fix it first.")
  }
}
