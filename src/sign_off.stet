// The steps from a draft to a sheet of plywood. access.stet says who may take each one.
import calls { Seen }
import server/backend { Tx }
import ../share/verdicts { passes }
import ./plans { Version, as_seen }
import ./saved_plan { Plan, Stage, Stamp }
import ./shop
import ./state { State }

export mutation submit(edit db: State, edit tx: Tx, seen: Seen<Version>) {
  plan = as_seen(:submit, db, tx, seen)
  advance(edit db, tx, seen.value.id, plan, :waiting)
}

export mutation withdraw(edit db: State, edit tx: Tx, seen: Seen<Version>) {
  plan = as_seen(:withdraw, db, tx, seen)
  db.plans.put(seen.value.id, plan.moved_to(:draft, tx.now))
}

export mutation check(edit db: State, edit tx: Tx, seen: Seen<Version>) {
  plan = as_seen(:check, db, tx, seen)
  advance(edit db, tx, seen.value.id, plan, :checked(stamp(tx)))
}

export mutation sign(edit db: State, edit tx: Tx, seen: Seen<Version>) {
  plan = as_seen(:sign, db, tx, seen)
  :checked(checker) = plan.stage else panic("only a checked plan may be signed")
  advance(edit db, tx, seen.value.id, plan, :signed(checker, stamp(tx)))
}

export mutation hand_out(edit db: State, edit tx: Tx, seen: Seen<Version>) {
  plan = as_seen(:hand_out, db, tx, seen)
  :signed(checker, signer) = plan.stage else panic("only a signed plan may have a sheet")
  advance(edit db, tx, seen.value.id, plan, :issued(checker, signer, stamp(tx)))
}

fn stamp(tx: Tx) -> Stamp { Stamp { user_id: tx.user_id, at: tx.now } }

fn advance(edit db: State, tx: Tx, id: Str, plan: Plan, stage: Stage) {
  if shop.reason_to_hold(db, plan) is some(reason) { fail calls.invalid(reason) }
  if not passes(plan.layout) {
    fail calls.invalid("This layout can't be sawn yet. Fix it first.")
  }

  db.plans.put(id, plan.moved_to(stage, tx.now))
}
