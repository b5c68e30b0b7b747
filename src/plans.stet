// Opening a plan, and what its author does to it.
import calls { Edit, Seen }
import server/backend { Tx, User }
import ../share/designs { DesignParts, design_parts, layout_parts }
import ../share/layouts { Layout, Sheet }
import ../share/lengths { BladeWidth }
import ../share/statuses { Status }
import ./access { Action }
import ./account
import ./history
import ./limits
import ./plan_rules
import ./privacy
import ./saved_plan { Plan, Stamp, Title }
import ./shop
import ./stamps
import ./state { State }

// A plan as someone saw it. Their screen may be out of date, so a decision passes this in place of
// an id, and is refused if the plan has changed since.
pub data Version { id: Text, revision: Int }

pub data ShownStamp { name: Text, at: Moment }

pub data ShownPlan {
  version: Version,
  title: Title,
  author: Text,
  is_mine: Bool,
  has_former_authors: Bool,  // Only its author is told, since it's part of the plan's history.
  layout: Layout,
  status: Status,
  check: ShownStamp?,
  signature: ShownStamp?,
  handout: ShownStamp?,
  hold: Text?,
  changed_blade: BladeWidth?,  // the shop's, if it has changed since the sheet was handed out
  actions: List<Action>,
}

// What a student chooses. The sheet's size and the blade's width come from the shop.
pub data Design { title: Title, sheet_id: Text, parts: DesignParts }

fn Design.new(plan: Plan) -> Design {
  Layout { sheet, parts, .. } = plan.layout
  Design { title: plan.title, sheet_id: sheet.id, parts: design_parts(parts) }
}

export query get(user: User, db: State, id: Text) -> ShownPlan {
  claim succeeds == privacy.may_open(db, user, id)
  claim if succeeds {
    db.plans.row(id) is some(saved)
      and result.actions == access.allowed_actions(access.reader(user), saved)
      and result.layout == saved.layout
      and result.version == Version { id, revision: saved.revision }
      and result.check?.name == saved.check().map(it => stamps.name_on(db, it))
      and result.signature?.name == saved.signature().map(it => stamps.name_on(db, it))
      and result.handout?.name == saved.handout().map(it => stamps.name_on(db, it))
  }

  claim if succeeds and db.plans.row(id) is some(saved) {
    (result.hold is none)
      == (saved.stage is :issued(_, _, _)
        or (saved.layout.blade == db.shop.blade
          and plan_rules.lists(db.shop.sheets, saved.layout.sheet)))
  }

  // Whoever opens a plan that has had its sheet learns which blade is really on the saw.
  claim if succeeds and db.plans.row(id) is some(saved) {
    if saved.stage is :issued(_, _, _) and saved.layout.blade != db.shop.blade {
      result.changed_blade == db.shop.blade
    } else {
      result.changed_blade is none
    }
  }

  actor = access.reader(user)
  plan = access.plan(db, actor, id)
  is_mine = access.is_author(actor, plan)
  ShownPlan {
    version: Version { id, revision: plan.revision },
    title: plan.title,
    author: account.name_of(db, plan.author_id),
    is_mine,
    has_former_authors: is_mine and not plan.former_author_ids.is_empty(),
    layout: plan.layout,
    status: plan.status(),
    check: shown_stamp(db, plan.check()),
    signature: shown_stamp(db, plan.signature()),
    handout: shown_stamp(db, plan.handout()),
    hold: shop.reason_to_hold(db, plan),
    changed_blade: shop.blade_since_handout(db, plan),
    actions: access.allowed_actions(actor, plan),
  }
}

fn shown_stamp(db: State, stamp: Stamp?) -> ShownStamp? {
  stamp.map(it => ShownStamp { name: stamps.name_on(db, it), at: it.at })
}

export mutation create(edit db: State, edit tx: Tx, title: Title, sheet_id: Text) -> Text {
  claim if succeeds {
    db.plans.row(result) is some(made) and made.former_author_ids.is_empty()
  }

  // allow(slow-guard): The guard on `Parts` loops over the parts, and there are none yet.
  layout = Layout { sheet: shop.stocked_sheet(db, sheet_id), blade: db.shop.blade, parts: [] }
  add_draft(edit db, edit tx, title, layout, [])
}

export mutation duplicate(edit db: State, edit tx: Tx, id: Text) -> Text {
  // Just the people who have drawn the original have drawn the copy.
  claim if succeeds {
    (old db).plans.row(id) is some(copied)
      and db.plans.row(result) is some(made)
      and made.author_id == copied.author_id
      and made.former_author_ids == copied.former_author_ids
  }

  original = access.plan_to(:duplicate, db, access.writer(tx), id)
  title = Title.of("Copy of {original.title}") else original.title
  layout = Layout { ..original.layout, blade: db.shop.blade }
  add_draft(edit db, edit tx, title, layout, original.former_author_ids)
}

fn add_draft(
  edit db: State,
  edit tx: Tx,
  title: Title,
  layout: Layout,
  former_author_ids: List<Text>,
) -> Text {
  if db.plans.count_by(it => it.unfinished, tx.user_id) >= limits.max_unfinished_plans {
    fail calls.invalid(
      "You can have up to {limits.max_unfinished_plans} plans that haven't had a sheet. Delete one first."
    )
  }

  id = tx.new_id()
  db.plans.insert(id, Plan {
    author_id: tx.user_id,
    former_author_ids,
    title,
    layout,
    changed_at: tx.now,
  })

  id
}

// `blade` is the one that the editor gave its verdict and its warning for. The reply is the design
// as it was saved, which the editor's form goes on from.
export mutation save(
  edit db: State,
  edit tx: Tx,
  id: Text,
  blade: BladeWidth,
  change: Edit<Design>,
) -> Design {
  claim if succeeds {
    db.plans.row(id) is some(saved)
      and saved.title == result.title
      and saved.layout.sheet.id == result.sheet_id
      and saved.layout.parts == result.parts.map(row => row.part())
      and saved.layout.blade == blade
  }

  // Nobody loses a check or a signature without a change to the layout.
  claim if succeeds and db.plans.row(id)?.layout == (old db).plans.row(id)?.layout {
    db.plans.row(id)?.stage == (old db).plans.row(id)?.stage
  }

  plan = access.plan_to(:redraw, db, access.writer(tx), id)
  check_blade_is_shops(db, blade)
  Design { title, sheet_id, parts } = change.over(Design(plan))
  sheet = sheet_after_choosing(db, plan.layout.sheet, sheet_id)
  layout = Layout { sheet, blade, parts: layout_parts(parts) }

  // Saving a plan as it was mustn't interrupt someone who is reading it.
  if title != plan.title or layout != plan.layout {
    if layout == plan.layout { check_may_be_retitled(plan) }
    store_redrawn(edit db, tx, id, plan, plan.redrawn(title, layout, tx.now))
  }

  Design { title, sheet_id: sheet.id, parts }
}

fn check_blade_is_shops(db: State, blade: BladeWidth) {
  if blade != db.shop.blade {
    fail calls.invalid(
      "The shop's blade is now {db.shop.blade} mm. Look the layout over, and save it again."
    )
  }
}

// A plan may stay on its own sheet, even if the shop no longer lists that. It also stays on it if
// the chosen one is the same but for its id, so the result's id may not be `chosen_id`.
fn sheet_after_choosing(db: State, own: Sheet, chosen_id: Str) -> Sheet {
  if chosen_id == own.id { own } else { own.after_choosing(shop.stocked_sheet(db, chosen_id)) }
}

fn check_may_be_retitled(plan: Plan) {
  if plan.check() is not none {
    fail calls.invalid(
      "This plan was checked as “{plan.title}”, so its title can only change along with its layout.",
      field: "title",
    )
  }
}

// The history only has a save that sets the plan back to a draft.
fn store_redrawn(edit db: State, tx: Tx, id: Str, was: Plan, take now: Plan) {
  if now.stage == was.stage {
    db.plans.put(id, now)
  } else {
    history.record(edit db, tx, id, now, :redrawn(was.status()))
  }
}

export mutation delete(edit db: State, edit tx: Tx, seen: Seen<Version>) {
  _ = as_seen(:delete, db, tx, seen)
  db.plans.remove(seen.value.id)
  history.erase(edit db, seen.value.id)
}

// Returns the plan if the caller may do this to it, and it's still as they saw it.
pub fn as_seen(action: Action, db: State, tx: Tx, seen: Seen<Version>) -> Plan {
  claim if succeeds {
    db.plans.row(seen.value.id) == result and result.revision == seen.value.revision
  }

  plan = access.plan_to(action, db, access.writer(tx), seen.value.id)
  check_unchanged(seen, plan)
  plan
}

pub fn check_unchanged(seen: Seen<Version>, plan: Plan) {
  seen.check_unchanged(
    Version { id: seen.value.id, revision: plan.revision },
    message: "This plan has changed since you saw it. Look it over again first.",
  )
}
