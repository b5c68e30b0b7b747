// What the server saves, and the rules that it follows. Rows are held in memory, and each change is
// synced to a log on disk before the reply is sent.
import server/members
import server/private_rows { Private }
import server/saved_state
import server/store
import ../share/layouts { Sheet }
import ../share/lengths { BladeWidth }
import ./access
import ./limits
import ./plan_rules
import ./roles { Role }
import ./saved_plan { Entry, Plan, Stamp }

// A form shows the message that follows each `where`.
pub type UserName = Text
  where not it.is_blank() and it.char_count() <= 100, "Enter a name of up to 100 characters."

pub data PlanIndexes {
  author: store.Index<Text>,
  status: store.Index<Text>,
  unfinished: store.Index<Text>,  // by author, until the plan has had its sheet
}

pub PlanIndexes is store.Indexes<Text, Plan> {
  fn add_keys(edit self, _id: Text, plan: Plan) {
    @author.add(plan.author_id)
    @status.add(plan.status().name)
    if plan.stage is not :issued(_, _, _) { @unfinished.add(plan.author_id) }
  }
}

// A new server starts with a common blade and sheet, so that a class can begin at once.
pub data Shop {
  blade: BladeWidth = 3.2,
  sheets: List<Sheet> = [Sheet { id: "full", name: "Full sheet", length: 2440, width: 1220 }],
}

pub type State {
  pub shop: Shop = Shop {},

  // By user id. Show these to others, and not email addresses.
  pub names: store.Table<Text, UserName> = store.Table(),

  // Everyone's name when stamps began to have one, for the stamps that were saved before that.
  pub old_names: store.Table<Text, UserName> = store.Table(),
  pub plans: store.Table<Text, Plan, store.InMemory, PlanIndexes> = store.Table(),  // by id

  // By the plan's id and revision. A note is feedback on a student's work, so these rows are
  // private. Their owner is the plan's author at the time, and access.read_entry says who reads
  // them.
  pub history: store.Table<(Text, Int), Private<Entry>> = store.Table(),
}

pub State is store.Tables

pub const database = saved_state.Database<State>.new()

// Users sign in with an email address that they've shown is theirs. Their session is in a cookie.
pub const store_options: saved_state.Options = saved_state.Options {
  members: members.Options {
    token_transport: :cookie,
    names: :confirmed_emails,
    // So that an admin who leaves can be removed by another. Any admin can then demote or disable
    // the rest, so say that in your README.
    top_role: Role.admin.rank(),
  },
}

pub State is saved_state.Stored {
  keeps_members = true
  keeps_jobs = true
  staff_role = Role.instructor.rank()  // The lowest rank for an export that takes `Staff`.

  // This runs after every change, whichever mutation or job made it. If a rule is broken,
  // nothing is saved. To add a rule, copy one of these, and test it in state.tests.
  fn rules(before: State, after: State, edit tx: saved_state.Tx) {
    // A new table won't compile until it's listed here. Give it a rule, or write `name: _`.
    State { shop, names, old_names, plans, history } = after
    is_instructor = roles.is_instructor(tx.role)

    // A check is shown under its checker's name. A student only gives their own as they join.
    is_joining = names.all_changes(before.names, (id, was, _) => id == tx.user_id and was is none)
    kept_names = tx.keeps_rule("only an instructor changes a name", is_instructor or is_joining)
    proved require kept_names

    old_names_are_fixed = old_names.all_changes(before.old_names, (id, was, now) => {
      was is none and now == before.names.get(id)
    })

    kept_old_names_are_fixed =
      tx.keeps_rule("the name on an old stamp never changes", old_names_are_fixed)
    proved require kept_old_names_are_fixed

    may_set_shop = is_instructor or shop == before.shop
    kept_may_set_shop =
      tx.keeps_rule("only an instructor changes the blade or the sheets", may_set_shop)
    proved require kept_may_set_shop

    by_author = plans.all_changes(before.plans, (_, was, now) => {
      plan_rules.is_drawn_by_author(was, now, tx.user_id)
    })

    kept_by_author = tx.keeps_rule("only its author draws, sends or deletes a plan", by_author)
    proved require kept_by_author

    passed_by_instructor = plans.all_changes(before.plans, (_, was, now) => {
      plan_rules.is_passed_on_by_instructor(was, now, tx.user_id, is_instructor)
    })

    kept_passed_by_instructor = tx.keeps_rule(
      "only an instructor passes a plan on, between two other people",
      passed_by_instructor,
    )
    proved require kept_passed_by_instructor

    passed_unchanged = plans.all_changes(before.plans, (_, was, now) => {
      plan_rules.is_passed_on_unchanged(was, now)
    })

    kept_passed_unchanged =
      tx.keeps_rule("a plan is passed on with its title, layout and stage", passed_unchanged)
    proved require kept_passed_unchanged

    has_all_authors = plans.all_changes(before.plans, (_, was, now) => {
      plan_rules.remembers_its_authors(was, now)
    })

    kept_has_all_authors = tx.keeps_rule("a plan remembers its former authors", has_all_authors)
    proved require kept_has_all_authors

    copy_has_authors = plans.all_changes(before.plans, (_, was, now) => {
      plan_rules.copy_remembers_its_authors(was, now, before)
    })

    kept_copy_has_authors =
      tx.keeps_rule("a copy remembers its original's former authors", copy_has_authors)
    proved require kept_copy_has_authors

    on_shop_sheet = plans.all_changes(before.plans, (_, was, now) => {
      plan_rules.has_a_shop_sheet(was, now, before)
    })

    kept_on_shop_sheet = tx.keeps_rule("a plan's sheet comes from the shop's list", on_shop_sheet)
    proved require kept_on_shop_sheet

    has_own_sheet = plans.all_changes(before.plans, (_, was, now) => {
      plan_rules.is_not_moved_to_a_like_sheet(was, now)
    })

    kept_has_own_sheet =
      tx.keeps_rule("a plan's sheet isn't swapped for one of its name and size", has_own_sheet)
    proved require kept_has_own_sheet

    follows_grain = plans.all_changes(before.plans, (_, was, now) => {
      plan_rules.advances_only_with_the_grain(was, now)
    })

    kept_follows_grain =
      tx.keeps_rule("a plan only moves forward with every part's grain right", follows_grain)
    proved require kept_follows_grain

    can_be_sawn = plans.all_changes(before.plans, (_, was, now) => {
      plan_rules.advances_only_if_it_passes(was, now, shop.blade)
    })

    kept_can_be_sawn =
      tx.keeps_rule("a plan only moves forward if it passes with the shop's blade", can_be_sawn)
    proved require kept_can_be_sawn

    is_stocked = plans.all_changes(before.plans, (_, was, now) => {
      plan_rules.advances_only_on_a_listed_sheet(was, now, shop.sheets)
    })

    kept_is_stocked =
      tx.keeps_rule("a plan only moves forward while the shop lists its sheet", is_stocked)
    proved require kept_is_stocked

    by_classmate = plans.all_changes(before.plans, (_, was, now) => {
      plan_rules.is_checked_by_classmate(was, now, tx.user_id, is_instructor)
    })

    kept_by_classmate =
      tx.keeps_rule("only a classmate checks a plan, and never its author", by_classmate)
    proved require kept_by_classmate

    by_instructor = plans.all_changes(before.plans, (_, was, now) => {
      plan_rules.is_signed_by_instructor(was, now, tx.user_id, is_instructor)
    })

    kept_by_instructor =
      tx.keeps_rule("only an instructor signs, after someone else has checked", by_instructor)
    proved require kept_by_instructor

    is_independent = plans.all_changes(before.plans, (_, was, now) => {
      plan_rules.gains_no_stamp_of_an_author(was, now)
    })

    kept_is_independent =
      tx.keeps_rule("no author of a plan, past or present, vouches for it", is_independent)
    proved require kept_is_independent

    by_reviewer = plans.all_changes(before.plans, (_, was, now) => {
      plan_rules.is_set_back_fairly(was, now, tx.user_id, is_instructor)
    })

    kept_by_reviewer = tx.keeps_rule("only its author or a reviewer sets a plan back", by_reviewer)
    proved require kept_by_reviewer

    cancels_stamps = plans.all_changes(before.plans, (_, was, now) => {
      plan_rules.new_layout_is_a_draft(was, now)
    })

    kept_cancels_stamps = tx.keeps_rule("a plan with a new layout is a draft", cancels_stamps)
    proved require kept_cancels_stamps

    same_title = plans.all_changes(before.plans, (_, was, now) => {
      plan_rules.check_keeps_its_title(was, now)
    })

    kept_same_title =
      tx.keeps_rule("a check only stands under the title that it was for", same_title)
    proved require kept_same_title

    one_sheet = plans.all_changes(before.plans, (_, was, now) => {
      plan_rules.gets_one_sheet_once_signed(was, now, tx.user_id, is_instructor)
    })

    kept_one_sheet =
      tx.keeps_rule("only a signed plan gets a sheet, and then it never changes", one_sheet)
    proved require kept_one_sheet

    is_revised = plans.all_changes(before.plans, (_, was, now) => {
      plan_rules.change_has_new_revision(was, now)
    })

    kept_is_revised = tx.keeps_rule("every change to a plan raises its revision", is_revised)
    proved require kept_is_revised

    history_is_fixed = history.all_changes(before.history, (key, was, now) => {
      was is none or (now is none and not plans.has(key.0))
    })

    kept_history_is_fixed = tx.keeps_rule("a plan's history is never rewritten", history_is_fixed)
    proved require kept_history_is_fixed

    has_note = plans.all_changes(before.plans, (id, was, now) => {
      plan_rules.is_returned_with_a_note(was, now, added_line(before, after, tx, id))
    })

    kept_has_note = tx.keeps_rule("a plan is only returned with a note", has_note)
    proved require kept_has_note

    is_recorded = plans.all_changes(before.plans, (id, was, now) => {
      plan_rules.new_stage_or_author_has_a_line(was, now, added_line(before, after, tx, id))
    })

    kept_is_recorded =
      tx.keeps_rule("a plan's history has each change of stage or author", is_recorded)
    proved require kept_is_recorded

    is_truthful = history.all_changes(before.history, (key, was, now) => {
      if was is not none or now is none { return true }
      earlier = before.plans.get(key.0) else return false
      later = plans.get(key.0) else return false
      line = added_line(before, after, tx, key.0) else return false
      key.1 == later.revision and plan_rules.tells_the_truth(line, earlier, later, before)
    })

    kept_is_truthful =
      tx.keeps_rule("a new line of history says what its writer has just done", is_truthful)
    proved require kept_is_truthful

    leaves_no_notes = plans.all_changes(before.plans, (id, _, now) => {
      now is not none or history.count_under(id) == 0
    })

    kept_leaves_no_notes = tx.keeps_rule("a deleted plan's history goes with it", leaves_no_notes)
    proved require kept_leaves_no_notes

    has_room = plans.all_new_values(
      before.plans,
      plan => plan.author_id,
      author_id => {
        plans.count_by(it => it.unfinished, author_id) <= limits.max_unfinished_plans
      },
    )

    kept_has_room = tx.keeps_rule("nobody gets a plan if they have too many unfinished", has_room)
    proved require kept_has_room

    history_has_room = plans.all_changes(before.plans, (id, was, now) => {
      now?.stage is not some(:waiting)
        or was?.stage is some(:waiting)
        or before.history.count_under(id) < limits.full_history
    })

    kept_history_has_room =
      tx.keeps_rule("a plan with a full history isn't sent again", history_has_room)
    proved require kept_history_has_room
  }
}

// The line that a change has added under a plan's latest revision. It only counts if it has the
// caller's id and name and the time of the change, and is private to the plan's author. The rules
// read it as the caller, so that they need no way of their own into the notes.
fn added_line(before: State, after: State, tx: saved_state.Tx, id: Str) -> Entry? {
  plan = try after.plans.get(id)
  if before.history.has((id, plan.revision)) { return none }
  stored = try after.history.get((id, plan.revision))
  line = try access.read_entry(after, access.writer(tx), id, plan.revision)
  name = before.names.get(tx.user_id) else ""
  is_by_caller = line.stamp == Stamp { user_id: tx.user_id, name, at: tx.now }
  if is_by_caller and stored.owner == plan.author_id { line } else { none }
}
