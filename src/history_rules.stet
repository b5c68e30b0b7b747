// How a plan's history, and people's names, may change. These work as those in plan_rules.stet do,
// and each heading is the name of a rule in NOTES.md.
import server/saved_state { Tx }
import ./access
import ./limits
import ./roles
import ./saved_plan { Entry, Plan, Stamp }
import ./state { State }

// ## History

pub fn is_never_rewritten(before: State, after: State, edit tx: Tx) {
  holds = after.history.all_changes(before.history, (key, was, now) => {
    was is none or (now is none and not after.plans.has(key.0))
  })

  kept = tx.keeps_rule("a plan's history is never rewritten", holds)
  proved require kept
}

// A Note's type rules out a blank one.
pub fn plan_is_returned_with_a_note(before: State, after: State, edit tx: Tx) {
  holds = after.plans.all_changes(before.plans, (id, was, now) => {
    later = now else return true
    if later.stage is not :returned(_) or was?.stage == later.stage { return true }
    added_line(before, after, tx, id)?.what is some(:returned(_))
  })

  kept = tx.keeps_rule("a plan is only returned with a note", holds)
  proved require kept
}

pub fn has_each_change_of_stage_or_author(before: State, after: State, edit tx: Tx) {
  holds = after.plans.all_changes(before.plans, (id, was, now) => {
    earlier = was else return true
    later = now else return true
    (later.stage == earlier.stage and later.author_id == earlier.author_id)
      or added_line(before, after, tx, id) is not none
  })

  kept = tx.keeps_rule("a plan's history has each change of stage or author", holds)
  proved require kept
}

pub fn new_line_says_what_was_done(before: State, after: State, edit tx: Tx) {
  holds = after.history.all_changes(before.history, (key, was, now) => {
    if was is not none or now is none { return true }
    earlier = before.plans.get(key.0) else return false
    later = after.plans.get(key.0) else return false
    line = added_line(before, after, tx, key.0) else return false
    key.1 == later.revision and tells_the_truth(line, earlier, later, before)
  })

  kept = tx.keeps_rule("a new line of history says what its writer has just done", holds)
  proved require kept
}

pub fn goes_with_a_deleted_plan(before: State, after: State, edit tx: Tx) {
  holds = after.plans.all_changes(before.plans, (id, _, now) => {
    now is not none or after.history.count_under(id) == 0
  })

  kept = tx.keeps_rule("a deleted plan's history goes with it", holds)
  proved require kept
}

// The line that a change has added under a plan's latest revision. It only counts if it has the
// caller's id and name and the time of the change, and is private to the plan's author. The rules
// read it as the caller, so that they need no way of their own into the notes.
fn added_line(before: State, after: State, tx: Tx, id: Str) -> Entry? {
  plan = try after.plans.get(id)
  if before.history.has((id, plan.revision)) { return none }
  stored = try after.history.get((id, plan.revision))
  line = try access.read_entry(after, access.writer(tx), id, plan.revision)
  name = before.names.get(tx.user_id) else ""
  is_by_caller = line.stamp == Stamp { user_id: tx.user_id, name, at: tx.now }
  if is_by_caller and stored.owner == plan.author_id { line } else { none }
}

// Whether a line says just what was done to a plan. The other rules say who may do that.
fn tells_the_truth(line: Entry, earlier: Plan, later: Plan, before: State) -> Bool {
  is_redrawn = later.layout != earlier.layout
  match line.what {
    :submitted => earlier.stage is :draft | :returned(_) and later.stage is :waiting
    :withdrawn => earlier.stage is :waiting and later.stage is :draft and not is_redrawn
    :checked => earlier.check() is none and later.check() == line.stamp
    :returned(_) => earlier.sent_back() is none and later.sent_back() == line.stamp
    :signed => earlier.signature() is none and later.signature() == line.stamp
    :issued => earlier.handout() is none and later.handout() == line.stamp
    :redrawn(lost) => is_redrawn and lost == earlier.status()
    :passed(giver, taker) => later.author_id != earlier.author_id
      and giver == (before.names.get(earlier.author_id) else "")
      and taker == (before.names.get(later.author_id) else "")
  }
}

// ## Names
// `added_line` and `tells_the_truth` hold each new stamp to the name that its maker has then.

// A check is shown under its checker's name. An account with no name yet may give itself one.
pub fn only_an_instructor_changes_a_name(before: State, after: State, edit tx: Tx) {
  holds = roles.is_instructor(tx.role)
    or after.names.all_changes(before.names, (id, was, _) => id == tx.user_id and was is none)

  kept = tx.keeps_rule("only an instructor changes a name", holds)
  proved require kept
}

pub fn name_on_an_old_stamp_never_changes(before: State, after: State, edit tx: Tx) {
  holds = after.old_names.all_changes(before.old_names, (id, was, now) => {
    was is none and now == before.names.get(id)
  })

  kept = tx.keeps_rule("the name on an old stamp never changes", holds)
  proved require kept
}

// ## Limits

pub fn full_history_is_not_sent_again(before: State, after: State, edit tx: Tx) {
  holds = after.plans.all_changes(before.plans, (id, was, now) => {
    now?.stage is not some(:waiting)
      or was?.stage is some(:waiting)
      or before.history.count_under(id) < limits.full_history
  })

  kept = tx.keeps_rule("a plan with a full history isn't sent again", holds)
  proved require kept
}
