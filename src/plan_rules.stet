// How a saved plan, or the shop, may change. `State.rules` holds every change to these, whichever
// mutation made it. Each heading is the name of a rule in NOTES.md.
//
// A rule looks at each plan that has changed. `was` is none for a new plan, and `now` is none for a
// deleted one. `keeps_rule` checks the rule as the server runs, and `proved require` has it proved.
//
// They share no tests with access.stet, so that a slip there isn't repeated here.
import unicode
import server/saved_state { Tx }
import ../share/layouts { Sheet }
import ../share/verdicts { passes }
import ./limits
import ./roles
import ./saved_plan { Plan, Stamp }
import ./state { State }

// ## Moving forward

pub fn moves_forward_with_grain_right(before: State, after: State, edit tx: Tx) {
  holds = after.plans.all_changes(before.plans, (_, was, now) => {
    later = now else return true
    not moves_forward(was, later) or later.layout.parts.all(part => {
      (part.grain is not :long_side or part.width <= part.length)
        and (part.grain is not :short_side or part.length <= part.width)
    })
  })

  kept = tx.keeps_rule("a plan only moves forward with every part's grain right", holds)
  proved require kept
}

pub fn moves_forward_if_it_passes(before: State, after: State, edit tx: Tx) {
  holds = after.plans.all_changes(before.plans, (_, was, now) => {
    later = now else return true
    not moves_forward(was, later)
      or (later.layout.blade == after.shop.blade and passes(later.layout))
  })

  kept = tx.keeps_rule("a plan only moves forward if it passes with the shop's blade", holds)
  proved require kept
}

pub fn moves_forward_while_sheet_is_listed(before: State, after: State, edit tx: Tx) {
  holds = after.plans.all_changes(before.plans, (_, was, now) => {
    later = now else return true
    not moves_forward(was, later) or lists(after.shop.sheets, later.layout.sheet)
  })

  kept = tx.keeps_rule("a plan only moves forward while the shop lists its sheet", holds)
  proved require kept
}

fn moves_forward(was: Plan?, later: Plan) -> Bool {
  if later.stage is :draft | :returned(_) { return false }
  was?.stage != later.stage or was?.layout != later.layout
}

// ## The shop

pub fn only_an_instructor_changes_the_shop(before: State, after: State, edit tx: Tx) {
  holds = roles.is_instructor(tx.role) or after.shop == before.shop
  kept = tx.keeps_rule("only an instructor changes the blade or the sheets", holds)
  proved require kept
}

// A plan keeps a sheet that's taken off the list, and so does its author's copy of it.
pub fn sheet_comes_from_the_list(before: State, after: State, edit tx: Tx) {
  holds = after.plans.all_changes(before.plans, (_, was, now) => {
    later = now else return true
    sheet = later.layout.sheet
    if before.shop.sheets.has(sheet) { return true }
    if was is some(earlier) { return earlier.layout.sheet == sheet }
    own_plans = before.plans.all_with_key(it => it.author, later.author_id).values()
    own_plans.any(original => original.layout.sheet == sheet)
  })

  kept = tx.keeps_rule("a plan's sheet comes from the shop's list", holds)
  proved require kept
}

// A swap would be a new layout, and so would cost the plan its check and its signature.
pub fn sheet_is_not_swapped_for_its_like(before: State, after: State, edit tx: Tx) {
  holds = after.plans.all_changes(before.plans, (_, was, now) => {
    earlier = was else return true
    later = now else return true
    later.layout.sheet == earlier.layout.sheet
      or not are_alike(earlier.layout.sheet, later.layout.sheet)
  })

  kept = tx.keeps_rule("a plan's sheet isn't swapped for one of its name and size", holds)
  proved require kept
}

pub fn lists(shop_sheets: [Sheet], sheet: Sheet) -> Bool {
  shop_sheets.any(it => are_alike(it, sheet))
}

// Stray spaces in a name don't count.
fn are_alike(a: Sheet, b: Sheet) -> Bool {
  unicode.words(a.name) == unicode.words(b.name) and a.length == b.length and a.width == b.width
}

// ## Vouching

pub fn only_a_classmate_checks(before: State, after: State, edit tx: Tx) {
  holds = after.plans.all_changes(before.plans, (_, was, now) => {
    later = now else return true
    stamp = later.check() else return true
    earlier = was else return false
    earlier.check() == stamp
      or (earlier.stage is :waiting
        and stamp.user_id == tx.user_id
        and tx.user_id != later.author_id
        and not roles.is_instructor(tx.role))
  })

  kept = tx.keeps_rule("only a classmate checks a plan, and never its author", holds)
  proved require kept
}

pub fn only_an_instructor_signs(before: State, after: State, edit tx: Tx) {
  holds = after.plans.all_changes(before.plans, (_, was, now) => {
    later = now else return true
    stamp = later.signature() else return true
    earlier = was else return false
    if later.check() != earlier.check() { return false }
    earlier.signature() == stamp
      or (roles.is_instructor(tx.role)
        and stamp.user_id == tx.user_id
        and tx.user_id != later.author_id
        and earlier.stage is :checked(checker)
        and tx.user_id != checker.user_id)
  })

  kept = tx.keeps_rule("only an instructor signs, after someone else has checked", holds)
  proved require kept
}

// A plan would get its own author's stamp if it went to its checker or signer, or if someone who
// had passed it on then checked or signed it.
pub fn no_author_vouches(before: State, after: State, edit tx: Tx) {
  holds = after.plans.all_changes(before.plans, (_, was, now) => {
    later = now else return true
    not bears_stamp_of_an_author(later)
      or (was is some(earlier) and bears_stamp_of_an_author(earlier))
  })

  kept = tx.keeps_rule("no author of a plan, past or present, vouches for it", holds)
  proved require kept
}

fn bears_stamp_of_an_author(plan: Plan) -> Bool {
  is_by_an_author(plan.check(), plan) or is_by_an_author(plan.signature(), plan)
}

fn is_by_an_author(given: Stamp?, plan: Plan) -> Bool {
  given is some(stamp)
    and (stamp.user_id == plan.author_id or plan.former_author_ids.has(stamp.user_id))
}

pub fn plan_remembers_former_authors(before: State, after: State, edit tx: Tx) {
  holds = after.plans.all_changes(before.plans, (_, was, now) => {
    earlier = was else return true
    later = now else return true
    if later.author_id == earlier.author_id {
      return later.former_author_ids == earlier.former_author_ids
    }

    later.former_author_ids == earlier.former_author_ids + [earlier.author_id]
  })

  kept = tx.keeps_rule("a plan remembers its former authors", holds)
  proved require kept
}

// A new plan that has just the parts of one of its author's plans is a copy, whichever call made
// it. If several have those parts, it may be a copy of any of them.
pub fn copy_remembers_former_authors(before: State, after: State, edit tx: Tx) {
  holds = after.plans.all_changes(before.plans, (_, was, now) => {
    later = now else return true
    if was is not none or later.layout.parts.is_empty() { return true }
    own_plans = before.plans.all_with_key(it => it.author, later.author_id).values()
    own_plans.all(other => other.layout.parts != later.layout.parts) or own_plans.any(original => {
      original.layout.parts == later.layout.parts
        and original.former_author_ids == later.former_author_ids
    })
  })

  kept = tx.keeps_rule("a copy remembers its original's former authors", holds)
  proved require kept
}

// ## Authors

pub fn only_its_author_draws(before: State, after: State, edit tx: Tx) {
  holds = after.plans.all_changes(before.plans, (_, was, now) => {
    earlier = was else return now is none or now?.author_id == tx.user_id
    later = now else return earlier.author_id == tx.user_id
    is_untouched = later.title == earlier.title
      and later.layout == earlier.layout
      and (later.stage is not :waiting or earlier.stage is :waiting)
    is_untouched or earlier.author_id == tx.user_id
  })

  kept = tx.keeps_rule("only its author draws, sends or deletes a plan", holds)
  proved require kept
}

// A plan that has had its sheet can't be passed on, since it never changes at all.
pub fn only_an_instructor_passes_it_on(before: State, after: State, edit tx: Tx) {
  holds = after.plans.all_changes(before.plans, (_, was, now) => {
    earlier = was else return true
    later = now else return true
    later.author_id == earlier.author_id
      or (roles.is_instructor(tx.role)
        and tx.user_id != earlier.author_id
        and tx.user_id != later.author_id)
  })

  kept = tx.keeps_rule("only an instructor passes a plan on, between two other people", holds)
  proved require kept
}

pub fn is_passed_on_unchanged(before: State, after: State, edit tx: Tx) {
  holds = after.plans.all_changes(before.plans, (_, was, now) => {
    earlier = was else return true
    later = now else return true
    later.author_id == earlier.author_id
      or (later.title == earlier.title
        and later.layout == earlier.layout
        and later.stage == earlier.stage)
  })

  kept = tx.keeps_rule("a plan is passed on with its title, layout and stage", holds)
  proved require kept
}

// A classmate may return a plan that's waiting, but can't undo a check or a signature. Nobody
// returns their own plan, or one that hasn't been sent.
pub fn only_author_or_reviewer_sets_it_back(before: State, after: State, edit tx: Tx) {
  holds = after.plans.all_changes(before.plans, (_, was, now) => {
    earlier = was else return true
    later = now else return true
    if later.stage == earlier.stage { return true }
    match later.stage {
      :draft => tx.user_id == earlier.author_id
      :returned(stamp) => stamp.user_id == tx.user_id
        and tx.user_id != earlier.author_id
        and (earlier.stage is :waiting
          or (roles.is_instructor(tx.role) and earlier.check() is not none))
      :checked(_) => earlier.signature() is none
      else => true
    }
  })

  kept = tx.keeps_rule("only its author or a reviewer sets a plan back", holds)
  proved require kept
}

// ## Changes

// A draft has no check or signature, and isn't waiting for one.
pub fn new_layout_is_a_draft(before: State, after: State, edit tx: Tx) {
  holds = after.plans.all_changes(before.plans, (_, was, now) => {
    later = now else return true
    was?.layout == later.layout or later.stage is :draft
  })

  kept = tx.keeps_rule("a plan with a new layout is a draft", holds)
  proved require kept
}

// Every plan that has a signature has a check.
pub fn check_stands_under_its_title(before: State, after: State, edit tx: Tx) {
  holds = after.plans.all_changes(before.plans, (_, was, now) => {
    later = now else return true
    later.check() is none or was?.title == later.title
  })

  kept = tx.keeps_rule("a check only stands under the title that it was for", holds)
  proved require kept
}

// A decision names the revision that it was made on, so no two states of a plan may share one.
pub fn every_change_raises_its_revision(before: State, after: State, edit tx: Tx) {
  holds = after.plans.all_changes(before.plans, (_, was, now) => {
    earlier = was else return true
    later = now else return true
    later == earlier or later.revision > earlier.revision
  })

  kept = tx.keeps_rule("every change to a plan raises its revision", holds)
  proved require kept
}

// ## The handout

pub fn only_a_signed_plan_gets_a_sheet(before: State, after: State, edit tx: Tx) {
  holds = after.plans.all_changes(before.plans, (_, was, now) => {
    if was is some(earlier) and earlier.stage is :issued(_, _, _) { return now == was }
    later = now else return true
    stamp = later.handout() else return true
    roles.is_instructor(tx.role)
      and stamp.user_id == tx.user_id
      and tx.user_id != later.author_id
      and was?.stage is some(:signed(_, _))
  })

  kept = tx.keeps_rule("only a signed plan gets a sheet, and then it never changes", holds)
  proved require kept
}

// ## Limits

pub fn nobody_gets_too_many_plans(before: State, after: State, edit tx: Tx) {
  holds = after.plans.all_new_values(
    before.plans,
    plan => plan.author_id,
    id => after.plans.count_by(it => it.unfinished, id) <= limits.max_unfinished_plans,
  )

  kept = tx.keeps_rule("nobody gets a plan if they have too many unfinished", holds)
  proved require kept
}
