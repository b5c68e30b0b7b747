// How a saved plan may change. `State.rules` holds every change to these, whichever mutation made
// it. `was` is none for a new plan, and `now` is none for a deleted one.
//
// They share no tests with access.stet, so that a slip there isn't repeated here.
import unicode
import ../share/layouts { Sheet }
import ../share/lengths { Mm }
import ../share/verdicts { passes }
import ./saved_plan { Entry, Plan, Stamp }
import ./state { State }

pub fn is_drawn_by_author(was: Plan?, now: Plan?, user_id: Str) -> Bool {
  earlier = was else return now is none or now?.author_id == user_id
  later = now else return earlier.author_id == user_id
  is_untouched = later.title == earlier.title
    and later.layout == earlier.layout
    and (later.stage is not :waiting or earlier.stage is :waiting)
  is_untouched or earlier.author_id == user_id
}

// A plan that has had its sheet can't be passed on, since it never changes at all.
pub fn is_passed_on_by_instructor(
  was: Plan?,
  now: Plan?,
  user_id: Str,
  is_instructor: Bool,
) -> Bool {
  earlier = was else return true
  later = now else return true
  later.author_id == earlier.author_id
    or (is_instructor and user_id != earlier.author_id and user_id != later.author_id)
}

pub fn is_passed_on_unchanged(was: Plan?, now: Plan?) -> Bool {
  earlier = was else return true
  later = now else return true
  later.author_id == earlier.author_id
    or (later.title == earlier.title
      and later.layout == earlier.layout
      and later.stage == earlier.stage)
}

pub fn remembers_its_authors(was: Plan?, now: Plan?) -> Bool {
  earlier = was else return true
  later = now else return true
  if later.author_id == earlier.author_id {
    return later.former_author_ids == earlier.former_author_ids
  }

  later.former_author_ids == earlier.former_author_ids + [earlier.author_id]
}

// A new plan that has just the parts of one of its author's plans is a copy, whichever call made
// it. If several have those parts, it may be a copy of any of them.
pub fn copy_remembers_its_authors(was: Plan?, now: Plan?, before: State) -> Bool {
  later = now else return true
  if was is not none or later.layout.parts.is_empty() { return true }
  own_plans = before.plans.all_with_key(it => it.author, later.author_id).values()
  own_plans.all(other => other.layout.parts != later.layout.parts) or own_plans.any(original => {
    original.layout.parts == later.layout.parts
      and original.former_author_ids == later.former_author_ids
  })
}

// A plan would get its own author's stamp if it went to its checker or signer, or if someone who
// had passed it on then checked or signed it.
pub fn gains_no_stamp_of_an_author(was: Plan?, now: Plan?) -> Bool {
  later = now else return true
  not bears_stamp_of_an_author(later)
    or (was is some(earlier) and bears_stamp_of_an_author(earlier))
}

fn bears_stamp_of_an_author(plan: Plan) -> Bool {
  is_by_an_author(plan.check(), plan) or is_by_an_author(plan.signature(), plan)
}

fn is_by_an_author(given: Stamp?, plan: Plan) -> Bool {
  given is some(stamp)
    and (stamp.user_id == plan.author_id or plan.former_author_ids.has(stamp.user_id))
}

// A plan keeps a sheet that's taken off the list, and so does its author's copy of it.
pub fn has_a_shop_sheet(was: Plan?, now: Plan?, before: State) -> Bool {
  later = now else return true
  sheet = later.layout.sheet
  if before.shop.sheets.has(sheet) { return true }
  if was is some(earlier) { return earlier.layout.sheet == sheet }
  own_plans = before.plans.all_with_key(it => it.author, later.author_id).values()
  own_plans.any(original => original.layout.sheet == sheet)
}

fn advances(was: Plan?, later: Plan) -> Bool {
  if later.stage is :draft | :returned(_) { return false }
  was?.stage != later.stage or was?.layout != later.layout
}

pub fn advances_only_if_it_passes(was: Plan?, now: Plan?, shop_blade: Mm) -> Bool {
  later = now else return true
  not advances(was, later) or (later.layout.blade == shop_blade and passes(later.layout))
}

pub fn advances_only_with_the_grain(was: Plan?, now: Plan?) -> Bool {
  later = now else return true
  not advances(was, later) or later.layout.parts.all(part => {
    (part.grain is not :long_side or part.width <= part.length)
      and (part.grain is not :short_side or part.length <= part.width)
  })
}

pub fn advances_only_on_a_listed_sheet(was: Plan?, now: Plan?, shop_sheets: [Sheet]) -> Bool {
  later = now else return true
  not advances(was, later) or lists(shop_sheets, later.layout.sheet)
}

pub fn lists(shop_sheets: [Sheet], sheet: Sheet) -> Bool {
  shop_sheets.any(it => are_alike(it, sheet))
}

// Stray spaces in a name don't count.
fn are_alike(a: Sheet, b: Sheet) -> Bool {
  unicode.words(a.name) == unicode.words(b.name) and a.length == b.length and a.width == b.width
}

// That would be a new layout, and so would cost the plan its check and its signature.
pub fn is_not_moved_to_a_like_sheet(was: Plan?, now: Plan?) -> Bool {
  earlier = was else return true
  later = now else return true
  later.layout.sheet == earlier.layout.sheet
    or not are_alike(earlier.layout.sheet, later.layout.sheet)
}

pub fn is_checked_by_classmate(was: Plan?, now: Plan?, user_id: Str, is_instructor: Bool) -> Bool {
  later = now else return true
  stamp = later.check() else return true
  earlier = was else return false
  earlier.check() == stamp
    or (earlier.stage is :waiting
      and stamp.user_id == user_id
      and user_id != later.author_id
      and not is_instructor)
}

pub fn is_signed_by_instructor(was: Plan?, now: Plan?, user_id: Str, is_instructor: Bool) -> Bool {
  later = now else return true
  stamp = later.signature() else return true
  earlier = was else return false
  if later.check() != earlier.check() { return false }
  earlier.signature() == stamp
    or (is_instructor
      and stamp.user_id == user_id
      and user_id != later.author_id
      and earlier.stage is :checked(checker)
      and user_id != checker.user_id)
}

// A classmate may return a plan that's waiting, but can't undo a check or a signature. Nobody
// returns their own plan, or one that hasn't been sent.
pub fn is_set_back_fairly(was: Plan?, now: Plan?, user_id: Str, is_instructor: Bool) -> Bool {
  earlier = was else return true
  later = now else return true
  if later.stage == earlier.stage { return true }
  match later.stage {
    :draft => user_id == earlier.author_id
    :returned(stamp) => stamp.user_id == user_id
      and user_id != earlier.author_id
      and (earlier.stage is :waiting or (is_instructor and earlier.check() is not none))
    :checked(_) => earlier.signature() is none
    else => true
  }
}

// A draft has no check or signature, and isn't waiting for one.
pub fn new_layout_is_a_draft(was: Plan?, now: Plan?) -> Bool {
  later = now else return true
  was?.layout == later.layout or later.stage is :draft
}

// Every plan that has a signature has a check.
pub fn check_keeps_its_title(was: Plan?, now: Plan?) -> Bool {
  later = now else return true
  later.check() is none or was?.title == later.title
}

// A decision names the revision that it was made on, so no two states of a plan may share one.
pub fn change_has_new_revision(was: Plan?, now: Plan?) -> Bool {
  earlier = was else return true
  later = now else return true
  later == earlier or later.revision > earlier.revision
}

pub fn gets_one_sheet_once_signed(
  was: Plan?,
  now: Plan?,
  user_id: Str,
  is_instructor: Bool,
) -> Bool {
  if was is some(earlier) and earlier.stage is :issued(_, _, _) { return now == was }
  later = now else return true
  stamp = later.handout() else return true
  is_instructor
    and stamp.user_id == user_id
    and user_id != later.author_id
    and was?.stage is some(:signed(_, _))
}

// ## The history
// `line` is the one that this change adds to the plan's history, under its new revision.

// A Note's type rules out a blank one.
pub fn is_returned_with_a_note(was: Plan?, now: Plan?, line: Entry?) -> Bool {
  later = now else return true
  if later.stage is not :returned(_) or was?.stage == later.stage { return true }
  line?.what is some(:returned(_))
}

pub fn new_stage_or_author_has_a_line(was: Plan?, now: Plan?, line: Entry?) -> Bool {
  earlier = was else return true
  later = now else return true
  (later.stage == earlier.stage and later.author_id == earlier.author_id) or line is not none
}

// Whether a line says just what was done to a plan. The other rules say who may do that.
pub fn tells_the_truth(line: Entry, earlier: Plan, later: Plan, before: State) -> Bool {
  is_redrawn = later.layout != earlier.layout
  match line.what {
    :submitted => earlier.stage is :draft | :returned(_) and later.stage is :waiting
    :withdrawn => earlier.stage is :waiting and later.stage is :draft and not is_redrawn
    :checked => earlier.check() is none and later.check() == line.stamp
    :returned(_) => earlier.sent_back() is none and later.sent_back() == line.stamp
    :signed => earlier.signature() is none and later.signature() == line.stamp
    :issued => earlier.handout() is none and later.handout() == line.stamp
    :redrawn(lost) => is_redrawn and lost == earlier.status()
    :passed(giver, taker) => later.author_id != earlier.author_id
      and giver == (before.names.get(earlier.author_id) else "")
      and taker == (before.names.get(later.author_id) else "")
  }
}
