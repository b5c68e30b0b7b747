// What the server saves, and the rules that it follows. Rows are held in memory, and each change is
// synced to a log on disk before the reply is sent.
import server/members
import server/private_rows { Private }
import server/saved_state
import server/store
import ../share/layouts { Sheet }
import ../share/lengths { BladeWidth }
import ./history_rules
import ./plan_rules
import ./roles { Role }
import ./saved_plan { Entry, Plan }

// A form shows the message that follows each `where`.
pub type UserName = Text
  where not it.is_blank() and it.char_count() <= 100, "Enter a name of up to 100 characters."

pub data PlanIndexes {
  author: store.Index<Text>,
  status: store.Index<Text>,
  unfinished: store.Index<Text>,  // by author, until the plan has had its sheet
}

pub PlanIndexes is store.Indexes<Text, Plan> {
  fn add_keys(edit self, _id: Text, plan: Plan) {
    @author.add(plan.author_id)
    @status.add(plan.status().name)
    if plan.stage is not :issued(_, _, _) { @unfinished.add(plan.author_id) }
  }
}

// A new server starts with a common blade and sheet, so that a class can begin at once.
pub data Shop {
  blade: BladeWidth = 3.2,
  sheets: List<Sheet> = [Sheet { id: "full", name: "Full sheet", length: 2440, width: 1220 }],
}

pub type State {
  pub shop: Shop = Shop {},

  // By user id. Show these to others, and not email addresses.
  pub names: store.Table<Text, UserName> = store.Table(),

  // Everyone's name when stamps began to have one, for the stamps that were saved before that.
  pub old_names: store.Table<Text, UserName> = store.Table(),
  pub plans: store.Table<Text, Plan, store.InMemory, PlanIndexes> = store.Table(),  // by id

  // By the plan's id and revision. A note is feedback on a student's work, so these rows are
  // private. Their owner is the plan's author at the time, and access.read_entry says who reads
  // them.
  pub history: store.Table<(Text, Int), Private<Entry>> = store.Table(),
}

pub State is store.Tables

pub const database = saved_state.Database<State>.new()

// Users sign in with an email address that they've shown is theirs. Their session is in a cookie.
pub const store_options: saved_state.Options = saved_state.Options {
  members: members.Options {
    token_transport: :cookie,
    names: :confirmed_emails,
    // So that an admin who leaves can be removed by another. Any admin can then demote or disable
    // the rest, as README.md says.
    top_role: Role.admin.rank(),
  },
}

pub State is saved_state.Stored {
  keeps_members = true
  keeps_jobs = true
  staff_role = Role.instructor.rank()  // The lowest rank for an export that takes `Staff`.

  // This runs after every change, whichever mutation or job made it. If a rule is broken, nothing
  // is saved, and the log names the first one. To add a rule, copy one of these functions, call it
  // here, and break it in state.tests.
  //
  // The groups have the names of the rules in NOTES.md. Four of those aren't about saved data:
  // - The verdict is claimed by `verdicts.judge` and `cut_list.assess`.
  // - The blade warning is claimed by `plans.get`, and read back in blade_warning.tests.
  // - Arrange is claimed by `arranging.arrange`.
  // - Two devices is tested in two_devices.tests.
  fn rules(before: State, after: State, edit tx: saved_state.Tx) {
    // A new table won't compile until it's listed here, as a reminder to give it a rule.
    State { shop: _, names: _, old_names: _, plans: _, history: _ } = after

    // Only a function that has such a line hands its callees' proofs on to its own callers. So this
    // is what has each rule below proved of every mutation and job.
    proved require true

    // Moving forward
    plan_rules.moves_forward_with_grain_right(before, after, edit tx)
    plan_rules.moves_forward_if_it_passes(before, after, edit tx)
    plan_rules.moves_forward_while_sheet_is_listed(before, after, edit tx)

    // The shop
    plan_rules.only_an_instructor_changes_the_shop(before, after, edit tx)
    plan_rules.sheet_comes_from_the_list(before, after, edit tx)
    plan_rules.sheet_is_not_swapped_for_its_like(before, after, edit tx)

    // Vouching
    plan_rules.only_a_classmate_checks(before, after, edit tx)
    plan_rules.only_an_instructor_signs(before, after, edit tx)
    plan_rules.no_author_vouches(before, after, edit tx)
    plan_rules.plan_remembers_former_authors(before, after, edit tx)
    plan_rules.copy_remembers_former_authors(before, after, edit tx)

    // Authors
    plan_rules.only_its_author_draws(before, after, edit tx)
    plan_rules.only_an_instructor_passes_it_on(before, after, edit tx)
    plan_rules.is_passed_on_unchanged(before, after, edit tx)
    plan_rules.only_author_or_reviewer_sets_it_back(before, after, edit tx)

    // Changes
    plan_rules.new_layout_is_a_draft(before, after, edit tx)
    plan_rules.check_stands_under_its_title(before, after, edit tx)
    plan_rules.every_change_raises_its_revision(before, after, edit tx)

    // The handout
    plan_rules.only_a_signed_plan_gets_a_sheet(before, after, edit tx)

    // History
    history_rules.is_never_rewritten(before, after, edit tx)
    history_rules.plan_is_returned_with_a_note(before, after, edit tx)
    history_rules.has_each_change_of_stage_or_author(before, after, edit tx)
    history_rules.new_line_says_what_was_done(before, after, edit tx)
    history_rules.goes_with_a_deleted_plan(before, after, edit tx)

    // Names
    history_rules.only_an_instructor_changes_a_name(before, after, edit tx)
    history_rules.name_on_an_old_stamp_never_changes(before, after, edit tx)

    // Limits
    plan_rules.nobody_gets_too_many_plans(before, after, edit tx)
    history_rules.full_history_is_not_sent_again(before, after, edit tx)
  }
}
