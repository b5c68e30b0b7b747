// What the server saves, and the rules that it follows. Rows are held in memory, and each change is
// synced to a log on disk before the reply is sent.
import server/members
import server/saved_state
import server/store
import ../share/layouts { Sheet }
import ../share/lengths { BladeWidth }
import ./roles { Role }
import ./saved_plan { Plan }

// A form shows the message that follows each `where`.
pub type UserName = Text
  where not it.is_blank() and it.char_count() <= 100, "Enter a name of up to 100 characters."

pub data PlanIndexes { author: store.Index<Text> }

pub PlanIndexes is store.Indexes<Text, Plan> {
  fn add_keys(edit self, _id: Text, plan: Plan) { @author.add(plan.author_id) }
}

// A new server starts with a common blade and sheet, so that a class can begin at once.
pub data Shop {
  blade: BladeWidth = 3.2,
  sheets: List<Sheet> = [Sheet { id: "full", name: "Full sheet", length: 2440, width: 1220 }],
}

pub type State {
  pub shop: Shop = Shop {},

  // By user id. Show these to others, and not email addresses.
  pub names: store.Table<Text, UserName> = store.Table(),
  pub plans: store.Table<Text, Plan, store.InMemory, PlanIndexes> = store.Table(),  // by id
}

pub State is store.Tables

pub const database = saved_state.Database<State>.new()

// Users sign in with an email address that they've shown is theirs. Their session is in a cookie.
pub const store_options: saved_state.Options = saved_state.Options {
  members: members.Options {
    token_transport: :cookie,
    names: :confirmed_emails,
    // So that an admin who leaves can be removed by another. Any admin can then demote or disable
    // the rest, so say that in your README.
    top_role: Role.admin.rank(),
  },
}

pub State is saved_state.Stored {
  keeps_members = true
  keeps_jobs = true
  staff_role = Role.instructor.rank()  // The lowest rank for an export that takes `Staff`.

  // This runs after every change, whichever mutation, job or sign-up made it. If a rule is broken,
  // nothing is saved. To add a rule, copy one of these, and test it in state.tests.
  fn rules(before: State, after: State, edit tx: saved_state.Tx) {
    // A new table won't compile until it's listed here. Give it a rule, or write `name: _`.
    State { shop, names, plans } = after

    only_own_name = names.all_changes(before.names, (member_id, _, _) => member_id == tx.user_id)
    tx.guard_rule(
      "only an instructor can set someone else's name",
      only_own_name or roles.is_instructor(tx.role),
    )

    tx.guard_rule(
      "only an instructor changes the blade or the sheets",
      shop == before.shop or roles.is_instructor(tx.role),
    )

    only_own_plans = plans.all_old_rows(before.plans, plan => plan.author_id == tx.user_id)
      and plans.all_new_values(before.plans, plan => plan.author_id, id => id == tx.user_id)
    tx.guard_rule("only its author draws, renames or deletes a plan", only_own_plans)
  }
}
