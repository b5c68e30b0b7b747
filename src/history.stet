// What has happened to each plan, including the notes that it was returned with.
import server/backend { Tx, User }
import server/private_rows { Private }
import ../share/statuses { Happening }
import ./access
import ./privacy
import ./saved_plan { Entry, Plan }
import ./stamps
import ./state { State }

pub data ShownEntry { key revision: Int, name: Text, at: Moment, what: Happening }

// Gives the newest first.
export query of_plan(user: User, db: State, id: Text) -> List<ShownEntry> {
  claim succeeds == privacy.may_open(db, user, id)
  claim if succeeds {
    every shown in result {
      access.read_entry(db, access.reader(user), id, shown.revision) is some(entry)
        and shown.what == entry.what
        and shown.name == stamps.name_on(db, entry.stamp)
    }
  }

  access.history(db, access.reader(user), id).reversed().map(((revision, entry)) => ShownEntry {
    revision,
    name: stamps.name_on(db, entry.stamp),
    at: entry.stamp.at,
    what: entry.what,
  })
}

// Saves a changed plan, with a line in its history that says what happened.
pub fn record(edit db: State, tx: Tx, id: Str, plan: Plan, what: Happening) {
  entry = Entry { stamp: stamps.stamp(db, tx), what }
  db.history.insert((id, plan.revision), Private(plan.author_id, entry))
  db.plans.put(id, plan)
}

pub fn erase(edit db: State, id: Str) { _ = db.history.remove_range(:under(id)) }
