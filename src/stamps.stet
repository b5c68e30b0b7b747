// The name on a check, a return, a signature, a handout or a line of history. It never changes.
import server/backend { Tx }
import server/rules
import ./account
import ./saved_plan { Stamp }
import ./state { database, State }

pub fn stamp(db: State, tx: Tx) -> Stamp {
  Stamp { user_id: tx.user_id, name: account.name_of(db, tx.user_id), at: tx.now }
}

pub fn name_on(db: State, given: Stamp) -> Text {
  claim if given.name is some(own) {
    result == own
  } else if db.old_names.row(given.user_id) is some(kept) {
    result == kept
  }

  given.name else db.old_names.get(given.user_id) else ""
}

// The first start does this before anyone can change their name. The names go in a table of their
// own, since the rules let nothing rewrite a line of history or a handed-out plan.
pub fn keep_old_names() {
  if database.state().old_names.size() > 0 { return }
  database.change(rules.no_caller(), (db, _) => {
    for (id, name) in db.names.all().to_list() {
      if not db.old_names.has(id) { db.old_names.insert(id, name) }
    }
  })
}
