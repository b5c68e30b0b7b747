// A student's own plans.
import server/backend { Tx, User }
import ./access
import ./state { Plan, State, Title }

pub data Card { key id: Text, title: Text }

export query mine(user: User, db: State) -> List<Card> {
  access.own_plans(db, user).map(((id, plan)) => Card { id, title: plan.title })
}

export mutation create(edit db: State, edit tx: Tx, title: Title) {
  db.plans.insert(tx.new_id(), Plan { author_id: tx.user_id, title })
}
