// Who may see and do what. Queries and mutations get their rows from these functions, and don't
// test the user themselves.
import server/backend { User }
import ./state { Plan, State }

pub fn own_plans(db: State, user: User) -> List<(Text, Plan)> {
  db.plans.all_with_key(it => it.author, user.id).to_list()
}
