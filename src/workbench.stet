// The plans on someone's first screen: their own, and those that are waiting for them.
import server/backend { User }
import ../share/layouts { Layout }
import ../share/statuses { Status }
import ./access
import ./account
import ./privacy
import ./saved_plan { Plan }
import ./shop
import ./state { State }

pub data Card {
  key id: Text,
  title: Text,
  author: Text,
  layout: Layout,
  status: Status,
  is_held: Bool,
  changed_at: Moment,
}

// `own` has the latest first, and the queues have whoever has waited longest first.
pub data Bench { own: List<Card>, to_sign: List<Card>, to_hand_out: List<Card> }

export query get(user: User, db: State) -> Bench {
  claim succeeds and shows_only_open_plans(result.own, db, user)
  claim succeeds and shows_only_open_plans(result.to_sign, db, user)
  claim succeeds and shows_only_open_plans(result.to_hand_out, db, user)

  actor = access.reader(user)
  Bench {
    own: oldest_first(db, access.own_plans(db, actor)).reversed(),
    to_sign: oldest_first(db, access.queue(db, actor, :checked, :sign)),
    to_hand_out: oldest_first(db, access.queue(db, actor, :signed, :hand_out)),
  }
}

// This is the one list that shows a student their classmates' work.
export query to_check(user: User, db: State) -> List<Card> {
  claim succeeds and shows_only_open_plans(result, db, user)

  oldest_first(db, access.queue(db, access.reader(user), :waiting, :check))
}

spec fn shows_only_open_plans(cards: [Card], db: State, user: User) -> Bool {
  every card in cards { privacy.may_open(db, user, card.id) }
}

fn oldest_first(db: State, plans: [(Text, Plan)]) -> List<Card> {
  claim every card in result {
    any found in plans { card.id == found.0 and card.layout == found.1.layout }
  }

  cards = plans.map(((id, plan)) => Card {
    id,
    title: plan.title,
    author: account.name_of(db, plan.author_id),
    layout: plan.layout,
    status: plan.status(),
    is_held: shop.reason_to_hold(db, plan) is not none,
    changed_at: plan.changed_at,
  })

  cards.sorted_by(card => card.changed_at)
}
