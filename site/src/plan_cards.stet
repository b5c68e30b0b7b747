// A titled row of plans, each with a small picture of its sheet.
import widgets/relative_time { RelativeTime }
import ../../src/workbench { Card }
import ./drawing { Thumbnail }
import ./sign_off_card { StatusBadge }

pub view Shelf(title: Str, cards: List<Card>, empty: Str = "", ...section) {
  <section ...>
    <h2>
      {title} if not cards.is_empty() { <span class="muted">" · {cards.size}"</span> }
    </h2>
    if cards.is_empty() {
      <p class="empty">{empty}</p>
    } else {
      <ul>
        for card in cards { <li><PlanCard card={card}/></li> }
      </ul>
    }
  </section>
}

view PlanCard(card: Card) {
  <a class="card" href="/plans/{card.id}">
    <Thumbnail layout={card.layout}/>
    <div>
      <h3>{card.title}</h3>
      <small class="muted">
        "{card.author} · "<RelativeTime at={card.changed_at} is_past={true}/>
      </small>
    </div>
    <div class="row">
      <StatusBadge status={card.status}/>
      if card.is_held { <span class="badge danger">"On hold"</span> }
    </div>
  </a>
}
