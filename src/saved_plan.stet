// A plan as it's saved.
import ../share/layouts { Layout }

pub type Title = Text
  where not it.is_blank() and it.char_count() <= 60, "Enter a title of up to 60 characters."

// `revision` goes up with every change, so that a decision can name the plan that it was made on.
pub data Plan {
  author_id: Text,
  title: Title,
  layout: Layout,
  revision: Int = 1,
  changed_at: Moment,
}

pub fn Plan.redrawn(self, title: Title, layout: Layout, now: Moment) -> Plan {
  Plan { ..self, title, layout, revision: @revision + 1, changed_at: now }
}
