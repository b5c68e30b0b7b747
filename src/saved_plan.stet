// A plan as it's saved.
import ../share/layouts { Layout }
import ../share/statuses { Happening, Status }

pub type Title = Text
  where not it.is_blank() and it.char_count() <= 60, "Enter a title of up to 60 characters."

// Who did something to a plan, by what name, and when. Early releases saved no name, so read that
// with `stamps.name_on`.
pub data Stamp { user_id: Text, name: Text?, at: Moment }

pub data Entry { stamp: Stamp, what: Happening }

// The stamps are part of the stage, so a plan can't have a signature without a check.
pub type Stage =
  | draft
  | returned(sent_back: Stamp)
  | waiting
  | checked(check: Stamp)
  | signed(check: Stamp, signature: Stamp)
  | issued(check: Stamp, signature: Stamp, handout: Stamp)

// `revision` goes up with every change, so that a decision can name the plan that it was made on.
pub data Plan {
  author_id: Text,
  former_author_ids: List<Text> = [],  // From first to last. A copy starts with its original's.
  title: Title,
  layout: Layout,
  stage: Stage = :draft,
  revision: Int = 1,
  changed_at: Moment,
}

pub fn Plan.status(self) -> Status {
  match @stage {
    :draft => :draft
    :returned(_) => :returned
    :waiting => :waiting
    :checked(_) => :checked
    :signed(_, _) => :signed
    :issued(_, _, _) => :issued
  }
}

// The rules only look at the stamps that these three give, so each claims to miss none.
pub fn Plan.check(self) -> Stamp? {
  claim (result is none) == (@stage is :draft | :returned(_) | :waiting)

  match @stage {
    :checked(stamp) | :signed(stamp, _) | :issued(stamp, _, _) => stamp
    else => none
  }
}

pub fn Plan.signature(self) -> Stamp? {
  claim (result is none) == (@stage is :draft | :returned(_) | :waiting | :checked(_))

  match @stage {
    :signed(_, stamp) | :issued(_, stamp, _) => stamp
    else => none
  }
}

pub fn Plan.handout(self) -> Stamp? {
  claim (result is not none) == (@stage is :issued(_, _, _))

  if @stage is :issued(_, _, stamp) { stamp } else { none }
}

pub fn Plan.sent_back(self) -> Stamp? {
  if @stage is :returned(stamp) { stamp } else { none }
}

pub fn Plan.moved_to(self, stage: Stage, now: Moment) -> Plan {
  Plan { ..self, stage, revision: @revision + 1, changed_at: now }
}

// A new title cancels nothing, but any change to the layout makes the plan a draft again.
pub fn Plan.redrawn(self, title: Title, layout: Layout, now: Moment) -> Plan {
  stage = if layout == @layout { @stage } else { Stage.draft }
  Plan { ..@moved_to(stage, now), title, layout }
}

// `changed_at` stays as it is, so that the plan keeps its place in a queue.
pub fn Plan.passed_to(self, student_id: Str) -> Plan {
  Plan {
    ..self,
    author_id: student_id,
    former_author_ids: @former_author_ids + [@author_id],
    revision: @revision + 1,
  }
}
