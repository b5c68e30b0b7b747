// The instructor's list of every plan in the class.
import fields
import server/backend { Staff }
import ../share/statuses { Status }
import ./access
import ./account
import ./roles
import ./saved_plan { Stamp }
import ./stamps
import ./state { database, State }

pub data Line {
  key id: Text,
  title: Text,
  student: Text,
  status: Status,
  checker: Text,
  signer: Text,
  sheet: Text,
  changed_at: Moment,
}

pub Line is fields.Fields

export query lines(staff: Staff, db: State) -> List<Line> {
  access.all_plans(db, staff).map(((id, plan)) => Line {
    id,
    title: plan.title,
    student: account.name_of(db, plan.author_id),
    status: plan.status(),
    checker: name_on(db, plan.check()),
    signer: name_on(db, plan.signature()),
    sheet: plan.layout.sheet.name,
    changed_at: plan.changed_at,
  })
}

fn name_on(db: State, stamp: Stamp?) -> Text { stamp.map(it => stamps.name_on(db, it)) else "" }

// The names of the students who have no plan at all.
export query not_started(_: Staff) -> List<Text> {
  (everyone, db) = (database.members().list().items, database.state())
  students = everyone.filter(member => not member.disabled and not roles.is_instructor(member.role))
  idle = students.filter(member => db.plans.count_by(it => it.author, member.id) == 0)
  idle.map(member => account.name_of(db, member.id)).sorted()
}
