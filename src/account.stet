// Signing in, and a user's own account. people.stet has the invitations that accounts come from.
import calls { Edit }
import server/backend { Password, Session, Staff, User }
import ./roles { Role }
import ./state { database, State }

pub type UserName = state.UserName

pub fn name_of(db: State, user_id: Str) -> Text { db.names.get(user_id) else "" }

pub data Profile { name: UserName, is_instructor: Bool, is_admin: Bool }

export query me(user: User, db: State) -> Profile {
  Profile {
    name: db.names.get(user.id) else panic("every account is given a name"),
    is_instructor: roles.is_instructor(user.role),
    is_admin: user.role >= Role.admin.rank(),
  }
}

// The first admin starts as "Admin", which is no name to sign with. Students keep the name that
// they were invited by, so that a check can't be passed off as someone else's.
export mutation rename(staff: Staff, edit db: State, name: Edit<UserName>) -> UserName {
  new_name = name.over(db.names.get(staff.id) else panic("every account is given a name"))
  db.names.put(staff.id, new_name)
  new_name
}

// Nobody makes their own account, since a student could then check their plan from a second one.
// The page never calls this. It's only here to tell a direct caller that they need an invitation.
export mutation join(
  edit _session: Session,
  name: UserName,
  email: Text,
  password: Password,
  code: Text?,
) by anyone {
  safe to repeat

  _ = (name, email, password, code)  // Callers send these by name, so they can't be renamed.
  fail calls.forbidden("You need an invitation to join.")
}

export mutation sign_in(edit session: Session, email: Text, password: Password) by anyone {
  safe to repeat

  backend.sign_in(edit session, email, password, database)
}

export mutation change_password(
  edit session: Session,
  user: User,
  old_password: Password,
  new_password: Password,
) {
  backend.change_password(edit session, user, old_password, new_password, database, (_, _) => {})
}
