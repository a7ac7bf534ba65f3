// Signing in, and a user's own account.
import calls { Edit }
import time { Date }
import server/backend { Now, Password, Session, User }
import ./access
import ./roles { Role }
import ./state { database, State }

pub type UserName = state.UserName

pub fn name_of(db: State, user_id: Str) -> Text { db.names.get(user_id) else "" }

// `today` is the salon's date, which forms start from.
pub data Me { name: Text, role: Role, today: Date }

export query me(user: User, db: State, now: Now) -> Me {
  Me { name: name_of(db, user.id), role: access.role_of(user), today: db.today(now) }
}

export mutation rename(user: User, edit db: State, change: Edit<UserName>) -> UserName {
  name = change.over(db.names.get(user.id) else panic("every account has a name"))
  db.names.put(user.id, name)
  name
}

// Everyone needs an invitation, since a stylist who could join as a supporter would work out the
// others' pay from the monthly totals. This stays so that a caller is told why.
export mutation join(
  edit _: Session,
  name: UserName,
  email: Text,
  password: Password,
  code: Text?,
) by anyone {
  safe to repeat

  _ = (name, email, password, code)  // A call names its arguments, so these keep their names.
  fail calls.forbidden("You need an invitation to join.")
}

export mutation sign_in(edit session: Session, email: Text, password: Password) by anyone {
  safe to repeat

  backend.sign_in(edit session, email, password, database)
}

export mutation change_password(
  edit session: Session,
  user: User,
  old_password: Password,
  new_password: Password,
) {
  backend.change_password(edit session, user, old_password, new_password, database, (_, _) => {})
}
