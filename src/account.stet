// Signing in, and a user's own account.
import time
import server/backend { Now, Password, Session, User }
import ../share/calendar
import ./roles { Role }
import ./state { database, State }

pub type UserName = state.UserName

pub fn name_of(db: State, user_id: Str) -> Text { db.names.get(user_id) else "" }

pub data Me { name: Text, role: Role, today: time.Date }

export query me(user: User, db: State, now: Now) -> Me {
  Me {
    name: name_of(db, user.id),
    role: db.role_of(user.id, user.role),
    today: calendar.today(now),
  }
}

export mutation sign_in(edit session: Session, email: Text, password: Password) by anyone {
  safe to repeat

  backend.sign_in(edit session, email, password, database)
}

export mutation change_password(
  edit session: Session,
  user: User,
  old_password: Password,
  new_password: Password,
) {
  backend.change_password(edit session, user, old_password, new_password, database, (_, _) => {})
}
