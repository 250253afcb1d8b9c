// Signing in, and a user's own account.
import calls { Edit }
import server/backend { Password, Session, User }
import ../share/spelling
import ./access { Duty }
import ./roles { Role }
import ./state { database, State }

pub type UserName = state.UserName

pub fn name_of(db: State, user_id: Str) -> Text { db.names.get(user_id) else "" }

fn own_name(db: State, user: User) -> UserName {
  db.names.get(user.id) else panic("every account is given a name")
}

const name_is_taken = "Someone already has that name. Add a surname or an initial."

// People who already share a name may each keep it.
pub fn may_have_name(db: State, user_id: Str, name: Str) -> Bool {
  if db.names.get(user_id) is some(own) and spelling.are_same(own, name) { return true }
  db.names.count_by(it => it.name_key, spelling.name_key(name)) == 0
}

pub fn set_name(edit db: State, user_id: Str, name: UserName) {
  if not may_have_name(db, user_id, name) { fail calls.invalid(name_is_taken, field: "name") }
  db.names.put(user_id, name)
}

pub data Me { name: UserName, role: Role, duties: List<Duty> }

export query me(user: User, db: State) -> Me {
  Me { name: own_name(db, user), role: roles.with_rank(user.role), duties: access.duties(user) }
}

export mutation rename(user: User, edit db: State, name: Edit<UserName>) -> UserName {
  new_name = name.over(own_name(db, user))
  set_name(edit db, user.id, new_name)
  new_name
}

// A kitchen's lists are nobody else's business, so a chef has to invite each person. The page never
// calls this. It keeps the parameters of a request to join, so that one is told why it's refused.
export mutation join(
  edit session: Session,
  name: UserName,
  email: Text,
  password: Password,
  code: Text?,
) by anyone {
  safe to repeat

  _ = (session, name, email, password, code)
  fail calls.forbidden("You need an invitation to join.")
}

export mutation sign_in(edit session: Session, email: Text, password: Password) by anyone {
  safe to repeat

  backend.sign_in(edit session, email, password, database)
}

export mutation change_password(
  edit session: Session,
  user: User,
  old_password: Password,
  new_password: Password,
) {
  backend.change_password(edit session, user, old_password, new_password, database, (_, _) => {})
}
