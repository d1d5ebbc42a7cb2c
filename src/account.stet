// Signing in, and a user's own account.
import calls { Edit }
import server/backend { Password, Session, User }
import ./access
import ./names
import ./state { database, State }

pub type UserName = state.UserName

pub fn name_of(db: State, user_id: Str) -> Text { db.names.get(user_id) else "" }

// Scores and choices are shown under people's names, so nobody may be given someone else's.
pub fn set_name(edit db: State, user_id: Str, name: UserName) {
  if not names.is_visible(name) {
    fail calls.invalid("That name has a hidden character in it. Try typing it out.")
  }

  if not db.namesakes(user_id, name).is_empty() {
    fail calls.invalid("Someone else has that name.")
  }

  db.names.put(user_id, name)
}

pub data Me { name: UserName, is_chief: Bool }

export query me(user: User, db: State) -> Me {
  name = db.names.get(user.id) else panic("every account is given a name")
  Me { name, is_chief: access.is_chief(user) }
}

export mutation rename(user: User, edit db: State, change: Edit<UserName>) -> UserName {
  name = change.over(me(user, db).name)
  set_name(edit db, user.id, name)
  name
}

// The ids of everyone who hasn't left, including those who have yet to accept an invitation.
export query team(_user: User) -> List<Text> {
  database.members().list().items.filter(member => not member.disabled).map(member => member.id)
}

// Everyone who has an account sees every worksheet, so nobody may create her own. The page never
// calls this. It takes what a form for joining would send, since a call with any other fields
// would be refused as malformed, and not told why.
export mutation join(name: UserName, email: Text, password: Password, code: Text?) by anyone {
  safe to repeat

  _ = (name, email, password, code)
  fail calls.forbidden("You need an invitation to join.")
}

export mutation sign_in(edit session: Session, email: Text, password: Password) by anyone {
  safe to repeat

  backend.sign_in(edit session, email, password, database)
}

export mutation change_password(
  edit session: Session,
  user: User,
  old_password: Password,
  new_password: Password,
) {
  backend.change_password(edit session, user, old_password, new_password, database, (_, _) => {})
}
