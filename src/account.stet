// Joining, signing in, and a user's own account.
import calls
import unicode
import server/backend { Password, Session, User }
import ./court { Courtier, automaton_names }
import ./state { database, State }

pub type UserName = state.UserName

pub fn as_courtier(db: State, user: User) -> Courtier {
  Courtier { id: user.id, name: db.names.get(user.id) else panic("joining saves a name") }
}

export query my_name(user: User, db: State) -> Text { as_courtier(db, user).name }

// The function that's passed last runs in the transaction that adds the user.
export mutation join(edit session: Session, name: UserName, password: Password) by anyone {
  if automaton_names.any(taken => unicode.name_key(taken) == unicode.name_key(name)) {
    fail calls.invalid("That name is taken.").with_code("taken")
  }

  backend.sign_up(edit session, name, password, database, (draft, user) => {
    draft.state.names.insert(user.id, name)
  })
}

export mutation sign_in(edit session: Session, name: Text, password: Password) by anyone {
  safe to repeat

  backend.sign_in(edit session, name, password, database)
}

export mutation change_password(
  edit session: Session,
  user: User,
  old_password: Password,
  new_password: Password,
) {
  backend.change_password(edit session, user, old_password, new_password, database, (_, _) => {})
}
