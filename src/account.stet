// Joining, signing in, and a user's own account.
import calls
import unicode
import server/backend { Password, Session, User }
import ./court { Courtier, automaton_names }
import ./state { database, State, UserName }

pub fn as_courtier(db: State, user: User) -> Courtier {
  Courtier { id: user.id, name: db.names.get(user.id) else panic("joining saves a name") }
}

export query my_name(user: User, db: State) -> Text { as_courtier(db, user).name }

// A phone's keyboard often puts a space after a name, so names are trimmed here and in `sign_in`.
export mutation join(edit session: Session, name: Text, password: Password) by anyone {
  trimmed = UserName.of(unicode.trim(name))
    else fail calls.invalid("Enter a name of up to 16 characters.", field: "name")

  // A browser draws two spaces as one. `sign_up` refuses the other kinds of space.
  if trimmed.contains("  ") {
    fail calls.invalid("Put just one space between words.", field: "name")
  }

  if automaton_names.any(taken => unicode.name_key(taken) == unicode.name_key(trimmed)) {
    fail calls.invalid("That name is taken.").with_code("taken")
  }

  backend.sign_up(edit session, trimmed, password, database, (draft, user) => {
    draft.state.names.insert(user.id, trimmed)
  })
}

export mutation sign_in(edit session: Session, name: Text, password: Password) by anyone {
  safe to repeat

  backend.sign_in(edit session, unicode.trim(name), password, database)
}

export mutation change_password(
  edit session: Session,
  user: User,
  old_password: Password,
  new_password: Password,
) {
  backend.change_password(edit session, user, old_password, new_password, database, (_, _) => {})
}
