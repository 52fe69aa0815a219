// How a senior runs an exercise: from a draft, to open, to closed.
import calls { Edit, Seen }
import server/backend { Staff, Tx, User }
import ../share/setup { Setup }
import ./access
import ./access { Action }
import ./exercises { Standing }
import ./state { Exercise, State }

// Saves a new draft, and returns its id.
export mutation create(senior: Staff, edit db: State, edit tx: Tx, setup: Setup) -> Text {
  id = tx.new_id()
  db.exercises.insert(id, Exercise { senior_id: senior.id, setup, since: tx.now })
  id
}

export mutation change(user: User, edit db: State, id: Text, setup: Edit<Setup>) -> Setup {
  var saved = access.exercise(db, user, id, :change)
  edited = setup.over(saved.setup)
  if edited.wells != saved.setup.wells {
    if saved.stage != :draft {
      fail calls.invalid("The wells can't change while the exercise is open.")
    }

    saved.wells_revision += 1
  }

  saved.setup = edited
  db.exercises.put(id, saved)
  edited
}

export mutation delete(user: User, edit db: State, seen: Seen<Standing>) {
  _ = decided_on(db, user, seen, :delete)
  db.exercises.remove(seen.value.id)
}

export mutation open(user: User, edit db: State, edit tx: Tx, seen: Seen<Standing>) {
  saved = decided_on(db, user, seen, :open)
  db.exercises.put(seen.value.id, Exercise { ..saved, stage: :open, since: tx.now })
}

// Makes an open exercise a draft again, so that its wells can be corrected.
export mutation withdraw(user: User, edit db: State, edit tx: Tx, seen: Seen<Standing>) {
  saved = decided_on(db, user, seen, :withdraw)
  db.exercises.put(seen.value.id, Exercise { ..saved, stage: :draft, since: tx.now })
}

export mutation close(user: User, edit db: State, edit tx: Tx, seen: Seen<Standing>) {
  saved = decided_on(db, user, seen, :close)
  db.exercises.put(seen.value.id, Exercise { ..saved, stage: :closed, since: tx.now })
}

// Returns the exercise if the user may do `action` to it, and it's still as they saw it.
fn decided_on(db: State, user: User, seen: Seen<Standing>, action: Action) -> Exercise {
  saved = access.exercise(db, user, seen.value.id, action)
  seen.check_unchanged(Standing(seen.value.id, saved))
  saved
}
