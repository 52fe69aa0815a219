// How a senior runs an exercise: from a draft, to open, to closed.
import calls { Edit, Seen }
import server/backend { Staff, Tx, User }
import ../share/setup { Setup }
import ../share/ties
import ../share/ties { Tie }
import ../share/wording
import ./access
import ./access { Action }
import ./answers
import ./exercises { Standing }
import ./state { Exercise, State }

// Saves a new draft, and returns its id.
export mutation create(_: Staff, edit db: State, edit tx: Tx, setup: Setup) -> Text {
  id = tx.new_id()
  db.exercises.insert(id, Exercise { senior_id: tx.user_id, setup, since: tx.now })
  id
}

// Makes a draft with the same wells and reading, to run the exercise again or to mend its wells.
export mutation duplicate(user: User, edit db: State, edit tx: Tx, id: Text) -> Text {
  original = access.exercise(db, user, id, :duplicate)
  reading = access.own_answer(db, user, id)
  new_id = tx.new_id()
  db.exercises.insert(new_id, Exercise { senior_id: user.id, setup: original.setup, since: tx.now })
  answers.save(edit db, user, new_id, reading)
  new_id
}

export mutation change(user: User, edit db: State, id: Text, setup: Edit<Setup>) -> Setup {
  // The reading joins the same layers as before, and only loses a tie that has lost a layer.
  claim if (old db).is_valid() and succeeds and (old db).exercises.row(id) is some(was) {
    made = (old db).saved_answer(id, user.id).ties
    every tie: Tie {
      db.saved_answer(id, user.id).ties.has(tie)
        == if result.wells == was.setup.wells {
          made.has(tie)
        } else {
          ties.is_carried(made, was.setup.wells, tie, result.wells)
        }
    }
  }

  // So a change to the survey alone costs no tie.
  claim if (old db).is_valid()
      and succeeds
      and (old db).exercises.row(id)?.setup.wells is some(was) {
    if result.wells.left == was.left and result.wells.right == was.right {
      every tie in (old db).saved_answer(id, user.id).ties {
        if tie.fits(was) { db.saved_answer(id, user.id).ties.has(tie) }
      }
    }
  }

  claim if succeeds { db.exercises.row(id)?.setup == result }

  var saved = access.exercise(db, user, id, :change)
  edited = setup.over(saved.setup)
  if edited.wells != saved.setup.wells {
    if saved.stage != :draft {
      fail calls.invalid("The wells can't change while the exercise is open.")
    }

    reading = access.own_answer(db, user, id)
    kept = ties.carried_over(reading.ties, saved.setup.wells, edited.wells) catch tangled {
      names = wording.listed(tangled.ties.map(tie => tie.code()))
      fail calls.invalid(
        "With the layers in that order, your ties {names} would cross. Untie them first."
      )
    }

    answers.save(edit db, user, id, reading.with_ties(kept))
    saved.wells_revision += 1
  }

  saved.setup = edited
  db.exercises.put(id, saved)
  edited
}

export mutation delete(user: User, edit db: State, seen: Seen<Standing>) {
  _ = decided_on(db, user, seen, :delete)
  db.answers.remove((seen.value.id, user.id))
  db.exercises.remove(seen.value.id)
}

export mutation open(user: User, edit db: State, edit tx: Tx, seen: Seen<Standing>) {
  saved = decided_on(db, user, seen, :open)
  if access.own_answer(db, user, seen.value.id).ties.is_empty() {
    fail calls.invalid(
      "Tie the layers yourself first. The answers will be compared with your reading."
    )
  }

  db.exercises.put(seen.value.id, Exercise { ..saved, stage: :open, since: tx.now })
}

// Makes an open exercise a draft again, so that its wells can be corrected.
export mutation withdraw(user: User, edit db: State, edit tx: Tx, seen: Seen<Standing>) {
  spec id = seen.value.id
  spec is_unanswered = every person_id: Text {
    person_id == user.id or (old db).answers.row((id, person_id)) is none
  }

  claim succeeds == (may_decide(old db, user, seen, :withdraw) and is_unanswered)
  claim if succeeds { db.exercises.row(id)?.stage == :draft }

  saved = decided_on(db, user, seen, :withdraw)
  if db.has_juniors_work(seen.value.id, user.id) {
    fail calls.invalid(
      "A junior has already begun, so this can't go back to being a draft. You can copy it to a new one."
    )
  }

  db.exercises.put(seen.value.id, Exercise { ..saved, stage: :draft, since: tx.now })
}

export mutation close(user: User, edit db: State, edit tx: Tx, seen: Seen<Standing>) {
  saved = decided_on(db, user, seen, :close)
  db.exercises.put(seen.value.id, Exercise { ..saved, stage: :closed, since: tx.now })
}

// Returns the exercise if the user may do `action` to it, and it's still as they saw it.
fn decided_on(db: State, user: User, seen: Seen<Standing>, action: Action) -> Exercise {
  saved = access.exercise(db, user, seen.value.id, action)
  seen.check_unchanged(Standing(seen.value.id, saved))
  saved
}

spec fn may_decide(db: State, user: User, seen: Seen<Standing>, action: Action) -> Bool {
  saved = db.exercises.row(seen.value.id) else return false
  access.may(db, user, seen.value.id, action) and seen.value == Standing(seen.value.id, saved)
}
