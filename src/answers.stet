// Changing one's own answer. A senior makes their reading with these too.
import calls { Edit }
import server/backend { User }
import server/private_rows { Private }
import ../share/ties
import ../share/ties { Tie }
import ./access
import ./state { Answer, Exercise, State }

pub type Reasoning = state.Reasoning

// Makes a tie, or refuses it and names the conflict. Any ties in `replacing` are removed in the
// same change, so they stay if it's refused.
export mutation tie(
  user: User,
  edit db: State,
  id: Text,
  wells_revision: Int,
  wanted: Tie,
  replacing: List<Tie>,
) {
  wells = exercise_as_seen(db, user, id, wells_revision).setup.wells
  if not wanted.fits(wells) { fail calls.invalid("These wells have no such layer.") }

  saved = access.own_answer(db, user, id)
  kept = ties.without(saved.ties, replacing)
  made = ties.with_tie(kept, wanted)
    else fail calls.invalid(ties.refusal(wells, kept, wanted)).with_code(ties.clash_code)
  save(edit db, user, id, saved.with_ties(made))
}

export mutation untie(user: User, edit db: State, id: Text, wells_revision: Int, unwanted: Tie) {
  _ = exercise_as_seen(db, user, id, wells_revision)
  saved = access.own_answer(db, user, id)
  save(edit db, user, id, saved.with_ties(ties.without(saved.ties, [unwanted])))
}

export mutation explain(
  user: User,
  edit db: State,
  id: Text,
  reasoning: Edit<Reasoning>,
) -> Reasoning {
  _ = access.exercise(db, user, id, :answer)
  saved = access.own_answer(db, user, id)
  edited = reasoning.over(saved.reasoning)
  save(edit db, user, id, Answer { ..saved, reasoning: edited })
  edited
}

export mutation set_handed_in(user: User, edit db: State, id: Text, is_handed_in: Bool) {
  _ = access.exercise(db, user, id, :answer)
  save(edit db, user, id, Answer { ..access.own_answer(db, user, id), is_handed_in })
}

// A tie names its layers by position, so it would mean something else in wells that have changed.
fn exercise_as_seen(db: State, user: User, id: Str, wells_revision: Int) -> Exercise {
  saved = access.exercise(db, user, id, :answer)
  if saved.wells_revision != wells_revision {
    fail calls.invalid("The wells have been edited since you saw them. Look again before you tie.")
  }

  saved
}

// A blank answer has no row, so that the rows are just those of the people who have begun.
pub fn save(edit db: State, user: User, id: Str, take answer: Answer) {
  if answer == Answer {} {
    db.answers.remove((id, user.id))
  } else {
    db.answers.put((id, user.id), Private(user.id, answer))
  }
}
