// Changing one's own answer. A senior makes their reading with these too.
import calls { Edit }
import server/backend { User }
import server/private_rows { Private }
import ../share/ties
import ../share/ties { Tie }
import ./access
import ./state { Answer, Exercise, State }

pub type Reasoning = state.Reasoning

// Makes a tie, or refuses it and names the conflict. Any ties in `replacing` are removed in the
// same change, so they stay if it's refused.
export mutation tie(
  user: User,
  edit db: State,
  id: Text,
  wells_revision: Int,
  wanted: Tie,
  replacing: List<Tie>,
) {
  spec was = (old db).saved_answer(id, user.id)
  spec staying = was.ties.filter(it => not replacing.has(it))
  spec is_asked_well =
    may_tie(old db, user, id, wells_revision) and joins_layers(old db, id, wanted)

  // A valid tie is accepted, and no other is.
  claim if (old db).is_valid() {
    succeeds == (is_asked_well and not staying.any(it => ties.breaks_rule(it, wanted)))
  }

  claim if (old db).is_valid() and succeeds {
    now = db.saved_answer(id, user.id)
    keeps_the_rest(was, now)
      and every it: Tie { now.ties.has(it) == (it == wanted or staying.has(it)) }
  }

  // The refusal that's sent names every tie in the way.
  claim if (old db).is_valid() and is_asked_well and fails {
    fails calls.CallError(refused) and refused.code == ties.clash_code and every it in staying {
      if ties.breaks_rule(it, wanted) { refused.message.contains(ties.mention(it, wanted)) }
    }
  }

  claim if fails { identical(db, old db) } else { changes_one_answer(old db, db, id, user.id) }

  wells = exercise_as_seen(db, user, id, wells_revision).setup.wells
  if not wanted.fits(wells) { fail calls.invalid("These wells have no such layer.") }

  saved = access.own_answer(db, user, id)
  kept = ties.without(saved.ties, replacing)
  made = ties.with_tie(kept, wanted)
    else fail calls.invalid(ties.refusal(wells, kept, wanted)).with_code(ties.clash_code)
  save(edit db, user, id, saved.with_ties(made))
}

// Removes a tie, and any `others` in the same change. It passes over those that have already gone.
//
// The ties come as two parameters because this call took only `unwanted` at first. `others` has a
// default, so that a tab which was opened before an upgrade can still untie. The two are treated
// alike, except that a refusal's words depend on whether there are any others.
export mutation untie(
  user: User,
  edit db: State,
  id: Text,
  wells_revision: Int,
  unwanted: Tie,
  others: List<Tie> = [],
) {
  spec was = (old db).saved_answer(id, user.id)
  spec is_open_reading =
    (old db).exercises.row(id) is some(it) and it.stage == :open and it.senior_id == user.id
  spec takes_the_last = was.ties.size > 0
    and every it in was.ties { it == unwanted or others.has(it) }

  claim succeeds
    == (may_tie(old db, user, id, wells_revision) and not (is_open_reading and takes_the_last))
  claim if (old db).is_valid() and succeeds {
    now = db.saved_answer(id, user.id)
    keeps_the_rest(was, now) and every it: Tie {
      now.ties.has(it) == (was.ties.has(it) and it != unwanted and not others.has(it))
    }
  }

  claim if fails { identical(db, old db) } else { changes_one_answer(old db, db, id, user.id) }

  exercise = exercise_as_seen(db, user, id, wells_revision)
  saved = access.own_answer(db, user, id)
  kept = ties.without(saved.ties, others + [unwanted])
  is_emptied = kept.is_empty() and not saved.ties.is_empty()
  if exercise.stage is :open and access.is_its_senior(user, exercise) and is_emptied {
    fail calls.invalid(
      if others.is_empty() {
        "An open exercise needs a tie in your reading. Make another before you untie this one."
      } else {
        "Nothing was untied. An open exercise needs a tie in your reading, so one of these has to stay."
      }
    )
  }

  save(edit db, user, id, saved.with_ties(kept))
}

// The page takes a hand-in back with this, which leaves the reasoning alone.
export mutation set_handed_in(user: User, edit db: State, id: Text, is_handed_in: Bool) {
  claim succeeds == access.may(old db, user, id, :answer)
  claim if (old db).is_valid() and succeeds {
    db.saved_answer(id, user.id) == Answer { ..(old db).saved_answer(id, user.id), is_handed_in }
  }

  claim if fails { identical(db, old db) } else { changes_one_answer(old db, db, id, user.id) }

  _ = access.exercise(db, user, id, :answer)
  save(edit db, user, id, Answer { ..access.own_answer(db, user, id), is_handed_in })
}

// Saves the reasoning. An answer that was handed in stays so.
export mutation explain(
  user: User,
  edit db: State,
  id: Text,
  reasoning: Edit<Reasoning>,
) -> Reasoning {
  claim if (old db).is_valid() and succeeds {
    db.saved_answer(id, user.id)
      == Answer { ..(old db).saved_answer(id, user.id), reasoning: result }
  }

  claim if fails { identical(db, old db) } else { changes_one_answer(old db, db, id, user.id) }

  save_reasoning(edit db, user, id, reasoning, is_handing_in: false)
}

// Saves the reasoning and hands in. It's one call so that a later tie can't come between the two.
export mutation hand_in(
  user: User,
  edit db: State,
  id: Text,
  reasoning: Edit<Reasoning>,
) -> Reasoning {
  claim if (old db).is_valid() and succeeds {
    db.saved_answer(id, user.id)
      == Answer { ..(old db).saved_answer(id, user.id), reasoning: result, is_handed_in: true }
  }

  claim if fails { identical(db, old db) } else { changes_one_answer(old db, db, id, user.id) }

  save_reasoning(edit db, user, id, reasoning, is_handing_in: true)
}

fn save_reasoning(
  edit db: State,
  user: User,
  id: Str,
  reasoning: Edit<Reasoning>,
  is_handing_in: Bool,
) -> Reasoning {
  _ = access.exercise(db, user, id, :answer)
  saved = access.own_answer(db, user, id)
  edited = reasoning.over(saved.reasoning)
  is_handed_in = saved.is_handed_in or is_handing_in
  save(edit db, user, id, Answer { ..saved, reasoning: edited, is_handed_in })
  edited
}

// A tie names its layers by position, so it would mean something else in wells that have changed.
fn exercise_as_seen(db: State, user: User, id: Str, wells_revision: Int) -> Exercise {
  saved = access.exercise(db, user, id, :answer)
  if saved.wells_revision != wells_revision {
    fail calls.invalid("The wells have been edited since you saw them. Look again before you tie.")
  }

  saved
}

// A blank answer has no row, so that the rows are just those of the people who have begun.
pub fn save(edit db: State, user: User, id: Str, take answer: Answer) {
  claim db.saved_answer(id, user.id) == old answer
  claim (db.answers.row((id, user.id)) is none) == (old answer == Answer {})
  claim changes_one_answer(old db, db, id, user.id)

  if answer == Answer {} {
    db.answers.remove((id, user.id))
  } else {
    db.answers.put((id, user.id), Private(user.id, answer))
  }
}

// ## For the claims above

spec fn may_tie(db: State, user: User, id: Str, wells_revision: Int) -> Bool {
  access.may(db, user, id, :answer) and db.exercises.row(id)?.wells_revision == wells_revision
}

spec fn joins_layers(db: State, id: Str, wanted: Tie) -> Bool {
  wells = db.exercises.row(id)?.setup.wells else return false
  wanted.left < wells.left.layers.size and wanted.right < wells.right.layers.size
}

// The reasoning stays, and so does the hand-in unless a tie has changed.
spec fn keeps_the_rest(was: Answer, now: Answer) -> Bool {
  now.reasoning == was.reasoning and now.is_handed_in == (was.is_handed_in and now.ties == was.ties)
}

spec fn changes_one_answer(before: State, after: State, id: Str, person_id: Str) -> Bool {
  identical(after, State { ..before, answers: after.answers })
    and after.answers.differs_only_at(before.answers, (id, person_id))
}
