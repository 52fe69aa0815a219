// What each change to the saved data has to obey. Each function says whether going from `before` to
// `after` keeps one rule, and `State.rules` applies them all.
import server/private_rows
import server/saved_state { Tx }
import ./roles { Role }
import ./state { Exercise, State }

fn is_senior(tx: Tx) -> Bool { tx.role >= Role.senior.rank() }

// A senior names the people whom they invite.
pub fn names_are_own(before: State, after: State, tx: Tx) -> Bool {
  is_senior(tx) or after.names.all_changes(before.names, (id, _, _) => id == tx.user_id)
}

// ## Exercises

pub fn set_by_a_senior(before: State, after: State, tx: Tx) -> Bool {
  after.exercises.all_new_values(
    before.exercises,
    exercise => exercise.senior_id,
    id => id == tx.user_id and is_senior(tx),
  )
}

pub fn run_by_its_senior(before: State, after: State, tx: Tx) -> Bool {
  after.exercises.all_changes(before.exercises, (_, was, now) => {
    previous = was else return true
    previous.senior_id == tx.user_id
      or (tx.role >= Role.admin.rank()
        and now is some(closed)
        and closed == Exercise { ..previous, stage: :closed, since: closed.since })
  })
}

pub fn stages_are_in_order(before: State, after: State) -> Bool {
  after.exercises.all_changes(before.exercises, (_, was, now) => match was?.stage {
    none => now?.stage == :draft
    some(:draft) => now?.stage != :closed
    some(:open) => now is not none
    some(:closed) => false
  })
}

pub fn open_wells_are_fixed(before: State, after: State) -> Bool {
  after.exercises.all_changes(before.exercises, (_, was, now) => {
    was?.stage != :open or now?.setup.wells == was?.setup.wells
  })
}

// So a revision never stands for two sets of wells, and a tie from an old screen can't land on
// other layers.
pub fn changed_wells_are_revised(before: State, after: State) -> Bool {
  after.exercises.all_changes(before.exercises, (_, was, now) => {
    (some(earlier), some(later)) = (was, now) else return true
    later.wells_revision > earlier.wells_revision
      or (later.wells_revision == earlier.wells_revision
        and later.setup.wells == earlier.setup.wells)
  })
}

// This doesn't call `has_juniors_work` as `withdraw` does, or one slip there would change both.
pub fn withdrawn_only_if_unanswered(before: State, after: State) -> Bool {
  after.exercises.all_changes(before.exercises, (id, was, now) => {
    if was?.stage != :open or now?.stage != :draft { return true }
    before.answers.all().under(id).keys().all(((_, person_id)) => was?.senior_id == person_id)
  })
}

// Earlier releases let an open exercise's reading be emptied. Those exercises still have to load
// and close, so this rule and the next are about changes, and aren't invariants.
pub fn opened_with_a_reading(before: State, after: State) -> Bool {
  after.exercises.all_changes(before.exercises, (id, was, now) => {
    opened = now else return true
    was?.stage == :open or opened.stage != :open or has_a_tie(after, id, opened.senior_id)
  })
}

pub fn open_readings_keep_a_tie(before: State, after: State) -> Bool {
  after.answers.all_changes(before.answers, ((id, person_id), _, _) => {
    if has_a_tie(after, id, person_id) or not has_a_tie(before, id, person_id) { return true }
    exercise = before.exercises.get(id) else return true
    exercise.stage != :open or exercise.senior_id != person_id
  })
}

fn has_a_tie(db: State, id: Str, person_id: Str) -> Bool {
  stored = db.answers.get((id, person_id)) else return false
  stored.read(private_rows.read_as(stored.owner)) is some(answer) and not answer.ties.is_empty()
}

// ## Answers

pub fn answers_are_own(before: State, after: State, tx: Tx) -> Bool {
  after.answers.all_changes(before.answers, ((_, person_id), _, now) => {
    person_id == tx.user_id and (now?.owner else person_id) == person_id
  })
}

// A senior may add an exercise and its reading in one change.
pub fn answered_while_open(before: State, after: State, tx: Tx) -> Bool {
  after.answers.all_changes(before.answers, ((id, _), _, _) => {
    exercise = before.exercises.get(id) else after.exercises.get(id) else return false
    if exercise.senior_id == tx.user_id {
      exercise.stage != :closed
    } else {
      exercise.stage == :open and not is_senior(tx)
    }
  })
}
