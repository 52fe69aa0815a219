// Finding and reading exercises.
import server/backend { User }
import ../share/setup { Setup, Stage }
import ../share/ties { Ties }
import ./access
import ./access { Action }
import ./account
import ./state { Answer, Exercise, Reasoning, State }

// All that a decision to open, close or delete an exercise depends on.
pub data Standing { id: Text, stage: Stage, since: Moment, wells_revision: Int }

pub fn Standing.new(id: Str, saved: Exercise) -> Standing {
  Standing { id, stage: saved.stage, since: saved.since, wells_revision: saved.wells_revision }
}

// An exercise as one user sees it, with nobody's ties but their own. Those come in the same reply
// as the wells, so that a screen never has ties for layers that it lacks.
pub data Summary {
  key id: Text,
  setup: Setup,
  standing: Standing,
  senior: Text,
  is_mine: Bool,
  allowed: List<Action>,
  my_answer: OwnAnswer,
  progress: Progress?,  // for its senior, while it's open
}

pub data Progress { handed_in: Int, at_work: Int }

// It's blank if the user hasn't begun.
pub data OwnAnswer { ties: Ties, reasoning: Reasoning, is_handed_in: Bool, counts: Bool }

pub fn summary(db: State, user: User, id: Str, saved: Exercise) -> Summary {
  own = access.own_answer(db, user, id)
  Answer { ties, reasoning, is_handed_in } = own
  Summary {
    id,
    setup: saved.setup,
    standing: Standing(id, saved),
    senior: account.name_of(db, saved.senior_id),
    is_mine: access.is_its_senior(user, saved),
    allowed: access.allowed(user, saved, own),
    my_answer: OwnAnswer { ties, reasoning, is_handed_in, counts: own.counts() },
    progress: progress(db, user, id, saved),
  }
}

fn progress(db: State, user: User, id: Str, saved: Exercise) -> Progress? {
  if saved.stage != :open or not access.is_its_senior(user, saved) { return none }
  answers = access.juniors_answers(db, user, id)
  handed_in = answers.count(((_, answer)) => answer.is_handed_in)
  Progress { handed_in, at_work: answers.size - handed_in }
}

// The one whose stage changed most recently comes first.
export query list(user: User, db: State) -> List<Summary> {
  listed = access.exercises(db, user).map(((id, saved)) => summary(db, user, id, saved))
  listed.sorted_by(exercise => exercise.standing.since).reversed()
}

export query one(user: User, db: State, id: Text) -> Summary {
  summary(db, user, id, access.exercise(db, user, id, :read))
}

// The same, but it refuses someone who couldn't save an edit.
export query to_edit(user: User, db: State, id: Text) -> Summary {
  summary(db, user, id, access.exercise(db, user, id, :change))
}
