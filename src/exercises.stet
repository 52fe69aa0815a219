// Finding and reading exercises.
import server/backend { User }
import ../share/setup { Setup, Stage }
import ./access
import ./access { Action }
import ./account
import ./state { Exercise, State }

// All that a decision to open, close or delete an exercise depends on.
pub data Standing { id: Text, stage: Stage, since: Moment, wells_revision: Int }

pub fn Standing.new(id: Str, saved: Exercise) -> Standing {
  Standing { id, stage: saved.stage, since: saved.since, wells_revision: saved.wells_revision }
}

// An exercise as one user sees it. It has nobody's ties.
pub data Summary {
  key id: Text,
  setup: Setup,
  standing: Standing,
  senior: Text,
  is_mine: Bool,
  allowed: List<Action>,
}

fn summary(db: State, user: User, id: Str, saved: Exercise) -> Summary {
  Summary {
    id,
    setup: saved.setup,
    standing: Standing(id, saved),
    senior: account.name_of(db, saved.senior_id),
    is_mine: access.is_its_senior(user, saved),
    allowed: access.allowed(user, saved),
  }
}

// The one whose stage changed most recently comes first.
export query list(user: User, db: State) -> List<Summary> {
  listed = access.exercises(db, user).map(((id, saved)) => summary(db, user, id, saved))
  listed.sorted_by(exercise => exercise.standing.since).reversed()
}

export query one(user: User, db: State, id: Text) -> Summary {
  summary(db, user, id, access.exercise(db, user, id, :read))
}
