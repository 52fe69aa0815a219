// Finding and reading exercises.
import server/backend { User }
import ../share/setup { Setup, Stage }
import ./access
import ./access { Action }
import ./account
import ./answers { OwnAnswer }
import ./state { Exercise, State }

// All that a decision to open, close or delete an exercise depends on.
pub data Standing { id: Text, stage: Stage, since: Moment, wells_revision: Int }

pub fn Standing.new(id: Str, saved: Exercise) -> Standing {
  Standing { id, stage: saved.stage, since: saved.since, wells_revision: saved.wells_revision }
}

// An exercise as one user sees it. It has nobody's ties.
pub data Summary {
  key id: Text,
  setup: Setup,
  standing: Standing,
  senior: Text,
  is_mine: Bool,
  allowed: List<Action>,
}

fn summary(db: State, user: User, id: Str, saved: Exercise) -> Summary {
  Summary {
    id,
    setup: saved.setup,
    standing: Standing(id, saved),
    senior: account.name_of(db, saved.senior_id),
    is_mine: access.is_its_senior(user, saved),
    allowed: access.allowed(user, saved),
  }
}

// `my_answer` is blank if the user hasn't begun.
pub data Listed { exercise: Summary, my_answer: OwnAnswer }

// The one whose stage changed most recently comes first.
export query list(user: User, db: State) -> List<Listed> {
  listed = access.exercises(db, user).map(((id, saved)) => Listed {
    exercise: summary(db, user, id, saved),
    my_answer: OwnAnswer(access.own_answer(db, user, id)),
  })

  listed.sorted_by(it => it.exercise.standing.since).reversed()
}

export query one(user: User, db: State, id: Text) -> Summary {
  summary(db, user, id, access.exercise(db, user, id, :read))
}
