// Finding and reading exercises.
import server/backend { User }
import ../share/setup { Setup, Stage }
import ./access
import ./account
import ./state { State }

pub data Listed { key id: Text, setup: Setup, stage: Stage, since: Moment, senior: Text }

// The one whose stage changed most recently comes first.
export query list(user: User, db: State) -> List<Listed> {
  listed = access.exercises(db, user).map(((id, saved)) => Listed {
    id,
    setup: saved.setup,
    stage: saved.stage,
    since: saved.since,
    senior: account.name_of(db, saved.senior_id),
  })

  listed.sorted_by(exercise => exercise.since).reversed()
}
