// Who may see and do what. Queries and mutations get their rows from these functions, and don't
// test the user themselves.
import server/backend { User }
import ./state { Exercise, State }

fn may_see(user: User, saved: Exercise) -> Bool {
  saved.stage != :draft or saved.senior_id == user.id
}

// The exercises that the user may see, with their ids.
pub fn exercises(db: State, user: User) -> List<(Text, Exercise)> {
  db.exercises.all().to_list().filter(((_, saved)) => may_see(user, saved))
}
