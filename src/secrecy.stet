// Proofs that another person's answer makes no difference to what a user is sent, until the
// exercise closes. Each function asks a query twice, with that answer changed in between, and
// claims that the replies or the refusals are the same. Nothing calls them.
import server/backend { User }
import server/private_rows { Private }
import ./exercises
import ./results
import ./state { Answer, State }

// Someone's answer to an exercise, and what it might be instead. None stands for no answer at all.
pub data Secret { id: Text, person_id: Text, instead: Answer? }

fn Secret.is_hidden_from(self, db: State, user: User) -> Bool {
  saved = db.exercises.get(@id) else return false
  @person_id != user.id and saved.senior_id != user.id and saved.stage != :closed
}

fn Secret.swap(self, edit db: State) {
  match @instead {
    some(answer) => db.answers.put((@id, @person_id), Private(@person_id, answer))
    none => db.answers.remove((@id, @person_id))
  }
}

type Outcome<T, E> = replied(T) | refused(E)

fn outcome<T, E>(query: fn() -> T fails E) -> Outcome<T, E> {
  :replied(query() catch refusal { return :refused(refusal) })
}

pub fn the_exercise_shows_nothing(edit db: State, user: User, secret: Secret) -> ProofOnly<Bool>
    fails nothing {
  claim result

  if not secret.is_hidden_from(db, user) { return proof_only(true) }
  before = outcome(() => exercises.one(user, db, secret.id))
  secret.swap(edit db)
  after = outcome(() => exercises.one(user, db, secret.id))
  proof_only(identical(before, after))
}

pub fn its_results_show_nothing(edit db: State, user: User, secret: Secret) -> ProofOnly<Bool>
    fails nothing {
  claim result

  if not secret.is_hidden_from(db, user) { return proof_only(true) }
  before = outcome(() => results.of(user, db, secret.id))
  secret.swap(edit db)
  after = outcome(() => results.of(user, db, secret.id))
  proof_only(identical(before, after))
}
