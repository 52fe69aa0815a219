// Everyone's answers to an exercise. Its senior can watch them come in, and the rest see them once
// it has closed.
import unicode
import server/backend { User }
import ../share/ties { Ties }
import ./access
import ./account
import ./exercises
import ./exercises { Summary }
import ./state { State }

pub data Reading { ties: Ties, reasoning: Text }

pub data JuniorsAnswer {
  key person_id: Text,
  name: Text,
  is_mine: Bool,
  ties: Ties,
  reasoning: Text,
  is_handed_in: Bool,
}

// `answers` has those that count, in the order of their authors' names.
pub data Results { exercise: Summary, reading: Reading, answers: List<JuniorsAnswer> }

export query of(user: User, db: State, id: Text) -> Results {
  saved = access.exercise(db, user, id, :review)
  reading = access.answer_by(db, user, id, saved.senior_id)
  answers = access.juniors_answers(db, user, id).map(((person_id, answer)) => JuniorsAnswer {
    person_id,
    name: account.name_of(db, person_id),
    is_mine: person_id == user.id,
    ties: answer.ties,
    reasoning: answer.reasoning,
    is_handed_in: answer.is_handed_in,
  })

  Results {
    exercise: exercises.summary(db, user, id, saved),
    reading: Reading { ties: reading.ties, reasoning: reading.reasoning },
    answers: answers.sorted_by(answer => unicode.name_key(answer.name)),
  }
}
