// Everyone's answers to an exercise. Its senior can watch them come in. Once it has closed, other
// seniors, admins and the juniors who answered see them too.
import unicode
import server/backend { User }
import ../share/ties { Ties }
import ./access
import ./account
import ./exercises
import ./exercises { Summary }
import ./state { Answer, State }

pub data Reading { ties: Ties, reasoning: Text }

pub data JuniorsAnswer {
  key person_id: Text,
  name: Text,
  is_mine: Bool,
  ties: Ties,
  reasoning: Text,
  is_handed_in: Bool,
}

// `answers` has those that count, in the order of their authors' names.
pub data Results { exercise: Summary, reading: Reading, answers: List<JuniorsAnswer> }

export query of(user: User, db: State, id: Text) -> Results {
  claim succeeds == access.may(db, user, id, :review)

  // It has every answer that counts, once each, and no other.
  claim if succeeds {
    result.answers.all_distinct(it => it.person_id) and every person_id: Text {
      result.answers.any(it => it.person_id == person_id) == db.is_counted(id, person_id)
    }
  }

  claim if succeeds {
    every sent in result.answers {
      Answer { ties, reasoning, is_handed_in } = db.saved_answer(id, sent.person_id)
      (sent.ties, sent.reasoning, sent.is_handed_in) == (ties, reasoning, is_handed_in)
        and sent.name == (db.names.row(sent.person_id) else "")
        and sent.is_mine == (sent.person_id == user.id)
    }
  }

  claim if succeeds and db.exercises.row(id) is some(exercise) {
    Answer { ties, reasoning, .. } = db.saved_answer(id, exercise.senior_id)
    result.reading == Reading { ties, reasoning }
  }

  saved = access.exercise(db, user, id, :review)
  reading = access.answer_by(db, user, id, saved.senior_id)
  answers = access.juniors_answers(db, user, id).map(((person_id, answer)) => JuniorsAnswer {
    person_id,
    name: account.name_of(db, person_id),
    is_mine: person_id == user.id,
    ties: answer.ties,
    reasoning: answer.reasoning,
    is_handed_in: answer.is_handed_in,
  })

  Results {
    exercise: exercises.summary(db, user, id, saved),
    reading: Reading { ties: reading.ties, reasoning: reading.reasoning },
    answers: answers.sorted_by(answer => unicode.name_key(answer.name)),
  }
}
